// Looks a card up, telling the Python module no more of its number than the ranges need.
import grants
import tasks
import ./card { CardNumber, PrefixLength }
import ./choice
import ./fees { FeeClass, Program }
import ./ranges { Product, Range, RangeTable }

pub type Catalog { ranges: RangeTable, longest_prefix: PrefixLength }
pub data Quote { product: Product, fee_class: FeeClass }

pub table Refusal | message: LogLine {
  bad_number      | "a card number has 12 to 19 digits"
  no_range        | "no range contains this card"
  tie             | "different products tie for this card's longest prefix"
  bad_answer      | "the range module's answer was rejected"
}

pub fn Catalog.load(folder: grants.Readable) -> Catalog {
  claim if succeeds {
    last RangeTable.longest_prefix returned length and length == result.longest_prefix
  }

  table = RangeTable.load(folder)
  Catalog { longest_prefix: table.longest_prefix(), ranges: table }
}

// An answer that breaks the port's guarded claim is a panic, and so is an exception in Python.
// Isolating the call confines either to this one card. Nothing else is isolated, so that a bug in
// this program isn't blamed on the module.
fn Catalog.matches(self, number: CardNumber) -> List<Range> {
  claim RangeTable.matching.calls.size <= 1
  claim before RangeTable.matching(_, prefix) { prefix == number.all_digits()[..@longest_prefix] }
  claim if succeeds { RangeTable.matching returned result }
  claim if succeeds {
    every range in result {
      ranges.covers(range, number.all_digits())
        and range.start <= range.end
        and range.length() <= @longest_prefix
    }
  }

  prefix = number.prefix(@longest_prefix)
  tasks.isolated(() => @ranges.matching(prefix)) catch tasks.StopReport(_) {
    fail Refusal.bad_answer
  }
}

// These two say what the module's latest answer calls for.
pub spec fn is_right_quote(quote: Quote, program: Program) -> Bool {
  last Catalog.matches returned matches
    and choice.is_winner(quote.product, matches)
    and quote.fee_class == fees.fee_class(quote.product, program)
}

pub spec fn is_right_refusal(refusal: Refusal) -> Bool {
  match refusal {
    :bad_number => false
    :bad_answer => Catalog.matches failed _
    :no_range => last Catalog.matches returned matches and matches.is_empty()
    :tie => last Catalog.matches returned matches and choice.has_tie(matches)
  }
}

pub fn Catalog.quote(self, number: CardNumber, program: Program) -> Quote {
  claim Catalog.matches.calls.size == 1
  claim never uses ranges.Ranges except [Catalog.matches]
  claim before Catalog.matches(_, asked) { asked.all_digits() == number.all_digits() }
  claim if succeeds { is_right_quote(result, program) }
  claim if fails refusal { is_right_refusal(refusal) }

  // The harm to rule out is that a good card is turned away.
  claim if last Catalog.matches returned matches
      and not matches.is_empty()
      and not choice.has_tie(matches) {
    succeeds
  }

  product = choice.winning_product(@matches(number)) catch choice.NoWinner(e) {
    fail match e {
      :no_range => Refusal.no_range
      :tie => Refusal.tie
    }
  }

  Quote { product, fee_class: fees.fee_class(product, program) }
}
