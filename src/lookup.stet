// Looks a card up, telling the Python module no more of its number than the ranges need.
import grants
import tasks
import ./card { CardNumber, PrefixLength }
import ./choice
import ./fees { FeeClass, Program }
import ./ranges { Product, RangeTable }

pub type Catalog { ranges: RangeTable, longest_prefix: PrefixLength }
pub data Quote { product: Product, fee_class: FeeClass }

pub table Refusal | message: LogLine {
  bad_number      | "a card number has 12 to 19 digits"
  no_range        | "no range contains this card"
  tie             | "different products tie for this card's longest prefix"
  bad_answer      | "the range module's answer was rejected"
}

pub fn Catalog.load(folder: grants.Readable) -> Catalog {
  claim if succeeds {
    last RangeTable.longest_prefix returned length and length == result.longest_prefix
  }

  table = RangeTable.load(folder)
  Catalog { longest_prefix: table.longest_prefix(), ranges: table }
}

fn Catalog.quote_or_panic(self, number: CardNumber, program: Program) -> Quote {
  claim before RangeTable.matching(_, prefix) { prefix == number.prefix(@longest_prefix) }
  claim if succeeds {
    last RangeTable.matching(_, prefix) returned matches
      and matches.all(range => range.start <= range.end and range.contains(prefix))
      and choice.is_winner(result.product, matches)
  }

  claim if succeeds { result.fee_class == fees.fee_class(result.product, program) }

  matches = @ranges.matching(number.prefix(@longest_prefix))
  product = choice.winning_product(matches) catch e {
    fail match e {
      :no_range => Refusal.no_range
      :tie => Refusal.tie
    }
  }

  Quote { product, fee_class: fees.fee_class(product, program) }
}

// An answer that breaks the port's guarded claim is a panic, and so is an exception in Python.
// Isolating the call confines either to this one card.
pub fn Catalog.quote(self, number: CardNumber, program: Program) -> Quote {
  tasks.isolated(() => @quote_or_panic(number, program)) catch tasks.StopReport(_) {
    fail Refusal.bad_answer
  }
}
