// Prints the answer to one line of input.
import ./card { CardNumber }
import ./choice
import ./fees { Program }
import ./lookup { Catalog, Quote, Refusal }
import ./ranges { Product, Range }

// The lines are spelled out as README.md has them, so that a slip in a table of names is caught
// too.
spec fn product_line(product: Product, program: Program) -> [u8] {
  ending = match (product.is_commercial, program) {
    (false, _) => "\tcommercial=no\tfee_class=consumer"
    (true, :general) => "\tcommercial=yes\tfee_class=commercial"
    (true, :consumer_only) => "\tcommercial=yes\tfee_class=non-qualified"
  }

  "product=" + product.name + "\tcountry=" + product.country + ending
}

// All that this takes from the line is whether it's a card number. The rest is the module's answer.
spec fn is_right_output(output: [u8], line: [u8], program: Program) -> Bool {
  if not card.is_card_number(line) {
    output == "error=bad_number"
  } else if Catalog.matches failed _ {
    output == "error=bad_answer"
  } else {
    last Catalog.matches returned matches and is_output_for(output, matches, program)
  }
}

spec fn is_output_for(output: [u8], matches: [Range], program: Program) -> Bool {
  if matches.is_empty() {
    output == "error=no_range"
  } else if choice.has_tie(matches) {
    output == "error=tie"
  } else {
    any range in matches {
      choice.is_longest(range, matches) and output == product_line(range.product, program)
    }
  }
}

spec fn is_plain_text(line: Str) -> Bool {
  every char in line.chars { char == '\t' or not char.is_unsafe_to_print() }
}

fn quote_line(quote: Quote) -> Text {
  claim every program: Program {
    if quote.fee_class == fees.fee_class(quote.product, program) {
      result == product_line(quote.product, program)
    }
  }

  claim result.bytes.count(byte => byte is '0'..='9') < 12
  claim is_plain_text(result)

  product = quote.product
  commercial = if product.is_commercial { "yes" } else { "no" }
  "product={product.name}\tcountry={product.country}\tcommercial={commercial}\tfee_class={quote.fee_class.label}"
}

fn answer(line: [u8], catalog: Catalog, program: Program) -> Text {
  number = CardNumber.parse(line) else fail Refusal.bad_number
  quote_line(catalog.quote(number, program))
}

// Returns whether the card was found.
pub fn print_answer(line: [u8], line_number: Int, catalog: Catalog, program: Program) -> Bool {
  claim Catalog.matches.calls.size <= 1
  claim before Catalog.matches(_, number) { number.all_digits() == card.digits_in(line) }

  claim never uses Stdout except [Console.print]
  claim Console.print.calls.size == 1
  claim before Console.print(output) { is_right_output(output, line, program) }
  claim every Console.print(output) returned _ { result == output.starts_with("product=") }

  // The harms to rule out are that one answer passes for two, and that a consumer-only merchant
  // reads the commercial class.
  claim before Console.print(output) { not output.has('\n') and not output.has('\r') }
  claim before Console.print(output) {
    if program == :consumer_only { not output.ends_with("\tfee_class=commercial") }
  }

  // Nor does a line hold anything else that a script might split it at, or a terminal might obey.
  claim before Console.print(output) { is_plain_text(output) }

  // No line has enough digits to be a card number, wherever they came from.
  claim before Console.print(output) { output.bytes.count(byte => byte is '0'..='9') < 12 }

  // The log gets a line number and fixed words, so nothing from the line or from the module.
  claim never uses Log except [Log.line]
  claim before Log.line(message) {
    any refusal: Refusal {
      message == "cardrange: line {line_number}: {refusal.message}"
    }
  }

  output = answer(line, catalog, program) catch refusal {
    Log.line("cardrange: line {line_number}: {refusal.message}")
    Console.print("error={refusal.name}")
    return false
  }

  Console.print(output)
  true
}
