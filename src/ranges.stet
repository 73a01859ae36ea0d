// Asks the Python module, legacy/card_ranges.py, about card ranges. ranges.py answers the port.
part proofs/digits

import grants
import ./card { Prefix, PrefixLength }

// A tab or a line break in a name could forge a field or a line of the output, and 12 digits could
// be a card number, however they're grouped.
pub type ProductName = Text
  where not it.is_empty()
    // The next line implies this, but proofs about bytes need it.
    and it.bytes.all(byte => byte >= ' ')
    and not it.chars.any(char => char.is_unsafe_to_print())
    and it.bytes.count(byte => byte is '0'..='9') < 12

pub type Country = Text where it.size == 2 and it.bytes.all(byte => byte is 'A'..='Z')

pub data Product { name: ProductName, country: Country, is_commercial: Bool }
pub data Range { start: Prefix, end: Prefix, product: Product }

pub fn Range.length(self) -> Int { @start.size }

pub spec fn number_of(digits: [u8]) -> Int { value_of_digits(digits, 10) }

// What the specification asks of a range, in numbers. It shares no code with `contains`.
pub spec fn covers(range: Range, prefix: [u8]) -> Bool {
  size = range.start.size
  range.end.size == size
    and size <= prefix.size
    and number_of(range.start) <= number_of(prefix[..size]) <= number_of(range.end)
}

// Digit strings of the same length compare as their numbers do.
pub fn Range.contains(self, prefix: Prefix) -> Bool {
  claim result == covers(self, prefix) by {
    if @end.size == @start.size and @start.size <= prefix.size {
      digits_sort_as_numbers(prefix.bytes[..@start.size], @start)
      digits_sort_as_numbers(@end, prefix.bytes[..@start.size])
    }
  }

  claim never panics

  @end.size == @length()
    and @length() <= prefix.size
    and @start.bytes <= prefix.bytes[..@length()] <= @end.bytes
}

// These cases have the names that the Python module gives its problems.
pub table Problem | message: LogLine {
  unreadable      | "it can't be read"
  no_ranges       | "it has no .csv file with a range in it"
  not_utf8        | "it isn't UTF-8"
  bad_header      | "expected the header start,end,product,country,commercial"
  bad_row         | "expected five fields of CSV"
  bad_prefix      | "the start and the end need the same number of digits, from 1 to 11"
  start_after_end | "the start is after the end"
  bad_product     | "the product is blank, or has a character that can't be printed"
  too_many_digits | "the product has 12 or more digits, which could be a card number"
  bad_country     | "the country has to be two capital letters"
  bad_commercial  | "commercial has to be yes or no"
}

pub data BadFolder { problem: Problem }
pub data BadFile { name: Text, line: Int?, problem: Problem }

// The loaded ranges, which stay in Python between lookups.
pub foreign type RangeTable

pub port Ranges {
  RangeTable.load(folder: grants.Readable) -> RangeTable fails BadFolder | BadFile
  RangeTable.longest_prefix(self) readonly -> PrefixLength

  RangeTable.matching(self, prefix: Prefix) readonly -> List<Range>
    guarded claim result.all(range => range.start <= range.end and range.contains(prefix))
}
