// Holds a card number so that the rest of the program can only see how it begins.
part proofs/grouping

// Only this module can look inside the seal, and it can't be printed or passed to any port.
sealed Hidden

type Digits = Text where 12 <= it.size <= 19 and is_digits(it)

// A prefix is shorter than the shortest card number, so it's never a whole one.
pub type PrefixLength = Int where 1 <= it <= 11
pub type Prefix = Text where 1 <= it.size <= 11 and is_digits(it)

pub type CardNumber { digits: Hidden<Digits> }

fn is_digits(text: Str) -> Bool { text.bytes.all(byte => byte is '0'..='9') }

pub spec fn digits_in(line: [u8]) -> [u8] { line.filter(byte => byte is '0'..='9') }

pub spec fn is_card_number(line: [u8]) -> Bool {
  12 <= digits_in(line).size <= 19 and every byte in line.trim() { byte is '0'..='9' | ' ' | '-' }
}

// Reads a number of 12 to 19 digits, ignoring the spaces and hyphens that people group them with.
pub fn CardNumber.parse(line: [u8]) -> CardNumber? {
  claim (result is not none) == is_card_number(line)
  claim if result is some(number) { number.all_digits() == digits_in(line) }

  proof ungrouping_leaves_the_digits(line)
  text = try line.trim().filter(byte => byte is not ' ' | '-').into_text()
  CardNumber { digits: Hidden(try Digits.of(text)) }
}

fn CardNumber.revealed(self) -> Str { reveal @digits }

// Lets other modules' claims speak of the whole number. Their code can't call it.
pub spec fn CardNumber.all_digits(self) -> [u8] { @revealed().bytes }

// This is the only way for another module to learn anything about a number.
pub fn CardNumber.prefix(self, length: PrefixLength) -> Prefix {
  claim @revealed().starts_with(result) and result.size == length and length < @revealed().size

  @revealed()[..length]
}
