fn prefix_of(line: Str, length: PrefixLength) -> Text? {
  number = try CardNumber.parse(line)
  number.prefix(length)
}

test "a prefix is the first digits" {
  expect prefix_of("4123456789012345", 1) == "4"
  expect prefix_of("4123456789012345", 6) == "412345"
  expect prefix_of("012345678901", 11) == "01234567890"
}

test "spaces and hyphens are ignored" {
  line = each("4123 4567 8901 2345", "4123-4567-8901-2345", " 4123456789012345\t")
  expect prefix_of(line, 8) == "41234567"
}

test "a number has 12 to 19 digits" {
  size = each(0..25)
  expect (prefix_of("4".repeat(size), 1) is not none) == (12 <= size <= 19)
}

test "anything else in a number is refused" {
  line = each("412345678901234x", "+4123456789012345", "41234567\t89012345", "４１２３４５")
  expect prefix_of(line, 1) is none
}

test "bytes that aren't text are refused" {
  expect CardNumber.parse(concat(["412345678901234", [0xff]])) is none
}
