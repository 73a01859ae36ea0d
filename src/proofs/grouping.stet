part of card

proof fn trimming_keeps_the_digits(line: [u8]) {
  claim digits_in(line.trim()) == digits_in(line)

  start = spaces_from(line, 0)
  end = spaces_back(line, start, line.size)

  // Trimming cuts off two ends, and neither has a digit in it.
  prove line == line[..start] + line.trim() + line[end..]
  filter_none(line[..start], byte => byte is '0'..='9')
  filter_none(line[end..], byte => byte is '0'..='9')
}

spec fn ungrouped(line: [u8]) -> [u8] { line.trim().filter(byte => byte is not ' ' | '-') }

proof fn ungrouping_leaves_the_digits(line: [u8]) {
  claim (every byte in ungrouped(line) { byte is '0'..='9' })
    == every byte in line.trim() { byte is '0'..='9' | ' ' | '-' }
  claim if every byte in line.trim() { byte is '0'..='9' | ' ' | '-' } {
    ungrouped(line) == digits_in(line) and is_utf8(ungrouped(line))
  }

  trimming_keeps_the_digits(line)
}
