const visa = Product { name: "Visa Classic", country: "US", is_commercial: false }

fn visa_range(start: Prefix, end: Prefix) -> Range { Range { start, end, product: visa } }

test "a range contains the prefixes from its start to its end" {
  number = each(0..1000)
  expect visa_range("09", "41").contains(number.zero_pad(3)) == (90 <= number <= 419)
}

test "a range of any length includes both of its ends, and neither neighbor" {
  size = each(1..=11)

  // From two digits up, each end has a carry beside it, as 100 and 799 have.
  (low, high) = (Int(10).pow(size - 1), 8 * Int(10).pow(size - 1) - 1)
  range = visa_range(low.zero_pad(size), high.zero_pad(size))

  (number, is_inside) = each((low - 1, false), (low, true), (high, true), (high + 1, false))
  rest = each("", "0", "9").repeat(11 - size)
  expect range.contains(number.zero_pad(size) + rest) == is_inside
}

test "a range of one prefix contains no prefix that differs from it in any digit" {
  prefix = "41234567814"
  range = visa_range(prefix, prefix)
  expect range.contains(prefix)

  at = each(0..11)
  expect not range.contains(prefix[..at] + each("0", "9") + prefix[at + 1..])
}

test "a range that's backwards, uneven or longer than the prefix doesn't contain it" {
  range = each(visa_range("49", "40"), visa_range("4", "49"), visa_range("4000", "4999"))
  expect not range.contains("450")
}

test "a product's name has fewer digits than any card number" {
  (piece, count) = (each("0", "9 ", "4-x"), each(0..=20))
  expect (ProductName.of("Visa " + piece.repeat(count)) is not none) == (count < 12)
}

test "the module answers from every file in the folder" {
  ranges = RangeTable.load(grants.readable("testdata/ranges"))
  expect ranges.longest_prefix() == 8
  expect ranges.matching("41111111") == [visa_range("4", "4")]
  expect ranges.matching("44850010").map(range => range.length()).sorted() == [1, 6, 8]
  expect ranges.matching("27209999").map(range => range.product.name) == ["Mastercard Standard"]
  expect ranges.matching("27210000").is_empty()
}

test "the module's errors arrive as failures" {
  expect RangeTable.load(grants.readable("testdata/backwards")) fails BadFile {
    name: "visa.csv",
    line: 2,
    problem: :start_after_end,
  }

  expect RangeTable.load(grants.readable("empty")) fails BadFolder { problem: :no_ranges }
}
