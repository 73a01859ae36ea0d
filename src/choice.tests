import ./card { Prefix }

const classic = Product { name: "Classic", country: "US", is_commercial: false }
const fleet = Product { name: "Fleet", country: "US", is_commercial: true }

fn at(prefix: Prefix, product: Product) -> Range { Range { start: prefix, end: prefix, product } }

test "the longest prefix wins, wherever it is in the list" {
  var matches: List<Range> = [at("4", classic), at("41", classic)]
  matches.insert(each(0..=2), at("411", fleet))
  expect winning_product(matches) == fleet
}

test "a longer prefix beats a shorter one, even if its range is wider" {
  wide = Range { start: "10", end: "99", product: fleet }
  expect winning_product([at("4", classic), wide]) == fleet
}

test "no match has no winner" { expect winning_product([]) fails :no_range }

test "products that differ in any way can't tie" {
  rival = each(
    Product { ..classic, name: "Gold" },
    Product { ..classic, country: "CA" },
    Product { ..classic, is_commercial: true },
  )
  expect winning_product([at("41", classic), at("4", fleet), at("41", rival)]) fails :tie
}

test "a repeated product isn't a tie" {
  expect winning_product([at("41", fleet), Range { start: "40", end: "49", product: fleet }])
    == fleet
}

test "a tie between shorter ranges doesn't matter" {
  expect winning_product([at("4", classic), at("4", fleet), at("41", fleet)]) == fleet
}
