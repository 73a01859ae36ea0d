import sim
import ./card { Prefix }
import ./ranges { Range, Ranges }

const gold = Product { name: "Gold", country: "US", is_commercial: false }

fn sample_catalog() -> Catalog { Catalog.load(grants.readable("testdata/ranges")) }
fn card_number(text: Str) -> CardNumber { CardNumber.parse(text) else panic("a bad test number") }
fn gold_range(start: Prefix, end: Prefix) -> Range { Range { start, end, product: gold } }

test "a card gets its longest range's product and its program's fee class" {
  product = Product { name: "Visa Purchasing", country: "US", is_commercial: true }
  expect sample_catalog().quote(card_number("4485002012345678"), :consumer_only)
    == Quote { product, fee_class: :non_qualified }
}

test "the module is told only as many digits as its longest range has" {
  _ = sample_catalog().quote(card_number("4485001912345678"), :general)
  expect RangeTable.matching.calls.map(call => call.args.prefix) == ["44850019"]
}

test "a card in no range is refused" {
  expect sample_catalog().quote(card_number("9111111111111111"), :general) fails :no_range
}

test "a card in tied ranges is refused" {
  catalog = sample_catalog()
  rival = Range { start: "40", end: "41", product: Product { ..gold, name: "Silver" } }
  RangeTable.matching.answer_next([gold_range("41", "42"), rival])
  expect catalog.quote(card_number("4111111111111111"), :general) fails :tie
}

// Gives the same answer for every prefix. `answer_next` won't give one that breaks a guarded claim.
type FixedAnswer { answer: List<Range> }

FixedAnswer is Ranges {
  fn load(self, folder: grants.Readable) -> RangeTable { RangeTable.load(folder) }
  fn longest_prefix(self, table: RangeTable) -> PrefixLength { table.longest_prefix() }
  fn matching(self, _table: RangeTable, _prefix: Prefix) -> List<Range> { @answer }
}

test "one wrong range spoils the module's whole answer, but not the next lookup" {
  wrong = each(
    gold_range("42", "49"),                // It starts after the prefix.
    gold_range("30", "40"),                // It ends before it.
    gold_range("42", "40"),                // It's backwards.
    gold_range("4", "49"),                 // Its ends have different lengths.
    gold_range("411111111", "411111111"),  // It's longer than what was asked.
  )

  catalog = sample_catalog()
  number = card_number("4111111111111111")
  sim.allow_panics(1)
  with Ranges = FixedAnswer { answer: [gold_range("411111", "411111"), wrong] } {
    expect catalog.quote(number, :general) fails :bad_answer
  }

  expect catalog.quote(number, :general).product.name == "Visa Classic"
}
