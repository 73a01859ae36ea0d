// These tests run the real main, with the real Python module, on a simulated machine.
import sim
import server/scenarios { CommandResult, becomes_true, run_command, start_command }
import ./card { Prefix, PrefixLength }
import ./ranges { Product, Range, Ranges }

const general = "--program general"
const consumer_only = "--program consumer-only"

const classic = "product=Visa Classic\tcountry=US\tcommercial=no\tfee_class=consumer\n"
const purchasing = "product=Visa Purchasing\tcountry=US\tcommercial=yes\tfee_class="

fn with_ranges(folder: Str, scene: fn()) {
  scenarios.run(main, autostart: false, settings: ["CARD_RANGES={folder}"], scene)
}

fn with_tool(scene: fn()) { with_ranges("testdata/ranges", scene) }

test "a consumer card has the same fee class on every program" with scenarios {
  with_tool(() => {
    expect run_command(each(general, consumer_only), input: "4111 1111 1111 1111\r\n")
      == CommandResult { stdout: classic }
  })
}

test "a commercial card downgrades on a consumer-only program" with scenarios {
  with_tool(() => {
    expect run_command(general, input: "4484000000000000")
      == CommandResult { stdout: "{purchasing}commercial\n" }
    expect run_command(consumer_only, input: "4484000000000000")
      == CommandResult { stdout: "{purchasing}non-qualified\n" }
  })
}

test "every line gets its own answer, even after one is refused" with scenarios {
  input = "4111111111111111\n\n41111111111111x1\n9111111111111111\n4485001000000000\n"
  with_tool(() => {
    expect run_command(general, input: input) == CommandResult {
      exit_code: 1,
      stdout: classic
        + "error=bad_number\nerror=bad_number\nerror=no_range\n"
        + "product=Visa Gift\tcountry=CA\tcommercial=no\tfee_class=consumer\n",
      stderr: "cardrange: line 2: a card number has 12 to 19 digits\n"
        + "cardrange: line 3: a card number has 12 to 19 digits\n"
        + "cardrange: line 4: no range contains this card\n",
    }
  })
}

test "no input gives no output" with scenarios {
  with_tool(() => { expect run_command(general) == CommandResult {} })
}

test "a tie only refuses the cards that are in both ranges" with scenarios {
  input = "4400000000000000\n4399999999999999\n"
  with_ranges("testdata/tied", () => {
    expect run_command(general, input: input) == CommandResult {
      exit_code: 1,
      stdout: "error=tie\n" + classic,
      stderr: "cardrange: line 1: different products tie for this card's longest prefix\n",
    }
  })
}

// Adds a range of 4s to each of the real module's answers, which is wrong for any other card.
type StrayRange {}

StrayRange is Ranges {
  fn load(self, folder: grants.Readable) -> RangeTable { RangeTable.load(folder) }
  fn longest_prefix(self, table: RangeTable) -> PrefixLength { table.longest_prefix() }

  fn matching(self, table: RangeTable, prefix: Prefix) -> List<Range> {
    product = Product { name: "Visa Classic", country: "US", is_commercial: false }
    table.matching(prefix) + [Range { start: "4", end: "4", product }]
  }
}

fn main_with_stray_range() -> u8 {
  with Ranges = StrayRange {} { main() }
}

test "a wrong answer from the module refuses only its own card" with scenarios {
  sim.allow_panics(1)
  input = "4111111111111111\n5560001234567890\n4111111111111111\n"
  settings = ["CARD_RANGES=testdata/ranges"]
  scenarios.run(main_with_stray_range, autostart: false, settings: settings, () => {
    expect run_command(general, input: input) == CommandResult {
      exit_code: 1,
      stdout: classic + "error=bad_answer\n" + classic,
      stderr: "cardrange: line 2: the range module's answer was rejected\n",
    }
  })
}

test "nothing is looked up in a bad file" with scenarios {
  with_ranges("testdata/backwards", () => {
    expect run_command(general, input: "4111111111111111\n") == CommandResult {
      exit_code: 2,
      stderr: "cardrange: \"visa.csv\": line 2: the start is after the end\n",
    }
  })
}

test "a card number in a bad file's name isn't repeated" with scenarios {
  with_ranges("testdata/misnamed", () => {
    expect run_command(general, input: "4123456789012345\n") == CommandResult {
      exit_code: 2,
      stderr: "cardrange: \"################.csv\": line 1: "
        + "expected the header start,end,product,country,commercial\n",
    }
  })
}

test "a card number in a range's product column isn't printed" with scenarios {
  with_ranges("testdata/card_as_product", () => {
    expect run_command(general, input: "4123456789012345\n") == CommandResult {
      exit_code: 2,
      stderr: "cardrange: \"visa.csv\": line 3: "
        + "the product has 12 or more digits, which could be a card number\n",
    }
  })
}

test "the folder of ranges has to be named" with scenarios {
  scenarios.run(main, autostart: false, () => {
    expect run_command(general) == CommandResult {
      exit_code: 2,
      stderr: "cardrange: set CARD_RANGES to the folder of range files\n",
    }
  })
}

test "a clerk gets each answer before typing the next number" with scenarios {
  with_tool(() => {
    process = start_command(general, has_terminal: true)
    process.type_text("4111111111111111\n")
    expect becomes_true(1s, () => process.terminal_output().contains("product=Visa Classic"))
    process.signal(:kill)
  })
}

type Digit = Int where 0 <= it <= 9
type Tail = List<Digit> where 4 <= it.size <= 11

// Each has the 8 digits of the longest range in testdata/ranges.
table Start  | digits: Str {
  consumer   | "41111111"
  commercial | "55600000"
  nested     | "44850015"
  unknown    | "91111111"
  mistyped   | "4111111x"
}

test "digits beyond the longest prefix make no difference to what's printed or logged" (
  start: Start,
  tail: Tail,
  is_general: Bool,
) with scenarios {
  arguments = if is_general { general } else { consumer_only }
  number = start.digits + tail.map(digit => "{digit}").join("")
  with_tool(() => {
    expect run_command(arguments, input: number)
      == run_command(arguments, input: start.digits + "0000")
  })
}

test "a card number among the arguments isn't repeated" with scenarios {
  number = "4123456789012345"
  (arguments, message) = each(
    ("{general} {number}", "give card numbers on standard input"),
    ("{general} --{number}", "unknown option --################"),
    ("{general} --４１２３", "unknown option \"--####\""),
    ("{general} --card={number}", "unknown option --card"),
    ("--program {number}", "--program has to be one of general, consumer-only"),
  )

  with_tool(() => {
    expect run_command(arguments)
      == CommandResult { exit_code: 2, stderr: "cardrange: {message} (see --help)\n" }
  })
}
