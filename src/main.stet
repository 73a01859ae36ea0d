// CARD_RANGES=FOLDER cardrange --program NAME
//
// Reads card numbers from standard input, one on each line, and prints a line about each card. They
// aren't taken as arguments, which other users can see and shells keep in their history.
import cli
import grants
import io
import settings
import system
import ./answers { print_answer }
import ./card { CardNumber }
import ./fees { Program }
import ./lookup { Catalog }
import ./ranges { BadFile, BadFolder, RangeTable }
import ./redact

// Only print_answer can say anything about a card. cli.read prints the help.
claim never uses Stdout except [print_answer, cli.read]
claim never uses print_answer except [answer_each_line]

// No other code can take a card from the input, to lose it or to log it.
claim never uses Stdin except [answer_each_line]
claim before answer_each_line(_, _) { answer_each_line never called }

// Every card is answered for the program that the command line names.
claim before print_answer(_, _, _, program) {
  any cli.read<Options> returned options { options.program == program }
}

// Nothing gets more of a number, or gives Python more, than the longest range has.
claim before CardNumber.prefix(_, length) { RangeTable.longest_prefix returned length }

claim before RangeTable.matching(_, prefix) {
  any RangeTable.longest_prefix returned length { prefix.size == length }
}

const exit_refused: u8 = 1
const exit_trouble: u8 = 2

// Reads card numbers from standard input, one on each line, and prints each card's product, issuing
// country, whether it's commercial, and its fee class. CARD_RANGES names the folder of range files.
data Options {
  program: Program,  // the merchant's program type
}

Options is cli.Cli { program as "--program" }

// Returns whether every card was found.
fn answer_each_line(catalog: Catalog, program: Program) -> Bool {
  claim never uses Log except [print_answer]
  claim never uses Stdin except [io.each_stdin_line]
  claim io.each_stdin_line.calls.size == 1
  claim succeeds == (io.each_stdin_line returned _)
  claim if succeeds { result == print_answer never returned false }

  var line_number = 0, all_found = true
  io.each_stdin_line(line => {
    claim print_answer.calls.size == 1
    claim before print_answer(answered) { answered == line }

    // The number that's logged is a count of the lines, so it says nothing of the card.
    claim line_number == old line_number + 1
    claim before print_answer(_, number) { number == old line_number + 1 }

    line_number += 1
    if not print_answer(line, line_number, catalog, program) { all_found = false }
  })

  all_found
}

// A file that was left among the ranges by mistake may be named after a card.
fn bad_file_message(file: BadFile) -> LogLine {
  name = redact.without_digits(file.name)
  line = file.line else return "{name}: {file.problem.message}"
  "{name}: line {line}: {file.problem.message}"
}

// The message for an unknown option quotes it, and it may be a card number in the wrong place.
fn report_bad_usage(e: cli.Error) -> u8 {
  if e.reason is :no_operands {
    return io.report(exit_trouble, "cardrange: give card numbers on standard input (see --help)")
  }

  message = redact.without_digits(e.text().unquoted())
  io.report(exit_trouble, "cardrange: {system.unquoted_line(message)} (see --help)")
}

fn main() -> u8 {
  // A script can rely on the exit code.
  claim if result == 0 {
    answer_each_line returned _ and print_answer never returned false
  }

  claim if result == 1 { print_answer returned false }
  claim every answer_each_line returned all_found {
    result == if all_found { 0 } else { 1 }
  }

  options = cli.read<Options>("cardrange") catch e { return report_bad_usage(e) }

  // This isn't an option, because the runtime may log the name of a missing folder before main
  // starts, and an argument may be a card number.
  setting = settings.path("CARD_RANGES") catch e { return settings.report(e) }
  folder = setting
    else return io.report(exit_trouble, "cardrange: set CARD_RANGES to the folder of range files")

  catalog = Catalog.load(grants.readable(folder)) catch e {
    return match e {
      BadFolder(bad) => io.report(exit_trouble, "cardrange: CARD_RANGES: {bad.problem.message}")
      BadFile(bad) => io.report(exit_trouble, "cardrange: {bad_file_message(bad)}")
    }
  }

  all_found = answer_each_line(catalog, options.program) catch e {
    return io.report(exit_trouble, "cardrange: {e}")
  }

  if all_found { 0 } else { exit_refused }
}
