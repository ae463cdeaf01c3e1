// The command that drives the library.
import cli
import io
import json { Json }
import system
import time { Date }
import /tax_residence { Rules, Traveler, assess, assess_as_at, report }

// Works out a traveler's periods of tax residence.
data Options {
  rules: cli.File,     // thresholds, windows and backdating rules, as JSON
  traveler: cli.File,  // travel dates and permanent homes, as JSON
  as_at: Date?,        // show how things stood on this day of the records
}

Options is cli.Cli {
  rules as "RULES", traveler as "TRAVELER", as_at as "--as-at DATE"
}

type Failure { exit_code: u8, message: Text }

const invalid_input: u8 = 1
const unreadable_input: u8 = 2
const lost_output: u8 = 3

// Reads strictly, since a misspelled name would otherwise drop facts without a word.
fn load<T: Json + Owned>(file: cli.File, role: Str) -> T {
  source = io.read(file.path()) catch e {
    fail Failure { exit_code: unreadable_input, message: "{e}" }
  }

  json.decode_strict<T>(source) catch e {
    fail Failure { exit_code: invalid_input, message: "in the {role} file: {e}" }
  }
}

fn run(options: Options) {
  rules = load<Rules>(options.rules, "rules")
  traveler = load<Traveler>(options.traveler, "traveler")
  assessment = match options.as_at {
    some(date) => assess_as_at(rules, traveler, date)
    none => assess(rules, traveler)
  } catch e {
    fail Failure { exit_code: invalid_input, message: "{e}" }
  }

  io.with_stdout(add => add(report(rules, assessment))) catch e {
    fail Failure { exit_code: lost_output, message: "the output is incomplete: {e}" }
  }
}

fn main() -> u8 {
  options = cli.read<Options>("residence") catch e { return cli.report(e) }
  run(options) catch failure {
    return io.report(failure.exit_code, "residence: {system.unquoted_line(failure.message)}")
  }

  0
}
