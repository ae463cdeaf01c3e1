// The command that drives the library.
import cli
import io
import json
import ./rules { Rules }

// Checks a file of residence rules.
data Options { rules: cli.File }

Options is cli.Cli { rules as "RULES" }

fn main() -> u8 {
  options = cli.read<Options>("residence") catch e { return cli.report(e) }
  source = io.read(options.rules.path()) catch e { return io.report(2, "residence: {e}") }
  _ = json.decode_strict<Rules>(source) catch e { return io.report(1, "residence: {e}") }
  0
}
