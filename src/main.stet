// The command that drives the library. It reads a policy and one employee's record.
import cli
import io
import json { Json }
import system
import ./employee { Employee }
import ./ledger
import ./policy { Policy }
import ./report

// Works out sick pay for linked spells of absence.
data Options { command: Command }

type Command =
  | days(policy: cli.File, employee: cli.File)  // label each missed day with its pay level

Options is cli.Cli { command as "COMMAND" }

// A file that can't be read, or that holds something that can't be right.
type BadInput { message: Text }

// Unknown names are refused, since a misspelled "certificates" would silently cost somebody pay.
fn load<T: Json + Owned>(file: cli.File) -> T {
  bytes = io.read(file.path()) catch e { fail BadInput { message: e.unquoted() } }
  json.decode_strict<T>(bytes) catch e { fail BadInput { message: "{file.text()}: {e}" } }
}

fn answer(options: Options) -> Text {
  match options.command {
    :days(policy_file, employee_file) => {
      report.spells_text(ledger.assess(load<Policy>(policy_file), load<Employee>(employee_file)))
    }
  }
}

fn main() -> u8 {
  options = cli.read<Options>("sickpay") catch e { return cli.report(e) }
  output = answer(options) catch e {
    return io.report(2, "sickpay: {system.unquoted_line(e.message)}")
  }

  io.with_stdout(add => add(output)) catch e {
    return io.report(3, "sickpay: the output is incomplete: {e}")
  }

  0
}
