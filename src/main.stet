// The command that drives the library. It reads a policy and one employee's record.
import cli
import io
import json { Json }
import sickpay { Employee, Policy, assess, outlook_on }
import system
import time { Date }
import ./report

// Works out sick pay for linked spells of absence.
data Options { command: Command }

type Command =
  | days(policy: cli.File, employee: cli.File)  // label each missed day with its pay level
  // show what's left for an absence from DATE
  | outlook(policy: cli.File, employee: cli.File, date: Date)

Options is cli.Cli { command as "COMMAND" }

// A file that can't be read, or input that can't be right.
type BadInput { message: Text }

// Unknown names are refused, since a misspelled "certificates" would silently cost somebody pay.
fn load<T: Json + Owned>(file: cli.File) -> T {
  bytes = io.read(file.path()) catch e { fail BadInput { message: e.unquoted() } }
  json.decode_strict<T>(bytes) catch e { fail BadInput { message: "{file.text()}: {e}" } }
}

fn answer(options: Options) -> Text {
  match options.command {
    :days(policy_file, employee_file) => {
      report.spells_text(assess(load<Policy>(policy_file), load<Employee>(employee_file)))
    }
    :outlook(policy_file, employee_file, date) => {
      policy = load<Policy>(policy_file)
      employee = load<Employee>(employee_file)
      found = outlook_on(policy, employee, date) catch e {
        fail BadInput { message: "{date} is before the date of hire, {e.hired}" }
      }

      report.outlook_text(found)
    }
  }
}

fn main() -> u8 {
  options = cli.read<Options>("sickpay") catch e { return cli.report(e) }
  output = answer(options) catch e {
    return io.report(2, "sickpay: {system.unquoted_line(e.message)}")
  }

  io.with_stdout(add => add(output)) catch e {
    return io.report(3, "sickpay: the output is incomplete: {e}")
  }

  0
}
