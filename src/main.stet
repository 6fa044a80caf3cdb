// The command that drives the library. It reads a policy and one employee's record.
import cli
import io
import json { Json }
import sickpay {
  Employee, OpenSpell, PartialReturn, PayRefusal, PayRun, Policy, Span, Week, assess, outlook_on,
  pay_run_with_previous_policy,
}
import system
import time { Date }
import ./report

// Works out sick pay for linked spells of absence.
data Options { command: Command }

type Command =
  | days(policy: cli.File, employee: cli.File)  // label each missed day with its pay level
  // show what's left for an absence from DATE
  | outlook(policy: cli.File, employee: cli.File, date: Date)
  // price a pay period, and settle earlier days
  | pay(policy: cli.File, employee: cli.File, from: Date, to: Date, PayOptions)

data PayOptions {
  previous: cli.File?,         // the employee's record as the last run used it
  previous_policy: cli.File?,  // the policy that the last run used
}

Options is cli.Cli { command as "COMMAND" }

PayOptions is cli.Cli {
  previous as "--previous RECORD"
  previous_policy as "--previous-policy FILE"
}

// A file that can't be read, or input that can't be right.
type BadInput { message: Text }

fn read(file: cli.File) -> List<u8> {
  io.read(file.path()) catch e { fail BadInput { message: e.unquoted() } }
}

// Unknown names are refused, since a misspelled "certificates" would silently cost somebody pay.
fn decode<T: Json + Owned>(file: cli.File, bytes: [u8]) -> T {
  json.decode_strict<T>(bytes) catch e { fail BadInput { message: "{file.text()}: {e}" } }
}

fn load_policy(file: cli.File) -> Policy { decode<Policy>(file, read(file)) }

// `Employee` refuses a possible relapse, but can't say its date. These fields are enough for that.
data Sickness is Json { works: Week, absences: List<Span>, partial_returns: List<PartialReturn> }

fn load_employee(file: cli.File) -> Employee {
  bytes = read(file)
  decode<Employee>(file, bytes) catch e {
    entered = json.decode<Sickness>(bytes) catch _ { fail e }
    from = sickpay.first_possible_relapse(entered.works, entered.absences, entered.partial_returns)
      else fail e
    fail BadInput {
      message: "{file.text()}: the absence from {from} starts during a partial return,"
        + " and covers a day that was worked."
        + " For a relapse, take its dates out of every partial return."
        + " Otherwise, take the worked days out of the absence.",
    }
  }
}

// What the files that `pay` is given hold.
data PayFiles { policy: Policy, employee: Employee, previous: Employee?, previous_policy: Policy }

fn load_pay_files(policy_file: cli.File, employee_file: cli.File, options: PayOptions) -> PayFiles {
  policy = load_policy(policy_file)
  employee = load_employee(employee_file)
  previous = options.previous.map(file => load_employee(file))
  previous_policy = options.previous_policy.map(file => load_policy(file)) else policy
  PayFiles { policy, employee, previous, previous_policy }
}

// Without the previous record, an absence that was entered late would be taken to have been paid on
// trust.
fn PayFiles.needs_previous(self, from: Date) -> Bool {
  @previous is none
    and (@policy.pay_on_trust or @previous_policy.pay_on_trust)
    and sickpay.has_missed_before(@employee, from)
}

// Why the command refuses a run. The library can't tell that it `needs_previous`.
type Refusal = needs_previous | open_spell(OpenSpell) | not_priced(PayRefusal)

fn PayFiles.run(self, from: Date, to: Date) -> PayRun fails Refusal {
  // A run that ends before it starts is refused for that instead.
  if from <= to and @needs_previous(from) { fail Refusal.needs_previous }
  previous = @previous else @employee
  pay_run_with_previous_policy(@policy, @employee, from, to, previous, @previous_policy) catch e {
    match e {
      OpenSpell(open) => fail Refusal.open_spell(open)
      PayRefusal(refusal) => fail Refusal.not_priced(refusal)
    }
  }
}

fn Refusal.message(
  self,
  from: Date,
  to: Date,
  employee_file: cli.File,
  options: PayOptions,
) -> Text {
  match self {
    :not_priced(:ends_before_start) => "the run ends on {to}, before it starts on {from}"
    :needs_previous => "a policy pays on trust, and a working day was missed before {from}."
      + " Give --previous the record that the last run used."
    :open_spell(open) => "the policy has changed, and the spell from {open.began} is still open."
      + " Keep the old policy for this employee for now."
    :not_priced(:no_rate(date, record)) => {
      file = if record == :previous { options.previous else employee_file } else { employee_file }
      "{file.text()}: has no daily rate for {date}"
    }
  }
}

fn answer(options: Options) -> Text {
  match options.command {
    :days(policy_file, employee_file) => {
      report.spells_text(assess(load_policy(policy_file), load_employee(employee_file)))
    }
    :outlook(policy_file, employee_file, date) => {
      policy = load_policy(policy_file)
      employee = load_employee(employee_file)
      found = outlook_on(policy, employee, date) catch e {
        fail BadInput { message: "{date} is before the date of hire, {e.hired}" }
      }

      report.outlook_text(found)
    }
    :pay(policy_file, employee_file, from, to, pay_options) => {
      files = load_pay_files(policy_file, employee_file, pay_options)
      run = files.run(from, to) catch e {
        fail BadInput { message: e.message(from, to, employee_file, pay_options) }
      }

      report.pay_run_text(run)
    }
  }
}

// Writes the output, and returns the exit code.
fn print(output: Str) -> u8 {
  io.with_stdout(add => add(output)) catch e {
    return io.report(3, "sickpay: the output is incomplete: {e}")
  }

  0
}

fn main() -> u8 {
  // If `cli` printed the help, a failure to write it would exit with 101.
  options = cli.read<Options>("sickpay", prints_help: false) catch e {
    if e.reason != :help { return cli.report(e) }
    return print(e.help.map(line => "{line}\n").join(""))
  }

  output = answer(options) catch e {
    return io.report(2, "sickpay: {system.unquoted_line(e.message)}")
  }

  print(output)
}
