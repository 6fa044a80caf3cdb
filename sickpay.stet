// Works out sick pay for linked spells of absence. This is what other programs import. The rules,
// and the claims about them, are in src/.
pub module

import time { Date }
import ./src/balance
import ./src/calendar
import ./src/change
import ./src/employee
import ./src/evidence
import ./src/ledger
import ./src/outlook
import ./src/payrun
import ./src/policy
import ./src/rates

// What the employer supplies.
pub type Policy = policy.Policy
pub type Band = policy.Band
pub type Count = policy.Count

// One employee's record.
pub type Employee = employee.Employee
pub type Week = calendar.Week
pub type Weekday = calendar.Weekday
pub type Span = calendar.Span
pub type PartialReturn = employee.PartialReturn
pub type Certificate = evidence.Certificate
pub type DailyRate = rates.DailyRate
pub type DailyRates = rates.DailyRates
pub type Pence = rates.Pence

// What `assess` answers with.
pub type Spell = ledger.Spell
pub type Opening = ledger.Opening
pub type Allowance = policy.Allowance
pub type Balance = balance.Balance
pub type Day = ledger.Day
pub type Level = ledger.Level
pub type Due = balance.Due
pub type Evidence = evidence.Evidence

// What `outlook_on` answers with.
pub type Outlook = outlook.Outlook
pub type Stage = outlook.Stage
pub type NotYetHired = outlook.NotYetHired

// What `pay_run` answers with.
pub type PayRun = payrun.PayRun
pub type PricedDay = payrun.PricedDay
pub type Adjustment = payrun.Adjustment
pub type AwaitedDay = payrun.AwaitedDay
pub type Subtotal = payrun.Subtotal
pub type PayRefusal = payrun.PayRefusal
pub type Record = payrun.Record
pub type OpenSpell = change.OpenSpell

// Returns the employee's spells in date order, with the pay level of each day that they missed.
pub fn assess(policy: Policy, employee: Employee) -> List<Spell> {
  claim never panics
  claim terminates
  claim result == ledger.assess(policy, employee)

  ledger.assess(policy, employee)
}

// Returns the allowance that's left on `date`, and what a full-time absence from then would get.
// Sickness on or after that date isn't counted.
pub fn outlook_on(policy: Policy, employee: Employee, date: Date) -> Outlook fails NotYetHired {
  claim never panics
  claim terminates
  claim fails == (date < employee.hired)
  claim if succeeds {
    outlook.outlook_on(policy, employee, date) returns told and result == told
  }

  outlook.outlook_on(policy, employee, date)
}

// Returns what's to be paid for the days `from` to `to`, and for earlier days that have changed,
// counting only the certificates that were received by `to`. `previous` is the record as the last
// run used it. If you pass `employee` again, a late entry or a correction goes unnoticed, and with
// `pay_on_trust` the run may take back money that was never paid. See `has_missed_before`.
// The last run is taken to have used the same policy.
pub fn pay_run(
  policy: Policy,
  employee: Employee,
  from: Date,
  to: Date,
  previous: Employee,
) -> PayRun fails PayRefusal {
  claim never panics
  claim terminates
  claim if succeeds {
    payrun.price_run(policy, employee, from, to, previous, policy) returns run and result == run
  }

  claim if fails refusal {
    payrun.price_run(policy, employee, from, to, previous, policy) fails same and refusal == same
  }

  payrun.price_run(policy, employee, from, to, previous, policy)
}

// Like `pay_run`, where the last run used `previous_policy`. A change of `pay_on_trust` is adjusted
// for. Any other change is refused while a spell is open, so keep the old policy until it isn't.
pub fn pay_run_with_previous_policy(
  policy: Policy,
  employee: Employee,
  from: Date,
  to: Date,
  previous: Employee,
  previous_policy: Policy,
) -> PayRun fails PayRefusal | OpenSpell {
  claim never panics
  claim terminates
  claim if succeeds {
    change.pay_run(policy, employee, from, to, previous, previous_policy) returns run
      and result == run
  }

  claim if fails refusal {
    change.pay_run(policy, employee, from, to, previous, previous_policy) fails same
      and refusal == same
  }

  change.pay_run(policy, employee, from, to, previous, previous_policy)
}

// Says whether a working day was missed before `date`. If so, and either policy pays on trust, a
// run from that date needs the record that the last run really used.
pub fn has_missed_before(employee: Employee, date: Date) -> Bool {
  claim never panics
  claim terminates
  claim result == employee.has_missed_before(date)

  employee.has_missed_before(date)
}

// An `Employee` can't have an absence that starts during a partial return and covers a day that was
// worked. Call this before you build one, to get the first date of the earliest such absence.
pub fn first_possible_relapse(
  works: Week,
  absences: [Span],
  partial_returns: [PartialReturn],
) -> Date? {
  claim never panics
  claim terminates
  claim result == employee.first_possible_relapse(works, absences, partial_returns)

  employee.first_possible_relapse(works, absences, partial_returns)
}

// Returns the day of the week, as a `Week` names it.
pub fn weekday_of(date: Date) -> Weekday { calendar.weekday_of(date) }
