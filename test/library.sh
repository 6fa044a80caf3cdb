#!/bin/sh
# Uses the library from a project of its own, as somebody's payroll program would.
set -eu

. "$(dirname "$0")/other-project.inc"

cat > src/main.stet <<'END'
import time { Date }
import employer/sickpay { Band, Certificate, DailyRate, Employee, NotYetHired, OpenSpell, PartialReturn, PayRun, Policy, Span }

fn march(day: Int) -> Date { Date.read("2027-03-{day.zero_pad(2)}") else panic("it's in March") }

// A caller can name the public methods of the library's types, even those for proofs, and their labels.
pub spec fn names_methods(policy: Policy, one: Employee, two: Employee, run: PayRun) -> Bool {
  one.agrees_before(two, cut: 0)
    and one.knew_the_same(two.with_certificates_before(cut: 0), cut: 0)
    and run.is_answer(policy.with_trust(true), one, two, was_trusting: false)
}

fn main() {
  policy = Policy {
    waiting_days: 1,
    link_gap_days: 14,
    rolling_months: 12,
    self_certified_days: 0,
    certificate_limit_days: 5,
    bands: [Band { from_months: 0, full_days: 2, half_days: 5 }],
  }

  employee = Employee {
    hired: march(2),
    works: [:mon, :tue],
    absences: [Span { from: march(8), to: march(9) }],
    partial_returns: [PartialReturn { from: march(15), to: march(16), works: [:mon] }],
    certificates: [Certificate { from: march(9), to: march(9), received: march(12) }],
    daily_rates: [DailyRate { from: march(2), pence: 9001 }],
  }

  for spell in sickpay.assess(policy, employee) {
    for day in spell.days { Console.print("{day.date} {day.level.name} {day.evidence.name}") }
  }

  for date in [march(22), march(1)] {
    outlook = sickpay.outlook_on(policy, employee, date) catch NotYetHired(e) {
      Console.print("hired on {e.hired}")
      continue
    }

    for stage in outlook.stages { Console.print("{stage.due.name} from {stage.from}") }
  }

  relapse = Span { from: march(15), to: march(19) }
  if sickpay.first_possible_relapse(employee.works, [relapse], employee.partial_returns) is some(from) {
    Console.print("possible relapse from {from}")
  }

  for record in [employee, Employee { ..employee, daily_rates: [] }] {
    run = sickpay.pay_run(policy, record, march(10), march(16), employee) catch e {
      match e {
        :no_rate(date, lacking) => Console.print("the {lacking.name} record has no rate for {date}")
        :ends_before_start => Console.print("it ends before it starts")
      }

      continue
    }

    for day in run.days { Console.print("{day.date} {day.level.name} {day.pence}") }
    for day in run.adjustments { Console.print("{day.date} adjusted by {day.pence}") }
    for day in run.awaited { Console.print("{day.date} awaits {day.pence} until {day.deadline}") }
    Console.print("total {run.total_pence}")
  }

  trusting = sickpay.pay_run(Policy { ..policy, pay_on_trust: true }, employee, march(10), march(16), employee)
  for day in trusting.days { Console.print("{day.date} {day.pence}, on trust: {day.is_on_trust}") }
  for day in trusting.adjustments { Console.print("{day.date} adjusted by {day.pence}, was on trust: {day.was_on_trust}") }
  if trusting.on_trust is some(subtotal) { Console.print("{subtotal.pence} on trust") }

  for last in [Policy { ..policy, pay_on_trust: true }, Policy { ..policy, waiting_days: 2 }] {
    run = sickpay.pay_run_with_previous_policy(policy, employee, march(10), march(16), employee, last) catch OpenSpell(e) {
      Console.print("the spell from {e.began} is open")
      continue
    }

    Console.print("total {run.total_pence}, with trust turned off")
  }

  for date in [march(8), march(9)] { Console.print("missed before {date}: {sickpay.has_missed_before(employee, date)}") }
}
END

cat > expected <<'END'
2027-03-08 waiting missing
2027-03-09 full restored
2027-03-16 uncertified missing
half from 2027-03-22
exhausted from 2027-04-06
hired on 2027-03-02
possible relapse from 2027-03-15
2027-03-16 uncertified 0
2027-03-09 adjusted by 9001
2027-03-16 awaits 9001 until 2027-03-21
total 9001
the current record has no rate for 2027-03-09
2027-03-16 9001, on trust: true
2027-03-09 adjusted by 0, was on trust: true
9001 on trust
total 0, with trust turned off
the spell from 2027-03-08 is open
missed before 2027-03-08: false
missed before 2027-03-09: true
END
stet run > printed
diff expected printed
