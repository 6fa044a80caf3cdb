import ./calendar { Span }
import ./rates { DailyRate }
import ./samples { ann, certificate, date, march, standard }

fn rate(from: Str, pence: Pence) -> DailyRate { DailyRate { from: date(from), pence } }

// She waits on March 1 and 2, has full pay to the 8th, half pay to the 11th, and none on the 12th.
fn ann_at(daily_rates: List<DailyRate>) -> Employee {
  Employee { ..ann([march(1, 12)]), daily_rates }
}

fn run_over(period: Span, employee: Employee, policy: Policy = standard) -> PayRun {
  pay_run(policy, employee, period.from, period.to)
}

fn amounts(run: PayRun) -> List<Int> { run.days.map(day => Int(day.pence)) }

test "a day is worth the rate on its own date, and each half is rounded up" {
  rates = [rate("2027-03-11", 0), rate("2020-01-01", 7), rate("2027-03-05", 101)]
  run = run_over(march(1, 31), ann_at(rates))
  expect amounts(run) == [0, 0, 7, 7, 101, 101, 51, 51, 0, 0]
  expect run.full_pay == Subtotal { days: 4, pence: 216 }
  expect run.half_pay == Subtotal { days: 3, pence: 102 }
  expect run.not_paid == Subtotal { days: 3, pence: 0 }
  expect run.total_pence == 318
}

test "a run includes both of its ends, and may start before the date of hire" {
  employee = ann_at([rate("2026-03-10", 100)])
  expect amounts(run_over(march(8, 9), employee)) == [100, 50]
  expect amounts(run_over(march(9, 9), employee)) == [50]
  expect amounts(run_over(Span { ..march(3, 3), from: date("2026-01-01") }, employee))
    == [0, 0, 100]
  expect pay_run(
    standard,
    employee,
    date("2027-03-09"),
    date("2027-03-08"),
  ) fails :ends_before_start
}

const strict = Policy { ..standard, self_certified_days: 0 }

// Her certificate for the 3rd and 4th comes on the 8th, just in time for both.
fn ann_certified_late(daily_rates: List<DailyRate>) -> Employee {
  Employee { ..ann_at(daily_rates), certificates: [certificate(march(3, 4), "2027-03-08")] }
}

test "a certificate counts if it came by the cut-off" {
  employee = ann_certified_late([rate("2026-03-10", 100)])
  expect run_over(march(1, 7), employee, strict).total_pence == 0
  expect run_over(march(1, 8), employee, strict).total_pence == 200
}

test "only a day that's paid needs a rate, and the earliest without one is named" {
  expect amounts(run_over(march(1, 2), ann_at([]))) == [0, 0]
  expect amounts(run_over(march(12, 31), ann_at([]))) == [0]
  expect run_over(march(1, 31), ann_at([rate("2027-03-05", 1)])) fails :no_rate(Date {
    year: 2027,
    month: 3,
    day: 3,
  })
}
