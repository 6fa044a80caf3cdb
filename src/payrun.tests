import ./calendar { Span }
import ./rates { DailyRate }
import ./testing/values { certificate, date, dee, march, no_self_certifying, rate, span, standard }

// She waits on March 1 and 2, has full pay to the 8th, half pay to the 11th, and none on the 12th.
fn dee_at(daily_rates: List<DailyRate>) -> Employee {
  Employee { ..dee([march(1, 12)]), daily_rates }
}

fn run_over(period: Span, employee: Employee, policy: Policy = standard) -> PayRun {
  price_run(policy, employee, period.from, period.to, employee, policy)
}

fn amounts(run: PayRun) -> List<Int> { run.days.map(day => Int(day.pence)) }

test "a day is worth the rate on its own date, and each half is rounded up" {
  rates = [rate("2027-03-11", 0), rate("2020-01-01", 7), rate("2027-03-05", 101)]
  run = run_over(march(1, 31), dee_at(rates))
  expect amounts(run) == [0, 0, 7, 7, 101, 101, 51, 51, 0, 0]
  expect run.full_pay == Subtotal { days: 4, pence: 216 }
  expect run.half_pay == Subtotal { days: 3, pence: 102 }
  expect run.not_paid == Subtotal { days: 3, pence: 0 }
  expect run.total_pence == 318
}

test "a run includes both of its ends, and may start before the date of hire" {
  employee = dee_at([rate("2026-03-10", 100)])
  expect amounts(run_over(march(8, 9), employee)) == [100, 50]
  expect amounts(run_over(march(9, 9), employee)) == [50]
  expect amounts(run_over(Span { ..march(3, 3), from: date("2026-01-01") }, employee))
    == [0, 0, 100]
}

test "a run can't end before it starts" {
  from = date("2027-03-09")
  expect price_run(
    standard,
    dee([]),
    from,
    date("2027-03-08"),
    dee([]),
    standard,
  ) fails :ends_before_start
}

// Her certificate for the 3rd and 4th comes on the 8th, just in time for both.
fn dee_certified_late(daily_rates: List<DailyRate>) -> Employee {
  Employee { ..dee_at(daily_rates), certificates: [certificate(march(3, 4), "2027-03-08")] }
}

test "a certificate counts if it came by the cut-off" {
  employee = dee_certified_late([rate("2026-03-10", 100)])
  expect run_over(march(1, 7), employee, no_self_certifying).total_pence == 0
  expect run_over(march(1, 8), employee, no_self_certifying).total_pence == 200
}

test "only a day that's paid needs a rate, and the earliest without one is named" {
  expect amounts(run_over(march(1, 2), dee_at([]))) == [0, 0]
  expect amounts(run_over(march(12, 31), dee_at([]))) == [0]
  employee = dee_at([rate("2027-03-05", 1)])
  expect run_over(march(1, 31), employee) fails :no_rate(Date { day: 3, .. }, :current)
}

test "a day that's restored is paid by the run in which its certificate came, and by no other" {
  employee = dee_certified_late([rate("2026-03-10", 100)])
  expect run_over(march(8, 8), employee, no_self_certifying).adjustments == [
    Adjustment { date: date("2027-03-03"), was: :uncertified, now: :full, pence: 100 },
    Adjustment { date: date("2027-03-04"), was: :uncertified, now: :full, pence: 100 },
  ]
  expect run_over(each(march(5, 7), march(9, 31)), employee, no_self_certifying).adjustments
    .is_empty()
}

fn april_run(employee: Employee, previous: Employee) -> PayRun {
  price_run(standard, employee, date("2027-04-01"), date("2027-04-30"), previous, standard)
}

test "a new rate adjusts only the days whose worth it changes" {
  run = april_run(dee_at([rate("2026-03-10", 99)]), dee_at([rate("2026-03-10", 100)]))
  expect run.adjustments.map(day => (Int(day.date.day), day.pence))
    == [(3, -1), (4, -1), (5, -1), (8, -1)]
  expect run.adjusted == Subtotal { days: 4, pence: -4 }
  expect run.total_pence == -4
}

test "days are settled from the earlier of two dates of hire" {
  paid = dee_at([rate("2026-03-10", 100)])
  not_yet_hired = Employee { ..dee([]), hired: date("2027-06-01") }
  expect april_run(not_yet_hired, paid).adjusted == Subtotal { days: 10, pence: -550 }
  expect april_run(paid, not_yet_hired).adjusted == Subtotal { days: 10, pence: 550 }
}

test "an earlier paid day needs no rate only if its level is the same and neither record has one" {
  unpriced = dee_at([])
  priced = dee_at([rate("2027-03-09", 100)])
  expect april_run(unpriced, unpriced).adjustments.is_empty()
  expect april_run(priced, unpriced) fails :no_rate(Date { day: 9, .. }, :previous)
  expect april_run(unpriced, priced) fails :no_rate(Date { day: 9, .. }, :current)
  expect april_run(dee([]), unpriced) fails :no_rate(Date { day: 3, .. }, :previous)
  expect april_run(unpriced, dee([])) fails :no_rate(Date { day: 3, .. }, :current)

  // With longer service the 9th goes from half pay to full, and both records lack a rate for it.
  senior = Employee { ..unpriced, hired: date("2020-01-01") }
  expect april_run(senior, unpriced) fails :no_rate(Date { day: 9, .. }, :current)
}

test "a withheld day is awaited until its limit, whatever comes after the cut-off" {
  employee = dee_certified_late([rate("2026-03-10", 101)])
  run = run_over(march(9, 9), employee, no_self_certifying)
  expect run.awaited == [
    AwaitedDay { date: date("2027-03-05"), deadline: date("2027-03-10"), pence: 101 },
    AwaitedDay { date: date("2027-03-08"), deadline: date("2027-03-13"), pence: 101 },
    AwaitedDay { date: date("2027-03-09"), deadline: date("2027-03-14"), pence: 51 },
  ]
  expect run.total_pence == 0
  expect run_over(march(10, 10), employee, no_self_certifying).awaited[0].date == date("2027-03-08")
  expect run_over(march(7, 7), employee, no_self_certifying).awaited[0].date == date("2027-03-03")
}

test "a withheld day needs a rate only while it's awaited" {
  expect run_over(march(15, 15), dee_at([]), no_self_certifying) fails :no_rate(
    Date { day: 11, .. },
    :current,
  )
  expect run_over(march(1, 16), dee_at([]), no_self_certifying).not_paid.days == 10
}

test "no deadline is after the last date" {
  patient = Policy { ..no_self_certifying, certificate_limit_days: each(5, Int.max_value()) }
  employee = Employee {
    ..dee_at([rate("2026-03-10", 1)]),
    absences: [span("9999-12-27", "9999-12-31")],
  }

  expect run_over(span("9999-12-01", "9999-12-30"), employee, patient).awaited
      .map(day => day.deadline)
    == [last_date, last_date]
  expect run_over(span("9999-12-01", "9999-12-31"), employee, patient).awaited.is_empty()
}

const trusting = Policy { ..no_self_certifying, pay_on_trust: true }

test "an awaited day is paid on trust, and has a subtotal of its own" {
  run = run_over(march(1, 9), dee_certified_late([rate("2026-03-10", 101)]), trusting)
  expect amounts(run) == [0, 0, 101, 101, 101, 101, 51]
  expect run.days.last()
    == PricedDay { date: date("2027-03-09"), level: :uncertified, pence: 51, is_on_trust: true }
  expect run.awaited.map(day => Int(day.pence)) == [101, 101, 51]
  expect run.full_pay == Subtotal { days: 2, pence: 202 }
  expect run.half_pay == Subtotal { days: 0, pence: 0 }
  expect run.on_trust == Subtotal { days: 3, pence: 253 }
  expect run.not_paid == Subtotal { days: 2, pence: 0 }
  expect run.total_pence == 455
}

test "there's a subtotal on trust just when the policy pays on trust" {
  expect run_over(march(1, 9), dee([]), trusting).on_trust == Subtotal { days: 0, pence: 0 }
  expect run_over(march(1, 9), dee_at([rate("2026-03-10", 1)]), no_self_certifying).on_trust is none
}

// An adjustment to a day of March that had been paid on trust.
fn off_trust(day: Int, now: Level?, pence: Int) -> Adjustment {
  Adjustment { date: march(day, day).from, was: :uncertified, now, pence, was_on_trust: true }
}

test "a day that was paid on trust isn't paid again when its certificate comes" {
  run = run_over(march(8, 8), dee_certified_late([rate("2026-03-10", 100)]), trusting)
  expect run.adjustments == [off_trust(3, :full, 0), off_trust(4, :full, 0)]
  expect run.total_pence == 100
}

test "pay on trust is taken back by the run that reaches its last date, and by no other" {
  pence: Pence = each(100, 0)
  employee = dee_at([rate("2026-03-10", pence)])
  expect run_over(march(4, 7), employee, trusting).adjustments.is_empty()
  expect run_over(march(8, 8), employee, trusting).adjustments
    == [off_trust(3, :uncertified, -pence)]
  expect run_over(march(9, 9), employee, trusting).adjustments
    == [off_trust(4, :uncertified, -pence)]
  expect run_over(march(17, 31), employee, trusting).adjustments.is_empty()
}

// The 10th and the 11th are awaited when this run begins, and only the 11th at its cut-off.
fn trusting_run(employee: Employee, previous: Employee) -> PayRun {
  price_run(trusting, employee, date("2027-03-15"), date("2027-03-15"), previous, trusting)
}

test "a correction settles the days on trust too" {
  paid = dee_at([rate("2026-03-10", 100)])
  lapsed = off_trust(10, :uncertified, -50)
  expect trusting_run(paid, paid).adjustments == [lapsed]
  expect trusting_run(dee_at([rate("2026-03-10", 120)]), paid).adjustments
    == [lapsed, Adjustment { ..off_trust(11, :uncertified, 10), is_on_trust: true }]
  expect trusting_run(dee([]), paid).adjustments.filter(day => day.pence != 0)
    == [off_trust(10, none, -50), off_trust(11, none, -50)]

  entered_late = trusting_run(paid, dee([]))
  expect entered_late.adjustments.filter(day => day.is_on_trust).map(day => (day.was, day.pence))
    == [(none, 50)]
  expect entered_late.on_trust == Subtotal { days: 0, pence: 0 }
  expect entered_late.total_pence == 50
}

test "a day that was paid on trust needs its rate in the previous record" {
  unpriced = dee_at([])
  priced = dee_at([rate("2026-03-10", 100)])
  expect trusting_run(each(priced, unpriced), unpriced) fails :no_rate(
    Date { day: 10, .. },
    :previous,
  )
  expect trusting_run(unpriced, priced) fails :no_rate(Date { day: 11, .. }, :current)
  expect run_over(march(17, 31), unpriced, trusting).total_pence == 0
}

test "nothing stays on trust at the last date" {
  employee = Employee {
    ..dee_at([rate("2026-03-10", 1)]),
    absences: [span("9999-12-27", "9999-12-31")],
  }

  expect run_over(span("9999-12-01", "9999-12-30"), employee, trusting).total_pence == 2
  expect run_over(span("9999-12-31", "9999-12-31"), employee, trusting).total_pence == -2
}
