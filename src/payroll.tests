// Checks pay runs against a clerk who prices the calendar a day at a time, and against the harms
// that the rules are there to prevent.
import time { Date }
import ./calendar { Span }
import ./employee { Employee }
import ./evidence { Certificate }
import ./ledger { Level, assess }
import ./model { Entry, clerk }
import ./outlook { outlook_on }
import ./paydays { Payday, Source, history }
import ./payrun { Outcome, PayRefusal, PayRun, Record, price_run }
import ./policy { Policy }
import ./rates { DailyRate }
import ./samples { days_after }

fn run_of(payday: Payday) -> PayRun {
  Payday { policy, employee, from, to, previous, previous_policy } = payday
  price_run(policy, employee, from, to, previous, previous_policy)
}

fn entries_by(policy: Policy, employee: Employee, cut_off: Date) -> Map<Date, Entry> {
  certificates = employee.certificates.filter(sent => sent.received <= cut_off)
  Map.of(clerk(policy, Employee { ..employee, certificates }), entry => (entry.date, entry))
}

fn rate_of(employee: Employee, date: Date) -> Int? {
  started = employee.daily_rates.filter(rate => rate.from <= date)
  started.max_by(rate => rate.from).map(rate => Int(rate.pence))
}

fn worth(employee: Employee, record: Record, date: Date, level: Level?) -> Int {
  if level != :full and level != :half { return 0 }
  rate = rate_of(employee, date) else fail PayRefusal.no_rate(date, record)
  if level == :full { rate } else { rate / 2 + rate % 2 }
}

// A day's level, and whether it's paid on trust.
type Label = (Level?, Bool)

// How a day is shown at a cut-off, and the level that it's priced at.
fn standing(policy: Policy, found: Entry?, cut_off: Date) -> (Label, Level?) {
  entry = found else return ((none, false), none)
  is_on_trust = policy.pay_on_trust
    and entry.level == :uncertified
    and time.days_between(entry.date, cut_off) < policy.certificate_limit_days
  ((entry.level, is_on_trust), if is_on_trust { entry.rate } else { entry.level })
}

data Lists {
  days: List<(Date, Label, Int)> = [],
  adjustments: List<(Date, Label, Label, Int)> = [],
  awaited: List<(Date, Date, Int)> = [],
}

// This calls none of the library's functions.
fn clerks_lists(payday: Payday) -> Lists {
  Payday { policy, employee, from, to, previous, previous_policy } = payday
  paid = entries_by(policy, previous, days_after(from, -1))
  owed = entries_by(policy, employee, to)
  var lists = Lists {}
  for date in Set.of(paid.keys() + owed.keys()).keys().filter(date => date <= to).sorted() {
    (was, paid_at) = standing(previous_policy, paid.get(date), days_after(from, -1))
    (now, owed_at) = standing(policy, owed.get(date), to)
    if owed.get(date) is some(entry) {
      deadline = days_after(date, policy.certificate_limit_days)
      if entry.level == :uncertified and deadline > to {
        lists.awaited.push((date, deadline, worth(employee, :current, date, entry.rate)))
      }

      if date >= from {
        lists.days.push((date, now, worth(employee, :current, date, owed_at)))
      }
    }

    is_unpriced = rate_of(employee, date) is none and rate_of(previous, date) is none
    if date >= from or was == now and is_unpriced { continue }
    pence = worth(employee, :current, date, owed_at) - worth(previous, :previous, date, paid_at)
    if was != now or pence != 0 { lists.adjustments.push((date, was, now, pence)) }
  }

  lists
}

fn outcome_of(payday: Payday) -> Outcome {
  :answered(run_of(payday) catch e { return :refused(e) })
}

test "a run agrees with a clerk" (source: Source, seed: u32, is_priced: Bool) {
  for payday in history(source, seed, is_priced) {
    expected = clerks_lists(payday) catch e {
      expect outcome_of(payday) == :refused(e)
      continue
    }

    run = run_of(payday)
    expect run.days.map(day => (day.date, (some(day.level), day.is_on_trust), Int(day.pence)))
      == expected.days
    expect run.adjustments.map(
      day => (day.date, (day.was, day.was_on_trust), (day.now, day.is_on_trust), day.pence)
    ) == expected.adjustments
    expect run.awaited.map(day => (day.date, day.deadline, Int(day.pence))) == expected.awaited
    expect run.total_pence
      == expected.days.sum(day => day.2) + expected.adjustments.sum(day => day.3)
  }
}

test "over a series of runs, each day gets what one run would give it" (source: Source, seed: u32) {
  paydays = history(source, seed, true)
  var received = Map<Date, Int>(), total = 0
  for payday in paydays {
    run = run_of(payday)
    for day in run.days { received.get_or_insert(day.date, 0) += day.pence }
    for day in run.adjustments { received.get_or_insert(day.date, 0) += day.pence }
    total += run.total_pence
  }

  last = paydays[paydays.size - 1]
  whole = run_of(Payday { ..last, from: last.employee.hired, previous: last.employee })
  expect total == whole.total_pence
  received.retain((_, pence) => pence != 0)
  expect received
    == Map.of(whole.days.filter(day => day.pence != 0), day => (day.date, Int(day.pence)))
}

// The same record up to the cut-off, with other sickness, rates and certificates after it.
pub fn with_another_future(employee: Employee, cut_off: Date) -> Employee {
  next = days_after(cut_off, 1)
  past = employee.before(next)
  for_everything = Certificate {
    from: employee.hired,
    to: max(employee.hired, next),
    received: next,
  }

  Employee {
    ..past,
    absences: past.absences + [Span { from: next, to: days_after(next, 9) }],
    certificates: past.certificates.filter(sent => sent.received < next) + [for_everything],
    daily_rates: past.daily_rates.filter(rate => rate.from < next)
      + [DailyRate { from: next, pence: 77 }],
  }
}

test "what comes after the cut-off doesn't change a run" (
  source: Source,
  seed: u32,
  is_priced: Bool,
) {
  for payday in history(source, seed, is_priced) {
    employee = with_another_future(payday.employee, payday.to)
    previous = with_another_future(payday.previous, payday.to)
    expect outcome_of(Payday { ..payday, employee, previous }) == outcome_of(payday)
  }
}

// What the next run would add to earlier days, if a certificate for all of them came on `received`.
// That's with nothing paid on trust, so it's all that they'd then be worth.
fn restored_by(payday: Payday, received: Date) -> List<(Date, Int)> {
  on_file = payday.employee.certificates.filter(sent => sent.received <= payday.to)
  sent = Certificate { from: payday.employee.hired, to: payday.to, received }
  employee = Employee { ..payday.employee, certificates: on_file + [sent] }
  wary = payday.policy.with_trust(false)
  next = price_run(wary, employee, days_after(payday.to, 1), received, payday.employee, wary)
  next.adjustments.map(day => (day.date, day.pence))
}

test "a certificate gets just what's awaited, until each deadline" (source: Source, seed: u32) {
  for payday in history(source, seed, true) {
    awaited = run_of(payday).awaited
    deadline = awaited.last()?.deadline else days_after(payday.to, 1)
    for received in [days_after(payday.to, 1), deadline, days_after(deadline, 1)] {
      in_time = awaited.filter(day => received <= day.deadline)
      expect restored_by(payday, received) == in_time.map(day => (day.date, Int(day.pence)))
    }
  }
}

fn with_trust_throughout(payday: Payday, pay_on_trust: Bool) -> Payday {
  policy = payday.policy.with_trust(pay_on_trust)
  Payday { ..payday, policy, previous_policy: policy }
}

test "trust advances just what's awaited, and only until it's settled" (source: Source, seed: u32) {
  paydays = history(source, seed, true)
  var advanced = Map<Date, Int>()
  for payday in paydays {
    trusting = run_of(with_trust_throughout(payday, true))
    wary = run_of(with_trust_throughout(payday, false))
    for (run, sign) in [(trusting, 1), (wary, -1)] {
      for day in run.days { advanced.get_or_insert(day.date, 0) += sign * day.pence }
      for day in run.adjustments { advanced.get_or_insert(day.date, 0) += sign * day.pence }
    }

    advanced.retain((_, pence) => pence != 0)
    expect advanced
      == Map.of(wary.awaited.filter(day => day.pence != 0), day => (day.date, Int(day.pence)))
    expect trusting.awaited == wary.awaited
    expect (trusting.full_pay, trusting.half_pay) == (wary.full_pay, wary.half_pay)
  }
}

test "rates make no difference to the ledger or an outlook" (source: Source, seed: u32) {
  paydays = history(source, seed, true)
  Payday { policy, employee, to, .. } = paydays[paydays.size - 1]
  unpriced = Employee { ..employee, daily_rates: [] }
  expect assess(policy, employee) == assess(policy, unpriced)
  expect outlook_on(policy, employee, to) == outlook_on(policy, unpriced, to)
}

test "paying on trust makes no difference to the ledger or an outlook" (source: Source, seed: u32) {
  paydays = history(source, seed, true)
  Payday { policy, employee, to, .. } = paydays[paydays.size - 1]
  opposite = Policy { ..policy, pay_on_trust: not policy.pay_on_trust }
  expect assess(policy, employee) == assess(opposite, employee)
  expect outlook_on(policy, employee, to) == outlook_on(opposite, employee, to)
}
