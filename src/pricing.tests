// Checks generated pay runs against a clerk who prices the calendar a day at a time, and against
// the harms that the rules are there to prevent.
import ./ledger { assess }
import ./outlook { outlook_on }
import ./testing/generators/paydays { Payday, Source, history, with_another_future }
import ./testing/models/pay_clerk { clerks_lists }
import ./testing/runs { add_pence, run_of }
import ./testing/values { days_after }

fn outcome_of(payday: Payday) -> Outcome {
  :answered(run_of(payday) catch PayRefusal(e) { return :refused(e) })
}

test "a run agrees with a clerk" (source: Source, seed: u32, is_priced: Bool) {
  for payday in history(source, seed, is_priced) {
    expected = clerks_lists(payday) catch e {
      expect outcome_of(payday) == :refused(e)
      continue
    }

    run = run_of(payday)
    expect run.days.map(day => (day.date, (some(day.level), day.is_on_trust), Int(day.pence)))
      == expected.days
    expect run.adjustments.map(
      day => (day.date, (day.was, day.was_on_trust), (day.now, day.is_on_trust), day.pence)
    ) == expected.adjustments
    expect run.awaited.map(day => (day.date, day.deadline, Int(day.pence))) == expected.awaited
    expect run.total_pence
      == expected.days.sum(day => day.2) + expected.adjustments.sum(day => day.3)
  }
}

test "over a series of runs, each day gets what one run would give it" (source: Source, seed: u32) {
  paydays = history(source, seed, true)
  var received = Map<Date, Int>(), total = 0
  for payday in paydays {
    run = run_of(payday)
    add_pence(edit received, run)
    total += run.total_pence
  }

  last = paydays[paydays.size - 1]
  whole = run_of(Payday { ..last, from: last.employee.hired, previous: last.employee })
  expect total == whole.total_pence
  received.retain((_, pence) => pence != 0)
  expect received
    == Map.of(whole.days.filter(day => day.pence != 0), day => (day.date, Int(day.pence)))
}

test "what comes after the cut-off doesn't change a run" (
  source: Source,
  seed: u32,
  is_priced: Bool,
) {
  for payday in history(source, seed, is_priced) {
    employee = with_another_future(payday.employee, payday.to)
    previous = with_another_future(payday.previous, payday.to)
    expect outcome_of(Payday { ..payday, employee, previous }) == outcome_of(payday)
  }
}

// What the next run would add to earlier days, if a certificate for all of them came on `received`.
// That's with nothing paid on trust, so it's all that they'd then be worth.
fn restored_by(payday: Payday, received: Date) -> List<(Date, Int)> {
  on_file = payday.employee.certificates.filter(sent => sent.received <= payday.to)
  sent = Certificate { from: payday.employee.hired, to: payday.to, received }
  employee = Employee { ..payday.employee, certificates: on_file + [sent] }
  wary = payday.policy.with_trust(false)
  next = price_run(wary, employee, days_after(payday.to, 1), received, payday.employee, wary)
  next.adjustments.map(day => (day.date, day.pence))
}

test "a certificate gets just what's awaited, until each deadline" (source: Source, seed: u32) {
  for payday in history(source, seed, true) {
    awaited = run_of(payday).awaited
    deadline = awaited.last()?.deadline else days_after(payday.to, 1)
    for received in [days_after(payday.to, 1), deadline, days_after(deadline, 1)] {
      in_time = awaited.filter(day => received <= day.deadline)
      expect restored_by(payday, received) == in_time.map(day => (day.date, Int(day.pence)))
    }
  }
}

fn with_trust_throughout(payday: Payday, pay_on_trust: Bool) -> Payday {
  policy = payday.policy.with_trust(pay_on_trust)
  Payday { ..payday, policy, previous_policy: policy }
}

test "trust advances just what's awaited, and only until it's settled" (source: Source, seed: u32) {
  paydays = history(source, seed, true)
  var advanced = Map<Date, Int>()
  for payday in paydays {
    trusting = run_of(with_trust_throughout(payday, true))
    wary = run_of(with_trust_throughout(payday, false))
    add_pence(edit advanced, trusting)
    add_pence(edit advanced, wary, sign: -1)
    advanced.retain((_, pence) => pence != 0)
    expect advanced
      == Map.of(wary.awaited.filter(day => day.pence != 0), day => (day.date, Int(day.pence)))
    expect trusting.awaited == wary.awaited
    expect (trusting.full_pay, trusting.half_pay) == (wary.full_pay, wary.half_pay)
  }
}

test "rates make no difference to the ledger or an outlook" (source: Source, seed: u32) {
  paydays = history(source, seed, true)
  Payday { policy, employee, to, .. } = paydays[paydays.size - 1]
  unpriced = Employee { ..employee, daily_rates: [] }
  expect assess(policy, employee) == assess(policy, unpriced)
  expect outlook_on(policy, employee, to) == outlook_on(policy, unpriced, to)
}

test "paying on trust makes no difference to the ledger or an outlook" (source: Source, seed: u32) {
  paydays = history(source, seed, true)
  Payday { policy, employee, to, .. } = paydays[paydays.size - 1]
  opposite = Policy { ..policy, pay_on_trust: not policy.pay_on_trust }
  expect assess(policy, employee) == assess(opposite, employee)
  expect outlook_on(policy, employee, to) == outlook_on(opposite, employee, to)
}
