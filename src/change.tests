// Checks changes of policy on generated series of runs.
import random { Rng }
import ./calendar { last_date }
import ./paydays { Payday, Source, history }
import ./policy { Band, Count }

fn other_than(edit rng: Rng, count: Count) -> Count {
  if count > 0 and rng.chance(0.5) { rng.below(count) } else { count + rng.between(1, 14) }
}

// The policy with a difference in one of its rules.
fn amended(edit rng: Rng, policy: Policy) -> Policy {
  var next = copy policy, bands = copy policy.bands
  at = rng.below(bands.size)
  match rng.below(8) {
    0 => next.waiting_days = other_than(edit rng, next.waiting_days)
    1 => next.link_gap_days = other_than(edit rng, next.link_gap_days)
    2 => next.rolling_months = other_than(edit rng, next.rolling_months)
    3 => next.self_certified_days = other_than(edit rng, next.self_certified_days)
    4 => next.certificate_limit_days = other_than(edit rng, next.certificate_limit_days)
    5 => bands[at].full_days = other_than(edit rng, bands[at].full_days)
    6 => bands[at].half_days = other_than(edit rng, bands[at].half_days)
    else => _ = bands.remove(at)
  }

  Policy { ..next, bands }
}

test "a spell is paid by the rules that it began under" (source: Source, seed: u32, choice: u32) {
  var rng = random.new(choice)
  paydays = history(source, seed, true)
  Payday { policy: former, employee, to: end, .. } = paydays[paydays.size - 1]
  wanted = amended(edit rng, former)

  // From one run on, the clerk tries the new policy, and keeps the old one while that's refused.
  first_try = rng.below(paydays.size)
  var used = copy former, changed: Date? = none, received = Map<Date, Int>()
  for at, payday in paydays {
    Payday { from, to, .. } = payday
    tried = if at >= first_try { wanted } else { former }
    run = pay_run(tried, employee, from, to, employee, used) catch _ { none }
    if run is not none and tried != used {
      used = tried
      changed = from
    }

    paid = run else pay_run(used, employee, from, to, employee, used)
    for day in paid.days { received.get_or_insert(day.date, 0) += day.pence }
    for day in paid.adjustments { received.get_or_insert(day.date, 0) += day.pence }
  }

  earlier =
    ledger.assess(former, employee).filter(spell => spell.span.from < (changed else last_date))
  for day in pay_run(former, employee, employee.hired, end, employee, former).days {
    if earlier.any(spell => spell.span.has(day.date)) { expect received[day.date] == day.pence }
  }
}
