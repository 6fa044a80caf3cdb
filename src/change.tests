// Checks changes of policy on generated series of runs.
import random { Rng }
import ./calendar { last_date }
import ./outlook { outlook_on }
import ./policy { Band, Count }
import ./testing/generators/paydays { Payday, Source, history, with_another_future }
import ./testing/models/ledger_clerk { clerk }
import ./testing/runs { add_pence, run_of }
import ./testing/values { date, days_after, dee, march, span, standard }

fn other_than(edit rng: Rng, count: Count) -> Count {
  if count > 0 and rng.chance(0.5) { rng.below(count) } else { count + rng.between(1, 14) }
}

// The policy with a difference in one of its rules.
fn amended(edit rng: Rng, policy: Policy) -> Policy {
  var next = copy policy, bands = copy policy.bands
  at = rng.below(bands.size)
  match rng.below(8) {
    0 => next.waiting_days = other_than(edit rng, next.waiting_days)
    1 => next.link_gap_days = other_than(edit rng, next.link_gap_days)
    2 => next.rolling_months = other_than(edit rng, next.rolling_months)
    3 => next.self_certified_days = other_than(edit rng, next.self_certified_days)
    4 => next.certificate_limit_days = other_than(edit rng, next.certificate_limit_days)
    5 => bands[at].full_days = other_than(edit rng, bands[at].full_days)
    6 => bands[at].half_days = other_than(edit rng, bands[at].half_days)
    else => _ = bands.remove(at)
  }

  Policy { ..next, bands }
}

test "a spell is paid by the rules that it began under" (source: Source, seed: u32, choice: u32) {
  var rng = random.new(choice)
  paydays = history(source, seed, true)
  Payday { policy: former, employee, to: end, .. } = paydays[paydays.size - 1]
  wanted = amended(edit rng, former)

  // From one run on, the clerk tries the new policy, and keeps the old one while that's refused.
  first_try = rng.below(paydays.size)
  var used = copy former, changed: Date? = none, received = Map<Date, Int>()
  for at, payday in paydays {
    Payday { from, to, .. } = payday
    tried = if at >= first_try { wanted } else { former }
    run = pay_run(tried, employee, from, to, employee, used) catch OpenSpell(_) { none }
    if run is not none and tried != used {
      used = tried
      changed = from
    }

    add_pence(edit received, run else pay_run(used, employee, from, to, employee, used))
  }

  earlier =
    ledger.assess(former, employee).filter(spell => spell.span.from < (changed else last_date))
  for day in pay_run(former, employee, employee.hired, end, employee, former).days {
    if earlier.any(spell => spell.span.has(day.date)) { expect received[day.date] == day.pence }
  }
}

// The first dates of the open spells, by a clerk's own ledger and the outlook for `from`.
fn open_by_hand(policy: Policy, employee: Employee, from: Date) -> List<Date> {
  certificates = employee.certificates.filter(sent => sent.received < from)
  awaiting = clerk(policy, Employee { ..employee, certificates }).filter(
    entry => entry.level == :uncertified
      and entry.date < from <= days_after(entry.date, policy.certificate_limit_days)
  )
  var open = awaiting.map(entry => entry.spell_began)
  if outlook_on(policy, employee, from).continues_spell_from is some(began) { open.push(began) }
  open
}

fn refused_for(payday: Payday) -> Date? {
  _ = run_of(payday) catch e {
    return if e is OpenSpell { began } { began } else { none }
  }

  none
}

test "new rules are refused for the earliest open spell, even if a rate is missing" (
  source: Source,
  seed: u32,
  choice: u32,
  is_priced: Bool,
) {
  var rng = random.new(choice)
  for payday in history(source, seed, is_priced) {
    Payday { employee, from, previous, previous_policy, .. } = payday
    policy = amended(edit rng, payday.policy)
    open = [policy, previous_policy].flat_map(
      rules => open_by_hand(rules, employee, from) + open_by_hand(rules, previous, from)
    )
    expect refused_for(Payday { ..payday, policy }) == open.min()
  }
}

test "what comes after the cut-off opens or closes no spell" (
  source: Source,
  seed: u32,
  choice: u32,
) {
  var rng = random.new(choice)
  for payday in history(source, seed, true) {
    changed = Payday { ..payday, policy: amended(edit rng, payday.policy) }
    employee = with_another_future(payday.employee, payday.to)
    previous = with_another_future(payday.previous, payday.to)
    expect refused_for(Payday { ..changed, employee, previous }) == refused_for(changed)
  }
}

test "the order of bands changes no run" (source: Source, seed: u32) {
  for payday in history(source, seed, true) {
    reordered = Policy { ..payday.policy, bands: payday.policy.bands.reversed() }
    expect run_of(Payday { ..payday, policy: reordered }) == run_of(payday)
  }
}

fn april_under(policy: Policy, employee: Employee, previous: Employee) -> Payday {
  Payday {
    policy,
    employee,
    from: date("2027-04-01"),
    to: date("2027-04-30"),
    previous,
    previous_policy: standard,
  }
}

const no_waiting = Policy { ..standard, waiting_days: 0 }

test "a spell in just one record is open, even with no working day, but not one that's to come" {
  weekend = dee([march(27, 28)])
  expect refused_for(april_under(no_waiting, weekend, dee([]))) == date("2027-03-27")
  expect refused_for(april_under(no_waiting, dee([]), weekend)) == date("2027-03-27")
  to_come = dee([span("2027-04-01", "2027-04-09")])
  expect refused_for(april_under(no_waiting, to_come, to_come)) is none
}

test "a spell that awaits a certificate is open, even if another has begun since" {
  patient = Policy { ..standard, self_certified_days: 0, certificate_limit_days: 30 }
  employee = dee([march(29, 30), march(1, 3)])
  expect refused_for(april_under(patient, employee, employee)) == date("2027-03-01")
}

test "a run that ends before it starts is refused for that, even if a spell is open" {
  employee = dee([march(1, 31)])
  expect pay_run(
    no_waiting,
    employee,
    date("2027-03-19"),
    date("2027-03-18"),
    employee,
    standard,
  ) fails PayRefusal.ends_before_start
}
