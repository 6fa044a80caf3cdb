// Works out an employee's spells, and the pay level of each day that they missed.
part proofs/past, proofs/window

import time { Date }
import ./balance { Balance, Due, due_after, remains }
import ./calendar { Span, date_count, first_date, is_working_day, last_date }
import ./employee { Employee }
import ./evidence { Certificate, Evidence, evidence_for, is_covered, is_early_in, is_true_of }
import ./linking
import ./policy { Allowance, Policy }

// What a missed day is paid. Only `full` and `half` pay anything.
pub type Level = waiting | full | half | exhausted | uncertified

// A day that's `uncertified` still takes what it's `due` from the allowance. That keeps its place,
// so a late certificate can restore it without moving the pay of any other day.
pub data Day { date: Date, level: Level, due: Due, evidence: Evidence }

table level_of(due: Due, is_accepted: Bool) -> Level {
  :waiting   | _     => :waiting
  :exhausted | _     => :exhausted
  _          | false => :uncertified
  :full      | true  => :full
  :half      | true  => :half
}

// What a spell begins with, and why. It's all settled on the spell's first day.
pub data Opening {
  service_months: Int,
  earned: Allowance,  // for that length of service
  window_start: Date,
  used: Allowance,  // by earlier spells, from `window_start` on
  balance: Balance,
}

// A group of linked absences, and the working days that were missed in them.
pub data Spell { span: Span, opening: Opening, days: List<Day>, left: Balance }

// Says that there are no more spells, or days in one, than there are dates. So counting the days
// can't overflow.
pub spec fn fits_calendar(spells: [Spell]) -> Bool {
  spells.size <= date_count and every spell in spells { spell.days.size <= date_count }
}

fn days_used(spells: [Spell], due: Due, since: Date) -> Int {
  proved require fits_calendar(spells)

  spells.sum(spell => spell.days.count(day => day.due == due and day.date >= since))
}

// How many of the spells' days were due `due`, from the date `since` on.
pub spec fn count_due(spells: [Spell], due: Due, since: Date) -> Int {
  spells.sum(spell => spell.days.count(day => day.due == due and day.date >= since))
}

pub spec fn days_before(days: [Day], date: Date) -> Int { days.count(day => day.date < date) }

// Says that `opening` is right for a spell that begins on `start`, after the `earlier` ones.
pub spec fn opens_rightly(
  policy: Policy,
  hired: Date,
  earlier: [Spell],
  start: Date,
  opening: Opening,
) -> Bool {
  opening.service_months == hired.months_until(start)
    and opening.earned == policy.allowance_after(opening.service_months)
    and opening.window_start == policy.window_start(start)
    and opening.used.full_days == count_due(earlier, :full, opening.window_start)
    and opening.used.half_days == count_due(earlier, :half, opening.window_start)
    and opening.balance.waiting_days == policy.waiting_days
    and opening.balance.full_days == max(opening.earned.full_days - opening.used.full_days, 0)
    and opening.balance.half_days == max(opening.earned.half_days - opening.used.half_days, 0)
}

// What a spell would begin with on `start`, which is after all of the `earlier` ones.
pub fn opening_on(policy: Policy, hired: Date, earlier: [Spell], start: Date) -> Opening {
  proved require fits_calendar(earlier)
  claim opens_rightly(policy, hired, earlier, start, result)

  service_months = hired.months_until(start)
  earned = policy.allowance_after(service_months)
  window_start = policy.window_start(start)
  used = Allowance {
    full_days: days_used(earlier, :full, window_start),
    half_days: days_used(earlier, :half, window_start),
  }

  // More may have been used than is earned, if an earlier band gave more than this one.
  balance = Balance {
    waiting_days: policy.waiting_days,
    full_days: max(earned.full_days - used.full_days, 0),
    half_days: max(earned.half_days - used.half_days, 0),
  }

  Opening { service_months, earned, window_start, used, balance }
}

// Says that a spell's days are paid in order from what it began with, and that the rest is left.
pub spec fn drains_in_order(spell: Spell) -> Bool {
  remains(spell.opening.balance, spell.days.size, spell.left)
    and every at, day in spell.days { day.due == due_after(spell.opening.balance, at) }
}

// Says the same by counting: every day of the opening balance is either used or left.
pub spec fn adds_up(start: Balance, days: [Day], left: Balance) -> Bool {
  days.count(day => day.due == :waiting) + left.waiting_days == start.waiting_days
    and days.count(day => day.due == :full) + left.full_days == start.full_days
    and days.count(day => day.due == :half) + left.half_days == start.half_days
}

// Says that a spell lists each working day that was missed in its span, once and in order.
pub spec fn lists_missed_days(employee: Employee, spell: Spell) -> Bool {
  (every day in spell.days { spell.span.has(day.date) and employee.has_missed(day.date) })
    and (every date: Date {
      if spell.span.has(date) and employee.has_missed(date) {
        any day in spell.days { day.date == date }
      }
    })
    and every i, later in spell.days {
      every earlier in spell.days[..i] { earlier.date < later.date }
    }
}

// Says that a day gets what it's due, except that it's paid only if it needs no certificate or has
// one that came in time.
pub spec fn has_right_level(policy: Policy, employee: Employee, day: Day) -> Bool {
  is_backed = employee.is_self_certified(day.date, policy.self_certified_days)
    or is_covered(employee.certificates, day.date, policy.certificate_limit_days)
  match day.level {
    :waiting => day.due == :waiting
    :full => day.due == :full and is_backed
    :half => day.due == :half and is_backed
    :exhausted => day.due == :exhausted
    :uncertified => day.due is :full | :half and not is_backed
  }
}

// Says that the reason that's given for paying or withholding a day is the true one.
pub spec fn has_true_evidence(policy: Policy, employee: Employee, day: Day) -> Bool {
  needs_certificate = not employee.is_self_certified(day.date, policy.self_certified_days)
  is_true_of(
    day.evidence, day.date, needs_certificate, employee.certificates, policy.certificate_limit_days,
  )
}

// Gives a pay level to each day that was missed in `span`, drawing on what the spell opens with.
fn assess_spell(
  policy: Policy,
  employee: Employee,
  unbroken: [Span],
  span: Span,
  opening: Opening,
) -> Spell {
  proved require every date: Date {
    if employee.is_sick_on(date) {
      is_early_in(unbroken, date, policy.self_certified_days)
        == employee.is_self_certified(date, policy.self_certified_days)
    }
  }

  claim result.span == span and result.opening == opening
  claim lists_missed_days(employee, result) and result.days.size <= date_count
  claim drains_in_order(result)
  claim adds_up(opening.balance, result.days, result.left)
  claim every day in result.days { has_right_level(policy, employee, day) }
  claim every day in result.days { has_true_evidence(policy, employee, day) }

  missed = employee.missed_days(span)
  var days = List<Day>(), left = opening.balance
  for at, date in missed {
    invariant days.size == at and remains(opening.balance, at, left)
    invariant every i, day in days {
      day.date == missed[i] and day.due == due_after(opening.balance, i)
    }

    due = left.draw()
    evidence = evidence_for(policy, unbroken, employee.certificates, date)
    days.push(Day { date, level: level_of(due, evidence.is_accepted), due, evidence })
  }

  Spell { span, opening, days, left }
}

// Says that the spells follow all of the rules above, which is what the laws about two ledgers
// need.
pub spec fn is_ledger(policy: Policy, employee: Employee, spells: [Spell]) -> Bool {
  employee.is_grouped(spells.map(spell => spell.span), policy.link_gap_days)
    and every at, spell in spells {
      lists_missed_days(employee, spell)
        and opens_rightly(policy, employee.hired, spells[..at], spell.span.from, spell.opening)
        and drains_in_order(spell)
        and every day in spell.days { has_right_level(policy, employee, day) }
    }
}

// Returns the employee's spells, in date order.
pub fn assess(policy: Policy, employee: Employee) -> List<Spell> {
  // The spells are the groups of linked absences.
  claim result.map(spell => spell.span)
    == linking.join(employee.sickness(), policy.link_gap_days, employee.works)

  // Every missed working day is listed, no other day is, and no day is listed twice.
  claim every date: Date {
    employee.has_missed(date) == any spell in result {
      any day in spell.days { day.date == date }
    }
  }

  claim every spell in result { lists_missed_days(employee, spell) }
  claim every i, later in result {
    every earlier in result[..i] { earlier.span.to < later.span.from }
  }

  // Each spell is paid from what was left on its first day.
  claim every at, spell in result {
    opens_rightly(policy, employee.hired, result[..at], spell.span.from, spell.opening)
  }

  claim every spell in result {
    drains_in_order(spell) and adds_up(spell.opening.balance, spell.days, spell.left)
  }

  // A day is paid only if it's backed, and certificates play no part in the claims above.
  claim every spell in result {
    every day in spell.days { has_right_level(policy, employee, day) }
  }

  // Nobody is told that a certificate was missing or late when it wasn't.
  claim every spell in result {
    every day in spell.days { has_true_evidence(policy, employee, day) }
  }

  // Nobody waits longer than the policy says, or goes unpaid while their spell has allowance left.
  claim every spell in result {
    spell.days.count(day => day.due == :waiting) <= policy.waiting_days
  }

  claim every spell in result {
    if spell.days.any(day => day.due == :exhausted) {
      spell.left.full_days == 0 and spell.left.half_days == 0
    }
  }

  claim is_ledger(policy, employee, result)
  claim fits_calendar(result)

  unbroken = employee.unbroken_absences()
  spans = employee.linked_absences(policy.link_gap_days)

  // No two spells begin on the same date.
  proof pigeonhole_in_range(
    spans,
    span => span.from.day_number(),
    first_date.day_number(),
    last_date.day_number() + 1,
  )

  var spells = List<Spell>()
  for at, span in spans {
    invariant spells.size == at and every i, spell in spells { spell.span == spans[i] }

    opening = opening_on(policy, employee.hired, spells, span.from)
    spells.push(assess_spell(policy, employee, unbroken, span, opening))
  }

  prove spells.map(spell => spell.span) == spans
  proof all_listed(employee, spans, spells)

  spells
}

// If an absence starts during a partial return, every working day in it gets a pay level.
pub proof fn no_relapse_is_lost(policy: Policy, employee: Employee, absence: Span, date: Date) {
  require employee.absences.has(absence), absence.has(date), is_working_day(employee.works, date)
  require any partial in employee.partial_returns { partial.from <= absence.from <= partial.to }

  claim any spell in assess(policy, employee) {
    any day in spell.days { day.date == date }
  }
}

pub spec fn paid_between(days: [Day], level: Level, since: Date, until: Date) -> Int {
  days.count(day => day.level == level and since <= day.date <= until)
}

// Says that if the day is paid, the rolling window that ends on it has no more days at that rate
// than `earned`.
pub spec fn is_within_allowance(
  policy: Policy,
  spells: [Spell],
  earned: Allowance,
  day: Day,
) -> Bool {
  since = policy.window_start(day.date)
  paid = spells.sum(spell => paid_between(spell.days, day.level, since, day.date))
  (day.level != :full or paid <= earned.full_days)
    and (day.level != :half or paid <= earned.half_days)
}

// However the absences fall into spells, nobody is paid for more days than their service earned.
pub proof fn no_window_is_overpaid(policy: Policy, employee: Employee) {
  spec spells = assess(policy, employee)
  claim every at, spell in spells {
    every nth, day in spell.days {
      is_within_allowance(policy, spells, spell.opening.earned, day)
    }
  } by {
    window_is_bounded(policy, employee, spells, at, nth)
  }
}

pub spec fn is_paid_alike(a: Day, b: Day) -> Bool {
  a.date == b.date and a.due == b.due and a.level == b.level
}

// A day's pay depends only on the sickness up to it, and not on how that's written down.
pub proof fn the_past_is_settled(policy: Policy, one: Employee, two: Employee, through: Date) {
  require one.agrees_before(two, through.day_number() + 1), one.has_certificates_of(two)

  spec a = assess(policy, one)
  spec b = assess(policy, two)
  claim every at, spell in a {
    every nth, day in spell.days {
      if day.date <= through {
        at < b.size and nth < b[at].days.size and is_paid_alike(day, b[at].days[nth])
      }
    }
  } by {
    Pair { policy, one, a, two, b, end: through.day_number() + 1 }.same_day(at, nth)
  }
}

// Says that two spells take the same from the allowance on the same dates.
pub spec fn draws_alike(a: Spell, b: Spell) -> Bool {
  a.days.size == b.days.size
    and every nth, day in a.days { b.days[nth].date == day.date and b.days[nth].due == day.due }
}

// A certificate restores the withheld days that it covers in time. It changes no other day's pay,
// and no spell's dates or allowance. `sent` is the same record, with `added` anywhere in its list.
pub proof fn a_certificate_changes_no_other_day(
  policy: Policy,
  employee: Employee,
  sent: Employee,
  added: Certificate,
) {
  require sent == Employee { ..employee, certificates: sent.certificates }
  require every certificate: Certificate {
    sent.certificates.has(certificate)
      == (employee.certificates.has(certificate) or certificate == added)
  }

  spec before = assess(policy, employee)
  spec after = assess(policy, sent)
  claim after.size == before.size and every at, spell in before {
    after[at].span == spell.span
      and after[at].opening == spell.opening
      and after[at].left == spell.left
      and draws_alike(spell, after[at])
      and every nth, day in spell.days {
        is_changed_rightly(policy, added, day, after[at].days[nth].level)
      }
  }

  pair = Pair {
    policy,
    one: employee,
    a: before,
    two: sent,
    b: after,
    end: last_date.day_number() + 1,
  }

  pair.same_throughout()
  prove every at, spell in before {
    every nth, day in spell.days {
      is_changed_rightly(policy, added, day, after[at].days[nth].level)
    }
  } by {
    employee.certifies_alike(sent, pair.end, day.date, policy.self_certified_days)
    covered_with(
      employee.certificates, sent.certificates, added, day.date, policy.certificate_limit_days,
    )
    prove has_right_level(policy, employee, day)
      and has_right_level(policy, sent, after[at].days[nth])
  }
}

// Neither `pay_on_trust`, the order of bands nor any certificate changes a spell's dates, or what
// its days are due.
pub proof fn the_rules_decide_what_is_due(
  policy: Policy,
  same: Policy,
  employee: Employee,
  sent: Employee,
) {
  require same.has_rules_of(policy)
  require sent == Employee { ..employee, certificates: sent.certificates }

  spec a = assess(policy, employee)
  spec b = assess(same, sent)
  claim b.size == a.size
    and every at, spell in a { b[at].span == spell.span and draws_alike(spell, b[at]) }

  same_rules_same_ledger(same, policy, sent, b)
  Pair { policy, one: employee, a, two: sent, b, end: last_date.day_number() + 1 }.same_throughout()
}

// Says that `level` is what the day should get once the certificate has arrived.
pub spec fn is_changed_rightly(policy: Policy, added: Certificate, day: Day, level: Level) -> Bool {
  is_restored = day.level == :uncertified
    and added.from <= day.date <= added.to
    and added.received.day_number() - day.date.day_number() <= policy.certificate_limit_days
  if not is_restored { return level == day.level }
  if day.due == :full { level == :full } else { level == :half }
}

// Every missed day is in some span, and so that span's spell lists it.
proof fn all_listed(employee: Employee, spans: [Span], spells: [Spell]) {
  require every date: Date {
    if employee.has_missed(date) {
      any span in spans { span.has(date) }
    }
  }

  require spells.size == spans.size, every at, span in spans { spells[at].span == span }
  require every spell in spells { lists_missed_days(employee, spell) }
  claim every date: Date {
    employee.has_missed(date) == any spell in spells {
      any day in spell.days { day.date == date }
    }
  }
}
