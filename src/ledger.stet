// Works out an employee's spells, and the pay level of each day that they missed.
part laws/ledger, proofs/ledger, proofs/past, proofs/window

import time { Date }
import ./balance { Balance, Due, due_after, remains }
import ./calendar { Span, date_count, first_date, is_working_day, last_date, rises }
import ./employee { Employee }
import ./evidence { Certificate, Evidence, evidence_for, is_covered, is_early_in, is_true_of }
import ./linking
import ./policy { Allowance, Policy }

// What a missed day is paid. Only `full` and `half` pay anything.
pub type Level = waiting | full | half | exhausted | uncertified

// A day that's `uncertified` still takes what it's `due` from the allowance. That keeps its place,
// so a late certificate can restore it without moving the pay of any other day.
pub data Day { date: Date, level: Level, due: Due, evidence: Evidence }

table level_of(due: Due, is_accepted: Bool) -> Level {
  :waiting   | _     => :waiting
  :exhausted | _     => :exhausted
  _          | false => :uncertified
  :full      | true  => :full
  :half      | true  => :half
}

// What a spell begins with, and why. It's all settled on the spell's first day.
pub data Opening {
  service_months: Int,
  earned: Allowance,  // for that length of service
  window_start: Date,
  used: Allowance,  // by earlier spells, from `window_start` on
  balance: Balance,
}

// A group of linked absences, and the working days that were missed in them.
pub data Spell { span: Span, opening: Opening, days: List<Day>, left: Balance }

// Says that there are no more spells, or days in one, than there are dates. So counting the days
// can't overflow.
pub spec fn fits_calendar(spells: [Spell]) -> Bool {
  spells.size <= date_count and every spell in spells { spell.days.size <= date_count }
}

fn days_used(spells: [Spell], due: Due, since: Date) -> Int {
  proved require fits_calendar(spells)

  spells.sum(spell => spell.days.count(day => day.due == due and day.date >= since))
}

// How many of the spells' days were due `due`, from the date `since` on.
pub spec fn count_due(spells: [Spell], due: Due, since: Date) -> Int {
  spells.sum(spell => spell.days.count(day => day.due == due and day.date >= since))
}

pub spec fn days_before(days: [Day], date: Date) -> Int { days.count(day => day.date < date) }

// Says that `opening` is right for a spell that begins on `start`, after the `earlier` ones.
pub spec fn opens_rightly(
  policy: Policy,
  hired: Date,
  earlier: [Spell],
  start: Date,
  opening: Opening,
) -> Bool {
  opening.service_months == hired.months_until(start)
    and opening.earned == policy.allowance_after(opening.service_months)
    and opening.window_start == policy.window_start(start)
    and opening.used.full_days == count_due(earlier, :full, opening.window_start)
    and opening.used.half_days == count_due(earlier, :half, opening.window_start)
    and opening.balance.waiting_days == policy.waiting_days
    and opening.balance.full_days == max(opening.earned.full_days - opening.used.full_days, 0)
    and opening.balance.half_days == max(opening.earned.half_days - opening.used.half_days, 0)
}

// What a spell would begin with on `start`, which is after all of the `earlier` ones.
pub fn opening_on(policy: Policy, hired: Date, earlier: [Spell], start: Date) -> Opening {
  proved require fits_calendar(earlier)
  claim opens_rightly(policy, hired, earlier, start, result)

  service_months = hired.months_until(start)
  earned = policy.allowance_after(service_months)
  window_start = policy.window_start(start)
  used = Allowance {
    full_days: days_used(earlier, :full, window_start),
    half_days: days_used(earlier, :half, window_start),
  }

  // More may have been used than is earned, if an earlier band gave more than this one.
  balance = Balance {
    waiting_days: policy.waiting_days,
    full_days: max(earned.full_days - used.full_days, 0),
    half_days: max(earned.half_days - used.half_days, 0),
  }

  Opening { service_months, earned, window_start, used, balance }
}

// Says that a spell's days are paid in order from what it began with, and that the rest is left.
pub spec fn drains_in_order(spell: Spell) -> Bool {
  remains(spell.opening.balance, spell.days.size, spell.left)
    and every at, day in spell.days { day.due == due_after(spell.opening.balance, at) }
}

// Says the same by counting: every day of the opening balance is either used or left.
pub spec fn adds_up(start: Balance, days: [Day], left: Balance) -> Bool {
  days.count(day => day.due == :waiting) + left.waiting_days == start.waiting_days
    and days.count(day => day.due == :full) + left.full_days == start.full_days
    and days.count(day => day.due == :half) + left.half_days == start.half_days
}

// Says that a spell lists each working day that was missed in its span, once and in order.
pub spec fn lists_missed_days(employee: Employee, spell: Spell) -> Bool {
  (every day in spell.days { spell.span.has(day.date) and employee.has_missed(day.date) })
    and (every date: Date {
      if spell.span.has(date) and employee.has_missed(date) {
        any day in spell.days { day.date == date }
      }
    })
    and every i, later in spell.days {
      every earlier in spell.days[..i] { earlier.date < later.date }
    }
}

// Says that a day gets what it's due, except that it's paid only if it needs no certificate or has
// one that came in time.
pub spec fn has_right_level(policy: Policy, employee: Employee, day: Day) -> Bool {
  is_backed = employee.is_self_certified(day.date, policy.self_certified_days)
    or is_covered(employee.certificates, day.date, policy.certificate_limit_days)
  match day.level {
    :waiting => day.due == :waiting
    :full => day.due == :full and is_backed
    :half => day.due == :half and is_backed
    :exhausted => day.due == :exhausted
    :uncertified => day.due is :full | :half and not is_backed
  }
}

// Says that the reason that's given for paying or withholding a day is the true one.
pub spec fn has_true_evidence(policy: Policy, employee: Employee, day: Day) -> Bool {
  needs_certificate = not employee.is_self_certified(day.date, policy.self_certified_days)
  is_true_of(
    day.evidence, day.date, needs_certificate, employee.certificates, policy.certificate_limit_days,
  )
}

// Gives a pay level to each day that was missed in `span`, drawing on what the spell opens with.
fn assess_spell(
  policy: Policy,
  employee: Employee,
  unbroken: [Span],
  span: Span,
  opening: Opening,
) -> Spell {
  proved require every date: Date {
    if employee.is_sick_on(date) {
      is_early_in(unbroken, date, policy.self_certified_days)
        == employee.is_self_certified(date, policy.self_certified_days)
    }
  }

  claim result.span == span and result.opening == opening
  claim lists_missed_days(employee, result) and result.days.size <= date_count
  claim drains_in_order(result)
  claim adds_up(opening.balance, result.days, result.left)
  claim every day in result.days { has_right_level(policy, employee, day) }
  claim every day in result.days { has_true_evidence(policy, employee, day) }

  missed = employee.missed_days(span)
  var days = List<Day>(), left = opening.balance
  for at, date in missed {
    invariant days.size == at and remains(opening.balance, at, left)
    invariant every i, day in days {
      day.date == missed[i] and day.due == due_after(opening.balance, i)
    }

    due = left.draw()
    evidence = evidence_for(policy, unbroken, employee.certificates, date)
    days.push(Day { date, level: level_of(due, evidence.is_accepted), due, evidence })
  }

  Spell { span, opening, days, left }
}

// Says that the spells follow all of the rules above, which is what the laws about two ledgers
// need.
pub spec fn is_ledger(policy: Policy, employee: Employee, spells: [Spell]) -> Bool {
  employee.is_grouped(spells.map(spell => spell.span), policy.link_gap_days)
    and every at, spell in spells {
      lists_missed_days(employee, spell)
        and opens_rightly(policy, employee.hired, spells[..at], spell.span.from, spell.opening)
        and drains_in_order(spell)
        and every day in spell.days { has_right_level(policy, employee, day) }
    }
}

// Returns the employee's spells, in date order.
pub fn assess(policy: Policy, employee: Employee) -> List<Spell> {
  // The spells are the groups of linked absences.
  claim result.map(spell => spell.span)
    == linking.join(employee.sickness(), policy.link_gap_days, employee.works)

  // Every missed working day is listed, no other day is, and no day is listed twice.
  claim every date: Date {
    employee.has_missed(date) == any spell in result {
      any day in spell.days { day.date == date }
    }
  }

  claim every spell in result { lists_missed_days(employee, spell) }
  claim every i, later in result {
    every earlier in result[..i] { earlier.span.to < later.span.from }
  }

  // Each spell is paid from what was left on its first day.
  claim every at, spell in result {
    opens_rightly(policy, employee.hired, result[..at], spell.span.from, spell.opening)
  }

  claim every spell in result {
    drains_in_order(spell) and adds_up(spell.opening.balance, spell.days, spell.left)
  }

  // A day is paid only if it's backed, and certificates play no part in the claims above.
  claim every spell in result {
    every day in spell.days { has_right_level(policy, employee, day) }
  }

  // Nobody is told that a certificate was missing or late when it wasn't.
  claim every spell in result {
    every day in spell.days { has_true_evidence(policy, employee, day) }
  }

  // Nobody waits longer than the policy says, or goes unpaid while their spell has allowance left.
  claim every spell in result {
    spell.days.count(day => day.due == :waiting) <= policy.waiting_days
  }

  claim every spell in result {
    if spell.days.any(day => day.due == :exhausted) {
      spell.left.full_days == 0 and spell.left.half_days == 0
    }
  }

  claim is_ledger(policy, employee, result)
  claim fits_calendar(result)

  unbroken = employee.unbroken_absences()
  spans = employee.linked_absences(policy.link_gap_days)

  // No two spells begin on the same date.
  proof pigeonhole_in_range(
    spans,
    span => span.from.day_number(),
    first_date.day_number(),
    last_date.day_number() + 1,
  )

  var spells = List<Spell>()
  for at, span in spans {
    invariant spells.size == at and every i, spell in spells { spell.span == spans[i] }

    opening = opening_on(policy, employee.hired, spells, span.from)
    spells.push(assess_spell(policy, employee, unbroken, span, opening))
  }

  prove spells.map(spell => spell.span) == spans
  proof all_listed(employee, spans, spells)

  spells
}
