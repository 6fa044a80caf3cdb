// The allowance that's left on a date, and what an absence that started then would get.
part laws/outlook, proofs/outlook

import time { Date }
import ./balance { Balance, Due, due_after, remains }
import ./calendar { Span, Week, is_working_day, last_date, rises, working_days }
import ./employee { Employee }
import ./evidence { covered_through, is_covered }
import ./ledger { Day, Opening, Pair, Spell, days_before, is_ledger }
import ./linking
import ./policy { Policy }

// The first working day on which an unbroken absence would be due something different.
pub data Stage { from: Date, due: Due }

// What the stages say that a working day would be due: the same as the last one that has begun.
pub spec fn due_on(stages: [Stage], date: Date) -> Due? {
  last = stages.last() else return none
  if last.from <= date { last.due } else { due_on(stages[..stages.size - 1], date) }
}

// Says that the stages show how `balance` drains if every working day from `start` on is missed,
// and that each of them is a change, on a working day.
pub spec fn shows_draining(stages: [Stage], balance: Balance, week: Week, start: Date) -> Bool {
  (every date: Date {
    if date >= start and is_working_day(week, date) {
      due_on(stages, date) == due_after(balance, working_days(week, start, date.day_number()))
    }
  })
    and (every stage in stages { stage.from >= start and is_working_day(week, stage.from) })
    and every i in 1..stages.size {
      stages[i - 1].from < stages[i].from and stages[i - 1].due != stages[i].due
    }
}

// Says that the date is due full or half pay, if every working day from `start` on is missed.
pub spec fn is_due_pay(balance: Balance, week: Week, start: Date, date: Date) -> Bool {
  is_working_day(week, date)
    and due_after(balance, working_days(week, start, date.day_number())) is :full | :half
}

pub data Outlook {
  date: Date,
  continues_spell_from: Date?,  // none if the absence would begin a new spell
  opening: Opening,             // what that spell began with, or would begin with
  left: Balance,
  stages: List<Stage>,             // leaves out any that would start after the year 9999
  certificate_needed_from: Date?,  // the first day whose pay would be withheld, if any
}

// Says that the spell is the one that the outlook described: it began when and with what was said,
// and it had what was said to be left when the outlook's date came.
pub spec fn Outlook.describes(self, spell: Spell) -> Bool {
  @continues_spell_from == (if spell.span.from < @date { some(spell.span.from) } else { none })
    and @opening == spell.opening
    and remains(spell.opening.balance, days_before(spell.days, @date), @left)
}

pub spec fn Outlook.asks_for_certificate(self, day: Date) -> Bool {
  @certificate_needed_from is some(from) and from <= day
}

// Says that whatever else happens from the outlook's date on, sickness on that day is in the spell
// that it describes.
pub spec fn Outlook.foretells_spell(self, policy: Policy, employee: Employee) -> Bool {
  every later: Employee {
    if employee.falls_sick(later, @date) and ledger.assess(policy, later) returns spells {
      every spell in spells {
        if spell.span.has(@date) { @describes(spell) }
      }
    }
  }
}

// Says that the outlook is right about a day, if it's to name the first that's withheld.
pub spec fn Outlook.names_first(self, day: Date, is_day_withheld: Bool) -> Bool {
  if is_day_withheld { @asks_for_certificate(day) } else { @certificate_needed_from != day }
}

// Says that until the employee comes back, the outlook names the first working day that's due pay,
// isn't self-certified, and has no certificate on file that came in time.
pub spec fn Outlook.foretells_certificates(self, policy: Policy, employee: Employee) -> Bool {
  every later: Employee {
    every day: Date {
      if employee.falls_sick(later, @date)
          and day >= @date
          and not later.came_back_between(@date, day) {
        @names_first(
          day,
          is_due_pay(@left, employee.works, @date, day)
            and not later.is_self_certified(day, policy.self_certified_days)
            and not is_covered(employee.certificates, day, policy.certificate_limit_days),
        )
      }
    }
  }
}

pub data NotYetHired { hired: Date }

// Only sickness before `date` is counted, so the answer for a past date is the one that a clerk
// would have been given on that morning.
pub fn outlook_on(policy: Policy, employee: Employee, date: Date) -> Outlook {
  claim fails == (date < employee.hired)
  claim if succeeds {
    result.date == date and shows_draining(result.stages, result.left, employee.works, date)
  }

  claim if succeeds { result.foretells_spell(policy, employee) }
  claim if succeeds { result.foretells_certificates(policy, employee) }

  // It never asks for a certificate from before the absence would start.
  claim if succeeds and result.certificate_needed_from is some(from) { from >= date }

  if date < employee.hired { fail NotYetHired { hired: employee.hired } }
  so_far = employee.before(date)
  spells = ledger.assess(policy, so_far)
  linked = spells.last_where(
    spell => linking.links(spell.span.to, date, policy.link_gap_days, employee.works)
  )
  opening = linked?.opening else ledger.opening_on(policy, employee.hired, spells, date)
  left = linked?.left else opening.balance

  unbroken = so_far.unbroken_absences()
  ongoing = unbroken.last_where(absence => linking.links(absence.to, date, 0, employee.works))
  began = ongoing?.from else date

  outlook = Outlook {
    date,
    continues_spell_from: linked?.span.from,
    opening,
    left,
    stages: stages(left, employee.works, date),
    certificate_needed_from: first_withheld(policy, employee, left, began, date),
  }

  proof spell_is_foretold(outlook, policy, employee, so_far, spells)
  proof certificates_are_foretold(outlook, policy, employee, so_far, unbroken, began)

  outlook
}

fn stages(balance: Balance, week: Week, start: Date) -> List<Stage> {
  claim shows_draining(result, balance, week, start)

  var found = List<Stage>(), left = balance
  for number in start.day_number()..=last_date.day_number() {
    invariant remains(balance, working_days(week, start, number), left)
    invariant every stage in found {
      stage.from >= start and stage.from.day_number() < number and is_working_day(week, stage.from)
    }

    invariant every i in 1..found.size {
      found[i - 1].from < found[i].from and found[i - 1].due != found[i].due
    }

    invariant every day: Date {
      if day >= start and day.day_number() < number and is_working_day(week, day) {
        due_on(found, day) == due_after(balance, working_days(week, start, day.day_number()))
      }
    }

    date = Date.from_day_number(number)
    prove working_days(week, start, number + 1)
      == working_days(week, start, number) + Int(is_working_day(week, date))
    if not is_working_day(week, date) { continue }
    due = left.draw()
    prove due == due_after(balance, working_days(week, start, number))
    spec had = found
    if found.last()?.due != due { found.push(Stage { from: date, due }) }
    prove every day: Date {
      due_on(found, day) == if day >= date { some(due) } else { due_on(had, day) }
    }

    if due == :exhausted {
      prove every day: Date {
        if day >= date {
          working_days(week, start, day.day_number()) >= working_days(week, start, number)
        }
      } by {
        more_days_by_later(week, start, number, day.day_number())
      }

      break
    }
  }

  found
}

// Returns the first day whose pay would be withheld, if every working day from `start` on is
// missed. Self-certification runs from `began`.
fn first_withheld(
  policy: Policy,
  employee: Employee,
  balance: Balance,
  began: Date,
  start: Date,
) -> Date? {
  claim every day: Date {
    if would_withhold(policy, employee, balance, began, start, day) {
      result is some(first) and first <= day
    }
  }

  claim if result is some(first) {
    would_withhold(policy, employee, balance, began, start, first)
  }

  limit = policy.certificate_limit_days
  var left = balance, covered_to: Date? = none
  for number in start.day_number()..last_date.day_number() + 1 {
    invariant remains(balance, working_days(employee.works, start, number), left)
    invariant every day: Date {
      if day.day_number() < number {
        not would_withhold(policy, employee, balance, began, start, day)
      }
    }

    invariant every day: Date {
      if covered_to is some(last) and number <= day.day_number() and day <= last {
        is_covered(employee.certificates, day, limit)
      }
    }

    date = Date.from_day_number(number)
    if not is_working_day(employee.works, date) { continue }
    match left.draw() {
      :waiting => {}
      :full | :half => {
        if time.days_between(began, date) < policy.self_certified_days { continue }
        if covered_to is some(last) and date <= last { continue }
        covered_to = covered_through(employee.certificates, date, limit)
        if covered_to is none { return date }
      }
      :exhausted => {
        // No later day is due pay either, so none can be withheld.
        proof stays_exhausted(balance, employee.works, start, date)
        return none
      }
    }
  }

  none
}

spec fn would_withhold(
  policy: Policy,
  employee: Employee,
  balance: Balance,
  began: Date,
  start: Date,
  day: Date,
) -> Bool {
  day >= start
    and is_due_pay(balance, employee.works, start, day)
    and day.day_number() >= began.day_number() + policy.self_certified_days
    and not is_covered(employee.certificates, day, policy.certificate_limit_days)
}
