// The allowance that's left on a date, and what an absence that started then would get.
import time { Date }
import ./balance { Balance, Due }
import ./calendar { Week, is_working_day, last_date }
import ./employee { Employee }
import ./ledger { Opening }
import ./linking
import ./policy { Policy }

// The first working day on which an unbroken absence would be due something different.
pub data Stage { from: Date, due: Due }

pub data Outlook {
  date: Date,
  continues_spell_from: Date?,  // none if the absence would begin a new spell
  opening: Opening,             // what that spell began with, or would begin with
  left: Balance,
  stages: List<Stage>,             // leaves out any that would start after the year 9999
  certificate_needed_from: Date?,  // none if that's after the year 9999
}

pub data NotYetHired { hired: Date }

// Only sickness before `date` is counted, so the answer for a past date is the one that a clerk
// would have been given on that morning.
pub fn outlook_on(policy: Policy, employee: Employee, date: Date) -> Outlook {
  claim fails == (date < employee.hired)

  if date < employee.hired { fail NotYetHired { hired: employee.hired } }
  so_far = employee.before(date)
  spells = ledger.assess(policy, so_far)
  linked = spells.last_where(
    spell => linking.links(spell.span.to, date, policy.link_gap_days, employee.works)
  )
  opening = linked?.opening else ledger.open(policy, employee.hired, spells, date)
  left = linked?.left else opening.balance

  ongoing = so_far.unbroken_absences()
    .last_where(absence => linking.links(absence.to, date, 0, employee.works))
  first_uncovered = (ongoing?.from else date).plus_days(policy.self_certified_days)

  Outlook {
    date,
    continues_spell_from: linked?.span.from,
    opening,
    left,
    stages: stages(left, employee.works, date),
    certificate_needed_from: first_uncovered.map(first => max(first, date)),
  }
}

fn stages(balance: Balance, week: Week, start: Date) -> List<Stage> {
  var found = List<Stage>(), left = balance
  for number in start.day_number()..=last_date.day_number() {
    date = Date.from_day_number(number)
    if not is_working_day(week, date) { continue }
    due = left.draw()
    if found.last()?.due != due { found.push(Stage { from: date, due }) }
    if due == :exhausted { break }
  }

  found
}
