// Checks the ledger against a clerk who goes through the calendar a day at a time, and against the
// harms that the rules are there to prevent.
import time { Date }
import ./calendar { Span }
import ./employee { Employee }
import ./ledger { Day, Level, assess }
import ./policy { Policy }
import ./worlds { Note, World, day_at }

// `rate` is what the day would get if it were certified.
data Entry { date: Date, spell_began: Date, rate: Level, level: Level }

fn months_served(hired: Date, date: Date) -> Int {
  (date.year - hired.year) * 12 + date.month - hired.month - Int(date.day < hired.day)
}

// This calls none of the library's functions.
fn clerk(policy: Policy, employee: Employee) -> List<Entry> {
  var entries = List<Entry>(), spell_began = day_at(0), absence_began = 0
  var last_sick: Int? = none, came_back = true, full = 0, half = 0
  for offset in 0..170 {
    date = day_at(offset)
    is_shift = employee.works.any(weekday => Int(weekday) + 1 == date.weekday())
    partials = employee.partial_returns.filter(partial => partial.from <= date <= partial.to)
    if partials.is_empty() and not employee.absences.any(away => away.from <= date <= away.to) {
      if is_shift { came_back = true }
      continue
    }

    if came_back { absence_began = offset }
    if came_back and not (last_sick is some(last) and offset - last - 1 <= policy.link_gap_days) {
      spell_began = date
      full = 0
      half = 0
      for band in policy.bands.sorted_by(band => band.from_months) {
        if band.from_months <= months_served(employee.hired, date) {
          full = band.full_days
          half = band.half_days
        }
      }

      since = date.plus_months(-policy.rolling_months) else panic("a test's date is valid")
      full -= entries.count(entry => entry.rate == :full and entry.date >= since)
      half -= entries.count(entry => entry.rate == :half and entry.date >= since)
    }

    last_sick = offset
    came_back = false
    worked = partials.any(partial => partial.works.any(day => Int(day) + 1 == date.weekday()))
    if worked or not is_shift { continue }

    rates = entries.filter(entry => entry.spell_began == spell_began).map(entry => entry.rate)
    var rate = Level.exhausted
    if rates.count(had => had == :half) < half { rate = :half }
    if rates.count(had => had == :full) < full { rate = :full }
    if rates.size < policy.waiting_days { rate = :waiting }

    is_backed = offset - absence_began < policy.self_certified_days
      or employee.certificates.any(
        note => note.from <= date <= note.to
          and note.received <= day_at(offset + policy.certificate_limit_days)
      )
    level = if rate is :full | :half and not is_backed { Level.uncertified } else { rate }
    entries.push(Entry { date, spell_began, rate, level })
  }

  entries
}

fn all_days(policy: Policy, employee: Employee) -> List<Day> {
  assess(policy, employee).flat_map(spell => spell.days)
}

test "the ledger agrees with a clerk" (world: World) {
  spells = assess(world.policy(), world.employee())
  expect spells.flat_map(spell => spell.days.map(day => (day.date, spell.span.from, day.level)))
    == clerk(world.policy(), world.employee())
      .map(entry => (entry.date, entry.spell_began, entry.level))
}

test "another certificate changes only the days that it covers in time" (world: World, note: Note) {
  policy = world.policy()
  added = note.certificate()
  before = all_days(policy, world.employee())
  after = all_days(policy, World { ..world, notes: world.notes + [note] }.employee())
  expect after.map(day => (day.date, day.due)) == before.map(day => (day.date, day.due))
  for at, day in before {
    is_restored = day.level == :uncertified
      and added.from <= day.date <= added.to
      and time.days_between(day.date, added.received) <= policy.certificate_limit_days
    expect after[at].level.name == if is_restored { day.due.name } else { day.level.name }
  }
}

test "no rolling window holds more paid days than the allowance" (world: World) {
  policy = world.policy()
  days = all_days(policy, world.employee())
  for spell in assess(policy, world.employee()) {
    for day in spell.days.filter(day => day.level is :full | :half) {
      since = policy.window_start(day.date)
      paid = days.count(other => other.level == day.level and since <= other.date <= day.date)
      earned = spell.opening.earned
      expect paid <= if day.level == :full { earned.full_days } else { earned.half_days }
    }
  }
}

test "pay doesn't depend on how absences are written down" (world: World) {
  whole = world.employee()
  dates = whole.absences.flat_map(absence => absence.from.through(absence.to))
  daily = Employee {
    ..whole,
    absences: dates.reversed().map(date => Span { from: date, to: date }),
  }

  expect assess(world.policy(), daily) == assess(world.policy(), whole)
}
