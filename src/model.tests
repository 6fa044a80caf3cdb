// Checks the ledger against a clerk who goes through the calendar a day at a time, and against the
// harms that the rules are there to prevent.
import random
import time { Date }
import ./calendar { Span }
import ./careers { Career, draw_certificate }
import ./employee { Employee }
import ./evidence { Certificate }
import ./ledger { Day, Level, assess }
import ./policy { Policy }
import ./relapses { clarified }
import ./samples { days_after }
import ./worlds { Note, World }

// `rate` is what the day would get if it were certified.
pub data Entry { date: Date, spell_began: Date, rate: Level, level: Level }

fn months_served(hired: Date, date: Date) -> Int {
  (date.year - hired.year) * 12 + date.month - hired.month - Int(date.day < hired.day)
}

fn months_before(date: Date, months: Int) -> Date {
  date.plus_months(-months) else panic("a test's date is valid")
}

// This calls none of the library's functions.
pub fn clerk(policy: Policy, employee: Employee) -> List<Entry> {
  var entries = List<Entry>(), spell_began = employee.hired, absence_began = 0
  var last_sick: Int? = none, came_back = true, full = 0, half = 0
  ends = employee.absences.map(away => away.to) + employee.partial_returns.map(back => back.to)
  for offset, date in employee.hired.through(ends.max() else employee.hired) {
    is_shift = employee.works.any(weekday => Int(weekday) + 1 == date.weekday())
    partials = employee.partial_returns.filter(partial => partial.from <= date <= partial.to)
    if partials.is_empty() and not employee.absences.any(away => away.from <= date <= away.to) {
      if is_shift { came_back = true }
      continue
    }

    if came_back { absence_began = offset }
    if came_back and not (last_sick is some(last) and offset - last - 1 <= policy.link_gap_days) {
      spell_began = date
      full = 0
      half = 0
      for band in policy.bands.sorted_by(band => band.from_months) {
        if band.from_months <= months_served(employee.hired, date) {
          full = band.full_days
          half = band.half_days
        }
      }

      since = months_before(date, policy.rolling_months)
      full -= entries.count(entry => entry.rate == :full and entry.date >= since)
      half -= entries.count(entry => entry.rate == :half and entry.date >= since)
    }

    last_sick = offset
    came_back = false
    worked = partials.any(partial => partial.works.any(day => Int(day) + 1 == date.weekday()))
    if worked or not is_shift { continue }

    rates = entries.filter(entry => entry.spell_began == spell_began).map(entry => entry.rate)
    var rate = Level.exhausted
    if rates.count(had => had == :half) < half { rate = :half }
    if rates.count(had => had == :full) < full { rate = :full }
    if rates.size < policy.waiting_days { rate = :waiting }

    is_backed = offset - absence_began < policy.self_certified_days
      or employee.certificates.any(
        note => note.from <= date <= note.to
          and note.received <= days_after(date, policy.certificate_limit_days)
      )
    level = if rate is :full | :half and not is_backed { Level.uncertified } else { rate }
    entries.push(Entry { date, spell_began, rate, level })
  }

  entries
}

fn all_days(policy: Policy, employee: Employee) -> List<Day> {
  assess(policy, employee).flat_map(spell => spell.days)
}

fn agrees_with_clerk(policy: Policy, employee: Employee) {
  spells = assess(policy, employee)
  expect spells.flat_map(spell => spell.days.map(day => (day.date, spell.span.from, day.level)))
    == clerk(policy, employee).map(entry => (entry.date, entry.spell_began, entry.level))
}

test "the ledger agrees with a clerk" (world: World) {
  agrees_with_clerk(world.policy(), world.employee())
}

test "the ledger agrees with a clerk over a career" (seed: u32) {
  career = Career(seed)
  agrees_with_clerk(career.policy, career.employee)
}

fn restores_only_what_it_covers(policy: Policy, employee: Employee, added: Certificate) {
  before = all_days(policy, employee)
  after = all_days(policy, Employee { ..employee, certificates: employee.certificates + [added] })
  expect after.map(day => (day.date, day.due)) == before.map(day => (day.date, day.due))
  for at, day in before {
    is_restored = day.level == :uncertified
      and added.from <= day.date <= added.to
      and time.days_between(day.date, added.received) <= policy.certificate_limit_days
    expect after[at].level.name == if is_restored { day.due.name } else { day.level.name }
  }
}

test "another certificate changes only the days that it covers in time" (world: World, note: Note) {
  restores_only_what_it_covers(world.policy(), world.employee(), note.certificate())
}

test "another certificate changes no other day of a career" (seed: u32, choice: u32) {
  career = Career(seed)
  var rng = random.new(choice)
  sick = career.draw_sickness(edit rng)
  restores_only_what_it_covers(career.policy, career.employee, draw_certificate(edit rng, sick))
}

fn never_overpays(policy: Policy, employee: Employee) {
  days = all_days(policy, employee)
  for spell in assess(policy, employee) {
    for day in spell.days.filter(day => day.level is :full | :half) {
      since = months_before(day.date, policy.rolling_months)
      paid = days.count(other => other.level == day.level and since <= other.date <= day.date)
      earned = spell.opening.earned
      expect paid <= if day.level == :full { earned.full_days } else { earned.half_days }
    }
  }
}

test "no rolling window holds more paid days than the allowance" (world: World) {
  never_overpays(world.policy(), world.employee())
}

test "no rolling window of a career holds more paid days than the allowance" (seed: u32) {
  career = Career(seed)
  never_overpays(career.policy, career.employee)
}

fn pays_the_same_day_by_day(policy: Policy, whole: Employee) {
  dates = whole.absences.flat_map(absence => absence.from.through(absence.to))
  days = dates.reversed().map(date => Span { from: date, to: date })
  daily = Employee { ..whole, absences: clarified(whole.works, days, whole.partial_returns) }
  expect assess(policy, daily) == assess(policy, whole)
}

test "pay doesn't depend on how absences are written down" (world: World) {
  pays_the_same_day_by_day(world.policy(), world.employee())
}

test "a career's pay doesn't depend on how absences are written down" (seed: u32) {
  career = Career(seed)
  pays_the_same_day_by_day(career.policy, career.employee)
}
