// A slow model of the ledger: a clerk who goes through the calendar a day at a time.
import time { Date }
import ../../employee { Employee }
import ../../ledger { Level }
import ../../policy { Policy }
import ../values { days_after }

// `due` is the level that the day would get if it were certified.
pub data Entry { date: Date, spell_began: Date, due: Level, level: Level }

fn months_served(hired: Date, date: Date) -> Int {
  (date.year - hired.year) * 12 + date.month - hired.month - Int(date.day < hired.day)
}

pub fn months_before(date: Date, months: Int) -> Date {
  date.plus_months(-months) else panic("a test's date is valid")
}

// This calls none of the library's functions.
pub fn clerk(policy: Policy, employee: Employee) -> List<Entry> {
  var entries = List<Entry>(), spell_began = employee.hired, absence_began = 0
  var last_sick: Int? = none, came_back = true, full = 0, half = 0
  ends = employee.absences.map(away => away.to) + employee.partial_returns.map(back => back.to)
  for offset, date in employee.hired.through(ends.max() else employee.hired) {
    is_shift = employee.works.any(weekday => Int(weekday) + 1 == date.weekday())
    partials = employee.partial_returns.filter(partial => partial.from <= date <= partial.to)
    if partials.is_empty() and not employee.absences.any(away => away.from <= date <= away.to) {
      if is_shift { came_back = true }
      continue
    }

    if came_back { absence_began = offset }
    if came_back and not (last_sick is some(last) and offset - last - 1 <= policy.link_gap_days) {
      spell_began = date
      full = 0
      half = 0
      for band in policy.bands.sorted_by(band => band.from_months) {
        if band.from_months <= months_served(employee.hired, date) {
          full = band.full_days
          half = band.half_days
        }
      }

      since = months_before(date, policy.rolling_months)
      full -= entries.count(entry => entry.due == :full and entry.date >= since)
      half -= entries.count(entry => entry.due == :half and entry.date >= since)
    }

    last_sick = offset
    came_back = false
    worked = partials.any(partial => partial.works.any(day => Int(day) + 1 == date.weekday()))
    if worked or not is_shift { continue }

    dues = entries.filter(entry => entry.spell_began == spell_began).map(entry => entry.due)
    var due = Level.exhausted
    if dues.count(had => had == :half) < half { due = :half }
    if dues.count(had => had == :full) < full { due = :full }
    if dues.size < policy.waiting_days { due = :waiting }

    is_backed = offset - absence_began < policy.self_certified_days
      or employee.certificates.any(
        note => note.from <= date <= note.to
          and note.received <= days_after(date, policy.certificate_limit_days)
      )
    level = if due is :full | :half and not is_backed { Level.uncertified } else { due }
    entries.push(Entry { date, spell_began, due, level })
  }

  entries
}
