// What one record says that each day is worth, given the certificates that had come by some day.
import time { Date }
import ./employee { Employee }
import ./ledger { Day, Level, Spell }
import ./policy { Policy }
import ./rates { DailyRate, Pence }

// Both lists are in date order.
pub data Statement { spells: List<Spell>, rates: List<DailyRate> }

// `cut` is the number of the first day whose certificates don't count. It can be after the last
// date.
pub fn Statement.new(policy: Policy, employee: Employee, cut: Int) -> Statement {
  Statement {
    spells: ledger.assess(policy, employee.with_certificates_before(cut)),
    rates: employee.daily_rates.sorted_by(rate => rate.from),
  }
}

// Returns none if the day wasn't missed.
pub fn Statement.day_on(self, date: Date) -> Day? {
  spell = try @spells.get(@spells.partition_point(spell => spell.span.to < date))
  day = try spell.days.get(spell.days.partition_point(day => day.date < date))
  if day.date == date { day } else { none }
}

pub fn Statement.level_on(self, date: Date) -> Level? { @day_on(date)?.level }

// Returns none if no rate had started by then.
pub fn Statement.rate_on(self, date: Date) -> Pence? {
  @rates.get(@rates.partition_point(rate => rate.from <= date) - 1)?.pence
}

// What a day is worth at that level. Returns none if that takes a rate, and there isn't one.
pub fn Statement.price(self, date: Date, level: Level?) -> Pence? {
  if level == :full { return @rate_on(date) }
  if level == :half { (try @rate_on(date)).ceil_div(2) } else { 0 }
}
