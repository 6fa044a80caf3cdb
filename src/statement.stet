// What one record says that each day is worth, given the certificates that had come by some day.
import time { Date }
import ./calendar { first_date, last_date }
import ./employee { Employee }
import ./ledger { Day, Level, Spell }
import ./policy { Count, Policy }
import ./rates { DailyRate, Pence, is_rate_on }

pub type Statement {
  pub readonly spells: List<Spell>,
  pub readonly rates: List<DailyRate>,
  // the number of the day after the cut-off, which can be after the last date. Certificates that
  // came on or after it don't count.
  pub readonly as_of: Int,
  pub readonly limit: Count,  // the policy's time limit for a certificate
  pub readonly pays_on_trust: Bool,
}
  // Everything is in date order, so it can be searched by halves.
  claim is_in_order(@spells)
  claim every i, later in @rates {
    every earlier in @rates[..i] { earlier.from <= later.from }
  }

spec fn is_in_order(spells: [Spell]) -> Bool {
  (every i, later in spells {
    every earlier in spells[..i] { earlier.span.to < later.span.from }
  })
    and every spell in spells {
      every i, later in spell.days {
        spell.span.has(later.date)
          and every earlier in spell.days[..i] { earlier.date < later.date }
      }
    }
}

pub fn Statement.new(policy: Policy, employee: Employee, as_of: Int) -> Statement {
  claim result.spells == ledger.assess(policy, employee.with_certificates_before(as_of))
  claim every date: Date {
    (result.day_on(date) is not none) == employee.has_missed(date)
  }

  claim every date: Date { is_rate_on(employee.daily_rates, date, result.rate_on(date)) }
  claim result.as_of == as_of and result.limit == policy.certificate_limit_days
  claim result.pays_on_trust == policy.pay_on_trust

  Statement {
    spells: ledger.assess(policy, employee.with_certificates_before(as_of)),
    rates: employee.daily_rates.sorted_by(rate => rate.from),
    as_of,
    limit: policy.certificate_limit_days,
    pays_on_trust: policy.pay_on_trust,
  }
}

// Returns none if the day wasn't missed.
pub fn Statement.day_on(self, date: Date) -> Day? {
  claim every spell in @spells {
    every day in spell.days {
      if day.date == date { result == day }
    }
  }

  claim if result is some(day) {
    day.date == date and any spell in @spells { spell.days.has(day) }
  }

  spell = try @spells.get(@spells.partition_point(spell => spell.span.to < date))
  day = try spell.days.get(spell.days.partition_point(day => day.date < date))
  if day.date == date { day } else { none }
}

pub fn Statement.level_on(self, date: Date) -> Level? {
  claim every level: Level {
    (result == level) == any spell in @spells {
      any day in spell.days { day.date == date and day.level == level }
    }
  }

  @day_on(date)?.level
}

// Returns none if no rate had started by then.
pub fn Statement.rate_on(self, date: Date) -> Pence? {
  claim is_rate_on(@rates, date, result)

  @rates.get(@rates.partition_point(rate => rate.from <= date) - 1)?.pence
}

// The last day on which a certificate for `date` can be received.
pub spec fn Statement.deadline(self, date: Date) -> Int {
  min(date.day_number() + @limit, last_date.day_number())
}

pub spec fn Statement.awaits(self, date: Date) -> Bool {
  @level_on(date) == :uncertified and date.day_number() < @as_of <= @deadline(date)
}

pub spec fn Statement.restored_level(self, date: Date) -> Level {
  if @day_on(date)?.due == :full { :full } else { :half }
}

// The level that a withheld day would get, if a certificate came by `deadline`.
pub data Prospect { level: Level, deadline: Date }

// Returns none unless the day is withheld, and a certificate that's still to come could restore it.
pub fn Statement.prospect_on(self, date: Date) -> Prospect? {
  claim (result is not none) == @awaits(date)
  claim if result is some(prospect) {
    prospect.level == @restored_level(date) and prospect.deadline.day_number() == @deadline(date)
  }

  day = try @day_on(date)
  if day.level != :uncertified { return none }

  // No certificate can be received after the last date.
  deadline = date.plus_days(@limit) else last_date
  if not (date.day_number() < @as_of <= deadline.day_number()) { return none }
  Prospect { level: if day.due == :full { :full } else { :half }, deadline }
}

pub spec fn Statement.trusts(self, date: Date) -> Bool { @pays_on_trust and @awaits(date) }

// The level that a day is priced at.
pub spec fn Statement.paid_level(self, date: Date) -> Level? {
  if @trusts(date) { @restored_level(date) } else { @level_on(date) }
}

pub spec fn is_paid(level: Level?) -> Bool { level == :full or level == :half }

// A day with no rate counts as nothing here. A run that needs its rate is refused.
pub spec fn Statement.worth_at(self, date: Date, level: Level?) -> Int {
  rate = @rate_on(date) else return 0
  if level == :full { rate } else if level == :half { rate - rate / 2 } else { 0 }
}

pub spec fn Statement.worth_on(self, date: Date) -> Int { @worth_at(date, @paid_level(date)) }

// What all of the days before the one numbered `end` are worth.
pub spec fn Statement.worth_before(self, end: Int) -> Int {
  decreases end - first_date.day_number()

  if end <= first_date.day_number() { return 0 }
  if end > last_date.day_number() + 1 { return @worth_before(end - 1) }
  @worth_before(end - 1) + @worth_on(Date.from_day_number(end - 1))
}

// What a day is worth at that level. Returns none if that takes a rate, and there isn't one.
pub fn Statement.price(self, date: Date, level: Level?) -> Pence? {
  claim (result is none) == (is_paid(level) and @rate_on(date) is none)
  claim if result is some(pence) { pence == @worth_at(date, level) }

  if level == :full { return @rate_on(date) }
  if level == :half { (try @rate_on(date)).ceil_div(2) } else { 0 }
}

// How a statement has one day. It has no `level` if it wasn't missed, and no `pence` if its worth
// takes a rate that the record lacks.
pub data Standing { level: Level?, is_on_trust: Bool, pence: Pence? }

// A day that's on trust keeps its own level, but is priced at the one that a certificate would give
// it.
pub fn Statement.standing_on(self, date: Date) -> Standing {
  claim result.level == @level_on(date) and result.is_on_trust == @trusts(date)
  claim result.pence == @price(date, @paid_level(date))

  level = @level_on(date)
  trusted = if @pays_on_trust { @prospect_on(date)?.level } else { none }
  Standing { level, is_on_trust: trusted is not none, pence: @price(date, trusted else level) }
}
