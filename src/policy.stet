// The employer's sick pay policy.
import json { Json }
import time { Date }
import ./calendar { first_date }

pub type Count = Int where it >= 0

// A number of working days at each rate of pay.
pub data Allowance { full_days: Count, half_days: Count }

// The allowance of somebody who has at least `from_months` whole months of service.
pub data Band { from_months: Count, full_days: Count, half_days: Count }

pub data Policy {
  waiting_days: Count,    // the unpaid working days at the start of a spell
  link_gap_days: Count,   // the most calendar days between two absences of one spell
  rolling_months: Count,  // how far back a new spell looks for allowance that was used
  // the calendar days at the start of an absence that need no certificate
  self_certified_days: Count,
  // the most calendar days after a missed day that its certificate may arrive
  certificate_limit_days: Count,
  bands: List<Band>,
  pay_on_trust: Bool = false,  // whether a pay run pays the days that await a certificate
}
  where bands.all(band => bands.count(other => other.from_months == band.from_months) == 1),
    "has two bands that start at the same length of service"

pub Policy is Json

// The allowance of the highest band that's been reached, or nothing before the lowest.
pub fn Policy.allowance_after(self, service_months: Int) -> Allowance {
  claim every band in @bands {
    if band.from_months <= service_months
        and not @bands.any(higher => band.from_months < higher.from_months <= service_months) {
      result.full_days == band.full_days and result.half_days == band.half_days
    }
  }

  claim if @bands.all(band => service_months < band.from_months) {
    result.full_days == 0 and result.half_days == 0
  }

  reached = @bands.filter(band => band.from_months <= service_months)
  highest = reached.max_by(band => band.from_months)
    else return Allowance { full_days: 0, half_days: 0 }
  Allowance { full_days: highest.full_days, half_days: highest.half_days }
}

// The first day that still counts against a spell that begins on `start`.
pub fn Policy.window_start(self, start: Date) -> Date {
  // A date counts if it's in a later month than the one `rolling_months` ago, or if it's in that
  // month and is either its last day or no earlier in it than `start` is in its own.
  claim every date: Date {
    months_ago = (start.year - date.year) * 12 + start.month - date.month
    (date >= result)
      == (months_ago < @rolling_months
        or months_ago == @rolling_months
          and (date.day >= start.day or date.day == time.days_in_month(date.year, date.month)))
  }

  // A window that reaches back past the first date holds every date.
  start.plus_months(-@rolling_months) else first_date
}

pub fn Policy.with_trust(self, pay_on_trust: Bool) -> Policy { Policy { ..self, pay_on_trust } }

// Says that two policies differ in nothing but `pay_on_trust` and the order of their bands.
pub fn Policy.has_rules_of(self, other: Policy) -> Bool {
  claim result
    == (@waiting_days == other.waiting_days
      and @link_gap_days == other.link_gap_days
      and @rolling_months == other.rolling_months
      and @self_certified_days == other.self_certified_days
      and @certificate_limit_days == other.certificate_limit_days
      and every band: Band { @bands.has(band) == other.bands.has(band) })

  Policy { ..self, bands: other.bands, pay_on_trust: other.pay_on_trust } == other
    and @bands.all(band => other.bands.has(band))
    and other.bands.all(band => @bands.has(band))
}
