// Short ways to write the values that tests need. March 1, 2027 is a Monday.
import time { Date }
import ../calendar { Span, Week }
import ../employee { Employee, PartialReturn }
import ../evidence { Certificate }
import ../policy { Band, Policy }
import ../rates { DailyRate, Pence }

pub const monday_to_friday: Week = [:mon, :tue, :wed, :thu, :fri]

// The library's tests use this policy, and Dee below. The command's use those in samples/.
pub const standard = Policy {
  waiting_days: 2,
  link_gap_days: 7,
  rolling_months: 12,
  self_certified_days: 31,
  certificate_limit_days: 5,
  bands: [
    Band { from_months: 3, full_days: 4, half_days: 3 },
    Band { from_months: 24, full_days: 10, half_days: 10 },
  ],
}

pub const no_self_certifying = Policy { ..standard, self_certified_days: 0 }
pub const three_days_self_certified = Policy { ..standard, self_certified_days: 3 }

pub fn date(text: Str) -> Date { Date.read(text) else panic("a test's date is valid") }

pub fn days_after(start: Date, days: Int) -> Date {
  start.plus_days(days) else panic("a test's date is valid")
}

pub fn span(from: Str, to: Str) -> Span { Span { from: date(from), to: date(to) } }

// The days from one day of March 2027 to another.
pub fn march(from: Int, to: Int) -> Span {
  span("2027-03-{from.zero_pad(2)}", "2027-03-{to.zero_pad(2)}")
}

pub fn certificate(covers: Span, received: Str) -> Certificate {
  Certificate { from: covers.from, to: covers.to, received: date(received) }
}

pub fn back_on(works: Week, span: Span) -> PartialReturn {
  PartialReturn { from: span.from, to: span.to, works }
}

pub fn rate(from: Str, pence: Pence) -> DailyRate { DailyRate { from: date(from), pence } }

// Under the standard policy, she has 4 days of full pay and 3 of half pay until March 10, 2028.
pub fn dee(absences: List<Span>) -> Employee {
  Employee { hired: date("2026-03-10"), works: monday_to_friday, absences }
}
