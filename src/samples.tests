// Short ways to write the values that tests need. March 1, 2027 is a Monday.
import time { Date }
import ./calendar { Span, Week }

pub const monday_to_friday: Week = [:mon, :tue, :wed, :thu, :fri]

pub fn date(text: Str) -> Date { Date.read(text) else panic("a test's date is valid") }

pub fn span(from: Str, to: Str) -> Span { Span { from: date(from), to: date(to) } }

// The days from one day of March 2027 to another.
pub fn march(from: Int, to: Int) -> Span {
  span("2027-03-{from.zero_pad(2)}", "2027-03-{to.zero_pad(2)}")
}
