// Runs of dates, and the days of the week that somebody works.
import json { Json }
import time { Date }

pub const first_date = Date { year: 0, month: 1, day: 1 }
pub const last_date = Date { year: 9999, month: 12, day: 31 }
pub const date_count = time.days_between(first_date, last_date) + 1

pub type Weekday = mon | tue | wed | thu | fri | sat | sun

pub Weekday is Json

pub fn weekday_of(date: Date) -> Weekday {
  // Day number 0 is January 1, 1970, which was a Thursday.
  claim date.day_number().floor_mod(7) == match result {
    :thu => 0
    :fri => 1
    :sat => 2
    :sun => 3
    :mon => 4
    :tue => 5
    :wed => 6
  }

  Weekday.all[date.weekday() - 1]
}

// The days of the week on which somebody works, in any order.
pub type Week = List<Weekday> where not it.is_empty(), "must name at least one day"

pub fn is_working_day(week: Week, date: Date) -> Bool {
  claim result == any weekday in week { weekday == weekday_of(date) }

  week.has(weekday_of(date))
}

// Says whether there's a working day after one date and before another.
pub fn has_working_day_between(week: Week, after: Date, before: Date) -> Bool {
  claim result == any date: Date { after < date < before and is_working_day(week, date) }

  for number in after.day_number() + 1..before.day_number() {
    if is_working_day(week, Date.from_day_number(number)) { return true }
  }

  false
}

// The number of working days from `start` up to, but not including, the day numbered `end`.
pub spec fn working_days(week: Week, start: Date, end: Int) -> Int {
  decreases end - start.day_number()
  claim result >= 0

  if end <= start.day_number() { return 0 }
  is_worked =
    end <= last_date.day_number() + 1 and is_working_day(week, Date.from_day_number(end - 1))
  working_days(week, start, end - 1) + Int(is_worked)
}

// Says that the dates are in order, and that none is there twice.
pub spec fn rises(dates: [Date]) -> Bool {
  every i, later in dates {
    every earlier in dates[..i] { earlier < later }
  }
}

// A run of calendar days, which includes both ends.
pub data Span { from: Date, to: Date } where from <= to, "ends before it starts"

pub Span is Json

pub fn Span.has(self, date: Date) -> Bool {
  claim result == not (date < @from or @to < date)

  @from <= date <= @to
}
