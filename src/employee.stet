// One employee's record, and the working days that it shows they missed.
import json { Json }
import time { Date }
import ./calendar { Span, Week, is_working_day, weekday_of }
import ./evidence { Certificate }
import ./linking

// A time when somebody is still sick, but back at work on the weekdays in `works`. They miss their
// other working days, whether or not an absence covers the same dates.
pub data PartialReturn { from: Date, to: Date, works: Week }
  where from <= to, "ends before it starts"

pub data Employee {
  hired: Date,
  works: Week,
  absences: List<Span> = [],
  partial_returns: List<PartialReturn> = [],
  certificates: List<Certificate> = [],
}
  where absences.all(absence => absence.from >= hired), "has an absence before the date of hire",
    partial_returns.all(partial => partial.from >= hired),
    "has a partial return before the date of hire"

pub Employee is Json

// Every run of dates on which the employee was sick, in no particular order.
pub fn Employee.sickness(self) -> List<Span> {
  claim every date: Date {
    @is_sick_on(date) == any span in result { span.has(date) }
  }

  @absences + @partial_returns.map(partial => Span { from: partial.from, to: partial.to })
}

// The same dates in order, joined wherever there was no return to work between them.
pub fn Employee.unbroken_absences(self) -> List<Span> { linking.join(@sickness(), 0, @works) }

pub fn Employee.is_sick_on(self, date: Date) -> Bool {
  claim result
    == not ((every absence in @absences { date < absence.from or absence.to < date })
      and every partial in @partial_returns { date < partial.from or partial.to < date })

  @absences.any(absence => absence.from <= date <= absence.to)
    or @partial_returns.any(partial => partial.from <= date <= partial.to)
}

pub fn Employee.has_missed(self, date: Date) -> Bool {
  spec weekday = weekday_of(date)
  spec was_back = any partial in @partial_returns {
    partial.from <= date
      and date <= partial.to
      and any worked in partial.works { worked == weekday }
  }

  // Nobody is marked sick on a day off, a day that they were well, or a day that they worked.
  claim if not @works.has(weekday) or not @is_sick_on(date) or was_back { not result }

  // Every other day of sickness counts.
  claim if @works.has(weekday) and @is_sick_on(date) and not was_back { result }

  is_working_day(@works, date)
    and @is_sick_on(date)
    and not @partial_returns.any(
      partial => partial.from <= date <= partial.to and partial.works.has(weekday_of(date))
    )
}

// The working days that were missed in `span`, in order.
pub fn Employee.missed_days(self, span: Span) -> List<Date> {
  claim every date: Date { result.has(date) == (span.has(date) and @has_missed(date)) }
  claim every i, later in result {
    every earlier in result[..i] { earlier < later }
  }

  span.from.through(span.to).filter(date => @has_missed(date))
}

// The record without any sickness from `date` on.
pub fn Employee.before(self, date: Date) -> Employee {
  eve = date.plus_days(-1) else return Employee { ..self, absences: [], partial_returns: [] }
  Employee {
    ..self,
    absences: @absences
      .filter(absence => absence.from <= eve)
      .map(absence => Span { ..absence, to: min(absence.to, eve) }),
    partial_returns: @partial_returns
      .filter(partial => partial.from <= eve)
      .map(partial => PartialReturn { ..partial, to: min(partial.to, eve) }),
  }
}
