// One employee's record, and the working days that it shows they missed.
part specs/employee, proofs/employee

import json { Json }
import time { Date }
import ./calendar { Span, Week, is_working_day, weekday_of }
import ./evidence { Certificate, is_early_in }
import ./linking
import ./policy { Count }
import ./rates { DailyRate, DailyRates }

// A time when somebody is still sick, but back at work on the weekdays in `works`. They miss their
// other working days, whether or not an absence covers the same dates.
pub data PartialReturn { from: Date, to: Date, works: Week }
  where from <= to, "ends before it starts"

// Says that the partial return has a day of the working week as worked, on some date of `span`.
fn PartialReturn.has_work_in(self, week: Week, span: Span) -> Bool {
  claim result == any date: Date {
    span.has(date) and is_working_day(week, date) and @says_worked(date)
  }

  if span.to < @from or @to < span.from { return false }

  // With a weekday in common, the search ends within seven days.
  if not @works.any(weekday => week.has(weekday)) { return false }
  for number in max(@from, span.from).day_number()..min(@to, span.to).day_number() + 1 {
    date = Date.from_day_number(number)
    if is_working_day(week, date) and is_working_day(@works, date) { return true }
  }

  false
}

pub spec fn PartialReturn.says_worked(self, date: Date) -> Bool {
  @from <= date <= @to and @works.has(weekday_of(date))
}

// Says that the absence starts during a partial return, and covers a working day that any partial
// return says was worked. That could be a relapse, or one week of a long illness.
pub spec fn is_possible_relapse(
  absence: Span,
  works: Week,
  partial_returns: [PartialReturn],
) -> Bool {
  (any partial in partial_returns { partial.from <= absence.from <= partial.to })
    and any partial in partial_returns {
      any date: Date {
        absence.has(date) and is_working_day(works, date) and partial.says_worked(date)
      }
    }
}

// Returns the first date of the earliest absence that may be a relapse. An `Employee` can't have
// one.
pub fn first_possible_relapse(
  works: Week,
  absences: [Span],
  partial_returns: [PartialReturn],
) -> Date? {
  claim every absence in absences {
    if is_possible_relapse(absence, works, partial_returns) {
      result is some(first) and first <= absence.from
    }
  }

  claim if result is some(first) {
    any absence in absences {
      absence.from == first and is_possible_relapse(absence, works, partial_returns)
    }
  }

  possible = absences.filter(
    absence => partial_returns.any(partial => partial.from <= absence.from <= partial.to)
      and partial_returns.any(partial => partial.has_work_in(works, absence))
  )
  possible.min_by(absence => absence.from)?.from
}

pub data Employee {
  hired: Date,
  works: Week,
  absences: List<Span> = [],
  partial_returns: List<PartialReturn> = [],
  certificates: List<Certificate> = [],
  daily_rates: DailyRates = [],
}
  where absences.all(absence => absence.from >= hired), "has an absence before the date of hire",
    partial_returns.all(partial => partial.from >= hired),
    "has a partial return before the date of hire",
    first_possible_relapse(works, absences, partial_returns) is none,
    "has an absence that starts during a partial return, and covers a day that was worked"

pub Employee is Json

// Every run of dates on which the employee was sick, in no particular order.
pub fn Employee.sickness(self) -> List<Span> {
  claim every date: Date {
    @is_sick_on(date) == any span in result { span.has(date) }
  }

  @absences + @partial_returns.map(partial => Span { from: partial.from, to: partial.to })
}

// Says that `groups` has the dates of sickness in order, joined wherever they're near each other.
pub spec fn Employee.is_grouped(self, groups: [Span], gap_days: Int) -> Bool {
  (every date: Date {
    if @is_sick_on(date) {
      any group in groups { group.has(date) }
    }
  })
    and (every group in groups { @is_sick_on(group.from) and @is_sick_on(group.to) })
    and (every i, later in groups {
      every earlier in groups[..i] {
        earlier.to < later.from and not linking.is_near(earlier.to, later.from, gap_days, @works)
      }
    })
    and every group in groups {
      every date: Date {
        if group.from < date <= group.to { @is_linked_up_to(date, gap_days) }
      }
    }
}

// Says that some sickness before the date is near some that's on or after it.
pub spec fn Employee.is_linked_up_to(self, date: Date, gap_days: Int) -> Bool {
  any before: Date {
    any after: Date {
      before < date <= after
        and @is_sick_on(before)
        and @is_sick_on(after)
        and linking.is_near(before, after, gap_days, @works)
    }
  }
}

pub fn Employee.linked_absences(self, gap_days: Count) -> List<Span> {
  claim @is_grouped(result, gap_days)

  sickness = @sickness()
  groups = linking.join(sickness, gap_days, @works)
  prove every group in groups {
    every date: Date {
      if group.from < date <= group.to { @is_linked_up_to(date, gap_days) }
    }
  } by {
    bridge_links(self, sickness, date, gap_days)
  }

  groups
}

// Says that the employee was well on a working day after one date and before another.
pub spec fn Employee.came_back_between(self, after: Date, before: Date) -> Bool {
  any date: Date {
    after < date < before and is_working_day(@works, date) and not @is_sick_on(date)
  }
}

// Says that a day of sickness needs no certificate: the employee has come back to work since any
// sickness that was `days` or more calendar days before it.
pub spec fn Employee.is_self_certified(self, date: Date, days: Int) -> Bool {
  every earlier: Date {
    if @is_sick_on(earlier) and earlier.day_number() + days <= date.day_number() {
      @came_back_between(earlier, date)
    }
  }
}

// The dates of sickness in order, joined wherever there was no return to work between them.
pub fn Employee.unbroken_absences(self) -> List<Span> {
  // Two days of sickness are in one absence exactly when there was no return between them.
  claim every first: Date {
    every second: Date {
      if first <= second and @is_sick_on(first) and @is_sick_on(second) {
        result.any(absence => absence.has(first) and absence.has(second))
          == not @came_back_between(first, second)
      }
    }
  }

  claim @is_grouped(result, 0)

  // So the first days of each are the ones that need no certificate.
  claim every date: Date {
    every days: Count {
      if @is_sick_on(date) {
        is_early_in(result, date, days) == @is_self_certified(date, days)
      }
    }
  }

  groups = @linked_absences(0)
  prove every first: Date {
    every second: Date {
      if first <= second and @is_sick_on(first) and @is_sick_on(second) {
        groups.any(absence => absence.has(first) and absence.has(second))
          == not @came_back_between(first, second)
      }
    }
  } by {
    @breaks_at_returns(groups, first, second)
  }

  groups
}

pub fn Employee.is_sick_on(self, date: Date) -> Bool {
  claim result
    == not ((every absence in @absences { date < absence.from or absence.to < date })
      and every partial in @partial_returns { date < partial.from or partial.to < date })

  @absences.any(absence => absence.from <= date <= absence.to)
    or @partial_returns.any(partial => partial.from <= date <= partial.to)
}

pub fn Employee.has_missed(self, date: Date) -> Bool {
  spec weekday = weekday_of(date)
  spec was_back = any partial in @partial_returns {
    partial.from <= date
      and date <= partial.to
      and any worked in partial.works { worked == weekday }
  }

  // Nobody is marked sick on a day off, a day that they were well, or a day that they worked.
  claim if not @works.has(weekday) or not @is_sick_on(date) or was_back { not result }

  // Every other day of sickness counts.
  claim if @works.has(weekday) and @is_sick_on(date) and not was_back { result }

  is_working_day(@works, date)
    and @is_sick_on(date)
    and not @partial_returns.any(
      partial => partial.from <= date <= partial.to and partial.works.has(weekday_of(date))
    )
}

// The working days that were missed in `span`, in order.
pub fn Employee.missed_days(self, span: Span) -> List<Date> {
  claim every date: Date { result.has(date) == (span.has(date) and @has_missed(date)) }
  claim every i, later in result {
    every earlier in result[..i] { earlier < later }
  }

  span.from.through(span.to).filter(date => @has_missed(date))
}

// The record with only the certificates that were received before the day whose number is `cut`,
// which is the day after a cut-off. Here and in the other public methods it keeps that name, since
// callers can pass it by label.
pub fn Employee.with_certificates_before(self, cut: Int) -> Employee {
  claim result == Employee { ..self, certificates: result.certificates }
  claim every sent: Certificate {
    result.certificates.has(sent) == (@certificates.has(sent) and sent.received.day_number() < cut)
  }

  Employee { ..self, certificates: @certificates.filter(sent => sent.received.day_number() < cut) }
}

// The record without any sickness from `date` on.
pub fn Employee.before(self, date: Date) -> Employee {
  claim result.is_cut_from(self, date) and result.certificates == @certificates

  eve = date.plus_days(-1) else return Employee { ..self, absences: [], partial_returns: [] }
  absences = @absences
    .filter(absence => absence.from <= eve)
    .map(absence => Span { ..absence, to: min(absence.to, eve) })
  partial_returns = @partial_returns
    .filter(partial => partial.from <= eve)
    .map(partial => PartialReturn { ..partial, to: min(partial.to, eve) })
  proof @shortening_makes_no_relapse(absences, partial_returns)
  so_far = Employee { ..self, absences, partial_returns }

  // These steps aren't needed, but the search is slow without them.
  prove every day: Date { so_far.is_sick_on(day) == (day <= eve and @is_sick_on(day)) }
  prove every day: Date {
    if day <= eve { so_far.has_missed(day) == @has_missed(day) }
  }

  so_far
}

pub fn Employee.has_missed_before(self, date: Date) -> Bool {
  claim result == any earlier: Date { earlier < date and @has_missed(earlier) }

  so_far = @before(date)

  // This is a loop, where `any` would do, so that the proof can name the day that was missed.
  for absence in so_far.unbroken_absences() {
    if so_far.missed_days(absence).first() is some(missed) {
      prove missed < date and @has_missed(missed)
      return true
    }
  }

  false
}
