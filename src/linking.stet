// Joins nearby absences.
import time { Date }
import ./calendar { Span, Week, has_working_day_between, is_working_day }

// An absence that starts on `start` is near one that ended on `end` if at most `gap_days` calendar
// days lie between them, or if there was no working day to come back on.
pub spec fn is_near(end: Date, start: Date, gap_days: Int, week: Week) -> Bool {
  start.day_number() <= end.day_number() + gap_days + 1 or every date: Date {
    if end < date < start { not is_working_day(week, date) }
  }
}

pub spec fn contains(groups: [Span], absence: Span) -> Bool {
  any group in groups { group.from <= absence.from and absence.to <= group.to }
}

spec fn follows_another(absences: [Span], absence: Span, gap_days: Int, week: Week) -> Bool {
  any other in absences {
    other.from < absence.from and is_near(other.to, absence.from, gap_days, week)
  }
}

// Says that the step to a date from the day before is inside an absence, or between two that are
// near each other.
pub spec fn is_bridged(absences: [Span], date: Date, gap_days: Int, week: Week) -> Bool {
  absences.any(absence => absence.from < date <= absence.to) or any first in absences {
    any second in absences {
      first.to < date <= second.from and is_near(first.to, second.from, gap_days, week)
    }
  }
}

pub fn links(end: Date, start: Date, gap_days: Int, week: Week) -> Bool {
  claim result == is_near(end, start, gap_days, week)

  time.days_between(end, start) - 1 <= gap_days or not has_working_day_between(week, end, start)
}

// Returns the span of each group of linked absences, in date order. The absences may overlap, and
// be in any order.
pub fn join(absences: [Span], gap_days: Int, week: Week) -> List<Span> {
  require gap_days >= 0

  // Every absence is in a group, and no two groups are near enough to link.
  claim every absence in absences { contains(result, absence) }
  claim every i, later in result {
    every earlier in result[..i] { not is_near(earlier.to, later.from, gap_days, week) }
  }

  // A group starts and ends with an absence, and holds only absences that link.
  claim every group in result {
    absences.any(absence => absence.from == group.from)
      and absences.any(absence => absence.to == group.to)
  }

  claim every absence in absences {
    result.any(group => group.from == absence.from)
      or follows_another(absences, absence, gap_days, week)
  }

  claim every group in result {
    every date: Date {
      if group.from < date <= group.to { is_bridged(absences, date, gap_days, week) }
    }
  }

  in_order = absences.sorted_by(span => span.from)
  var joined = List<Span>()
  for at, absence in in_order {
    invariant every done in in_order[..at] { contains(joined, done) }
    invariant every group in joined { in_order[..at].any(done => done.from == group.from) }
    invariant every group in joined { in_order[..at].any(done => done.to == group.to) }
    invariant every done in in_order[..at] {
      joined.any(group => group.from == done.from)
        or follows_another(absences, done, gap_days, week)
    }

    // A group only grows across an absence, or across a gap that links.
    invariant every group in joined {
      every date: Date {
        if group.from < date <= group.to { is_bridged(absences, date, gap_days, week) }
      }
    }

    if joined.last() is some(last) and links(last.to, absence.from, gap_days, week) {
      joined[joined.size - 1] = Span { from: last.from, to: max(last.to, absence.to) }
    } else {
      joined.push(absence)
    }
  }

  joined
}
