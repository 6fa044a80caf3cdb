// A slow model of relapses: a clerk who finds them a day at a time, and enters them as the refusal
// says to.
import time { Date }
import ../../calendar { Span, Week }
import ../../employee { PartialReturn }
import ../values { days_after }

fn falls_in(week: Week, date: Date) -> Bool { week.any(day => Int(day) + 1 == date.weekday()) }

fn was_worked(date: Date, works: Week, partial_returns: [PartialReturn]) -> Bool {
  falls_in(works, date)
    and partial_returns.any(back => back.from <= date <= back.to and falls_in(back.works, date))
}

pub fn must_be_refused(absence: Span, works: Week, partial_returns: [PartialReturn]) -> Bool {
  partial_returns.any(back => back.from <= absence.from <= back.to)
    and absence.from.through(absence.to).any(date => was_worked(date, works, partial_returns))
}

// Takes the worked days out of each absence that must be refused. A partial return covers those
// days, so the record has the same sickness.
pub fn clarified(works: Week, absences: [Span], partial_returns: [PartialReturn]) -> List<Span> {
  var entered = List<Span>()
  for absence in absences {
    if must_be_refused(absence, works, partial_returns) {
      entered += absence.from.through(absence.to)
        .filter(date => not was_worked(date, works, partial_returns))
        .map(date => Span { from: date, to: date })
    } else {
      entered.push(absence)
    }
  }

  entered
}

// Takes a relapse's dates out of every partial return.
pub fn taken_out(relapse: Span, partial_returns: [PartialReturn]) -> List<PartialReturn> {
  before = partial_returns.filter(back => back.from < relapse.from)
  after = partial_returns.filter(back => back.to > relapse.to)
  before.map(back => PartialReturn { ..back, to: min(back.to, days_after(relapse.from, -1)) })
    + after.map(back => PartialReturn { ..back, from: max(back.from, days_after(relapse.to, 1)) })
}
