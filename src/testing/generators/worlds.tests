// Generated policies and records. They're crowded into a few months, so that absences link, overlap
// and drain each other's allowance.
import time { Date }
import ../../calendar { Span, Week }
import ../../employee { Employee, PartialReturn }
import ../../evidence { Certificate }
import ../../policy { Band, Policy }
import ../models/relapse_clerk { clarified }
import ../values { date, days_after }

pub type Offset = Int where 0 <= it <= 150
pub type Few = Int where 0 <= it <= 3
pub type Several = Int where 0 <= it <= 12

// The dates stretch from the end of 2027 across a leap day.
pub fn day_at(offset: Int) -> Date { days_after(date("2027-12-29"), offset) }

// Some consecutive dates.
pub data Stretch { start: Offset, extra_days: Several }

pub fn Stretch.span(self) -> Span {
  Span { from: day_at(@start), to: day_at(@start + @extra_days) }
}

pub data Note { covers: Stretch, delay: Several }

pub fn Note.certificate(self) -> Certificate {
  span = @covers.span()
  Certificate { from: span.from, to: span.to, received: day_at(@covers.start + @delay - 1) }
}

pub data World {
  waiting_days: Few,
  link_gap_days: Several,
  rolling_months: Few,
  self_certified_days: Several,
  certificate_limit_days: Few,
  bands: [(Several, Several); 3],
  first_band_months: Few,
  days_before: Several,
  works: Week,
  absences: List<Stretch>,
  partial_returns: List<(Stretch, Week)>,
  notes: List<Note>,
}

pub fn World.policy(self) -> Policy {
  var bands = List<Band>()
  for at, (full_days, half_days) in @bands {
    bands.push(Band { from_months: @first_band_months + at * 2, full_days, half_days })
  }

  Policy {
    waiting_days: @waiting_days,
    link_gap_days: @link_gap_days,
    rolling_months: @rolling_months,
    self_certified_days: @self_certified_days,
    certificate_limit_days: @certificate_limit_days,
    bands,
  }
}

pub fn World.employee(self) -> Employee {
  partial_returns = @partial_returns.map(((stretch, works)) => PartialReturn {
    from: stretch.span().from,
    to: stretch.span().to,
    works,
  })

  Employee {
    hired: day_at(-@days_before * 7),
    works: @works,
    absences: clarified(@works, @absences.map(stretch => stretch.span()), partial_returns),
    partial_returns,
    certificates: @notes.map(note => note.certificate()),
  }
}
