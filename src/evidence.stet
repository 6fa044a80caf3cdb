// Whether a missed day is backed by a certificate, or needs none.
import json { Json }
import time { Date }
import ./calendar { Span }
import ./policy { Policy }

// A medical certificate for the days `from` to `to`, which reached the employer on `received`.
pub data Certificate { from: Date, to: Date, received: Date }
  where from <= to, "ends before it starts"

pub Certificate is Json

pub table Evidence | is_accepted: Bool {
  self_certified   | true   // The day is early enough in its absence to need no certificate.
  certified        | true   // A certificate for the day had arrived by then.
  restored         | true   // One arrived afterward, within the time limit.
  too_late         | false  // One arrived after the time limit.
  missing          | false
}

// Says that a certificate covers the day, and arrived at most `limit` days after it.
pub spec fn is_covered(certificates: [Certificate], date: Date, limit: Int) -> Bool {
  any certificate in certificates {
    certificate.from <= date <= certificate.to
      and certificate.received.day_number() <= date.day_number() + limit
  }
}

// Says that the day is among the first `days` calendar days of one of the absences.
pub spec fn is_early_in(absences: [Span], date: Date, days: Int) -> Bool {
  any absence in absences {
    absence.has(date) and date.day_number() < absence.from.day_number() + days
  }
}

// `unbroken` has the absences, joined wherever there was no return to work between them.
pub fn evidence_for(
  policy: Policy,
  unbroken: [Span],
  certificates: [Certificate],
  date: Date,
) -> Evidence {
  claim result.is_accepted
    == (is_early_in(unbroken, date, policy.self_certified_days)
      or is_covered(certificates, date, policy.certificate_limit_days))

  if unbroken.any(
    absence => absence.has(date)
      and time.days_between(absence.from, date) < policy.self_certified_days
  ) {
    return :self_certified
  }

  covering = certificates.filter(certificate => certificate.from <= date <= certificate.to)
  earliest = covering.min_by(certificate => certificate.received) else return :missing
  days_late = time.days_between(date, earliest.received)
  if days_late <= 0 { return :certified }
  if days_late <= policy.certificate_limit_days { :restored } else { :too_late }
}
