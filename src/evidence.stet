// Whether a missed day is backed by a certificate, or needs none.
import json { Json }
import time { Date }
import ./calendar { Span }
import ./policy { Policy }

// A medical certificate for the days `from` to `to`, which reached the employer on `received`.
pub data Certificate { from: Date, to: Date, received: Date }
  where from <= to, "ends before it starts"

pub Certificate is Json

pub table Evidence | is_accepted: Bool {
  self_certified   | true   // The day is early enough in its absence to need no certificate.
  certified        | true   // A certificate for the day had arrived by then.
  restored         | true   // One arrived afterward, within the time limit.
  too_late         | false  // One arrived after the time limit.
  missing          | false
}

// Says that a certificate covers the day, and arrived at most `limit` days after it.
pub spec fn is_covered(certificates: [Certificate], date: Date, limit: Int) -> Bool {
  any certificate in certificates {
    certificate.from <= date <= certificate.to
      and certificate.received.day_number() <= date.day_number() + limit
  }
}

// Returns the last day of a certificate that came in time for `date`, and so for each day up to
// that.
pub fn covered_through(certificates: [Certificate], date: Date, limit: Int) -> Date? {
  claim (result is not none) == is_covered(certificates, date, limit)
  claim if result is some(last) {
    every day: Date {
      if date <= day <= last { is_covered(certificates, day, limit) }
    }
  }

  certificates.first_where(
    certificate => certificate.from <= date <= certificate.to
      and time.days_between(date, certificate.received) <= limit
  )?.to
}

// Says that the day is among the first `days` calendar days of one of the absences.
pub spec fn is_early_in(absences: [Span], date: Date, days: Int) -> Bool {
  any absence in absences {
    absence.has(date) and date.day_number() < absence.from.day_number() + days
  }
}

// Says that `evidence` tells the truth about a day, and the certificates that came for it.
pub spec fn is_true_of(
  evidence: Evidence,
  date: Date,
  needs_certificate: Bool,
  certificates: [Certificate],
  limit: Int,
) -> Bool {
  came_by_then = is_covered(certificates, date, 0)
  came_in_time = is_covered(certificates, date, limit)
  ever_came = any certificate in certificates { certificate.from <= date <= certificate.to }
  match evidence {
    :self_certified => not needs_certificate
    :certified => needs_certificate and came_by_then
    :restored => needs_certificate and came_in_time and not came_by_then
    :too_late => needs_certificate and ever_came and not came_in_time
    :missing => needs_certificate and not ever_came
  }
}

// `unbroken` has the absences, joined wherever there was no return to work between them.
pub fn evidence_for(
  policy: Policy,
  unbroken: [Span],
  certificates: [Certificate],
  date: Date,
) -> Evidence {
  spec is_early = is_early_in(unbroken, date, policy.self_certified_days)
  claim result.is_accepted
    == (is_early or is_covered(certificates, date, policy.certificate_limit_days))

  claim is_true_of(result, date, not is_early, certificates, policy.certificate_limit_days)

  if unbroken.any(
    absence => absence.has(date)
      and time.days_between(absence.from, date) < policy.self_certified_days
  ) {
    return :self_certified
  }

  covering = certificates.filter(certificate => certificate.from <= date <= certificate.to)
  earliest = covering.min_by(certificate => certificate.received) else return :missing
  days_late = time.days_between(date, earliest.received)
  if days_late <= 0 { return :certified }
  if days_late <= policy.certificate_limit_days { :restored } else { :too_late }
}
