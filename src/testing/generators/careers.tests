// Generated policies and records of the sizes that an employer really has: windows of 12 to 48
// months, months of allowance, and years of colds, long illnesses and phased returns.
//
// They're drawn from a seed, since a test's own generated numbers lean toward small ones.
import random { Rng }
import time { Date }
import ../../calendar { Span, Week, Weekday }
import ../../employee { Employee, PartialReturn }
import ../../evidence { Certificate }
import ../../policy { Band, Policy }
import ../models/relapse_clerk { clarified }
import ../values { date, days_after }

pub data Career { policy: Policy, employee: Employee }

pub fn Career.new(seed: u32) -> Career {
  var rng = random.new(seed)
  policy = draw_policy(edit rng)
  Career { policy, employee: draw_employee(edit rng, policy) }
}

fn draw_policy(edit rng: Rng) -> Policy {
  var bands = List<Band>(), from_months = rng.between(0, 6)
  for _ in 0..rng.between(1, 6) {
    full_days = rng.between(0, 260)
    bands.push(Band { from_months, full_days, half_days: rng.between(0, 130) })
    from_months += rng.between(1, 60)
  }

  rng.shuffle(edit bands)
  Policy {
    waiting_days: rng.between(0, 10),
    link_gap_days: rng.between(0, 91),
    rolling_months: if rng.chance(0.5) { 12 * rng.between(1, 4) } else { rng.between(12, 48) },
    self_certified_days: rng.between(0, 28),
    certificate_limit_days: rng.between(0, 60),
    bands,
  }
}

fn draw_week(edit rng: Rng) -> Week {
  count = rng.between(1, 7)
  rng.sample(Weekday.all, count)
}

// A cold, a few weeks, or up to a year.
fn draw_span(edit rng: Rng, from: Date) -> Span {
  longest = if rng.chance(0.6) { 7 } else if rng.chance(0.7) { 42 } else { 365 }
  Span { from, to: days_after(from, rng.below(longest)) }
}

// A certificate for about the same dates, which may be early, late or too late.
pub fn draw_certificate(edit rng: Rng, sick: Span) -> Certificate {
  from = days_after(sick.from, rng.between(-3, 14))
  to = max(from, days_after(sick.to, rng.between(-14, 3)))
  Certificate { from, to, received: days_after(from, rng.between(-3, 90)) }
}

fn draw_employee(edit rng: Rng, policy: Policy) -> Employee {
  hired = days_after(date("2000-01-01"), rng.below(10_000))
  var employee = Employee { hired, works: draw_week(edit rng) }, absences = List<Span>()
  var start = days_after(hired, if rng.chance(0.5) { rng.below(365) } else { rng.below(7300) })
  for _ in 0..rng.between(1, 20) {
    var sick = draw_span(edit rng, start)
    absences.push(sick)
    if rng.chance(0.3) {
      from = max(start, days_after(sick.to, rng.between(-7, 3)))
      to = days_after(from, 7 * rng.between(4, if rng.chance(0.8) { 12 } else { 26 }) - 1)
      employee.partial_returns.push(PartialReturn { from, to, works: draw_week(edit rng) })
      sick = Span { from: start, to }
    }

    for _ in 0..rng.below(3) { employee.certificates.push(draw_certificate(edit rng, sick)) }

    // The next absence overlaps or touches this one, is at the edge of linking, or is long after.
    gap = match rng.below(4) {
      0 => rng.between(-3, 4)
      1 => policy.link_gap_days + rng.between(-1, 2)
      else => rng.below(500)
    }

    start = max(hired, days_after(sick.to, gap + 1))
  }

  employee.absences = clarified(employee.works, absences, employee.partial_returns)
  rng.shuffle(edit employee.absences)
  rng.shuffle(edit employee.partial_returns)
  rng.shuffle(edit employee.certificates)
  employee
}

// The dates of one of the absences or partial returns.
pub fn Career.draw_sickness(self, edit rng: Rng) -> Span {
  sickness = @employee.sickness()
  sickness[rng.below(sickness.size)]
}

// A date in some sickness, or up to a little more than the linking gap after it.
pub fn Career.draw_date(self, edit rng: Rng) -> Date {
  absence = @draw_sickness(edit rng)
  length = time.days_between(absence.from, absence.to)
  days_after(absence.from, rng.between(0, length + 2 * @policy.link_gap_days + 7))
}
