// Generated pay runs that follow each other from the date of hire, while the record is corrected
// and `pay_on_trust` is turned on and off.
import random { Rng }
import time { Date }
import ../../calendar { Span }
import ../../employee { Employee }
import ../../evidence { Certificate }
import ../../policy { Policy }
import ../../rates { DailyRate, Pence }
import ../models/relapse_clerk { clarified }
import ../values { days_after }
import ./careers { Career, draw_certificate }
import ./worlds { World }

// What a clerk gives one run.
pub data Payday {
  policy: Policy,
  employee: Employee,
  from: Date,
  to: Date,
  previous: Employee,
  previous_policy: Policy,
}

// The source of a history: a few crowded months, or a career.
pub type Source = crowded(World) | career(u32)

// If `is_priced`, every record has a rate from its date of hire.
pub fn history(source: Source, seed: u32, is_priced: Bool) -> List<Payday> {
  Career { policy, employee: first } = match source {
    :crowded(world) => Career { policy: world.policy(), employee: world.employee() }
    :career(career_seed) => Career(career_seed)
  }

  var rng = random.new(seed), employee = first, paydays = List<Payday>()
  if is_priced { set_rate(edit rng, edit employee, employee.hired) }
  for _ in 0..rng.below(4) {
    set_rate(edit rng, edit employee, draw_date(edit rng, first))
  }

  var cut_offs = List<Date>(), from = first.hired
  for _ in 0..rng.between(1, 10) { cut_offs.push_unique(draw_date(edit rng, first)) }

  // Some certificates come a day or two after a cut-off, or on it, for the days just before.
  for to in cut_offs {
    if rng.chance(0.5) { continue }
    received = days_after(to, rng.below(3))
    employee.certificates.push(Certificate { from: days_after(to, -rng.below(9)), to, received })
  }

  // Half of the histories keep one setting throughout.
  is_fickle = rng.chance(0.5)
  var today = policy.with_trust(rng.chance(0.5))
  for to in cut_offs.sorted() {
    previous = employee
    previous_policy = today
    if is_fickle { today = policy.with_trust(rng.chance(0.5)) }
    for _ in 0..rng.below(3) { correct(edit rng, edit employee) }
    paydays.push(Payday { policy: today, employee, from, to, previous, previous_policy })
    from = days_after(to, 1)
  }

  paydays
}

// A date from the date of hire on, which is near some sickness or a certificate's arrival.
fn draw_date(edit rng: Rng, employee: Employee) -> Date {
  events = employee.sickness().flat_map(sick => [sick.from, sick.to])
    + employee.certificates.map(sent => sent.received)
  near = rng.choice(events) else employee.hired
  max(employee.hired, days_after(near, rng.between(-2, 5)))
}

fn set_rate(edit rng: Rng, edit employee: Employee, from: Date) {
  pence = Pence(if rng.chance(0.3) { rng.below(4) } else { rng.between(0, 100_000_000) })
  others = employee.daily_rates.filter(rate => rate.from != from)
  employee.daily_rates = [DailyRate { from, pence }] + others
}

// Adds or removes an entry, or changes the working week.
fn correct(edit rng: Rng, edit employee: Employee) {
  from = draw_date(edit rng, employee)
  span = Span { from, to: days_after(from, rng.below(10)) }
  var absences = copy employee.absences, works = copy employee.works
  match rng.below(7) {
    0 => absences.push(span)
    1 => _ = absences.pop()
    2 => employee.certificates.push(draw_certificate(edit rng, span))
    3 => _ = employee.certificates.pop()
    4 | 5 => set_rate(edit rng, edit employee, from)
    else => works = [:mon, :wed, :sat]
  }

  employee = Employee {
    ..employee,
    works,
    absences: clarified(works, absences, employee.partial_returns),
  }
}

// The same record up to the cut-off, with other sickness, rates and certificates after it.
pub fn with_another_future(employee: Employee, cut_off: Date) -> Employee {
  next = days_after(cut_off, 1)
  past = employee.before(next)
  for_everything = Certificate {
    from: employee.hired,
    to: max(employee.hired, next),
    received: next,
  }

  Employee {
    ..past,
    absences: past.absences + [Span { from: next, to: days_after(next, 9) }],
    certificates: past.certificates.filter(sent => sent.received < next) + [for_everything],
    daily_rates: past.daily_rates.filter(rate => rate.from < next)
      + [DailyRate { from: next, pence: 77 }],
  }
}
