// What's to be paid for one pay period, and for the earlier days that have changed.
part proofs/payrun

import time { Date }
import ./calendar { date_count, first_date, last_date }
import ./employee { Employee }
import ./evidence { Certificate }
import ./ledger { Level }
import ./policy { Policy }
import ./rates { DailyRate, DailyRates, Pence, is_rate_on, max_pence }
import ./statement { Statement, is_paid }

// A missed working day of the run, and what it's worth. A day that's paid on trust keeps the level
// `uncertified`.
pub data PricedDay { date: Date, level: Level, pence: Pence, is_on_trust: Bool = false }

// An earlier day whose level or worth has changed, or that has gone on or off trust. A level is
// none if the day wasn't missed.
pub data Adjustment {
  date: Date,
  was: Level?,
  now: Level?,
  pence: Int,
  was_on_trust: Bool = false,
  is_on_trust: Bool = false,
}

// An uncertified day, and what it would be worth if a certificate came by `deadline`.
pub data AwaitedDay { date: Date, deadline: Date, pence: Pence }

pub data Subtotal { days: Int, pence: Int }

// Each list is in date order.
pub data PayRun {
  from: Date,
  to: Date,
  days: List<PricedDay>,
  adjustments: List<Adjustment>,
  awaited: List<AwaitedDay>,  // adds nothing to the total
  full_pay: Subtotal,
  half_pay: Subtotal,
  on_trust: Subtotal? = none,  // none unless the policy pays on trust
  not_paid: Subtotal,          // the rest of `days`
  adjusted: Subtotal,
  total_pence: Int,
}

pub type Record = current | previous

pub type PayRefusal =
  | ends_before_start
  | no_rate(date: Date, record: Record)  // the earliest date that needs one

// What a run goes by: `before` is what had been paid when it began, and `after` is what's owed at
// its cut-off.
pub data Terms { before: Statement, after: Statement, from: Date, to: Date }
  where before.cut == from.day_number() and after.cut == to.day_number() + 1

pub fn Terms.new(
  policy: Policy,
  employee: Employee,
  from: Date,
  to: Date,
  previous: Employee,
  previous_policy: Policy,
) -> Terms {
  // The claims of `price_run` rest on these.
  spec by_last_run = previous.certificates.filter(sent => sent.received < from)
  spec by_cut_off = employee.certificates.filter(sent => sent.received <= to)
  claim result.before.spells
    == ledger.assess(previous_policy, Employee { ..previous, certificates: by_last_run })

  claim result.after.spells
    == ledger.assess(policy, Employee { ..employee, certificates: by_cut_off })
  claim every date: Date {
    is_rate_on(previous.daily_rates, date, result.before.rate_on(date))
      and is_rate_on(employee.daily_rates, date, result.after.rate_on(date))
  }

  claim result.from == from and result.to == to
  claim result.before.limit == previous_policy.certificate_limit_days
    and result.after.limit == policy.certificate_limit_days
  claim result.before.pays_on_trust == previous_policy.pay_on_trust
    and result.after.pays_on_trust == policy.pay_on_trust

  proof filter_same(
    previous.certificates,
    sent => sent.received < from,
    sent => sent.received.day_number() < from.day_number(),
  )
  proof filter_same(
    employee.certificates,
    sent => sent.received <= to,
    sent => sent.received.day_number() < to.day_number() + 1,
  )
  Terms {
    before: Statement(previous_policy, previous, from.day_number()),
    after: Statement(policy, employee, to.day_number() + 1),
    from,
    to,
  }
}

// All that's owed by the cut-off, less all that had been paid before the run.
pub spec fn Terms.balance(self) -> Int {
  @after.worth_before(@to.day_number() + 1) - @before.worth_before(@from.day_number())
}

pub spec fn Terms.has_day(self, day: PricedDay) -> Bool {
  opaque
  @from <= day.date <= @to
    and @after.level_on(day.date) == day.level
    and day.is_on_trust == @after.trusts(day.date)
    and day.pence == @after.worth_on(day.date)
}

pub spec fn Terms.has_adjustment(self, day: Adjustment) -> Bool {
  opaque
  day.date < @from
    and day.was == @before.level_on(day.date)
    and day.now == @after.level_on(day.date)
    and day.was_on_trust == @before.trusts(day.date)
    and day.is_on_trust == @after.trusts(day.date)
    and day.pence == @after.worth_on(day.date) - @before.worth_on(day.date)
    and (day.was != day.now or day.was_on_trust != day.is_on_trust or day.pence != 0)
}

pub spec fn Terms.has_awaited(self, day: AwaitedDay) -> Bool {
  opaque
  @after.awaits(day.date)
    and day.deadline.day_number() == @after.deadline(day.date)
    and day.pence == @after.worth_at(day.date, @after.restored_level(day.date))
}

// Says that the run needs a rate for the date, and that the record has none.
pub spec fn Terms.lacks_rate(self, record: Record, date: Date) -> Bool {
  opaque
  was = @before.level_on(date)
  now = @after.level_on(date)
  is_old_history =
    date < @from and was == now and @before.rate_on(date) is none and @after.rate_on(date) is none
  match record {
    :current => @after.rate_on(date) is none
      and (date <= @to and is_paid(now) and not is_old_history or @after.awaits(date))
    :previous => @before.rate_on(date) is none
      and (date < @from and is_paid(was) and not is_old_history or @before.trusts(date))
  }
}

// If both records lack the rate, it's the current one that's named.
pub spec fn Terms.is_at_fault(self, record: Record, date: Date) -> Bool {
  @lacks_rate(record, date) and (record == :current or not @lacks_rate(:current, date))
}

pub spec fn Terms.has_rates_before(self, end: Int) -> Bool {
  every date: Date {
    if date.day_number() < end {
      not @lacks_rate(:current, date) and not @lacks_rate(:previous, date)
    }
  }
}

pub spec fn rises(dates: [Date]) -> Bool {
  every i, later in dates {
    every earlier in dates[..i] { earlier < later }
  }
}

// Says that each list has just the days that belong in it, once each and in date order.
pub spec fn Terms.are_listed_in(self, run: PayRun) -> Bool {
  run.from == @from
    and run.to == @to
    and (run.on_trust is not none) == @after.pays_on_trust
    and (every day: PricedDay { run.days.has(day) == @has_day(day) })
    and (every day: Adjustment { run.adjustments.has(day) == @has_adjustment(day) })
    and (every day: AwaitedDay { run.awaited.has(day) == @has_awaited(day) })
    and rises(run.days.map(day => day.date))
    and rises(run.adjustments.map(day => day.date))
    and rises(run.awaited.map(day => day.date))
}

pub spec fn PayRun.adds_up(self) -> Bool {
  on_trust = @on_trust else Subtotal { days: 0, pence: 0 }
  @full_pay.days == @days.count(day => day.level == :full)
    and @full_pay.pence == @days.filter(day => day.level == :full).sum(day => day.pence)
    and @half_pay.days == @days.count(day => day.level == :half)
    and @half_pay.pence == @days.filter(day => day.level == :half).sum(day => day.pence)
    and on_trust.days == @days.count(day => day.is_on_trust)
    and on_trust.pence == @days.filter(day => day.is_on_trust).sum(day => day.pence)
    and @not_paid.days == @days.size - @full_pay.days - @half_pay.days - on_trust.days
    and @not_paid.pence == 0
    and @adjusted.days == @adjustments.size
    and @adjusted.pence == @adjustments.sum(day => day.pence)
    and @total_pence == @days.sum(day => day.pence) + @adjusted.pence
}

// A rate is never guessed, so an amount that the record has no rate for refuses the run.
fn required(pence: Pence?, date: Date, record: Record) -> Pence {
  pence else fail PayRefusal.no_rate(date, record)
}

fn Terms.priced_on(self, date: Date) -> PricedDay? {
  if date < @from { return none }
  now = @after.standing_on(date)
  level = try now.level
  PricedDay {
    date,
    level,
    pence: required(now.pence, date, :current),
    is_on_trust: now.is_on_trust,
  }
}

fn Terms.adjustment_on(self, date: Date) -> Adjustment? {
  if date >= @from { return none }
  was = @before.standing_on(date)
  now = @after.standing_on(date)

  // This also passes over a day that's paid alike and has a rate in neither record, so old history
  // needs no rates.
  if was == now { return none }
  Adjustment {
    date,
    was: was.level,
    now: now.level,
    pence: required(now.pence, date, :current) - required(was.pence, date, :previous),
    was_on_trust: was.is_on_trust,
    is_on_trust: now.is_on_trust,
  }
}

fn Terms.awaited_on(self, date: Date) -> AwaitedDay? {
  prospect = try @after.prospect_on(date)
  pence = required(@after.price(date, prospect.level), date, :current)
  AwaitedDay { date, deadline: prospect.deadline, pence }
}

// What one date adds to each of a run's lists.
data Lines { awaited: AwaitedDay?, day: PricedDay?, adjustment: Adjustment? }

fn Terms.lines_on(self, date: Date) -> Lines {
  proved require date <= @to
  claim fails == (@lacks_rate(:current, date) or @lacks_rate(:previous, date))
  claim if fails {
    fails :no_rate(named, record) and named == date and @is_at_fault(record, date)
  }

  claim if succeeds {
    every day: PricedDay { (result.day == day) == (day.date == date and @has_day(day)) }
  }

  claim if succeeds {
    every day: Adjustment {
      (result.adjustment == day) == (day.date == date and @has_adjustment(day))
    }
  }

  claim if succeeds {
    every day: AwaitedDay {
      (result.awaited == day) == (day.date == date and @has_awaited(day))
    }
  }

  claim if succeeds {
    (result.day?.pence else 0) + (result.adjustment?.pence else 0)
      == @after.worth_on(date) - if date < @from { @before.worth_on(date) } else { 0 }
  }

  Lines { awaited: @awaited_on(date), day: @priced_on(date), adjustment: @adjustment_on(date) }
}

fn subtotal(days: [PricedDay]) -> Subtotal {
  proved require days.size <= date_count

  Subtotal { days: days.size, pence: days.sum(day => day.pence) }
}

fn Terms.totalled(
  self,
  take days: List<PricedDay>,
  take adjustments: List<Adjustment>,
  take awaited: List<AwaitedDay>,
) -> PayRun {
  proved require days.size <= date_count and adjustments.size <= date_count
  proved require every day in days { has_one_subtotal(day) }
  proved require @after.pays_on_trust or every day in days { not day.is_on_trust }
  proved require every day in adjustments { -max_pence <= day.pence <= max_pence }
  claim result.from == @from and result.to == @to
  claim (result.on_trust is not none) == @after.pays_on_trust
  claim result.days == old days
    and result.adjustments == old adjustments
    and result.awaited == old awaited
  claim result.adds_up()

  proof levels_divide(days)
  full_pay = subtotal(days.filter(day => day.level == :full))
  half_pay = subtotal(days.filter(day => day.level == :half))
  on_trust = subtotal(days.filter(day => day.is_on_trust))
  not_paid = subtotal(days.filter(day => day.level is not :full | :half and not day.is_on_trust))
  adjusted = Subtotal { days: adjustments.size, pence: adjustments.sum(day => day.pence) }
  total_pence = days.sum(day => day.pence) + adjusted.pence
  PayRun {
    from: @from,
    to: @to,
    days,
    adjustments,
    awaited,
    full_pay,
    half_pay,
    on_trust: if @after.pays_on_trust { on_trust } else { none },
    not_paid,
    adjusted,
    total_pence,
  }
}

// Goes through the dates in order from `first`, so a refusal names the earliest that lacks a rate.
fn Terms.settle(self, first: Date) -> PayRun {
  proved require first <= @from <= @to
  proved require every date: Date {
    if date < first {
      @before.level_on(date) is none and @after.level_on(date) is none
    }
  }

  claim if fails {
    fails :no_rate(date, record)
      and @is_at_fault(record, date)
      and @has_rates_before(date.day_number())
  }

  claim if succeeds { @has_rates_before(@to.day_number() + 1) }
  claim if succeeds { @are_listed_in(result) and result.adds_up() }
  claim if succeeds { result.total_pence == @balance() }

  // The dates that are skipped add nothing to either side of the balance.
  proof nothing_is_owed_before(@before, first.day_number())
  proof nothing_is_owed_before(@after, first.day_number())

  var days = List<PricedDay>(), adjustments = List<Adjustment>(), awaited = List<AwaitedDay>()
  for number in first.day_number()..@to.day_number() + 1 {
    // This is why a refusal names the earliest date.
    invariant @has_rates_before(number)
    invariant every day: PricedDay {
      days.has(day) == (day.date.day_number() < number and @has_day(day))
    }

    invariant every day: Adjustment {
      adjustments.has(day) == (day.date.day_number() < number and @has_adjustment(day))
    }

    invariant every day: AwaitedDay {
      awaited.has(day) == (day.date.day_number() < number and @has_awaited(day))
    }

    invariant rises(days.map(day => day.date))
    invariant rises(adjustments.map(day => day.date))
    invariant rises(awaited.map(day => day.date))
    invariant days.sum(day => day.pence) + adjustments.sum(day => day.pence)
      == @after.worth_before(number) - @before.worth_before(min(number, @from.day_number()))

    lines = @lines_on(Date.from_day_number(number))
    if lines.day is some(day) { days.push(day) }
    if lines.adjustment is some(day) { adjustments.push(day) }
    if lines.awaited is some(day) { awaited.push(day) }
  }

  @totalled(days, adjustments, awaited)
}

// `to` is the cut-off, so only the certificates that were received by then count. The days before
// `from` are taken to have been paid as `previous` and `previous_policy` had them when the last run
// ended. So any difference between the policies is adjusted for, and it's up to `change.pay_run` to
// keep new rules from reaching earlier spells.
pub fn price_run(
  policy: Policy,
  employee: Employee,
  from: Date,
  to: Date,
  previous: Employee,
  previous_policy: Policy,
) -> PayRun {
  spec terms = Terms(policy, employee, from, to, previous, previous_policy)

  // It's refused only for its dates, or for the earliest rate that it needs and lacks.
  claim (fails :ends_before_start) == (to < from)
  claim if fails :no_rate(date, record) {
    terms.is_at_fault(record, date) and terms.has_rates_before(date.day_number())
  }

  claim if succeeds { terms.has_rates_before(to.day_number() + 1) }
  claim if succeeds { terms.are_listed_in(result) and result.adds_up() }
  claim if succeeds { result.total_pence == terms.balance() }

  // Nothing is paid on trust unless the policy says so, and the clerk is told to chase that amount.
  claim if succeeds {
    every day in result.days {
      if day.is_on_trust {
        policy.pay_on_trust
          and any chased in result.awaited { chased.date == day.date and chased.pence == day.pence }
      }
    }
  } by {
    trusted_days_are_awaited(terms, result)
  }

  if to < from { fail PayRefusal.ends_before_start }
  first = min(from, min(employee.hired, previous.hired))
  Terms(policy, employee, from, to, previous, previous_policy).settle(first)
}

// Says that `run` is what `price_run` returns for its dates.
pub spec fn is_run_of(
  run: PayRun,
  policy: Policy,
  employee: Employee,
  previous: Employee,
  previous_policy: Policy,
) -> Bool {
  price_run(policy, employee, run.from, run.to, previous, previous_policy) returns _
    and if price_run(policy, employee, run.from, run.to, previous, previous_policy) returns answer {
      answer == run
    }
}

// The same, where the last run's policy differed at most in `pay_on_trust`. Nothing here uses this,
// but it's a method of a public type, so a caller's claims may.
pub spec fn PayRun.is_answer(
  self,
  policy: Policy,
  employee: Employee,
  previous: Employee,
  was_trusting: Bool,
) -> Bool {
  is_run_of(self, policy, employee, previous, policy.with_trust(was_trusting))
}

// Says that each run starts on the day after the last one ended, and is given the record and the
// policy that it used. `records[0]` and `policies[0]` are the first run's previous ones.
pub spec fn follow_each_other(policies: [Policy], records: [Employee], runs: [PayRun]) -> Bool {
  records.size == runs.size + 1
    and policies.size == runs.size + 1
    and (every at in 1..runs.size {
      runs[at].from.day_number() == runs[at - 1].to.day_number() + 1
    })
    and every at, run in runs {
      is_run_of(run, policies[at + 1], records[at + 1], records[at], policies[at])
    }
}

// However the record and the policy change between them, runs from the date of hire add up to one
// run over the whole time, on the latest record and policy. For the library's callers that covers
// changes of `pay_on_trust`, which is all that `change.pay_run` passes on of the previous policy.
pub proof fn no_day_is_paid_twice_or_lost(
  policies: [Policy],
  records: [Employee],
  runs: [PayRun],
  start: Date,
) {
  require runs.size > 0, follow_each_other(policies, records, runs)
  require runs[0].from <= records[0].hired, start <= records[runs.size].hired

  spec latest = records[runs.size]
  spec today = policies[runs.size]
  spec end = runs[runs.size - 1].to
  claim if price_run(today, latest, start, end, latest, today) returns whole {
    runs.sum(run => run.total_pence) == whole.total_pence
  }

  totals_telescope(policies, records, runs, runs.size)
  nothing_is_owed_before_hire(today, latest, start)
}

// A day is on trust at a cut-off only if a certificate could still come for it. One that comes the
// next day restores it, and it's then worth just what was paid. `sent` has that certificate, as
// well as those that had come.
pub proof fn only_what_a_certificate_would_earn_is_trusted(
  policy: Policy,
  employee: Employee,
  cut_off: Date,
  date: Date,
  sent: Employee,
  added: Certificate,
) {
  spec cut = cut_off.day_number() + 1
  spec owed = Statement(policy, employee, cut)
  spec is_sent = added.from <= date <= added.to
    and added.received.day_number() == cut
    and sent == Employee { ..employee, certificates: sent.certificates }
    and every other: Certificate {
      sent.certificates.has(other)
        == (employee.certificates.has(other) and other.received <= cut_off or other == added)
    }

  claim if owed.trusts(date) { cut_off < last_date }
  claim if owed.trusts(date) and is_sent {
    any spell in ledger.assess(policy, sent) {
      any day in spell.days {
        day.date == date
          and is_paid(day.level)
          and owed.worth_at(date, day.level) == owed.worth_on(date)
      }
    }
  }

  if owed.trusts(date) and is_sent {
    counted = employee.with_certificates_before(cut)
    withheld_day_is_restored(policy, counted, owed, date, sent, added)
  }
}

// How a call of `price_run` ends, as a value that a claim can compare.
pub type Outcome = answered(PayRun) | refused(PayRefusal)

pub fn outcome(
  policy: Policy,
  employee: Employee,
  from: Date,
  to: Date,
  previous: Employee,
  previous_policy: Policy,
) -> Outcome {
  :answered(price_run(policy, employee, from, to, previous, previous_policy) catch e {
    return :refused(e)
  })
}

// Sickness, rates and certificate arrivals after the cut-off, in either record, change neither a
// run nor its refusal.
pub proof fn the_future_changes_no_run(
  policy: Policy,
  employee: Employee,
  later: Employee,
  from: Date,
  to: Date,
  previous: Employee,
  later_previous: Employee,
  previous_policy: Policy,
) {
  require employee.knew_the_same(later, to.day_number() + 1)
  require previous.knew_the_same(later_previous, to.day_number() + 1)

  claim if outcome(policy, employee, from, to, previous, previous_policy) returns first
      and outcome(policy, later, from, to, later_previous, previous_policy) returns second {
    first == second
  }

  if outcome(policy, employee, from, to, previous, previous_policy) returns first
      and outcome(policy, later, from, to, later_previous, previous_policy) returns second
      and from <= to {
    one = Terms(policy, employee, from, to, previous, previous_policy)
    two = Terms(policy, later, from, to, later_previous, previous_policy)
    statements_agree(
      previous_policy,
      previous,
      later_previous,
      from.day_number(),
      one.before,
      two.before,
    )
    statements_agree(policy, employee, later, to.day_number() + 1, one.after, two.after)
    same_outcome(one, two, first, second)
  }
}
