// Prices a run a date at a time, by comparing what had been paid with what's owed.
part of payrun

// What a run goes by: `before` is what had been paid when it began, and `after` is what's owed at
// its cut-off.
pub data Terms { before: Statement, after: Statement, from: Date, to: Date }
  where before.as_of == from.day_number() and after.as_of == to.day_number() + 1

pub fn Terms.new(
  policy: Policy,
  employee: Employee,
  from: Date,
  to: Date,
  previous: Employee,
  previous_policy: Policy,
) -> Terms {
  // The claims of `price_run` rest on these.
  spec by_last_run = previous.certificates.filter(sent => sent.received < from)
  spec by_cut_off = employee.certificates.filter(sent => sent.received <= to)
  claim result.before.spells
    == ledger.assess(previous_policy, Employee { ..previous, certificates: by_last_run })

  claim result.after.spells
    == ledger.assess(policy, Employee { ..employee, certificates: by_cut_off })
  claim every date: Date {
    is_rate_on(previous.daily_rates, date, result.before.rate_on(date))
      and is_rate_on(employee.daily_rates, date, result.after.rate_on(date))
  }

  claim result.from == from and result.to == to
  claim result.before.limit == previous_policy.certificate_limit_days
    and result.after.limit == policy.certificate_limit_days
  claim result.before.pays_on_trust == previous_policy.pay_on_trust
    and result.after.pays_on_trust == policy.pay_on_trust

  proof filter_same(
    previous.certificates,
    sent => sent.received < from,
    sent => sent.received.day_number() < from.day_number(),
  )
  proof filter_same(
    employee.certificates,
    sent => sent.received <= to,
    sent => sent.received.day_number() < to.day_number() + 1,
  )
  Terms {
    before: Statement(previous_policy, previous, from.day_number()),
    after: Statement(policy, employee, to.day_number() + 1),
    from,
    to,
  }
}

// A rate is never guessed, so an amount that the record has no rate for refuses the run.
fn required(pence: Pence?, date: Date, record: Record) -> Pence {
  pence else fail PayRefusal.no_rate(date, record)
}

fn Terms.priced_on(self, date: Date) -> PricedDay? {
  if date < @from { return none }
  now = @after.standing_on(date)
  level = try now.level
  PricedDay {
    date,
    level,
    pence: required(now.pence, date, :current),
    is_on_trust: now.is_on_trust,
  }
}

fn Terms.adjustment_on(self, date: Date) -> Adjustment? {
  if date >= @from { return none }
  was = @before.standing_on(date)
  now = @after.standing_on(date)

  // This also passes over a day that's paid alike and has a rate in neither record, so old history
  // needs no rates.
  if was == now { return none }
  Adjustment {
    date,
    was: was.level,
    now: now.level,
    pence: required(now.pence, date, :current) - required(was.pence, date, :previous),
    was_on_trust: was.is_on_trust,
    is_on_trust: now.is_on_trust,
  }
}

fn Terms.awaited_on(self, date: Date) -> AwaitedDay? {
  prospect = try @after.prospect_on(date)
  pence = required(@after.price(date, prospect.level), date, :current)
  AwaitedDay { date, deadline: prospect.deadline, pence }
}

// What one date adds to each of a run's lists.
data Lines { awaited: AwaitedDay?, day: PricedDay?, adjustment: Adjustment? }

fn Terms.lines_on(self, date: Date) -> Lines {
  proved require date <= @to
  claim fails == (@lacks_rate(:current, date) or @lacks_rate(:previous, date))
  claim if fails {
    fails :no_rate(named, record) and named == date and @is_at_fault(record, date)
  }

  claim if succeeds {
    every day: PricedDay { (result.day == day) == (day.date == date and @has_day(day)) }
  }

  claim if succeeds {
    every day: Adjustment {
      (result.adjustment == day) == (day.date == date and @has_adjustment(day))
    }
  }

  claim if succeeds {
    every day: AwaitedDay {
      (result.awaited == day) == (day.date == date and @has_awaited(day))
    }
  }

  claim if succeeds {
    (result.day?.pence else 0) + (result.adjustment?.pence else 0)
      == @after.worth_on(date) - if date < @from { @before.worth_on(date) } else { 0 }
  }

  Lines { awaited: @awaited_on(date), day: @priced_on(date), adjustment: @adjustment_on(date) }
}

fn subtotal(days: [PricedDay]) -> Subtotal {
  proved require days.size <= date_count

  Subtotal { days: days.size, pence: days.sum(day => day.pence) }
}

fn Terms.totalled(
  self,
  take days: List<PricedDay>,
  take adjustments: List<Adjustment>,
  take awaited: List<AwaitedDay>,
) -> PayRun {
  proved require days.size <= date_count and adjustments.size <= date_count
  proved require every day in days { has_one_subtotal(day) }
  proved require @after.pays_on_trust or every day in days { not day.is_on_trust }
  proved require every day in adjustments { -max_pence <= day.pence <= max_pence }
  claim result.from == @from and result.to == @to
  claim (result.on_trust is not none) == @after.pays_on_trust
  claim result.days == old days
    and result.adjustments == old adjustments
    and result.awaited == old awaited
  claim result.adds_up()

  proof levels_divide(days)
  full_pay = subtotal(days.filter(day => day.level == :full))
  half_pay = subtotal(days.filter(day => day.level == :half))
  on_trust = subtotal(days.filter(day => day.is_on_trust))
  not_paid = subtotal(days.filter(day => day.level is not :full | :half and not day.is_on_trust))
  adjusted = Subtotal { days: adjustments.size, pence: adjustments.sum(day => day.pence) }
  total_pence = days.sum(day => day.pence) + adjusted.pence
  PayRun {
    from: @from,
    to: @to,
    days,
    adjustments,
    awaited,
    full_pay,
    half_pay,
    on_trust: if @after.pays_on_trust { on_trust } else { none },
    not_paid,
    adjusted,
    total_pence,
  }
}

// Goes through the dates in order from `first`, so a refusal names the earliest that lacks a rate.
fn Terms.settle(self, first: Date) -> PayRun {
  proved require first <= @from <= @to
  proved require every date: Date {
    if date < first {
      @before.level_on(date) is none and @after.level_on(date) is none
    }
  }

  claim if fails {
    fails :no_rate(date, record)
      and @is_at_fault(record, date)
      and @has_rates_before(date.day_number())
  }

  claim if succeeds { @has_rates_before(@to.day_number() + 1) }
  claim if succeeds { @are_listed_in(result) and result.adds_up() }
  claim if succeeds { result.total_pence == @balance() }

  // The dates that are skipped add nothing to either side of the balance.
  proof nothing_is_owed_before(@before, first.day_number())
  proof nothing_is_owed_before(@after, first.day_number())

  var days = List<PricedDay>(), adjustments = List<Adjustment>(), awaited = List<AwaitedDay>()
  for number in first.day_number()..@to.day_number() + 1 {
    // This is why a refusal names the earliest date.
    invariant @has_rates_before(number)
    invariant every day: PricedDay {
      days.has(day) == (day.date.day_number() < number and @has_day(day))
    }

    invariant every day: Adjustment {
      adjustments.has(day) == (day.date.day_number() < number and @has_adjustment(day))
    }

    invariant every day: AwaitedDay {
      awaited.has(day) == (day.date.day_number() < number and @has_awaited(day))
    }

    invariant rises(days.map(day => day.date))
    invariant rises(adjustments.map(day => day.date))
    invariant rises(awaited.map(day => day.date))
    invariant days.sum(day => day.pence) + adjustments.sum(day => day.pence)
      == @after.worth_before(number) - @before.worth_before(min(number, @from.day_number()))

    lines = @lines_on(Date.from_day_number(number))
    if lines.day is some(day) { days.push(day) }
    if lines.adjustment is some(day) { adjustments.push(day) }
    if lines.awaited is some(day) { awaited.push(day) }
  }

  @totalled(days, adjustments, awaited)
}
