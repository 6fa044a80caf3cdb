// What a pay run has to list and add up to, in the terms that its claims use.
part of payrun

// All that's owed by the cut-off, less all that had been paid before the run.
pub spec fn Terms.balance(self) -> Int {
  @after.worth_before(@to.day_number() + 1) - @before.worth_before(@from.day_number())
}

pub spec fn Terms.has_day(self, day: PricedDay) -> Bool {
  opaque
  @from <= day.date <= @to
    and @after.level_on(day.date) == day.level
    and day.is_on_trust == @after.trusts(day.date)
    and day.pence == @after.worth_on(day.date)
}

pub spec fn Terms.has_adjustment(self, day: Adjustment) -> Bool {
  opaque
  day.date < @from
    and day.was == @before.level_on(day.date)
    and day.now == @after.level_on(day.date)
    and day.was_on_trust == @before.trusts(day.date)
    and day.is_on_trust == @after.trusts(day.date)
    and day.pence == @after.worth_on(day.date) - @before.worth_on(day.date)
    and (day.was != day.now or day.was_on_trust != day.is_on_trust or day.pence != 0)
}

pub spec fn Terms.has_awaited(self, day: AwaitedDay) -> Bool {
  opaque
  @after.awaits(day.date)
    and day.deadline.day_number() == @after.deadline(day.date)
    and day.pence == @after.worth_at(day.date, @after.restored_level(day.date))
}

// Says that the run needs a rate for the date, and that the record has none.
pub spec fn Terms.lacks_rate(self, record: Record, date: Date) -> Bool {
  opaque
  was = @before.level_on(date)
  now = @after.level_on(date)
  is_old_history =
    date < @from and was == now and @before.rate_on(date) is none and @after.rate_on(date) is none
  match record {
    :current => @after.rate_on(date) is none
      and (date <= @to and is_paid(now) and not is_old_history or @after.awaits(date))
    :previous => @before.rate_on(date) is none
      and (date < @from and is_paid(was) and not is_old_history or @before.trusts(date))
  }
}

// If both records lack the rate, it's the current one that's named.
pub spec fn Terms.is_at_fault(self, record: Record, date: Date) -> Bool {
  @lacks_rate(record, date) and (record == :current or not @lacks_rate(:current, date))
}

pub spec fn Terms.has_rates_before(self, end: Int) -> Bool {
  every date: Date {
    if date.day_number() < end {
      not @lacks_rate(:current, date) and not @lacks_rate(:previous, date)
    }
  }
}

// Says that each list has just the days that belong in it, once each and in date order.
pub spec fn Terms.are_listed_in(self, run: PayRun) -> Bool {
  run.from == @from
    and run.to == @to
    and (run.on_trust is not none) == @after.pays_on_trust
    and (every day: PricedDay { run.days.has(day) == @has_day(day) })
    and (every day: Adjustment { run.adjustments.has(day) == @has_adjustment(day) })
    and (every day: AwaitedDay { run.awaited.has(day) == @has_awaited(day) })
    and rises(run.days.map(day => day.date))
    and rises(run.adjustments.map(day => day.date))
    and rises(run.awaited.map(day => day.date))
}

pub spec fn PayRun.adds_up(self) -> Bool {
  on_trust = @on_trust else Subtotal { days: 0, pence: 0 }
  @full_pay.days == @days.count(day => day.level == :full)
    and @full_pay.pence == @days.filter(day => day.level == :full).sum(day => day.pence)
    and @half_pay.days == @days.count(day => day.level == :half)
    and @half_pay.pence == @days.filter(day => day.level == :half).sum(day => day.pence)
    and on_trust.days == @days.count(day => day.is_on_trust)
    and on_trust.pence == @days.filter(day => day.is_on_trust).sum(day => day.pence)
    and @not_paid.days == @days.size - @full_pay.days - @half_pay.days - on_trust.days
    and @not_paid.pence == 0
    and @adjusted.days == @adjustments.size
    and @adjusted.pence == @adjustments.sum(day => day.pence)
    and @total_pence == @days.sum(day => day.pence) + @adjusted.pence
}

// Says that `run` is what `price_run` returns for its dates.
pub spec fn is_run_of(
  run: PayRun,
  policy: Policy,
  employee: Employee,
  previous: Employee,
  previous_policy: Policy,
) -> Bool {
  price_run(policy, employee, run.from, run.to, previous, previous_policy) returns _
    and if price_run(policy, employee, run.from, run.to, previous, previous_policy) returns answer {
      answer == run
    }
}

// The same, where the last run's policy differed at most in `pay_on_trust`. Nothing here uses this,
// but it's a method of a public type, so a caller's claims may.
pub spec fn PayRun.is_answer(
  self,
  policy: Policy,
  employee: Employee,
  previous: Employee,
  was_trusting: Bool,
) -> Bool {
  is_run_of(self, policy, employee, previous, policy.with_trust(was_trusting))
}
