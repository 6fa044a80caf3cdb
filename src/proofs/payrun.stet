// Why pay runs add up.
part of payrun

proof fn nothing_is_owed_before(statement: Statement, end: Int) {
  require every date: Date {
    if date.day_number() < end { statement.level_on(date) is none }
  }

  decreases end - first_date.day_number()
  claim statement.worth_before(end) == 0

  if end > first_date.day_number() { nothing_is_owed_before(statement, end - 1) }
}

// Says that the day is paid for its level, or on trust, or not at all.
spec fn has_one_subtotal(day: PricedDay) -> Bool {
  if day.is_on_trust { not is_paid(day.level) } else { is_paid(day.level) or day.pence == 0 }
}

proof fn levels_divide(days: [PricedDay]) {
  require every day in days { has_one_subtotal(day) }
  decreases days.size

  spec rest = days.filter(day => day.level is not :full | :half and not day.is_on_trust)
  claim days.count(day => day.level == :full)
      + days.count(day => day.level == :half)
      + days.count(day => day.is_on_trust)
      + rest.size
    == days.size
  claim rest.sum(day => day.pence) == 0

  if days.size > 0 { levels_divide(days[..days.size - 1]) }
}

proof fn nothing_is_owed_before_hire(policy: Policy, employee: Employee, start: Date) {
  require start <= employee.hired
  claim is_owed(policy, employee, start.day_number(), 0)

  if Statement(policy, employee, start.day_number()) returns paid {
    nothing_is_owed_before(paid, start.day_number())
  }
}

// Says that `pence` is what the record owes for the days before the one numbered `end`.
spec fn is_owed(policy: Policy, employee: Employee, end: Int, pence: Int) -> Bool {
  first_date.day_number() <= end <= last_date.day_number() + 1
    and if Statement(policy, employee, end) returns owed { owed.worth_before(end) == pence }
}

proof fn adds_its_total(
  policy: Policy,
  employee: Employee,
  previous: Employee,
  previous_policy: Policy,
  run: PayRun,
  paid: Int,
) {
  require is_run_of(run, policy, employee, previous, previous_policy)
  require is_owed(previous_policy, previous, run.from.day_number(), paid)
  claim is_owed(policy, employee, run.to.day_number() + 1, paid + run.total_pence)
}

// What one run leaves as owed is what the next one takes as paid.
proof fn totals_telescope(policies: [Policy], records: [Employee], runs: [PayRun], count: Int) {
  require 0 < count <= runs.size, follow_each_other(policies, records, runs)
  require runs[0].from <= records[0].hired
  decreases count

  spec run = runs[count - 1]
  claim is_owed(
    policies[count],
    records[count],
    run.to.day_number() + 1,
    runs[..count].sum(done => done.total_pence),
  )

  if count == 1 {
    nothing_is_owed_before_hire(policies[0], records[0], run.from)
  } else {
    totals_telescope(policies, records, runs, count - 1)
  }

  paid = runs[..count - 1].sum(done => done.total_pence)
  adds_its_total(
    policies[count],
    records[count],
    records[count - 1],
    policies[count - 1],
    run,
    paid,
  )
}

proof fn trusted_days_are_awaited(terms: Terms, run: PayRun) {
  require terms.are_listed_in(run)
  claim every day in run.days {
    if day.is_on_trust {
      terms.after.pays_on_trust
        and any chased in run.awaited { chased.date == day.date and chased.pence == day.pence }
    }
  } by {
    prove terms.has_day(day)
    if day.is_on_trust {
      deadline = Date.from_day_number(terms.after.deadline(day.date))
      prove run.awaited.has(AwaitedDay { date: day.date, deadline, pence: day.pence })
    }
  }
}

proof fn withheld_day_is_restored(
  policy: Policy,
  counted: Employee,
  owed: Statement,
  date: Date,
  sent: Employee,
  added: Certificate,
) {
  require ledger.assess(policy, counted) returns _, owed.spells == ledger.assess(policy, counted)
  require owed.level_on(date) == :uncertified, added.from <= date <= added.to
  require added.received.day_number() <= date.day_number() + policy.certificate_limit_days
  require sent == Employee { ..counted, certificates: sent.certificates }
  require every other: Certificate {
    sent.certificates.has(other) == (counted.certificates.has(other) or other == added)
  }

  claim any spell in ledger.assess(policy, sent) {
    any day in spell.days { day.date == date and day.level == owed.restored_level(date) }
  }

  ledger.a_certificate_changes_no_other_day(policy, counted, sent, added)
}

spec fn agree_on(a: Statement, b: Statement, date: Date) -> Bool {
  a.level_on(date) == b.level_on(date)
    and a.day_on(date)?.due == b.day_on(date)?.due
    and a.rate_on(date) == b.rate_on(date)
}

spec fn agree_before(a: Statement, b: Statement, as_of: Int) -> Bool {
  a.limit == b.limit and a.pays_on_trust == b.pays_on_trust and every date: Date {
    if date.day_number() < as_of { agree_on(a, b, date) }
  }
}

proof fn same_day(
  policy: Policy,
  one: Employee,
  two: Employee,
  a: Statement,
  b: Statement,
  date: Date,
) {
  require one.agrees_before(two, date.day_number() + 1), one.has_certificates_of(two)
  require ledger.assess(policy, one) returns _, ledger.assess(policy, two) returns _
  require a.spells == ledger.assess(policy, one), b.spells == ledger.assess(policy, two)
  claim if a.day_on(date) is some(day) {
    b.day_on(date) is some(other) and ledger.is_paid_alike(day, other)
  }

  ledger.the_past_is_settled(policy, one, two, date)
}

proof fn same_rate(one: DailyRates, two: DailyRates, date: Date, a: Pence?, b: Pence?) {
  require every rate: DailyRate {
    if rate.from <= date { one.has(rate) == two.has(rate) }
  }

  require is_rate_on(one, date, a), is_rate_on(two, date, b)
  claim a == b
}

proof fn statements_agree(
  policy: Policy,
  one: Employee,
  two: Employee,
  as_of: Int,
  a: Statement,
  b: Statement,
) {
  require first_date.day_number() <= as_of <= last_date.day_number() + 1,
    one.knew_the_same(two, as_of)
  require Statement(policy, one, as_of) returns _, Statement(policy, two, as_of) returns _
  require a == Statement(policy, one, as_of), b == Statement(policy, two, as_of)
  claim agree_before(a, b, as_of)

  first = one.with_certificates_before(as_of)
  second = two.with_certificates_before(as_of)
  prove first.agrees_before(second, as_of) and first.has_certificates_of(second)
  prove every date: Date {
    if date.day_number() < as_of { agree_on(a, b, date) }
  } by {
    same_day(policy, first, second, a, b, date)
    same_rate(one.daily_rates, two.daily_rates, date, a.rate_on(date), b.rate_on(date))
  }
}

spec fn list_alike(one: Terms, two: Terms) -> Bool {
  one.from == two.from
    and one.to == two.to
    and one.after.pays_on_trust == two.after.pays_on_trust
    and (every day: PricedDay { one.has_day(day) == two.has_day(day) })
    and (every day: Adjustment { one.has_adjustment(day) == two.has_adjustment(day) })
    and every day: AwaitedDay { one.has_awaited(day) == two.has_awaited(day) }
}

proof fn same_lines_and_refusals(one: Terms, two: Terms) {
  require one.from == two.from, one.to == two.to, one.from <= one.to
  require agree_before(one.before, two.before, one.from.day_number())
  require agree_before(one.after, two.after, one.to.day_number() + 1)
  claim list_alike(one, two)
  claim every date: Date {
    every record: Record {
      one.lacks_rate(record, date) == two.lacks_rate(record, date)
        and (date <= one.to or not one.lacks_rate(record, date))
    }
  }
}

proof fn same_run(one: Terms, two: Terms, a: PayRun, b: PayRun) {
  require list_alike(one, two), one.are_listed_in(a), two.are_listed_in(b), a.adds_up(), b.adds_up()
  claim a == b

  same_members_sorted(a.days, b.days, (x, y) => x.date < y.date)
  same_members_sorted(a.adjustments, b.adjustments, (x, y) => x.date < y.date)
  same_members_sorted(a.awaited, b.awaited, (x, y) => x.date < y.date)
}

spec fn leads_to(terms: Terms, ending: Outcome) -> Bool {
  match ending {
    :answered(run) => terms.has_rates_before(terms.to.day_number() + 1)
      and terms.are_listed_in(run)
      and run.adds_up()
    :refused(:no_rate(date, record)) =>
      terms.is_at_fault(record, date) and terms.has_rates_before(date.day_number())
    :refused(:ends_before_start) => false
  }
}

proof fn same_outcome(one: Terms, two: Terms, first: Outcome, second: Outcome) {
  require one.from == two.from, one.to == two.to, one.from <= one.to
  require agree_before(one.before, two.before, one.from.day_number())
  require agree_before(one.after, two.after, one.to.day_number() + 1)
  require leads_to(one, first), leads_to(two, second)
  claim first == second

  same_lines_and_refusals(one, two)
  if first is :answered(a) and second is :answered(b) { same_run(one, two, a, b) }
}
