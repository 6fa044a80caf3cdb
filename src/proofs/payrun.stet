// Why pay runs add up.
part of payrun

proof fn nothing_is_owed_before(statement: Statement, end: Int) {
  require every date: Date {
    if date.day_number() < end { statement.level_on(date) is none }
  }

  decreases end - first_date.day_number()
  claim statement.worth_before(end) == 0

  if end > first_date.day_number() { nothing_is_owed_before(statement, end - 1) }
}

proof fn levels_divide(days: [PricedDay]) {
  require every day in days { is_paid(day.level) or day.pence == 0 }
  decreases days.size

  spec rest = days.filter(day => day.level is not :full | :half)
  claim days.count(day => day.level == :full) + days.count(day => day.level == :half) + rest.size
    == days.size
  claim rest.sum(day => day.pence) == 0

  if days.size > 0 { levels_divide(days[..days.size - 1]) }
}

proof fn nothing_is_owed_before_hire(policy: Policy, employee: Employee, start: Date) {
  require start <= employee.hired
  claim is_owed(policy, employee, start.day_number(), 0)

  if Statement(policy, employee, start.day_number()) returns paid {
    nothing_is_owed_before(paid, start.day_number())
  }
}

// Says that `pence` is what the record owes for the days before the one numbered `end`.
spec fn is_owed(policy: Policy, employee: Employee, end: Int, pence: Int) -> Bool {
  first_date.day_number() <= end <= last_date.day_number() + 1
    and if Statement(policy, employee, end) returns owed { owed.worth_before(end) == pence }
}

proof fn adds_its_total(
  policy: Policy,
  employee: Employee,
  previous: Employee,
  run: PayRun,
  paid: Int,
) {
  require run.is_answer(policy, employee, previous)
  require is_owed(policy, previous, run.from.day_number(), paid)
  claim is_owed(policy, employee, run.to.day_number() + 1, paid + run.total_pence)
}

// What one run leaves as owed is what the next one takes as paid.
proof fn totals_telescope(policy: Policy, records: [Employee], runs: [PayRun], count: Int) {
  require 0 < count <= runs.size, follow_each_other(policy, records, runs)
  require runs[0].from <= records[0].hired
  decreases count

  spec run = runs[count - 1]
  claim is_owed(
    policy,
    records[count],
    run.to.day_number() + 1,
    runs[..count].sum(done => done.total_pence),
  )

  if count == 1 {
    nothing_is_owed_before_hire(policy, records[0], run.from)
  } else {
    totals_telescope(policy, records, runs, count - 1)
  }

  paid = runs[..count - 1].sum(done => done.total_pence)
  adds_its_total(policy, records[count], records[count - 1], run, paid)
}
