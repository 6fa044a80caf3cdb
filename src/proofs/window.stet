// Why no rolling window holds more paid days than were earned.
part of ledger

proof fn paid_at_most_due(
  days: [Day],
  due: Due,
  level: Level,
  opened: Date,
  since: Date,
  until: Date,
) {
  require opened <= since,
    every day in days {
      if day.level == level { day.due == due }
    }

  decreases days.size
  claim paid_between(days, level, since, until)
    <= days.count(day => day.due == due and day.date >= opened)
  claim paid_between(days, level, since, until) <= days.count(day => day.due == due)
  claim if every day in days { day.date > until } { paid_between(days, level, since, until) == 0 }

  if days.size > 0 {
    paid_at_most_due(days[..days.size - 1], due, level, opened, since, until)
  }
}

// The spells before `at` paid no more than its opening counts, and those after it paid nothing yet.
proof fn paid_by_first(
  policy: Policy,
  employee: Employee,
  spells: [Spell],
  at: Int,
  day: Day,
  count: Int,
) {
  require is_ledger(policy, employee, spells), 0 <= at < spells.size, 0 <= count <= spells.size
  require spells[at].span.has(day.date),
    day.level is :full | :half,
    has_right_level(policy, employee, day)
  require spells[at].opening.window_start <= policy.window_start(day.date)
  decreases count

  spec since = policy.window_start(day.date)
  spec opened = spells[at].opening.window_start
  claim spells[..count].sum(spell => paid_between(spell.days, day.level, since, day.date))
    <= count_due(spells[..min(count, at)], day.due, opened)
      + if count > at { spells[at].days.count(other => other.due == day.due) } else { 0 }

  if count > 0 {
    last = spells[count - 1]
    paid_by_first(policy, employee, spells, at, day, count - 1)

    paid_at_most_due(last.days, day.due, day.level, opened, since, day.date)
  }
}

proof fn window_is_bounded(policy: Policy, employee: Employee, spells: [Spell], at: Int, nth: Int) {
  require is_ledger(policy, employee, spells),
    0 <= at < spells.size,
    0 <= nth < spells[at].days.size
  require adds_up(spells[at].opening.balance, spells[at].days, spells[at].left)
  claim is_within_allowance(policy, spells, spells[at].opening.earned, spells[at].days[nth])

  spell = spells[at]
  day = spell.days[nth]
  if day.level is :full | :half {
    prove spell.span.has(day.date)
      and has_right_level(policy, employee, day)
      and drains_in_order(spell)
    prove opens_rightly(policy, employee.hired, spells[..at], spell.span.from, spell.opening)
    prove policy.window_start(spell.span.from) <= policy.window_start(day.date)
    paid_by_first(policy, employee, spells, at, day, spells.size)
  }
}
