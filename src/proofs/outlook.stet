// Why an absence gets what the outlook said.
part of outlook

proof fn more_days_by_later(week: Week, start: Date, end: Int, later: Int) {
  require end <= later
  decreases later - end
  claim working_days(week, start, end) <= working_days(week, start, later)

  if end < later { more_days_by_later(week, start, end, later - 1) }
}

proof fn stays_exhausted(balance: Balance, week: Week, start: Date, date: Date) {
  require due_after(balance, working_days(week, start, date.day_number())) == :exhausted
  claim every day: Date {
    if day >= date { not is_due_pay(balance, week, start, day) }
  } by {
    // At least as many days have been missed by then.
    more_days_by_later(week, start, date.day_number(), day.day_number())
  }
}

// Says that the outlook carries on from the last of the spells that's near its date, or else opens
// a new one.
spec fn Outlook.follows(self, policy: Policy, so_far: Employee, spells: [Spell]) -> Bool {
  if spells.last_where(
    spell => linking.is_near(spell.span.to, @date, policy.link_gap_days, so_far.works)
  ) is some(spell) {
    @continues_spell_from == spell.span.from and @opening == spell.opening and @left == spell.left
  } else {
    @continues_spell_from is none
      and ledger.opens_rightly(policy, so_far.hired, spells, @date, @opening)
      and @left == @opening.balance
  }
}

proof fn describes_spell(outlook: Outlook, pair: Pair, at: Int) {
  require pair.resumes(outlook.date, at), outlook.follows(pair.policy, pair.one, pair.a)
  claim outlook.describes(pair.b[at])

  pair.links_alike(outlook.date, at)
  if pair.b[at].span.from < outlook.date {
    pair.continues_spell(outlook.date, at)
  } else {
    pair.begins_spell(outlook.date, at, outlook.opening)
  }
}

proof fn spell_is_foretold(
  outlook: Outlook,
  policy: Policy,
  employee: Employee,
  so_far: Employee,
  spells: [Spell],
) {
  require so_far.is_cut_from(employee, outlook.date), is_ledger(policy, so_far, spells)
  require outlook.follows(policy, so_far, spells)
  claim outlook.foretells_spell(policy, employee)

  prove every later: Employee {
    if employee.falls_sick(later, outlook.date) and ledger.assess(policy, later) returns then {
      every spell in then {
        if spell.span.has(outlook.date) { outlook.describes(spell) }
      }
    }
  } by {
    if ledger.assess(policy, later) returns then {
      pair = Pair {
        policy,
        one: so_far,
        a: spells,
        two: later,
        b: then,
        end: outlook.date.day_number(),
      }

      prove so_far.agrees_before(later, pair.end)
      prove every at, spell in then {
        if spell.span.has(outlook.date) { outlook.describes(spell) }
      } by {
        describes_spell(outlook, pair, at)
      }
    }
  }
}

// Says that `start` is the first day of the last absence that runs up to `date`, or else is `date`.
spec fn starts_unbroken(unbroken: [Span], date: Date, start: Date, week: Week) -> Bool {
  start
    == (unbroken.last_where(absence => linking.is_near(absence.to, date, 0, week))?.from else date)
}

// Self-certification runs from `start`, since the employee came back after all earlier sickness,
// and hasn't since.
proof fn self_certifies_from(
  so_far: Employee,
  unbroken: [Span],
  later: Employee,
  date: Date,
  start: Date,
  day: Date,
  days: Int,
) {
  require so_far.is_grouped(unbroken, 0), starts_unbroken(unbroken, date, start, so_far.works)
  require so_far.falls_sick(later, date),
    every after: Date {
      if after >= date { not so_far.is_sick_on(after) }
    }

  require day >= date, not later.came_back_between(date, day), days >= 0
  claim later.is_self_certified(day, days) == (day.day_number() < start.day_number() + days)

  prove every absence in unbroken { absence.to < date }

  if unbroken.find_last_where(absence => linking.is_near(absence.to, date, 0, so_far.works))
      is some(at) {
    prove start == unbroken[at].from
      and so_far.is_sick_on(start)
      and so_far.is_sick_on(unbroken[at].to)
    so_far.breaks_at_returns(unbroken, start, unbroken[at].to)
    prove not so_far.came_back_between(start, unbroken[at].to)
    prove not later.came_back_between(start, day)
    prove every earlier: Date {
      if earlier < start and later.is_sick_on(earlier) { later.came_back_between(earlier, day) }
    } by {
      so_far.breaks_at_returns(unbroken, earlier, start)
      prove every absence in unbroken { not (absence.has(earlier) and absence.has(start)) }
      prove so_far.came_back_between(earlier, start)
    }
  } else {
    prove start == date
    prove every earlier: Date {
      if earlier < start and later.is_sick_on(earlier) { later.came_back_between(earlier, day) }
    } by {
      prove any absence in unbroken { absence.has(earlier) }
      last = unbroken[unbroken.size - 1]
      prove every sick: Date {
        if so_far.is_sick_on(sick) { sick <= last.to }
      }

      prove not linking.is_near(last.to, date, 0, so_far.works)
      prove later.came_back_between(last.to, date)
    }
  }

  prove later.is_sick_on(start)
}

proof fn certificates_are_foretold(
  outlook: Outlook,
  policy: Policy,
  employee: Employee,
  so_far: Employee,
  unbroken: [Span],
  start: Date,
) {
  require so_far.is_cut_from(employee, outlook.date), so_far.is_grouped(unbroken, 0)
  require starts_unbroken(unbroken, outlook.date, start, so_far.works)
  require every day: Date {
    outlook.names_first(
      day,
      would_withhold(policy, employee, outlook.left, start, outlook.date, day),
    )
  }

  claim outlook.foretells_certificates(policy, employee)

  prove every later: Employee {
    every day: Date {
      if employee.falls_sick(later, outlook.date)
          and day >= outlook.date
          and not later.came_back_between(outlook.date, day) {
        later.is_self_certified(day, policy.self_certified_days)
          == (day.day_number() < start.day_number() + policy.self_certified_days)
      }
    }
  } by {
    prove so_far.agrees_before(later, outlook.date.day_number())
    self_certifies_from(
      so_far, unbroken, later, outlook.date, start, day, policy.self_certified_days,
    )
  }
}

// If the spell ended during the absence, the next day would begin another that's near it.
proof fn stays_in_group(employee: Employee, groups: [Span], gap_days: Int, at: Int, absence: Span) {
  require employee.is_grouped(groups, gap_days),
    gap_days >= 0,
    is_away_throughout(employee, absence)
  require 0 <= at < groups.size, groups[at].has(absence.from)
  claim groups[at].has(absence.to)

  if groups[at].to < absence.to {
    next = Date.from_day_number(groups[at].to.day_number() + 1)
    prove absence.has(next) and employee.is_sick_on(next)

    // The next day is in a later group, which would be near enough to have joined this one.
    if groups.find_where(group => group.has(next)) is some(other) {
      prove other > at
      prove linking.is_near(groups[at].to, groups[other].from, gap_days, employee.works)
    }
  }
}

// The spell lists one more day for each working day of the absence.
proof fn listed_before(employee: Employee, spell: Spell, absence: Span, date: Date) {
  require ledger.lists_missed_days(employee, spell), is_away_throughout(employee, absence)
  require spell.span.has(absence.from), spell.span.has(absence.to), absence.has(date)
  decreases date.day_number() - absence.from.day_number()
  claim days_before(spell.days, date)
    == days_before(spell.days, absence.from)
      + working_days(employee.works, absence.from, date.day_number())

  if date > absence.from {
    eve = Date.from_day_number(date.day_number() - 1)
    listed_before(employee, spell, absence, eve)
    one_more_day(spell.days, eve, date)
  }
}

proof fn one_more_day(days: [Day], eve: Date, date: Date) {
  require rises(days.map(day => day.date)), date.day_number() == eve.day_number() + 1
  decreases days.size
  claim days_before(days, date) == days_before(days, eve) + Int(days.any(day => day.date == eve))

  if days.size > 0 { one_more_day(days[..days.size - 1], eve, date) }
}

proof fn place_in_spell(employee: Employee, spell: Spell, absence: Span, nth: Int) {
  require ledger.lists_missed_days(employee, spell), is_away_throughout(employee, absence)
  require spell.span.has(absence.from), spell.span.has(absence.to)
  require 0 <= nth < spell.days.size, absence.has(spell.days[nth].date)
  claim nth
    == days_before(spell.days, absence.from)
      + working_days(employee.works, absence.from, spell.days[nth].date.day_number())

  listed_before(employee, spell, absence, spell.days[nth].date)
  ledger.counts_earlier(spell.days, spell.days[nth].date, nth)
}

proof fn still_covered(employee: Employee, later: Employee, date: Date, limit: Int) {
  claim if (every sent in employee.certificates { later.certificates.has(sent) })
      and is_covered(employee.certificates, date, limit) {
    is_covered(later.certificates, date, limit)
  }
}

// Says that this is an outlook for the first day of the absence, and `spells` the ledger after it.
spec fn Outlook.came_before(
  self,
  policy: Policy,
  employee: Employee,
  later: Employee,
  absence: Span,
  spells: [Spell],
) -> Bool {
  employee.agrees_before(later, absence.from.day_number())
    and is_away_throughout(later, absence)
    and @date == absence.from
    and shows_draining(@stages, @left, employee.works, absence.from)
    and @foretells_certificates(policy, employee)
    and is_ledger(policy, later, spells)
    and every spell in spells {
      if spell.span.has(@date) { @describes(spell) }
    }
}

proof fn promise_is_kept(
  told: Outlook,
  policy: Policy,
  employee: Employee,
  later: Employee,
  absence: Span,
  spells: [Spell],
) {
  require told.came_before(policy, employee, later, absence, spells)
  claim any spell in spells { told.is_kept_by(policy, employee, later, absence, spell) }

  prove employee.falls_sick(later, absence.from)

  if spells.find_where(spell => spell.span.has(absence.from)) is some(at) {
    spell = spells[at]
    stays_in_group(
      later,
      spells.map(each_spell => each_spell.span),
      policy.link_gap_days,
      at,
      absence,
    )
    prove every nth, day in spell.days {
      if absence.has(day.date) { told.is_kept_on(policy, employee, later, day) }
    } by {
      place_in_spell(later, spell, absence, nth)
      prove ledger.drains_in_order(spell) and ledger.has_right_level(policy, later, day)
      prove due_on(told.stages, day.date) == day.due
      prove not later.came_back_between(absence.from, day.date)
      prove is_due_pay(told.left, employee.works, told.date, day.date) == (day.due is :full | :half)
      if day.level == :uncertified
          and not is_covered(employee.certificates, day.date, policy.certificate_limit_days) {
        prove told.asks_for_certificate(day.date)
      }

      still_covered(employee, later, day.date, policy.certificate_limit_days)
    }
  }
}

proof fn withheld_as_foretold(
  told: Outlook,
  policy: Policy,
  employee: Employee,
  later: Employee,
  absence: Span,
  spells: [Spell],
  date: Date,
) {
  require told.came_before(policy, employee, later, absence, spells)
  require later.certificates == employee.certificates, absence.has(date)
  claim told.names_first(date, is_withheld(spells, date))

  promise_is_kept(told, policy, employee, later, absence, spells)
  prove employee.falls_sick(later, absence.from)

  if spells.find_where(spell => told.is_kept_by(policy, employee, later, absence, spell))
      is some(at) {
    // Only this spell can list the date, and it does if that's a working day.
    prove every i, spell in spells {
      if spell.span.has(date) { i == at }
    }

    prove ledger.lists_missed_days(later, spells[at])
    prove is_withheld(spells, date)
      == any day in spells[at].days { day.date == date and day.level == :uncertified }
    prove is_withheld(spells, date)
      == (is_due_pay(told.left, employee.works, told.date, date)
        and not later.is_self_certified(date, policy.self_certified_days)
        and not is_covered(employee.certificates, date, policy.certificate_limit_days))
  }
}
