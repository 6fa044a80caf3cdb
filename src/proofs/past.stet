// Why two records that agree before some day have the same ledger up to it.
part of ledger

// Two records, and their ledgers `a` and `b`. `end` is the number of the first day on which they
// may differ, which can be after the last date.
pub spec data Pair {
  policy: Policy,
  one: Employee,
  a: [Spell],
  two: Employee,
  b: [Spell],
  end: Int,
}

pub spec fn Pair.agrees(self) -> Bool {
  is_ledger(@policy, @one, @a) and is_ledger(@policy, @two, @b) and @one.agrees_before(@two, @end)
}

pub spec fn Pair.swapped(self) -> Pair { Pair { ..self, one: @two, a: @b, two: @one, b: @a } }

// Two rising lists with the same dates before `end` have them in the same places.
proof fn same_place(xs: [Date], ys: [Date], end: Int, at: Int) {
  require rises(xs), rises(ys), 0 <= at < xs.size, xs[at].day_number() < end
  require every date: Date {
    if date.day_number() < end { xs.has(date) == ys.has(date) }
  }

  decreases at
  claim at < ys.size and ys[at] == xs[at]

  if at > 0 { same_place(xs, ys, end, at - 1) }
}

// Each spell starts in the same place in both ledgers.
proof fn Pair.same_start(self, at: Int) {
  require @agrees(), 0 <= at < @a.size, @a[at].span.from.day_number() < @end
  claim at < @b.size and @b[at].span.from == @a[at].span.from

  xs = @a.map(spell => spell.span.from)
  ys = @b.map(spell => spell.span.from)
  prove every date: Date {
    if date.day_number() < @end { xs.has(date) == ys.has(date) }
  } by {
    // Whether a spell starts on a date depends only on the sickness up to that date.
    starts_where_unlinked(@policy, @one, @a, date)
    starts_where_unlinked(@policy, @two, @b, date)
    prove @one.begins_group(date, @policy.link_gap_days)
      == @two.begins_group(date, @policy.link_gap_days)
  }

  in_order(@policy, @one, @a)
  same_place(xs, ys, @end, at)
}

proof fn in_order(policy: Policy, employee: Employee, spells: [Spell]) {
  require is_ledger(policy, employee, spells)
  claim every i, later in spells {
    every earlier in spells[..i] { earlier.span.to < later.span.from }
  }

  claim rises(spells.map(spell => spell.span.from))
}

proof fn starts_where_unlinked(policy: Policy, employee: Employee, spells: [Spell], date: Date) {
  require is_ledger(policy, employee, spells)
  claim spells.map(spell => spell.span.from).has(date)
    == employee.begins_group(date, policy.link_gap_days)

  groups = spells.map(spell => spell.span)
  employee.groups_begin(groups, policy.link_gap_days, date)
}

// A day of sickness is in the last spell that has begun by then.
proof fn is_in_last_begun(
  policy: Policy,
  employee: Employee,
  spells: [Spell],
  at: Int,
  date: Date,
) {
  require is_ledger(policy, employee, spells), 0 <= at < spells.size, employee.is_sick_on(date)
  claim spells[at].span.has(date)
    == (spells[at].span.from <= date and (at + 1 == spells.size or date < spells[at + 1].span.from))
}

proof fn Pair.same_spell(self, at: Int, date: Date) {
  require @agrees(),
    0 <= at < @a.size,
    date.day_number() < @end,
    @one.is_sick_on(date),
    @a[at].span.has(date)
  claim at < @b.size and @b[at].span.has(date)

  @same_start(at)
  is_in_last_begun(@policy, @one, @a, at, date)
  if at + 1 < @b.size and @b[at + 1].span.from <= date { @swapped().same_start(at + 1) }
}

proof fn dates_of(employee: Employee, spell: Spell) {
  require lists_missed_days(employee, spell)
  claim rises(spell.days.map(day => day.date))
  claim every date: Date {
    spell.days.map(day => day.date).has(date)
      == (spell.span.has(date) and employee.has_missed(date))
  }
}

proof fn Pair.same_date(self, at: Int, nth: Int) {
  require @agrees(),
    0 <= at < @a.size,
    0 <= nth < @a[at].days.size,
    @a[at].days[nth].date.day_number() < @end
  claim at < @b.size and nth < @b[at].days.size and @b[at].days[nth].date == @a[at].days[nth].date

  @same_start(at)
  dates_of(@one, @a[at])
  dates_of(@two, @b[at])
  xs = @a[at].days.map(day => day.date)
  ys = @b[at].days.map(day => day.date)
  prove every date: Date {
    if date.day_number() < @end { xs.has(date) == ys.has(date) }
  } by {
    if xs.has(date) { @same_spell(at, date) }
    if ys.has(date) { @swapped().same_spell(at, date) }
  }

  same_place(xs, ys, @end, nth)
}

proof fn same_use(a: [Spell], b: [Spell], due: Due, since: Date) {
  require a.size == b.size, every at, spell in a { draws_alike(spell, b[at]) }
  decreases a.size
  claim count_due(a, due, since) == count_due(b, due, since)

  if a.size > 0 {
    last = a.size - 1
    same_use(a[..last], b[..last], due, since)
  }
}

proof fn opens_alike(
  policy: Policy,
  hired: Date,
  a: [Spell],
  b: [Spell],
  start: Date,
  first: Opening,
  second: Opening,
) {
  require a.size == b.size, every at, spell in a { draws_alike(spell, b[at]) }
  require opens_rightly(policy, hired, a, start, first),
    opens_rightly(policy, hired, b, start, second)
  claim first == second

  same_use(a, b, :full, first.window_start)
  same_use(a, b, :half, first.window_start)
}

// A spell that's over before `end` in both ledgers is the same in both.
proof fn Pair.same_draws(self, at: Int) {
  require @agrees(), 0 <= at < @a.size, at < @b.size, @a[at].opening == @b[at].opening
  require @a[at].span.to.day_number() < @end, @b[at].span.to.day_number() < @end
  claim draws_alike(@a[at], @b[at])

  prove every nth in 0..@a[at].days.size {
    nth < @b[at].days.size and @b[at].days[nth].date == @a[at].days[nth].date
  } by {
    @same_date(at, nth)
  }

  if @a[at].days.size < @b[at].days.size { @swapped().same_date(at, @a[at].days.size) }

  prove drains_in_order(@a[at]) and drains_in_order(@b[at])
}

// The first `count` spells are over before `end`, so both ledgers have used the same by then.
proof fn Pair.same_history(self, count: Int) {
  require @agrees(), 0 <= count <= @a.size, count <= @b.size
  require every at in 0..count {
    @a[at].span.to.day_number() < @end and @b[at].span.to.day_number() < @end
  }

  decreases count
  claim every at in 0..count { draws_alike(@a[at], @b[at]) }

  if count > 0 {
    last = count - 1
    @same_history(last)
    @same_start(last)
    opens_alike(
      @policy,
      @one.hired,
      @a[..last],
      @b[..last],
      @a[last].span.from,
      @a[last].opening,
      @b[last].opening,
    )
    @same_draws(last)
  }
}

proof fn Pair.same_opening(self, at: Int) {
  require @agrees(), 0 <= at < @a.size, @a[at].span.from.day_number() < @end
  claim at < @b.size and @b[at].span.from == @a[at].span.from and @b[at].opening == @a[at].opening

  @same_start(at)
  @same_history(at)
  opens_alike(
    @policy,
    @one.hired,
    @a[..at],
    @b[..at],
    @a[at].span.from,
    @a[at].opening,
    @b[at].opening,
  )
}

proof fn Pair.same_day(self, at: Int, nth: Int) {
  require @agrees(), @one.has_certificates_of(@two)
  require 0 <= at < @a.size, 0 <= nth < @a[at].days.size, @a[at].days[nth].date.day_number() < @end
  claim at < @b.size
    and nth < @b[at].days.size
    and is_paid_alike(@a[at].days[nth], @b[at].days[nth])

  day = @a[at].days[nth]
  @same_date(at, nth)
  @same_opening(at)
  prove drains_in_order(@a[at]) and drains_in_order(@b[at])
  @one.certifies_alike(@two, @end, day.date, @policy.self_certified_days)
  prove is_covered(@one.certificates, day.date, @policy.certificate_limit_days)
    == is_covered(@two.certificates, day.date, @policy.certificate_limit_days)
  prove has_right_level(@policy, @one, day) and has_right_level(@policy, @two, @b[at].days[nth])
}

// With `end` after the last date, the ledgers differ at most in what certificates decide.
proof fn Pair.same_throughout(self) {
  require @agrees(), @end > last_date.day_number()
  claim @a.size == @b.size and every at, spell in @a {
    @b[at].span == spell.span
      and @b[at].opening == spell.opening
      and @b[at].left == spell.left
      and draws_alike(spell, @b[at])
  }

  if @a.size > @b.size { @same_start(@b.size) }
  if @b.size > @a.size { @swapped().same_start(@a.size) }
  @same_history(@a.size)
  prove every at, spell in @a {
    @b[at].span == spell.span and @b[at].opening == spell.opening and @b[at].left == spell.left
  } by {
    @same_opening(at)
    @same_spell(at, spell.span.to)
    @swapped().same_spell(at, @b[at].span.to)
    prove drains_in_order(spell) and drains_in_order(@b[at]) and draws_alike(spell, @b[at])
  }
}

proof fn same_allowance(one: Policy, two: Policy, months: Int) {
  require one.has_rules_of(two)
  claim one.allowance_after(months) == two.allowance_after(months)
}

proof fn same_rules_same_ledger(one: Policy, two: Policy, employee: Employee, spells: [Spell]) {
  require one.has_rules_of(two), is_ledger(one, employee, spells)
  claim is_ledger(two, employee, spells)

  prove every at, spell in spells {
    opens_rightly(two, employee.hired, spells[..at], spell.span.from, spell.opening)
  } by {
    same_allowance(one, two, spell.opening.service_months)
  }
}

proof fn covered_with(
  before: [Certificate],
  after: [Certificate],
  added: Certificate,
  date: Date,
  limit: Int,
) {
  require every certificate: Certificate {
    after.has(certificate) == (before.has(certificate) or certificate == added)
  }

  claim is_covered(after, date, limit)
    == (is_covered(before, date, limit) or is_covered([added], date, limit))

  prove after.has(added)
}

// The first record stops before `date`, and the second has sickness on that day, in its spell `at`.
pub spec fn Pair.resumes(self, date: Date, at: Int) -> Bool {
  @agrees()
    and @end == date.day_number()
    and (every day: Date {
      if day >= date { not @one.is_sick_on(day) }
    })
    and @two.is_sick_on(date)
    and 0 <= at < @b.size
    and @b[at].span.has(date)
}

proof fn Pair.stops_before(self, date: Date, at: Int) {
  require @resumes(date, at)
  claim every spell in @a { spell.span.to < date }
  claim @a.size == at + Int(@b[at].span.from < date)

  count = at + Int(@b[at].span.from < date)
  if @a.size > count { @same_start(count) }
  if @a.size < count { @swapped().same_start(@a.size) }
}

// The spell began earlier exactly if one of the first ledger's is near the date.
pub proof fn Pair.links_alike(self, date: Date, at: Int) {
  require @resumes(date, at)
  claim if @b[at].span.from < date {
    @a.size == at + 1 and linking.is_near(@a[at].span.to, date, @policy.link_gap_days, @one.works)
  } else {
    every spell in @a {
      not linking.is_near(spell.span.to, date, @policy.link_gap_days, @one.works)
    }
  }

  @stops_before(date, at)
  in_order(@policy, @one, @a)
  starts_where_unlinked(@policy, @two, @b, date)
  if @b[at].span.from < date {
    prove not @two.begins_group(date, @policy.link_gap_days)
  } else {
    prove @two.begins_group(date, @policy.link_gap_days)
    prove every spell in @a {
      @one.is_sick_on(spell.span.to) and @two.is_sick_on(spell.span.to)
    }
  }
}

pub proof fn Pair.continues_spell(self, date: Date, at: Int) {
  require @resumes(date, at), @b[at].span.from < date
  claim at < @a.size and @a[at].span.from == @b[at].span.from and @a[at].opening == @b[at].opening
  claim days_before(@b[at].days, date) == @a[at].days.size

  @stops_before(date, at)
  @same_opening(at)
  if @a[at].days.size > 0 { @same_date(at, @a[at].days.size - 1) }
  prove every nth, day in @b[at].days { (day.date < date) == (nth < @a[at].days.size) } by {
    if day.date < date { @swapped().same_date(at, nth) }
  }

  counts_earlier(@b[at].days, date, @a[at].days.size)
}

pub proof fn counts_earlier(days: [Day], date: Date, count: Int) {
  require 0 <= count <= days.size, every nth, day in days { (day.date < date) == (nth < count) }
  decreases days.size
  claim days_before(days, date) == count

  if days.size > 0 {
    counts_earlier(days[..days.size - 1], date, min(count, days.size - 1))
  }
}

pub proof fn Pair.begins_spell(self, date: Date, at: Int, opening: Opening) {
  require @resumes(date, at),
    @b[at].span.from == date,
    opens_rightly(@policy, @one.hired, @a, date, opening)
  claim @b[at].opening == opening and days_before(@b[at].days, date) == 0

  @stops_before(date, at)
  @same_history(at)
  opens_alike(@policy, @one.hired, @a, @b[..at], date, opening, @b[at].opening)
}
