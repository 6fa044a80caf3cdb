// Why a spell that isn't open is never paid differently.
part of change

spec fn has_none_open(policy: Policy, employee: Employee, known: Statement, from: Date) -> Bool {
  every spell in known.spells { not is_open(policy, employee, known, from, spell) }
}

// Says that the statement is that of the record, with the certificates that came before its
// `as_of`.
spec fn is_statement_of(statement: Statement, policy: Policy, employee: Employee) -> Bool {
  first_date.day_number() <= statement.as_of <= last_date.day_number() + 1
    and Statement(policy, employee, statement.as_of) returns _
    and if Statement(policy, employee, statement.as_of) returns made { made == statement }
}

proof fn nothing_is_awaited(
  policy: Policy,
  employee: Employee,
  known: Statement,
  from: Date,
  date: Date,
) {
  require has_none_open(policy, employee, known, from)
  claim not known.awaits(date)
}

// Later certificates add no cover for a day whose limit had passed.
proof fn no_new_cover(then: Employee, now: Employee, as_of: Int, date: Date, limit: Int) {
  require every sent: Certificate {
    then.certificates.has(sent)
      == (now.certificates.has(sent) and sent.received.day_number() < as_of)
  }

  claim if is_covered(then.certificates, date, limit) { is_covered(now.certificates, date, limit) }
  claim if is_covered(now.certificates, date, limit)
      and min(date.day_number() + limit, last_date.day_number()) < as_of {
    is_covered(then.certificates, date, limit)
  }
}

// A certificate that comes in time for a withheld day is one that was awaited.
proof fn level_is_final(
  policy: Policy,
  same: Policy,
  employee: Employee,
  known: Statement,
  later: Statement,
  date: Date,
) {
  require same.has_rules_of(policy)
  require is_statement_of(known, policy, employee), is_statement_of(later, same, employee)
  require date.day_number() < known.as_of <= later.as_of, not known.awaits(date)
  claim later.level_on(date) == known.level_on(date) and not later.awaits(date)
  claim later.rate_on(date) == known.rate_on(date)

  then = employee.with_certificates_before(known.as_of)
  now = employee.with_certificates_before(later.as_of)
  ledger.the_rules_decide_what_is_due(policy, same, then, now)
  if known.day_on(date) is some(day) and later.day_on(date) is some(other) {
    prove day.due == other.due
    prove ledger.has_right_level(policy, then, day) and ledger.has_right_level(same, now, other)
    then.certifies_alike(now, known.as_of, date, policy.self_certified_days)
    no_new_cover(then, now, known.as_of, date, policy.certificate_limit_days)
    prove day.level == other.level
  }
}

proof fn lists_nothing_earlier(
  policy: Policy,
  same: Policy,
  employee: Employee,
  known: Statement,
  from: Date,
  later: Span,
  paid_by: Policy,
  run: PayRun,
) {
  require same.has_rules_of(policy), is_statement_of(known, policy, employee)
  require known.as_of == from.day_number(), has_none_open(policy, employee, known, from)
  require from <= later.from, run.from == later.from, run.to == later.to
  require paid_by.has_rules_of(same), payrun.is_run_of(run, same, employee, employee, paid_by)
  claim every day in run.days { day.date >= from }
  claim every day in run.adjustments { day.date >= from }
  claim every day in run.awaited { day.date >= from }

  terms = payrun.Terms(same, employee, later.from, later.to, employee, paid_by)
  prove terms.are_listed_in(run)
  prove every date: Date { not known.awaits(date) } by {
    nothing_is_awaited(policy, employee, known, from, date)
  }

  prove is_statement_of(terms.before, paid_by, employee)
  prove is_statement_of(terms.after, same, employee)
  prove paid_by.has_rules_of(policy)
  prove every day in run.days { day.date >= from } by { prove terms.has_day(day) }
  prove every day in run.adjustments { day.date >= from } by {
    prove terms.has_adjustment(day)
    if day.date < from {
      level_is_final(policy, paid_by, employee, known, terms.before, day.date)
      level_is_final(policy, same, employee, known, terms.after, day.date)
    }
  }

  prove every day in run.awaited { day.date >= from } by {
    prove terms.has_awaited(day)
    if day.date < from {
      level_is_final(policy, same, employee, known, terms.after, day.date)
    }
  }
}

proof fn earlier_spells_are_over(
  policy: Policy,
  same: Policy,
  employee: Employee,
  known: Statement,
  from: Date,
) {
  require same.has_rules_of(policy), is_statement_of(known, policy, employee)
  require has_none_open(policy, employee, known, from)
  claim every spell in ledger.assess(same, employee) {
    if spell.span.from < from { spell.span.to < from }
  }

  ledger.the_rules_decide_what_is_due(
    policy,
    same,
    employee.with_certificates_before(known.as_of),
    employee,
  )
}
