// What an absence gets, when it happens after its outlook.
part of outlook

// Says that the day is due what the outlook's stages say, and gets that unless it lacks a
// certificate. While those on file are kept, that can only be from the date that the outlook named.
pub spec fn Outlook.is_kept_on(
  self,
  policy: Policy,
  employee: Employee,
  later: Employee,
  day: Day,
) -> Bool {
  keeps_certificates = every sent in employee.certificates { later.certificates.has(sent) }
  due_on(@stages, day.date) == day.due
    and ledger.has_right_level(policy, later, day)
    and if keeps_certificates and day.level == :uncertified { @asks_for_certificate(day.date) }
}

// Says that the spell holds all of the absence, and pays it as the outlook said.
pub spec fn Outlook.is_kept_by(
  self,
  policy: Policy,
  employee: Employee,
  later: Employee,
  absence: Span,
  spell: Spell,
) -> Bool {
  spell.span.has(absence.from)
    and spell.span.has(absence.to)
    and @describes(spell)
    and every day in spell.days {
      if absence.has(day.date) { @is_kept_on(policy, employee, later, day) }
    }
}

// Says that the employee was sick for all of `absence`, and worked on none of its days.
pub spec fn is_away_throughout(employee: Employee, absence: Span) -> Bool {
  every date: Date {
    if absence.has(date) {
      employee.is_sick_on(date)
        and employee.has_missed(date) == is_working_day(employee.works, date)
    }
  }
}

// A full-time absence gets what the outlook for its first day said. `later` is any record that has
// the absence and the same past, with whatever certificates and whatever sickness afterward.
pub proof fn an_absence_gets_its_outlook(
  policy: Policy,
  employee: Employee,
  later: Employee,
  absence: Span,
) {
  require employee.agrees_before(later, absence.from.day_number()),
    is_away_throughout(later, absence)

  claim if outlook_on(policy, employee, absence.from) returns told
      and ledger.assess(policy, later) returns spells {
    any spell in spells { told.is_kept_by(policy, employee, later, absence, spell) }
  }

  if outlook_on(policy, employee, absence.from) returns told
      and ledger.assess(policy, later) returns spells {
    prove absence.has(absence.from) and employee.falls_sick(later, absence.from)
    promise_is_kept(told, policy, employee, later, absence, spells)
  }
}

pub spec fn is_withheld(spells: [Spell], date: Date) -> Bool {
  any spell in spells {
    any day in spell.days { day.date == date and day.level == :uncertified }
  }
}

// If the absence happens and no further certificate comes, the day that the outlook named is
// withheld, and no earlier day of it is. If the outlook named none, no day of it is withheld.
pub proof fn the_first_day_withheld_is_the_one_named(
  policy: Policy,
  employee: Employee,
  later: Employee,
  absence: Span,
  date: Date,
) {
  require employee.agrees_before(later, absence.from.day_number()),
    is_away_throughout(later, absence)
  require later.certificates == employee.certificates, absence.has(date)

  claim if outlook_on(policy, employee, absence.from) returns told
      and ledger.assess(policy, later) returns spells {
    told.names_first(date, is_withheld(spells, date))
  }

  if outlook_on(policy, employee, absence.from) returns told
      and ledger.assess(policy, later) returns spells {
    prove absence.has(absence.from) and employee.falls_sick(later, absence.from)
    withheld_as_foretold(told, policy, employee, later, absence, spells, date)
  }
}
