// What holds of a whole ledger, and of the ledgers of two records or policies. Each law follows the
// terms that it uses.
part of ledger

// If an absence starts during a partial return, every working day in it gets a pay level.
pub proof fn no_relapse_is_lost(policy: Policy, employee: Employee, absence: Span, date: Date) {
  require employee.absences.has(absence), absence.has(date), is_working_day(employee.works, date)
  require any partial in employee.partial_returns { partial.from <= absence.from <= partial.to }

  claim any spell in assess(policy, employee) {
    any day in spell.days { day.date == date }
  }
}

pub spec fn paid_between(days: [Day], level: Level, since: Date, until: Date) -> Int {
  days.count(day => day.level == level and since <= day.date <= until)
}

// Says that if the day is paid, the rolling window that ends on it has no more days at that rate
// than `earned`.
pub spec fn is_within_allowance(
  policy: Policy,
  spells: [Spell],
  earned: Allowance,
  day: Day,
) -> Bool {
  since = policy.window_start(day.date)
  paid = spells.sum(spell => paid_between(spell.days, day.level, since, day.date))
  (day.level != :full or paid <= earned.full_days)
    and (day.level != :half or paid <= earned.half_days)
}

// However the absences fall into spells, nobody is paid for more days than their service earned.
pub proof fn no_window_is_overpaid(policy: Policy, employee: Employee) {
  spec spells = assess(policy, employee)
  claim every at, spell in spells {
    every nth, day in spell.days {
      is_within_allowance(policy, spells, spell.opening.earned, day)
    }
  } by {
    window_is_bounded(policy, employee, spells, at, nth)
  }
}

pub spec fn is_paid_alike(a: Day, b: Day) -> Bool {
  a.date == b.date and a.due == b.due and a.level == b.level
}

// A day's pay depends only on the sickness up to it, and not on how that's written down.
pub proof fn the_past_is_settled(policy: Policy, one: Employee, two: Employee, through: Date) {
  require one.agrees_before(two, through.day_number() + 1), one.has_certificates_of(two)

  spec a = assess(policy, one)
  spec b = assess(policy, two)
  claim every at, spell in a {
    every nth, day in spell.days {
      if day.date <= through {
        at < b.size and nth < b[at].days.size and is_paid_alike(day, b[at].days[nth])
      }
    }
  } by {
    Pair { policy, one, a, two, b, end: through.day_number() + 1 }.same_day(at, nth)
  }
}

// Says that two spells take the same from the allowance on the same dates.
pub spec fn draws_alike(a: Spell, b: Spell) -> Bool {
  a.days.size == b.days.size
    and every nth, day in a.days { b.days[nth].date == day.date and b.days[nth].due == day.due }
}

// Says that `level` is what the day should get once the certificate has arrived.
pub spec fn is_changed_rightly(policy: Policy, added: Certificate, day: Day, level: Level) -> Bool {
  is_restored = day.level == :uncertified
    and added.from <= day.date <= added.to
    and added.received.day_number() - day.date.day_number() <= policy.certificate_limit_days
  if not is_restored { return level == day.level }
  if day.due == :full { level == :full } else { level == :half }
}

// A certificate restores the withheld days that it covers in time. It changes no other day's pay,
// and no spell's dates or allowance. `sent` is the same record, with `added` anywhere in its list.
pub proof fn a_certificate_changes_no_other_day(
  policy: Policy,
  employee: Employee,
  sent: Employee,
  added: Certificate,
) {
  require sent == Employee { ..employee, certificates: sent.certificates }
  require every certificate: Certificate {
    sent.certificates.has(certificate)
      == (employee.certificates.has(certificate) or certificate == added)
  }

  spec before = assess(policy, employee)
  spec after = assess(policy, sent)
  claim after.size == before.size and every at, spell in before {
    after[at].span == spell.span
      and after[at].opening == spell.opening
      and after[at].left == spell.left
      and draws_alike(spell, after[at])
      and every nth, day in spell.days {
        is_changed_rightly(policy, added, day, after[at].days[nth].level)
      }
  }

  pair = Pair {
    policy,
    one: employee,
    a: before,
    two: sent,
    b: after,
    end: last_date.day_number() + 1,
  }

  pair.same_throughout()
  prove every at, spell in before {
    every nth, day in spell.days {
      is_changed_rightly(policy, added, day, after[at].days[nth].level)
    }
  } by {
    employee.certifies_alike(sent, pair.end, day.date, policy.self_certified_days)
    covered_with(
      employee.certificates, sent.certificates, added, day.date, policy.certificate_limit_days,
    )
    prove has_right_level(policy, employee, day)
      and has_right_level(policy, sent, after[at].days[nth])
  }
}

// Neither `pay_on_trust`, the order of bands nor any certificate changes a spell's dates, or what
// its days are due.
pub proof fn the_rules_decide_what_is_due(
  policy: Policy,
  same: Policy,
  employee: Employee,
  sent: Employee,
) {
  require same.has_rules_of(policy)
  require sent == Employee { ..employee, certificates: sent.certificates }

  spec a = assess(policy, employee)
  spec b = assess(same, sent)
  claim b.size == a.size
    and every at, spell in a { b[at].span == spell.span and draws_alike(spell, b[at]) }

  same_rules_same_ledger(same, policy, sent, b)
  Pair { policy, one: employee, a, two: sent, b, end: last_date.day_number() + 1 }.same_throughout()
}
