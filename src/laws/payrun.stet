// What holds of several pay runs, or of a run and a certificate that comes after it.
part of payrun

// Says that each run starts on the day after the last one ended, and is given the record and the
// policy that it used. `records[0]` and `policies[0]` are the first run's previous ones.
pub spec fn follow_each_other(policies: [Policy], records: [Employee], runs: [PayRun]) -> Bool {
  records.size == runs.size + 1
    and policies.size == runs.size + 1
    and (every at in 1..runs.size {
      runs[at].from.day_number() == runs[at - 1].to.day_number() + 1
    })
    and every at, run in runs {
      is_run_of(run, policies[at + 1], records[at + 1], records[at], policies[at])
    }
}

// However the record and the policy change between them, runs from the date of hire add up to one
// run over the whole time, on the latest record and policy. For the library's callers that covers
// changes of `pay_on_trust`, which is all that `change.pay_run` passes on of the previous policy.
pub proof fn no_day_is_paid_twice_or_lost(
  policies: [Policy],
  records: [Employee],
  runs: [PayRun],
  start: Date,
) {
  require runs.size > 0, follow_each_other(policies, records, runs)
  require runs[0].from <= records[0].hired, start <= records[runs.size].hired

  spec latest = records[runs.size]
  spec today = policies[runs.size]
  spec end = runs[runs.size - 1].to
  claim if price_run(today, latest, start, end, latest, today) returns whole {
    runs.sum(run => run.total_pence) == whole.total_pence
  }

  totals_telescope(policies, records, runs, runs.size)
  nothing_is_owed_before_hire(today, latest, start)
}

// A day is on trust at a cut-off only if a certificate could still come for it. One that comes the
// next day restores it, and it's then worth just what was paid. `sent` has that certificate, as
// well as those that had come.
pub proof fn only_what_a_certificate_would_earn_is_trusted(
  policy: Policy,
  employee: Employee,
  cut_off: Date,
  date: Date,
  sent: Employee,
  added: Certificate,
) {
  spec next_day = cut_off.day_number() + 1
  spec owed = Statement(policy, employee, next_day)
  spec is_sent = added.from <= date <= added.to
    and added.received.day_number() == next_day
    and sent == Employee { ..employee, certificates: sent.certificates }
    and every other: Certificate {
      sent.certificates.has(other)
        == (employee.certificates.has(other) and other.received <= cut_off or other == added)
    }

  claim if owed.trusts(date) { cut_off < last_date }
  claim if owed.trusts(date) and is_sent {
    any spell in ledger.assess(policy, sent) {
      any day in spell.days {
        day.date == date
          and is_paid(day.level)
          and owed.worth_at(date, day.level) == owed.worth_on(date)
      }
    }
  }

  if owed.trusts(date) and is_sent {
    counted = employee.with_certificates_before(next_day)
    withheld_day_is_restored(policy, counted, owed, date, sent, added)
  }
}

// How a call of `price_run` ends, as a value that the next law, and the tests, can compare. The
// program never makes one.
type Outcome = answered(PayRun) | refused(PayRefusal)

fn outcome(
  policy: Policy,
  employee: Employee,
  from: Date,
  to: Date,
  previous: Employee,
  previous_policy: Policy,
) -> Outcome {
  :answered(price_run(policy, employee, from, to, previous, previous_policy) catch e {
    return :refused(e)
  })
}

// Sickness, rates and certificate arrivals after the cut-off, in either record, change neither a
// run nor its refusal.
pub proof fn the_future_changes_no_run(
  policy: Policy,
  employee: Employee,
  later: Employee,
  from: Date,
  to: Date,
  previous: Employee,
  later_previous: Employee,
  previous_policy: Policy,
) {
  require employee.knew_the_same(later, to.day_number() + 1)
  require previous.knew_the_same(later_previous, to.day_number() + 1)

  claim if outcome(policy, employee, from, to, previous, previous_policy) returns first
      and outcome(policy, later, from, to, later_previous, previous_policy) returns second {
    first == second
  }

  if outcome(policy, employee, from, to, previous, previous_policy) returns first
      and outcome(policy, later, from, to, later_previous, previous_policy) returns second
      and from <= to {
    one = Terms(policy, employee, from, to, previous, previous_policy)
    two = Terms(policy, later, from, to, later_previous, previous_policy)
    statements_agree(
      previous_policy,
      previous,
      later_previous,
      from.day_number(),
      one.before,
      two.before,
    )
    statements_agree(policy, employee, later, to.day_number() + 1, one.after, two.after)
    same_outcome(one, two, first, second)
  }
}
