// A pay run whose policy may not be the one that the last run used.
part laws/change, proofs/change

import time { Date }
import ./calendar { Span, first_date, last_date }
import ./employee { Employee }
import ./evidence { Certificate, is_covered }
import ./ledger { Spell }
import ./linking
import ./payrun { PayRefusal, PayRun }
import ./policy { Policy }
import ./statement { Statement }

// The rules have changed while the spell that `began` on that date is open.
pub data OpenSpell { began: Date }

// Says that one of the spell's days awaited a certificate on the day before `from`, or that an
// absence from then would continue it. `known` has the certificates that had come before `from`.
pub spec fn is_open(
  policy: Policy,
  employee: Employee,
  known: Statement,
  from: Date,
  spell: Spell,
) -> Bool {
  (any day in spell.days { known.awaits(day.date) })
    or spell.span.from < from
      and linking.is_near(spell.span.to, from, policy.link_gap_days, employee.works)
}

// Returns the first date of the earliest spell that's open when a run starts on `from`.
fn first_open_spell(policy: Policy, employee: Employee, from: Date) -> Date? {
  spec statement = Statement(policy, employee, from.day_number())
  claim every spell in statement.spells {
    if is_open(policy, employee, statement, from, spell) {
      result is some(first) and first <= spell.span.from
    }
  }

  claim if result is some(first) {
    any spell in statement.spells {
      spell.span.from == first and is_open(policy, employee, statement, from, spell)
    }
  }

  known = Statement(policy, employee, from.day_number())
  known.spells.first_where(
    spell => spell.span.from < from
      and (linking.links(spell.span.to, from, policy.link_gap_days, employee.works)
        or spell.days.any(day => known.prospect_on(day.date) is not none))
  )?.span.from
}

// Returns none only if all of them are none.
fn earliest(dates: [Date?]) -> Date? {
  claim every date in dates {
    if date is some(other) { result is some(first) and first <= other }
  }

  claim if result is not none { dates.has(result) }

  dates.filter_map(date => date).min()
}

// Refuses new rules while a spell is open, and otherwise prices the run.
pub fn pay_run(
  policy: Policy,
  employee: Employee,
  from: Date,
  to: Date,
  previous: Employee,
  previous_policy: Policy,
) -> PayRun fails PayRefusal | OpenSpell {
  // New rules are refused exactly when a spell is open, under either policy and in either record.
  spec open = [
    first_open_spell(policy, employee, from),
    first_open_spell(policy, previous, from),
    first_open_spell(previous_policy, employee, from),
    first_open_spell(previous_policy, previous, from),
  ]
  claim (fails OpenSpell { .. })
    == (from <= to
      and not policy.has_rules_of(previous_policy)
      and open.any(first => first is not none))
  claim if fails OpenSpell { began } {
    open.has(began) and open.all(first => began <= (first else began))
  }

  // Any other run ends as one with no new rules does.
  spec as_paid = policy.with_trust(previous_policy.pay_on_trust)
  claim if succeeds {
    payrun.price_run(policy, employee, from, to, previous, as_paid) returns run and result == run
  }

  claim if fails PayRefusal(refusal) {
    payrun.price_run(policy, employee, from, to, previous, as_paid) fails same and refusal == same
  }

  if from <= to and not policy.has_rules_of(previous_policy) {
    earliest_open = earliest([
      first_open_spell(policy, employee, from),
      first_open_spell(policy, previous, from),
      first_open_spell(previous_policy, employee, from),
      first_open_spell(previous_policy, previous, from),
    ])
    if earliest_open is some(began) { fail OpenSpell { began } }
  }

  // Earlier days are taken to have been paid by today's rules, since the old ones would have every
  // earlier spell adjusted to the new. With no spell open, no such day can change unless the record
  // does, so only the last run's `pay_on_trust` matters.
  paid_by = policy.with_trust(previous_policy.pay_on_trust)
  payrun.price_run(policy, employee, from, to, previous, paid_by)
}
