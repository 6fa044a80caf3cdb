// A pay run whose policy may not be the one that the last run used.
import time { Date }
import ./calendar { Span }
import ./employee { Employee }
import ./ledger
import ./payrun { PayRun }
import ./policy { Policy }

pub fn pay_run(
  policy: Policy,
  employee: Employee,
  from: Date,
  to: Date,
  previous: Employee,
  previous_policy: Policy,
) -> PayRun {
  payrun.pay_run(policy, employee, from, to, previous, previous_policy.pay_on_trust)
}

// Says that the run pays, adjusts or awaits some day of `span`.
pub spec fn lists_a_day_of(run: PayRun, span: Span) -> Bool {
  (any day in run.days { span.has(day.date) })
    or (any day in run.adjustments { span.has(day.date) })
    or any day in run.awaited { span.has(day.date) }
}

// While the record stays the same, new rules alter the pay for no spell that began before them. If
// the run over `first` accepts them, no run from then on has a day of such a spell to pay or
// adjust. Nor would it have had by the old rules, so nothing is lost.
pub proof fn new_rules_alter_no_earlier_spell(
  previous_policy: Policy,
  policy: Policy,
  employee: Employee,
  first: Span,
  later: Span,
  either: Policy,
  was_trusting: Bool,
) {
  require not policy.has_rules_of(previous_policy), later.from >= first.from
  require either.has_rules_of(policy) or either.has_rules_of(previous_policy)

  claim if pay_run(policy, employee, first.from, first.to, employee, previous_policy) returns _
      and payrun.pay_run(either, employee, later.from, later.to, employee, was_trusting) returns run
      and ledger.assess(either, employee) returns spells {
    every spell in spells {
      if spell.span.from < first.from { not lists_a_day_of(run, spell.span) }
    }
  }
}
