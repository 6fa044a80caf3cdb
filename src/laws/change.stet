// What holds of the runs after a change of rules.
part of change

// Says that the run pays, adjusts or awaits some day of `span`.
pub spec fn lists_a_day_of(run: PayRun, span: Span) -> Bool {
  (any day in run.days { span.has(day.date) })
    or (any day in run.adjustments { span.has(day.date) })
    or any day in run.awaited { span.has(day.date) }
}

// While the record stays the same, new rules alter the pay for no spell that began before them. If
// the run over `first` accepts them, no run from then on has a day of such a spell to pay or
// adjust. Nor would it have had by the old rules, so nothing is lost.
pub proof fn new_rules_alter_no_earlier_spell(
  previous_policy: Policy,
  policy: Policy,
  employee: Employee,
  first: Span,
  later: Span,
  either: Policy,
  paid_by: Policy,
) {
  require not policy.has_rules_of(previous_policy), later.from >= first.from
  require either.has_rules_of(policy) or either.has_rules_of(previous_policy)
  require paid_by.has_rules_of(either)

  claim if pay_run(policy, employee, first.from, first.to, employee, previous_policy) returns _
      and payrun.price_run(either, employee, later.from, later.to, employee, paid_by) returns run
      and ledger.assess(either, employee) returns spells {
    every spell in spells {
      if spell.span.from < first.from { not lists_a_day_of(run, spell.span) }
    }
  }

  if pay_run(policy, employee, first.from, first.to, employee, previous_policy) returns _
      and payrun.price_run(either, employee, later.from, later.to, employee, paid_by) returns run {
    rules = if either.has_rules_of(policy) { policy } else { previous_policy }
    known = Statement(rules, employee, first.from.day_number())
    prove first_open_spell(rules, employee, first.from) is none
    earlier_spells_are_over(rules, either, employee, known, first.from)
    lists_nothing_earlier(rules, either, employee, known, first.from, later, paid_by, run)
  }
}
