// Makes the library's pay runs for generated paydays, and adds up what they pay.
import sickpay { PayRun, pay_run_with_previous_policy }
import time { Date }
import ./generators/paydays { Payday }

pub fn run_of(payday: Payday) -> PayRun {
  Payday { policy, employee, from, to, previous, previous_policy } = payday
  pay_run_with_previous_policy(policy, employee, from, to, previous, previous_policy)
}

// Adds what the run pays or adjusts for each date to that date's total. A `sign` of -1 subtracts
// it.
pub fn add_pence(edit totals: Map<Date, Int>, run: PayRun, sign: Int = 1) {
  for day in run.days { totals.get_or_insert(day.date, 0) += sign * day.pence }
  for day in run.adjustments { totals.get_or_insert(day.date, 0) += sign * day.pence }
}
