// What's to be paid for one pay period, and for the earlier days that have changed.
part pricing, specs/payrun, laws/payrun, proofs/payrun

import time { Date }
import ./calendar { date_count, first_date, last_date, rises }
import ./employee { Employee }
import ./evidence { Certificate }
import ./ledger { Level }
import ./policy { Policy }
import ./rates { DailyRate, DailyRates, Pence, is_rate_on, max_pence }
import ./statement { Statement, is_paid }

// A missed working day of the run, and what it's worth. A day that's paid on trust keeps the level
// `uncertified`.
pub data PricedDay { date: Date, level: Level, pence: Pence, is_on_trust: Bool = false }

// An earlier day whose level or worth has changed, or that has gone on or off trust. A level is
// none if the day wasn't missed.
pub data Adjustment {
  date: Date,
  was: Level?,
  now: Level?,
  pence: Int,
  was_on_trust: Bool = false,
  is_on_trust: Bool = false,
}

// An uncertified day, and what it would be worth if a certificate came by `deadline`.
pub data AwaitedDay { date: Date, deadline: Date, pence: Pence }

pub data Subtotal { days: Int, pence: Int }

// Each list is in date order.
pub data PayRun {
  from: Date,
  to: Date,
  days: List<PricedDay>,
  adjustments: List<Adjustment>,
  awaited: List<AwaitedDay>,  // adds nothing to the total
  full_pay: Subtotal,
  half_pay: Subtotal,
  on_trust: Subtotal? = none,  // none unless the policy pays on trust
  not_paid: Subtotal,          // the rest of `days`
  adjusted: Subtotal,
  total_pence: Int,
}

pub type Record = current | previous

pub type PayRefusal =
  | ends_before_start
  | no_rate(date: Date, record: Record)  // the earliest date that needs one

// `to` is the cut-off, so only the certificates that were received by then count. The days before
// `from` are taken to have been paid as `previous` and `previous_policy` had them when the last run
// ended. So any difference between the policies is adjusted for, and it's up to `change.pay_run` to
// keep new rules from reaching earlier spells.
pub fn price_run(
  policy: Policy,
  employee: Employee,
  from: Date,
  to: Date,
  previous: Employee,
  previous_policy: Policy,
) -> PayRun {
  spec terms = Terms(policy, employee, from, to, previous, previous_policy)

  // It's refused only for its dates, or for the earliest rate that it needs and lacks.
  claim (fails :ends_before_start) == (to < from)
  claim if fails :no_rate(date, record) {
    terms.is_at_fault(record, date) and terms.has_rates_before(date.day_number())
  }

  claim if succeeds { terms.has_rates_before(to.day_number() + 1) }
  claim if succeeds { terms.are_listed_in(result) and result.adds_up() }
  claim if succeeds { result.total_pence == terms.balance() }

  // Nothing is paid on trust unless the policy says so, and the clerk is told to chase that amount.
  claim if succeeds {
    every day in result.days {
      if day.is_on_trust {
        policy.pay_on_trust
          and any chased in result.awaited { chased.date == day.date and chased.pence == day.pence }
      }
    }
  } by {
    trusted_days_are_awaited(terms, result)
  }

  if to < from { fail PayRefusal.ends_before_start }
  first = min(from, min(employee.hired, previous.hired))
  Terms(policy, employee, from, to, previous, previous_policy).settle(first)
}
