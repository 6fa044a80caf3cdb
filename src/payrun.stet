// What's to be paid for one pay period.
import time { Date }
import ./employee { Employee }
import ./ledger { Level }
import ./policy { Policy }
import ./rates { Pence }
import ./statement { Statement }

// A missed working day of the run, and what it's worth.
pub data PricedDay { date: Date, level: Level, pence: Pence }

pub data Subtotal { days: Int, pence: Int }

// Each list is in date order.
pub data PayRun {
  from: Date,
  to: Date,
  days: List<PricedDay>,
  full_pay: Subtotal,
  half_pay: Subtotal,
  not_paid: Subtotal,  // the rest of `days`
  total_pence: Int,
}

pub type PayRefusal =
  | ends_before_start
  | no_rate(date: Date)  // the earliest date that needs one

fn price(statement: Statement, date: Date, level: Level?) -> Pence {
  statement.price(date, level) else fail PayRefusal.no_rate(date)
}

fn subtotal(days: [PricedDay]) -> Subtotal {
  Subtotal { days: days.size, pence: days.sum(day => day.pence) }
}

// `to` is the cut-off, so only the certificates that were received by then count.
pub fn pay_run(policy: Policy, employee: Employee, from: Date, to: Date) -> PayRun {
  if to < from { fail PayRefusal.ends_before_start }
  now = Statement(policy, employee, to.day_number() + 1)

  var days = List<PricedDay>()
  for date in from.through(to) {
    if now.level_on(date) is some(level) {
      days.push(PricedDay { date, level, pence: price(now, date, level) })
    }
  }

  full_pay = subtotal(days.filter(day => day.level == :full))
  half_pay = subtotal(days.filter(day => day.level == :half))
  not_paid = subtotal(days.filter(day => day.level is not :full | :half))
  total_pence = full_pay.pence + half_pay.pence
  PayRun { from, to, days, full_pay, half_pay, not_paid, total_pence }
}
