// What's to be paid for one pay period, and for the earlier days that have changed.
import time { Date }
import ./calendar { last_date }
import ./employee { Employee }
import ./ledger { Level }
import ./policy { Policy }
import ./rates { Pence }
import ./statement { Statement }

// A missed working day of the run, and what it's worth.
pub data PricedDay { date: Date, level: Level, pence: Pence }

// An earlier day whose level or worth has changed. A level is none if the day wasn't missed.
pub data Adjustment { date: Date, was: Level?, now: Level?, pence: Int }

// A withheld day, and what it would be worth if a certificate came by `deadline`.
pub data AwaitedDay { date: Date, deadline: Date, pence: Pence }

pub data Subtotal { days: Int, pence: Int }

// Each list is in date order.
pub data PayRun {
  from: Date,
  to: Date,
  days: List<PricedDay>,
  adjustments: List<Adjustment>,
  awaited: List<AwaitedDay>,  // adds nothing to the total
  full_pay: Subtotal,
  half_pay: Subtotal,
  not_paid: Subtotal,  // the rest of `days`
  adjusted: Subtotal,
  total_pence: Int,
}

pub type Record = current | previous

pub type PayRefusal =
  | ends_before_start
  | no_rate(date: Date, record: Record)  // the earliest date that needs one

fn price(statement: Statement, record: Record, date: Date, level: Level?) -> Pence {
  statement.price(date, level) else fail PayRefusal.no_rate(date, record)
}

fn adjustment_on(before: Statement, after: Statement, date: Date) -> Adjustment? {
  was = before.level_on(date)
  now = after.level_on(date)

  // This also passes over a day that's paid alike and has a rate in neither record, so old history
  // needs no rates.
  if was == now and before.price(date, was) == after.price(date, now) { return none }
  pence = price(after, :current, date, now) - price(before, :previous, date, was)
  Adjustment { date, was, now, pence }
}

fn awaited_on(policy: Policy, after: Statement, date: Date, cut_off: Date) -> AwaitedDay? {
  day = try after.day_on(date)
  if day.level != :uncertified { return none }

  // No certificate can be received after the last date.
  deadline = date.plus_days(policy.certificate_limit_days) else last_date
  if deadline <= cut_off { return none }
  restored = ledger.level_of(day.due, true)
  AwaitedDay { date, deadline, pence: price(after, :current, date, restored) }
}

fn subtotal(days: [PricedDay]) -> Subtotal {
  Subtotal { days: days.size, pence: days.sum(day => day.pence) }
}

// `to` is the cut-off, so only the certificates that were received by then count. The days before
// `from` are taken to have been paid as `previous` had them when the last run ended.
pub fn pay_run(
  policy: Policy,
  employee: Employee,
  from: Date,
  to: Date,
  previous: Employee,
) -> PayRun {
  if to < from { fail PayRefusal.ends_before_start }
  before = Statement(policy, previous, from.day_number())
  after = Statement(policy, employee, to.day_number() + 1)

  // Going through the dates in order finds the earliest that lacks a rate.
  var days = List<PricedDay>(), adjustments = List<Adjustment>(), awaited = List<AwaitedDay>()
  for date in min(employee.hired, previous.hired).through(to) {
    if awaited_on(policy, after, date, to) is some(day) { awaited.push(day) }
    if date < from {
      if adjustment_on(before, after, date) is some(adjustment) { adjustments.push(adjustment) }
    } else if after.level_on(date) is some(level) {
      days.push(PricedDay { date, level, pence: price(after, :current, date, level) })
    }
  }

  full_pay = subtotal(days.filter(day => day.level == :full))
  half_pay = subtotal(days.filter(day => day.level == :half))
  not_paid = subtotal(days.filter(day => day.level is not :full | :half))
  adjusted = Subtotal { days: adjustments.size, pence: adjustments.sum(day => day.pence) }
  total_pence = full_pay.pence + half_pay.pence + adjusted.pence
  PayRun {
    from,
    to,
    days,
    adjustments,
    awaited,
    full_pay,
    half_pay,
    not_paid,
    adjusted,
    total_pence,
  }
}
