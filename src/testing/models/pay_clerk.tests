// A slow model of a pay run: a clerk who prices the calendar a day at a time.
import time { Date }
import ../../employee { Employee }
import ../../ledger { Level }
import ../../payrun { PayRefusal, Record }
import ../../policy { Policy }
import ../generators/paydays { Payday }
import ../values { days_after }
import ./ledger_clerk { Entry, clerk }

fn entries_by(policy: Policy, employee: Employee, cut_off: Date) -> Map<Date, Entry> {
  certificates = employee.certificates.filter(sent => sent.received <= cut_off)
  Map.of(clerk(policy, Employee { ..employee, certificates }), entry => (entry.date, entry))
}

fn rate_of(employee: Employee, date: Date) -> Int? {
  started = employee.daily_rates.filter(rate => rate.from <= date)
  started.max_by(rate => rate.from).map(rate => Int(rate.pence))
}

fn worth(employee: Employee, record: Record, date: Date, level: Level?) -> Int {
  if level != :full and level != :half { return 0 }
  rate = rate_of(employee, date) else fail PayRefusal.no_rate(date, record)
  if level == :full { rate } else { rate / 2 + rate % 2 }
}

// A day's level, and whether it's paid on trust.
pub type Label = (Level?, Bool)

// How a day is shown at a cut-off, and the level that it's priced at.
fn standing(policy: Policy, found: Entry?, cut_off: Date) -> (Label, Level?) {
  entry = found else return ((none, false), none)
  is_on_trust = policy.pay_on_trust
    and entry.level == :uncertified
    and time.days_between(entry.date, cut_off) < policy.certificate_limit_days
  ((entry.level, is_on_trust), if is_on_trust { entry.due } else { entry.level })
}

pub data Lists {
  days: List<(Date, Label, Int)> = [],
  adjustments: List<(Date, Label, Label, Int)> = [],
  awaited: List<(Date, Date, Int)> = [],
}

// This calls none of the library's functions.
pub fn clerks_lists(payday: Payday) -> Lists {
  Payday { policy, employee, from, to, previous, previous_policy } = payday
  paid = entries_by(policy, previous, days_after(from, -1))
  owed = entries_by(policy, employee, to)
  var lists = Lists {}
  for date in Set.of(paid.keys() + owed.keys()).keys().filter(date => date <= to).sorted() {
    (was, paid_at) = standing(previous_policy, paid.get(date), days_after(from, -1))
    (now, owed_at) = standing(policy, owed.get(date), to)
    if owed.get(date) is some(entry) {
      deadline = days_after(date, policy.certificate_limit_days)
      if entry.level == :uncertified and deadline > to {
        lists.awaited.push((date, deadline, worth(employee, :current, date, entry.due)))
      }

      if date >= from {
        lists.days.push((date, now, worth(employee, :current, date, owed_at)))
      }
    }

    is_unpriced = rate_of(employee, date) is none and rate_of(previous, date) is none
    if date >= from or was == now and is_unpriced { continue }
    pence = worth(employee, :current, date, owed_at) - worth(previous, :previous, date, paid_at)
    if was != now or pence != 0 { lists.adjustments.push((date, was, now, pence)) }
  }

  lists
}
