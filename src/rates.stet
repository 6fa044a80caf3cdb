// What a day's full pay is, and when that changes.
import json { Json }
import time { Date }

pub const max_pence = 100_000_000

pub type Pence = Int where 0 <= it <= max_pence

// A day's full pay, from the date `from` until the next rate starts.
pub data DailyRate { from: Date, pence: Pence }

pub DailyRate is Json

// An employee's rates, in any order.
pub type DailyRates = List<DailyRate>
  where has_distinct_dates(it), "has two rates that start on the same date"

fn has_distinct_dates(rates: [DailyRate]) -> Bool {
  claim result == every i, later in rates {
    every earlier in rates[..i] { earlier.from != later.from }
  }

  var seen = Set<Date>()
  for at, rate in rates {
    invariant every date: Date { seen.has(date) == rates[..at].any(done => done.from == date) }

    if seen.has(rate.from) { return false }
    seen.add(rate.from)
  }

  true
}

// Says that `found` is the last of the rates to have started by `date`, or none if none had.
pub spec fn is_rate_on(rates: [DailyRate], date: Date, found: Pence?) -> Bool {
  pence = found else return every rate in rates { date < rate.from }
  any rate in rates {
    rate.from <= date
      and rate.pence == pence
      and not any other in rates { rate.from < other.from <= date }
  }
}
