// What a day's full pay is, and when that changes.
import json { Json }
import time { Date }

pub type Pence = Int where 0 <= it <= 100_000_000

// A day's full pay, from the date `from` until the next rate starts.
pub data DailyRate { from: Date, pence: Pence }

pub DailyRate is Json

// An employee's rates, in any order.
pub type DailyRates = List<DailyRate>
  where has_distinct_dates(it), "has two rates that start on the same date"

fn has_distinct_dates(rates: [DailyRate]) -> Bool {
  var seen = Set<Date>()
  for rate in rates {
    if seen.has(rate.from) { return false }
    seen.add(rate.from)
  }

  true
}
