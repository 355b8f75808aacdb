// Minutes over time, for the bar charts.
import time { Date }
import ./clock { Minute }
import ./incidents { Incident }
import ./period { Period }
import ./trace { Ledger }

pub data Bar { key first: Date, minutes: Int = 0 }

// Cuts a period into runs of so many days, and adds each amount to the run that it falls in.
pub fn bars_over(period: Period, days_each: Int, amounts: [(Minute, Int)]) -> List<Bar> {
  first = period.first.day_number()
  var bars = List.filled_by(period.days().ceil_div(days_each), i => {
    Bar { first: Date.from_day_number(first + i * days_each) }
  })

  for (start, minutes) in amounts {
    if period.has(start) {
      bars[(start / clock.minutes_per_day - first) / days_each].minutes += minutes
    }
  }

  bars
}

// When the minutes that were traced to these incidents were lost.
pub fn history_of(
  incidents: [Incident],
  ledger: Ledger,
  period: Period,
  days_each: Int,
) -> List<Bar> {
  ids = Set.of(incidents.map(it => it.id))
  amounts = ledger.log.entries.map((id, entry) => {
    traced = ledger.origins[id].map((origin, minutes) => if ids.has(origin) { minutes } else { 0 })
    (entry.delay.start, traced.sum())
  })

  bars_over(period, days_each, amounts)
}

// An amount as a percentage of the largest that's drawn beside it.
pub fn percent_of(amount: Int, largest: Int) -> F64 {
  if largest == 0 { 0.0 } else { 100.0 * F64(amount) / F64(largest) }
}

test "each amount goes in its own run, and one outside the period goes in none" {
  period = Period.ending(Date.from_day_number(5), 5)
  bars = bars_over(period, 2, [(1439, 9), (1440, 1), (4319, 2), (4320, 4), (7200, 8), (8640, 9)])
  expect bars.map(bar => (Int(bar.first.day_number()), bar.minutes)) == [(1, 3), (3, 4), (5, 8)]
}
