import ./delay { Fault }
import ./examples { days, delay_at, two_days }
import ./incidents { incidents_in }
import ./log { Entry, Log }
import ./trace { Ledger }

fn ranked(grouping: Grouping) -> List<Recurring> {
  rank(incidents_in(Ledger.of(two_days()), days(0, 1)), grouping)
}

fn summary(row: Recurring) -> Text { "{row.culprit.fault.name} {row.culprit.site} {row.total}" }

test "two small faults that spread outrank a long one that didn't" {
  rows = ranked(:place)
  expect rows.map(summary) == ["doors Mill 15", "signal Quay 10"]
  expect ranks_in(rows).map(it => (it.as_traced, it.as_logged)) == [(1, 2), (2, 1)]
}

test "faults can be grouped by train or by kind" {
  expect ranked(:train).map(summary) == ["doors 4 10", "signal 1 10", "doors 1 5"]
  expect ranked(:kind).map(summary) == ["doors  15", "signal  10"]
}

test "faults that tie share a rank, and the next comes after them all" {
  entries = List.filled_by(20_000, i => Entry {
    id: "{i}",
    delay: delay_at(20 * i, 1 + i % 7, fault: Fault.all[i % 11], train: "T{i % 3000}"),
  })

  ranks = ranks_in(rank(incidents_in(Ledger.of(Log.of(entries)), days(0, 300)), :train))
  expect ranks.size == 20_000 and ranks.all(it => it.as_logged == it.as_traced)
  expect ranks[..5714].map(it => it.as_traced) == List.filled(2857, 1) + List.filled(2857, 2858)
}
