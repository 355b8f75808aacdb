import ./examples { days, two_days }
import ./incidents { incidents_in }
import ./trace { Ledger }

fn ranked(grouping: Grouping) -> List<Recurring> {
  rank(incidents_in(Ledger.of(two_days()), days(0, 1)), grouping)
}

fn summary(row: Recurring) -> Text { "{row.culprit.fault.name} {row.culprit.site} {row.total}" }

test "two small faults that spread outrank a long one that didn't" {
  rows = ranked(:place)
  expect rows.map(summary) == ["doors Mill 15", "signal Quay 10"]
  expect rows.map(row => place_as_logged(rows, row)) == [2, 1]
}

test "faults can be grouped by train or by kind" {
  expect ranked(:train).map(summary) == ["doors 4 10", "signal 1 10", "doors 1 5"]
  expect ranked(:kind).map(summary) == ["doors  15", "signal  10"]
}
