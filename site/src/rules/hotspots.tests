import ./examples { Drawn, days, drawn_log, two_days }
import ./incidents { incidents_in }
import ./trace { Ledger }

fn spots(longest: Int, measure: Measure) -> Hotspots {
  Hotspots.of(small_troubles(incidents_in(Ledger.of(two_days()), days(0, 1)), longest), measure)
}

test "knock-on is counted where and when its trouble began" {
  found = spots(4, :total)
  expect found.cells().map(spot => (spot.place else "", spot.hour else -1, found.at(spot) else -1))
    == [("Mill", 23, 7), ("Quay", 8, 6), ("Mill", 8, 3)]
  expect found.at(Spot { place: "Mill" }) == 10 and found.at(Spot { hour: 8 }) == 9
  expect found.at(Spot { hour: 0 }) is none and found.hours_spanned().size == 16
}

test "the worst place in all needn't be the worst per trouble" {
  expect spots(4, :total).places()[0].place == "Mill"
  expect spots(4, :average).places()[0].place == "Quay"
  expect spots(4, :average).at(Spot { hour: 8 }) == 5
}

test "a trouble that's longer than the limit is left out" {
  expect spots(3, :total).places() == [Spot { place: "Mill" }]
}

test "places, hours and cells each count every passed-back minute once" (drawn: [Drawn; 6]) {
  log = drawn_log(drawn)
  found = Hotspots.of(incidents_in(Ledger.of(log), days(0, 1)), :total)
  passed = log.entries.values().sum(entry => entry.delay.minutes - entry.own_minutes())
  for listed in [found.places(), found.hours(), found.cells()] {
    expect listed.sum(spot => found.at(spot) else 0) == passed
  }
}
