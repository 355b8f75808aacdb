import ./examples { days, two_days }

test "each origin is charged with its own minutes and those passed back to it" {
  found = incidents_in(Ledger.of(two_days()), days(0, 1))
  expect found.map(it => (it.id, it.own, it.knock_on(), it.reached))
    == [("door", 2, 3, 1), ("mystery", 4, 6, 1), ("signal", 10, 0, 0), ("late door", 3, 7, 1)]
  expect Totals.of(found) == Totals { direct: 15, knock_on: 10, unexplained: 10 }
}

test "a chain that crosses midnight is counted on the days when its minutes were lost" {
  ledger = Ledger.of(two_days())
  expect Totals.of(incidents_in(ledger, days(0, 0))).all() == 28
  expect incidents_in(ledger, days(1, 1)).map(it => (it.id, it.size, it.own, it.knock_on()))
    == [("late door", 3, 0, 7)]
  expect incidents_in(ledger, days(2, 9)).is_empty()
}

test "a delay that keeps some minutes is an origin of just that size" {
  var log = two_days()
  log.keep("held", 3)
  found = incidents_in(Ledger.of(log), days(0, 0)).filter(it => it.id == "held")
  expect found.map(it => (it.size, it.total)) == [(3, 3)]
}
