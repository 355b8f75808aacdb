import ./examples { delay_at, two_days }

test "removing a cause changes it and its effect, and nothing else" {
  var log = two_days()
  log.remove("door")
  log.record("new", delay_at(5, 1))
  found =
    changes_between(two_days(), log).map(it => (it.id, it.before is not none, it.after is not none))
  expect found.sorted() == [("door", true, false), ("held", true, true), ("new", false, true)]
}
