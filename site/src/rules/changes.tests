import ./examples { delay_at, two_days }

test "removing a cause changes it and its effect, and nothing else" {
  var log = two_days()
  log.remove("door")
  log.record("new", delay_at(5, 1))
  found =
    changes_between(two_days(), log).map(it => (it.id, it.before is not none, it.after is not none))
  expect found.sorted() == [("door", true, false), ("held", true, true), ("new", false, true)]
}

fn broken_link() -> Map<Id, Entry> {
  early = Entry { id: "early", delay: delay_at(475, 4), causes: Set.of(["door"]) }
  Map.of([Entry { id: "door", delay: delay_at(480, 2) }, early], entry => (entry.id, entry))
}

test "a link that was left out is erased only by a change that would make it count" {
  var log = Log.of(broken_link().values())
  log.record("door", delay_at(475, 2))
  expect writes_for(broken_link(), log).map(it => it.id) == ["door"]
  log.record("door", delay_at(474, 2))
  expect writes_for(broken_link(), log).map(it => it.id) == ["door", "early"]
}
