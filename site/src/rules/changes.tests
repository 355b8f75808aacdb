import ./examples { delay_at, two_days }

test "removing a cause changes it and its effect, and nothing else" {
  var log = two_days()
  log.remove("door")
  log.record("new", delay_at(5, 1))
  found =
    changes_between(two_days(), log).map(it => (it.id, it.before is not none, it.after is not none))
  expect found.sorted() == [("door", true, false), ("held", true, true), ("new", false, true)]
}

fn broken_link() -> Map<Id, Entry> {
  early = Entry { id: "early", delay: delay_at(475, 4), causes: Set.of(["door"]) }
  Map.of([Entry { id: "door", delay: delay_at(480, 2) }, early], entry => (entry.id, entry))
}

test "a link that was left out is erased only by a change that would make it count" {
  var log = Log.of(broken_link().values())
  log.record("door", delay_at(475, 2))
  expect writes_for(broken_link(), log).map(it => it.id) == ["door"]
  log.record("door", delay_at(474, 2))
  expect writes_for(broken_link(), log).map(it => it.id) == ["door", "early"]
}

test "Undo goes back a hundred steps and no more, and Redo comes all the way forward" {
  var history = History(), versions: List<Log> = [two_days()], log = two_days()
  for number in 0..101 {
    before = copy log
    match number % 3 {
      0 => log.record("{number}", delay_at(500 + number, 1))
      1 => log.link("door", "{number - 1}")
      else => log.remove("{number - 5}")
    }

    log.keep("held", number + 1)
    history.add("step {number}", before, log)
    versions.push(log)
  }

  for number in reverse 1..101 {
    expect history.next_undo() == "step {number}"
    log = history.undo(log)
    expect log == versions[number]
  }

  expect history.next_undo() is none and history.undo(log) == log
  for number in 1..101 {
    log = history.redo(log)
    expect log == versions[number + 1]
  }

  expect history.next_redo() is none and history.redo(log) == log
}

test "a change that changes nothing isn't a step, and leaves Redo alone" {
  var history = History()
  history.add("logging", Log(), two_days())
  empty = history.undo(two_days())
  history.add("nothing", empty, Log())
  expect history.next_undo() is none and history.next_redo() == "logging"
}
