import ./examples { delay_at, three_in_a_row }

test "a cause has to begin strictly before its effect" {
  var log = three_in_a_row()
  log.record("twin", delay_at(20, 1))
  expect log.link("c", "a") fails Refusal.not_earlier
  expect log.link("b", "b") fails Refusal.not_earlier
  expect log.link("twin", "b") fails Refusal.not_earlier
  expect log.link("nobody", "b") fails Refusal.missing
}

test "accepting a link twice makes one link" {
  var log = three_in_a_row()
  log.link("a", "b")
  expect log.entries["b"].causes.keys() == ["a"]
}

test "a correction can't move a delay past one that it's linked to" {
  var log = three_in_a_row()
  expect log.record("b", delay_at(10, 3)) fails Refusal.before_cause(Delay { start: 10, .. })
  expect log.record("b", delay_at(30, 3)) fails Refusal.after_effect(Delay { start: 30, .. })
  log.record("b", delay_at(11, 3))
  log.record("b", delay_at(29, 8))
  expect log.has_link("a", "b") and log.has_link("b", "c")
}

test "removing a delay takes its links with it" {
  var log = three_in_a_row()
  log.remove("b")
  expect log.timeline().map(entry => (entry.id, entry.causes.size)) == [("a", 0), ("c", 0)]
}

test "saved links that loop or dangle are left out, and the rest stay" {
  log = Log.of([
    Entry { id: "b", delay: delay_at(20, 3), causes: Set.of(["a", "gone", "b"]) },
    Entry { id: "a", delay: delay_at(10, 3), causes: Set.of(["b"]) },
  ])
  expect log.entries["a"].causes.is_empty() and log.entries["b"].causes.keys() == ["a"]
}

test "a delay never keeps more minutes than it has" {
  var log = three_in_a_row()
  log.keep("b", 2)
  expect log.entries["b"].own_minutes() == 2
  log.record("b", delay_at(20, 1))
  expect log.entries["b"].own_minutes() == 1
}

test "the minutes that a delay keeps go with its last cause, however that goes" {
  var log = three_in_a_row()
  log.record("earliest", delay_at(5, 1))
  log.keep("b", 2)
  match each(0..5) {
    0 => log.unlink("a", "b")
    1 => log.remove("a")
    2 => log.merge("a", "b")
    3 => log = Log.of([log.entries["earliest"], log.entries["b"]])
    else => {
      log.unlink("a", "b")
      log.keep("b", 2)
    }
  }

  log.link("earliest", "b")
  expect log.entries["b"].own_minutes() == 0
}

test "they stay if its only cause is merged away, and leaves it another" {
  var log = three_in_a_row()
  log.keep("c", 2)
  log.merge("b", each("a", "c"))
  expect log.has_link("a", "c") and log.entries["c"].own_minutes() == 2
}
