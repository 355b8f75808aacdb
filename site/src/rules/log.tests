import ./changes { History }
import ./examples { Drawn, Slot, delay_at, drawn_log, log_of }

fn three_in_a_row() -> Log {
  log_of(
    [("a", delay_at(10, 3)), ("b", delay_at(20, 3)), ("c", delay_at(30, 3))],
    [("a", "b"), ("b", "c")],
  )
}

test "a cause has to begin strictly before its effect" {
  var log = three_in_a_row()
  log.record("twin", delay_at(20, 1))
  expect log.link("c", "a") fails Refusal.not_earlier
  expect log.link("b", "b") fails Refusal.not_earlier
  expect log.link("twin", "b") fails Refusal.not_earlier
  expect log.link("nobody", "b") fails Refusal.missing
}

test "accepting a link twice makes one link" {
  var log = three_in_a_row()
  log.link("a", "b")
  expect log.entries["b"].causes.keys() == ["a"]
}

test "a correction can't move a delay past one that it's linked to" {
  var log = three_in_a_row()
  expect log.record("b", delay_at(10, 3)) fails Refusal.before_cause(Delay { start: 10, .. })
  expect log.record("b", delay_at(30, 3)) fails Refusal.after_effect(Delay { start: 30, .. })
  log.record("b", delay_at(11, 3))
  log.record("b", delay_at(29, 8))
  expect log.has_link("a", "b") and log.has_link("b", "c")
}

test "removing a delay takes its links with it" {
  var log = three_in_a_row()
  log.remove("b")
  expect log.timeline().map(entry => (entry.id, entry.causes.size)) == [("a", 0), ("c", 0)]
}

test "saved links that loop or dangle are left out, and the rest stay" {
  log = Log.of([
    Entry { id: "b", delay: delay_at(20, 3), causes: Set.of(["a", "gone", "b"]) },
    Entry { id: "a", delay: delay_at(10, 3), causes: Set.of(["b"]) },
  ])
  expect log.entries["a"].causes.is_empty() and log.entries["b"].causes.keys() == ["a"]
}

test "a delay never keeps more minutes than it has" {
  var log = three_in_a_row()
  log.keep("b", 2)
  expect log.entries["b"].own_minutes() == 2
  log.record("b", delay_at(20, 1))
  expect log.entries["b"].own_minutes() == 1
}

test "the minutes that a delay keeps go with its last cause, however that goes" {
  var log = three_in_a_row()
  log.record("earliest", delay_at(5, 1))
  log.keep("b", 2)
  match each(0..5) {
    0 => log.unlink("a", "b")
    1 => log.remove("a")
    2 => log.merge("a", "b")
    3 => log = Log.of([log.entries["earliest"], log.entries["b"]])
    else => {
      log.unlink("a", "b")
      log.keep("b", 2)
    }
  }

  log.link("earliest", "b")
  expect log.entries["b"].own_minutes() == 0
}

test "they stay if its only cause is merged away, and leaves it another" {
  var log = three_in_a_row()
  log.keep("c", 2)
  log.merge("b", each("a", "c"))
  expect log.has_link("a", "c") and log.entries["c"].own_minutes() == 2
}

fn links_in(log: Log) -> List<(Text, Text)> {
  log.timeline().flat_map(entry => entry.causes.keys().map(cause => (cause, entry.id))).sorted()
}

test "the delay that stays fills only its blanks from its duplicate" {
  full = Delay { ..delay_at(10, 3, fault: :doors), driver: "Ng", note: "Held" }
  other = Delay { ..delay_at(12, 8, fault: :alarm, place: "Zoo"), driver: "Li", note: "Bell" }
  blank = each("", " \u{a0}")
  bare = Delay { ..delay_at(11, 5, place: "Quay"), driver: blank, note: blank }
  var log = log_of([("full", full), ("other", other), ("bare", bare)])
  log.merge("other", "full")
  expect log.entries["full"].delay == full
  log.merge("full", "bare")
  expect log.timeline().map(entry => entry.delay)
    == [Delay { ..bare, fault: :doors, driver: "Ng", note: "Held" }]
}

test "a merge drops a link between the two, whichever stays" {
  var log = three_in_a_row()
  (duplicate, original) = each(("a", "b"), ("b", "a"))
  log.merge(duplicate, original)
  expect links_in(log) == [(copy original, "c")]
}

test "a merge can't put a cause at or after its effect, even by way of a loop" {
  var log = three_in_a_row()
  log.record("with a", delay_at(10, 1))
  log.record("with c", delay_at(30, 1))
  expect log.merge("b", "with a") fails Refusal.before_cause(Delay { start: 10, .. })
  expect log.merge("b", "with c") fails Refusal.after_effect(Delay { start: 30, .. })
  expect log.merge("c", "a") fails Refusal.before_cause(Delay { start: 20, .. })
  expect log.merge("a", "c") fails Refusal.after_effect(Delay { start: 20, .. })
}

test "a merge needs two delays that are logged" {
  var log = three_in_a_row()
  (duplicate, original) = each(("a", "gone"), ("gone", "a"), ("a", "a"))
  expect log.merge(duplicate, original) fails Refusal.missing
}

test "a merge renames the duplicate in a plain list of links, and one Undo takes that back" (
  drawn: [Drawn; 6],
  pair: (Slot, Slot),
) {
  before = drawn_log(drawn)
  (duplicate, original) = ("{pair.0}", "{pair.1}")
  renamed = links_in(before).map(((a, b)) => {
    (if a == duplicate { original } else { a }, if b == duplicate { original } else { b })
  })

  links = Set.of(renamed.filter(((a, b)) => a != b)).into_list().sorted()
  is_possible = duplicate != original
    and links.all(((a, b)) => before.entries[a].delay.start < before.entries[b].delay.start)

  var log = copy before
  log.merge(duplicate, original) catch _ {
    expect not is_possible and log == before
    return
  }

  expect is_possible and links_in(log) == links
  var history = History()
  history.add("merging", before, log)
  expect history.undo(log) == before
}
