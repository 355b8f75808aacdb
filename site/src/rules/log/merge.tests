import ../changes { History }
import ../examples { Drawn, Slot, delay_at, drawn_log, log_of, three_in_a_row }

fn links_in(log: Log) -> List<(Text, Text)> {
  log.timeline().flat_map(entry => entry.causes.keys().map(cause => (cause, entry.id))).sorted()
}

test "the delay that stays fills only its blanks from its duplicate" {
  full = Delay { ..delay_at(10, 3, fault: :doors), driver: "Ng", note: "Held" }
  other = Delay { ..delay_at(12, 8, fault: :alarm, place: "Zoo"), driver: "Li", note: "Bell" }
  blank = each("", " \u{a0}")
  bare = Delay { ..delay_at(11, 5, place: "Quay"), driver: blank, note: blank }
  var log = log_of([("full", full), ("other", other), ("bare", bare)])
  log.merge("other", "full")
  expect log.entries["full"].delay == full
  log.merge("full", "bare")
  expect log.timeline().map(entry => entry.delay)
    == [Delay { ..bare, fault: :doors, driver: "Ng", note: "Held" }]
}

test "a merge drops a link between the two, whichever stays" {
  var log = three_in_a_row()
  (duplicate, original) = each(("a", "b"), ("b", "a"))
  log.merge(duplicate, original)
  expect links_in(log) == [(copy original, "c")]
}

test "a merge can't put a cause at or after its effect, even by way of a loop" {
  var log = three_in_a_row()
  log.record("with a", delay_at(10, 1))
  log.record("with c", delay_at(30, 1))
  expect log.merge("b", "with a") fails Refusal.before_cause(Delay { start: 10, .. })
  expect log.merge("b", "with c") fails Refusal.after_effect(Delay { start: 30, .. })
  expect log.merge("c", "a") fails Refusal.before_cause(Delay { start: 20, .. })
  expect log.merge("a", "c") fails Refusal.after_effect(Delay { start: 20, .. })
}

test "a merge needs two delays that are logged" {
  var log = three_in_a_row()
  (duplicate, original) = each(("a", "gone"), ("gone", "a"), ("a", "a"))
  expect log.merge(duplicate, original) fails Refusal.missing
}

test "a merge renames the duplicate in a plain list of links, and one Undo takes that back" (
  drawn: [Drawn; 6],
  pair: (Slot, Slot),
) {
  before = drawn_log(drawn)
  (duplicate, original) = ("{pair.0}", "{pair.1}")
  renamed = links_in(before).map(((a, b)) => {
    (if a == duplicate { original } else { a }, if b == duplicate { original } else { b })
  })

  links = Set.of(renamed.filter(((a, b)) => a != b)).into_list().sorted()
  is_possible = duplicate != original
    and links.all(((a, b)) => before.entries[a].delay.start < before.entries[b].delay.start)

  var log = copy before
  log.merge(duplicate, original) catch _ {
    expect not is_possible and log == before
    return
  }

  expect is_possible and links_in(log) == links
  var history = History()
  history.add("merging", before, log)
  expect history.undo(log) == before
}
