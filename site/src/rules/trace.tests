import ./blame { portions_of }
import ./examples { Drawn, Slot, delay_at, drawn_log, log_of }

fn origins_of(log: Log, id: Str) -> List<(Text, Int)> {
  Ledger.of(log).origins[id].into_list().sorted()
}

test "a chain passes every minute back to its first delay" {
  log = log_of(
    [("c", delay_at(30, 9)), ("a", delay_at(10, 2)), ("b", delay_at(20, 4))],
    [("a", "b"), ("b", "c")],
  )
  expect origins_of(log, "a") == [("a", 2)]
  expect origins_of(log, "c") == [("a", 9)]
}

fn two_causes() -> Log {
  log_of(
    [
      ("a", delay_at(10, 2)), ("b", delay_at(11, 4)), ("c", delay_at(20, 9)),
      ("d", delay_at(30, 6)),
    ],
    [("a", "c"), ("b", "c"), ("c", "d")],
  )
}

test "where causes meet, the minutes are divided by their lengths, and so are later ones" {
  expect origins_of(two_causes(), "c") == [("a", 3), ("b", 6)]
  expect origins_of(two_causes(), "d") == [("a", 2), ("b", 4)]
}

test "minutes that a delay keeps make it an origin too" {
  var log = two_causes()
  log.keep("c", 3)
  expect origins_of(log, "c") == [("a", 2), ("b", 4), ("c", 3)]
  expect origins_of(log, "d") == [("a", 1), ("b", 3), ("c", 2)]
}

test "chains that part and meet again don't count a minute twice" {
  var log = two_causes()
  log.link("a", "d")

  // The 6 minutes go 1 to a and 5 to c, whose 5 go 2 to a and 3 to b.
  expect origins_of(log, "d") == [("a", 3), ("b", 3)]
}

test "a tie goes to the earlier cause, whichever was accepted first" {
  delays = [("z", delay_at(10, 3)), ("b", delay_at(11, 3)), ("c", delay_at(20, 1))]
  expect origins_of(log_of(delays, [("b", "c"), ("z", "c")]), "c") == [("z", 1)]
}

type Step =
  | record(Slot, Slot, Slot)
  | link(Slot, Slot)
  | unlink(Slot, Slot)
  | keep(Slot, Slot)
  | remove(Slot)

fn take_step(edit log: Log, step: Step) {
  match step {
    :record(id, start, minutes) => log.record("{id}", delay_at(start, minutes + 1))
    :link(cause, effect) => log.link("{cause}", "{effect}")
    :unlink(cause, effect) => log.unlink("{cause}", "{effect}")
    :keep(id, minutes) => log.keep("{id}", minutes)
    :remove(id) => log.remove("{id}")
  }
}

test "any log can be traced, and gives the same answer after a reload" (steps: List<Step>) {
  var log = Log()
  for slot in 0..6 { log.record("{slot}", delay_at(slot, slot + 1)) }
  for step in steps {
    _ = take_step(edit log, step) catch _ {}
  }

  reloaded = Log.of(log.entries.values().reversed())
  expect Ledger.of(reloaded).origins == Ledger.of(log).origins
}

test "every minute goes where README.md's rules send it" (drawn: [Drawn; 6]) {
  log = drawn_log(drawn)
  ledger = Ledger.of(log)
  for id, entry in log.entries {
    listed = portions_of(ledger, entry).flat_map(it => List.filled(it.minutes, it.origin.id))
    expect listed == modeled_origins(log, id)
  }
}

// The model names a delay's origins once for each minute, earliest first.
fn modeled_origins(log: Log, id: Id) -> List<Id> {
  entry = log.entries[id]
  kept: Int = if entry.causes.is_empty() {
    entry.delay.minutes
  } else {
    min(entry.kept, entry.delay.minutes)
  }

  lengths =
    entry.causes.keys().flat_map(cause => List.filled(log.entries[cause].delay.minutes, cause))
  passed = modeled_shares(log, entry.delay.minutes - kept, lengths)
  var origins = List.filled(kept, id)
  for cause in entry.causes {
    origins += modeled_shares(log, passed.count(it => it == cause), modeled_origins(log, cause))
  }

  origins.sorted_by(origin => (log.entries[origin].delay.start, origin))
}

// Hands out one minute at a time, to whichever delay is furthest below its exact share, or in a tie
// to the one that began first. A delay's weight is how often it's named.
fn modeled_shares(log: Log, minutes: Int, named: [Id]) -> List<Id> {
  var given = List<Id>()
  for _ in 0..minutes {
    next = named.min_by(id => {
      excess = given.count(it => it == id) * named.size - minutes * named.count(it => it == id)
      (excess, log.entries[id].delay.start, id)
    })

    given.push(next else panic("there's nobody to take a minute"))
  }

  given
}
