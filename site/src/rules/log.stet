// The delays, and the links that controllers have accepted between them. This file has the types
// and what always holds of them, and its parts in log/ have every way to load or change a log.
import json { Json }
import ./delay { Delay, longest_delay }

part log/mending, log/delays, log/links, log/merge

pub type Id = Text

// A delay may keep anything from none of its minutes to all of them.
pub type KeptMinutes = Int where 0 <= it <= longest_delay

pub data Entry {
  key id: Id,
  delay: Delay,
  // The earlier delays that a controller has accepted as its causes. A suggestion isn't stored.
  causes: Set<Id> = Set(),
  // The earlier delays that shouldn't be suggested again.
  dismissed: Set<Id> = Set(),
  // How many of its minutes it would have lost even without those causes. It goes with the last
  // one.
  kept: KeptMinutes = 0,
}

pub Entry is Json

// The minutes that aren't passed back to any cause.
pub fn Entry.own_minutes(self) -> Int {
  claim 0 <= result <= @delay.minutes
  claim if @causes.is_empty() { result == @delay.minutes }
  claim if not @causes.is_empty() {
    result <= @kept and (result == @kept or result == @delay.minutes)
  }

  if @causes.is_empty() { @delay.minutes } else { min(@kept, @delay.minutes) }
}

fn Entry.forget_kept_if_uncaused(edit self) {
  if @causes.is_empty() { @kept = 0 }
}

// What's left of a setting of `kept` minutes, once a delay has these causes.
spec fn kept_with(causes: Set<Id>, kept: KeptMinutes) -> KeptMinutes {
  if causes.is_empty() { 0 } else { kept }
}

pub data Link { cause: Id, effect: Id }

pub type Refusal = missing | not_earlier | before_cause(Delay) | after_effect(Delay)

pub type Log { pub readonly entries: Map<Id, Entry> = Map() }
  claim every id, entry in @entries { entry.id == id }
  // A cause is in the log, and begins before its effect.
  claim every _, entry in @entries {
    every cause in entry.causes { begins_before(@entries, cause, entry.delay.start) }
  }
  // A delay with no cause has no setting that could hold minutes back from its next one.
  claim every _, entry in @entries { not entry.causes.is_empty() or entry.kept == 0 }

fn begins_before(entries: Map<Id, Entry>, id: Id, start: Int) -> Bool {
  entries.get(id) is some(entry) and entry.delay.start < start
}

// Following links from any delay never leads back to it. Each id in the path is a cause of the
// next.
pub proof fn links_never_loop(log: Log, path: [Id]) {
  require path.size >= 2 and log.entries.has(path[0])
  require every i in 1..path.size { log.has_link(path[i - 1], path[i]) }
  claim path[0] != path[path.size - 1]

  prove every i in 1..path.size {
    log.entries[path[0]].delay.start < log.entries[path[i]].delay.start
  }
}

pub fn Log.new() -> Log { Log {} }

pub fn Log.has_link(self, cause: Id, effect: Id) -> Bool {
  @entries.get(effect) is some(entry) and entry.causes.has(cause)
}

// The entries in the order that they began.
pub fn Log.timeline(self) -> List<Entry> {
  claim is_permutation(result, @entries.values())
  claim every i in 1..result.size { result[i - 1].delay.start <= result[i].delay.start }

  in_order(@entries.values())
}

pub fn is_in_order(entries: [Entry]) -> Bool {
  every at in 1..entries.size { entries[at - 1].delay.start <= entries[at].delay.start }
}

pub fn in_order(entries: [Entry]) -> List<Entry> { entries.sorted_by(entry => entry.sort_key()) }

// What entries are sorted by. The id settles a tie, so that the order doesn't depend on how they
// were loaded.
pub fn Entry.sort_key(self) -> (Int, Id) { (@delay.start, @id) }

// The claims of several kinds of change use these.

spec fn has_same_links(was: Log, now: Log) -> Bool {
  every a: Id {
    every b: Id { now.has_link(a, b) == was.has_link(a, b) }
  }
}

spec fn differs_only_at(was: Log, now: Log, id: Id) -> Bool {
  every other: Id {
    other == id or now.entries.get(other) == was.entries.get(other)
  }
}

// Whether each delay that has gained its first cause passes all its minutes back.
spec fn first_causes_take_all(was: Log, now: Log) -> Bool {
  every id, entry in now.entries {
    entry.causes.is_empty()
      or (was.entries.get(id) is some(before) and not before.causes.is_empty())
      or entry.own_minutes() == 0
  }
}
