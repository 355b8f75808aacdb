// The difference between two versions of the log, which is all that has to be saved or undone.
import ./log { Entry, Id, Log, is_mended }

// An entry that doesn't exist on one side is none there.
pub data Change { id: Id, before: Entry?, after: Entry? }

pub fn changes_between(before: Log, after: Log) -> List<Change> {
  claim are_changes(result, before, after)

  var changes = List<Change>()
  for id, entry in after.entries {
    invariant every it in changes { is_between(it, before, after) }
    invariant every done, it in after.entries {
      _rest.has(done) or is_changed(changes, done) or before.entries.get(done) == it
    }

    if before.entries.get(id) != entry {
      changes.push(Change { id, before: before.entries.get(id), after: entry })
    }
  }

  for id, entry in before.entries {
    invariant every done: Id {
      (_rest.has(done) and not after.entries.has(done))
        or is_changed(changes, done)
        or before.entries.get(done) == after.entries.get(done)
    }

    if not after.entries.has(id) { changes.push(Change { id, before: entry, after: none }) }
  }

  changes
}

// Whether these are all the differences between two logs.
spec fn are_changes(changes: [Change], before: Log, after: Log) -> Bool {
  (every it in changes { is_between(it, before, after) }) and every id: Id {
    is_changed(changes, id) or before.entries.get(id) == after.entries.get(id)
  }
}

spec fn is_between(change: Change, before: Log, after: Log) -> Bool {
  identical(change.before, before.entries.get(change.id))
    and identical(change.after, after.entries.get(change.id))
    and change.before != change.after
}

// What to write over the saved records so that they load as this log. A record can hold a link that
// loading left out, so it's written again if that link would now count. Any other is left alone,
// since its cause may only be unreadable for now, and another tab may be saving it.
pub fn writes_for(saved: Map<Id, Entry>, log: Log) -> List<Change> {
  claim Log.of(applied(saved, result).values()) == log
  claim every it in result { not loads_as(saved, log, it.id) }

  var writes = List<Change>()
  for id, entry in log.entries {
    invariant every done, _ in log.entries {
      _rest.has(done) or is_changed(writes, done) or loads_as(saved, log, done)
    }

    if saved.get(id) is some(record)
        and (record == entry or record.mended_for(log.entries) == entry) {
      continue
    }

    writes.push(Change { id, before: saved.get(id), after: entry })
  }

  for id, record in saved {
    invariant every it in writes { it.after == log.entries.get(it.id) }
    invariant every done: Id {
      (_rest.has(done) and not log.entries.has(done))
        or is_changed(writes, done)
        or loads_as(saved, log, done)
    }

    if not log.entries.has(id) { writes.push(Change { id, before: record, after: none }) }
  }

  proof loads_back(applied(saved, writes), log)
  writes
}

spec fn is_changed(changes: [Change], id: Id) -> Bool {
  any it in changes { it.id == id }
}

// Whether the record under this id, or the lack of one, is what the log has there once it's loaded.
spec fn loads_as(saved: Map<Id, Entry>, log: Log, id: Id) -> Bool {
  record = saved.get(id) else return not log.entries.has(id)
  log.entries.get(id) is some(entry) and is_mended(entry, record, log.entries)
}

proof fn loads_back(saved: Map<Id, Entry>, log: Log) {
  require every id: Id { loads_as(saved, log, id) }
  claim Log.of(saved.values()) == log

  spec loaded = Log.of(saved.values())
  prove every id, record in saved { record.id == id }
  prove every id: Id { loaded.entries.has(id) == saved.has(id) }
  prove every id, entry in loaded.entries { is_mended(entry, saved[id], loaded.entries) }
  prove every id: Id { loaded.entries.get(id)?.delay == log.entries.get(id)?.delay }
  prove every id, entry in loaded.entries { entry.causes == log.entries[id].causes }
  prove every id: Id { loaded.entries.get(id) == log.entries.get(id) }
}

fn applied(entries: Map<Id, Entry>, changes: [Change]) -> Map<Id, Entry> {
  claim every id: Id {
    if is_changed(changes, id) {
      any it in changes { it.id == id and identical(result.get(id), it.after) }
    } else {
      identical(result.get(id), entries.get(id))
    }
  }

  var changed = copy entries
  for change in changes {
    match change.after {
      some(entry) => changed[change.id] = entry
      none => changed.swap_remove(change.id)
    }
  }

  changed
}

// One thing that a controller did, such as "accepting a link". The two logs are only for the
// claims.
type Step { label: Text, changes: List<Change>, before: ProofOnly<Log>, after: ProofOnly<Log> }
  claim are_changes(@changes, @before, @after)

fn Step.undone(self, log: Log) -> Log {
  claim goes_to(log, result, @after, @before)

  back = @changes.map(it => Change { id: it.id, before: it.after, after: it.before })
  replayed(log, back, @after, @before)
}

fn replayed(log: Log, changes: [Change], from: ProofOnly<Log>, to: ProofOnly<Log>) -> Log {
  proved require are_changes(changes, from, to)
  claim goes_to(log, result, from, to)

  entries = applied(log.entries, changes)
  prove every id: Id {
    identical(
      entries.get(id),
      if is_changed(changes, id) { to.entries.get(id) } else { log.entries.get(id) },
    )
  }

  prove every id, entry in entries { entry.id == id }
  loaded = Log.of(entries.values())
  prove every id, entry in loaded.entries {
    entries.get(id) is some(it) and is_mended(entry, it, loaded.entries)
  }

  prove if log == from { loaded == to } by {
    prove every id: Id { log.entries.get(id) == from.entries.get(id) }
    prove every id: Id { entries.get(id) == to.entries.get(id) }
    same_entries_load(entries, to)
    loads_back(entries, to)
  }

  loaded
}

proof fn same_entries_load(saved: Map<Id, Entry>, log: Log) {
  require every id: Id { saved.get(id) == log.entries.get(id) }
  claim every id: Id { loads_as(saved, log, id) }
}

// A step's changes lead from one of its logs to just the other. Even if they're made to some other
// log, they add no link but those of the log that they lead to.
spec fn goes_to(log: Log, result: Log, from: Log, to: Log) -> Bool {
  (log != from or result == to) and every a: Id {
    every b: Id {
      not result.has_link(a, b) or log.has_link(a, b) or to.has_link(a, b)
    }
  }
}

const most_steps = 100

// A step holds only the entries that it changed, so a long history of a large log stays small.
pub type History { done: List<Step> = [], undone: List<Step> = [] }

pub fn History.new() -> History { History {} }

pub fn History.next_undo(self) -> Str? { @done.last()?.label }
pub fn History.next_redo(self) -> Str? { @undone.last()?.label }

pub fn History.add(edit self, label: Str, before: Log, after: Log) {
  claim if before == after {
    identical(self, old self)
  } else {
    @undone.is_empty()
      and @done.last() is some(step)
      and step.before == before
      and step.after == after
  }

  changes = changes_between(before, after)
  prove if changes.first() is some(it) { before.entries.get(it.id) != after.entries.get(it.id) }
  if changes.is_empty() { return }
  if @done.size == most_steps { _ = @done.remove(0) }
  @done.push(Step { label, changes, before: proof_only(before), after: proof_only(after) })
  @undone.clear()
}

// Returns the log with the last step taken back.
pub fn History.undo(edit self, log: Log) -> Log {
  claim match (old @done).last() {
    some(step) => goes_to(log, result, step.after, step.before)
      and identical(@done + [step], old @done)
      and identical(@undone, old @undone + [step])
    none => result == log and identical(self, old self)
  }

  step = @done.pop() else return log
  @undone.push(step)
  step.undone(log)
}

pub fn History.redo(edit self, log: Log) -> Log {
  claim match (old @undone).last() {
    some(step) => goes_to(log, result, step.before, step.after)
      and identical(@undone + [step], old @undone)
      and identical(@done, old @done + [step])
    none => result == log and identical(self, old self)
  }

  step = @undone.pop() else return log
  @done.push(step)
  replayed(log, step.changes, step.before, step.after)
}
