// The difference between two versions of the log, which is all that has to be saved or undone.
import ./log { Entry, Id, Log, is_mended }

// An entry that doesn't exist on one side is none there.
pub data Change { id: Id, before: Entry?, after: Entry? }

pub fn changes_between(before: Log, after: Log) -> List<Change> {
  var changes = List<Change>()
  for id, entry in after.entries {
    if before.entries.get(id) != entry {
      changes.push(Change { id, before: before.entries.get(id), after: entry })
    }
  }

  for id, entry in before.entries {
    if not after.entries.has(id) { changes.push(Change { id, before: entry, after: none }) }
  }

  changes
}

// What to write over the saved records so that they load as this log. A record can hold a link that
// loading left out, so it's written again if that link would now count. Any other is left alone,
// since its cause may only be unreadable for now, and another tab may be saving it.
pub fn writes_for(saved: Map<Id, Entry>, log: Log) -> List<Change> {
  claim Log.of(applied(saved, result).values()) == log
  claim every it in result { not loads_as(saved, log, it.id) }

  var writes = List<Change>()
  for id, entry in log.entries {
    invariant every it in writes { it.after == log.entries.get(it.id) }
    invariant every done, _ in log.entries {
      _rest.has(done) or is_changed(writes, done) or loads_as(saved, log, done)
    }

    if saved.get(id) is some(record)
        and (record == entry or record.mended_for(log.entries) == entry) {
      continue
    }

    writes.push(Change { id, before: saved.get(id), after: entry })
  }

  for id, record in saved {
    invariant every it in writes { it.after == log.entries.get(it.id) }
    invariant every done: Id {
      (_rest.has(done) and not log.entries.has(done))
        or is_changed(writes, done)
        or loads_as(saved, log, done)
    }

    if not log.entries.has(id) { writes.push(Change { id, before: record, after: none }) }
  }

  proof loads_back(applied(saved, writes), log)
  writes
}

spec fn is_changed(changes: [Change], id: Id) -> Bool {
  any it in changes { it.id == id }
}

// Whether the record under this id, or the lack of one, is what the log has there once it's loaded.
spec fn loads_as(saved: Map<Id, Entry>, log: Log, id: Id) -> Bool {
  record = saved.get(id) else return not log.entries.has(id)
  log.entries.get(id) is some(entry) and is_mended(entry, record, log.entries)
}

proof fn loads_back(saved: Map<Id, Entry>, log: Log) {
  require every id: Id { loads_as(saved, log, id) }
  claim Log.of(saved.values()) == log

  spec loaded = Log.of(saved.values())
  prove every id, record in saved { record.id == id }
  prove every id: Id { loaded.entries.has(id) == saved.has(id) }
  prove every id, entry in loaded.entries { is_mended(entry, saved[id], loaded.entries) }
  prove every id: Id { loaded.entries.get(id)?.delay == log.entries.get(id)?.delay }
  prove every id, entry in loaded.entries { entry.causes == log.entries[id].causes }
  prove every id: Id { loaded.entries.get(id) == log.entries.get(id) }
}

fn applied(entries: Map<Id, Entry>, changes: [Change]) -> Map<Id, Entry> {
  claim every id: Id {
    if is_changed(changes, id) {
      any it in changes { it.id == id and result.get(id) == it.after }
    } else {
      result.get(id) == entries.get(id)
    }
  }

  var changed = copy entries
  for at, change in changes {
    invariant every id: Id {
      if is_changed(changes[..at], id) {
        any it in changes[..at] { it.id == id and changed.get(id) == it.after }
      } else {
        changed.get(id) == entries.get(id)
      }
    }

    match change.after {
      some(entry) => changed[change.id] = entry
      none => changed.swap_remove(change.id)
    }
  }

  changed
}

// One thing that a controller did, such as "accepting a link".
pub data Step { label: Text, changes: List<Change> }

const most_steps = 100

// A step holds only the entries that it changed, so a long history of a large log stays small.
pub type History { done: List<Step> = [], undone: List<Step> = [] }

pub fn History.new() -> History { History {} }

pub fn History.next_undo(self) -> Str? { @done.last()?.label }
pub fn History.next_redo(self) -> Str? { @undone.last()?.label }

pub fn History.add(edit self, step: Step) {
  if step.changes.is_empty() { return }
  if @done.size == most_steps { _ = @done.remove(0) }
  @done.push(step)
  @undone.clear()
}

// Returns the log with the last step taken back.
pub fn History.undo(edit self, log: Log) -> Log {
  step = @done.pop() else return log
  @undone.push(step)
  back = step.changes.map(it => Change { id: it.id, before: it.after, after: it.before })
  Log.of(applied(log.entries, back).values())
}

pub fn History.redo(edit self, log: Log) -> Log {
  step = @undone.pop() else return log
  @done.push(step)
  Log.of(applied(log.entries, step.changes).values())
}
