// The difference between two versions of the log, which is all that has to be saved or undone.
import ./log { Entry, Id, Log }

// An entry that doesn't exist on one side is none there.
pub data Change { id: Id, before: Entry?, after: Entry? }

pub fn changes_between(before: Log, after: Log) -> List<Change> {
  var changes = List<Change>()
  for id, entry in after.entries {
    if before.entries.get(id) != entry {
      changes.push(Change { id, before: before.entries.get(id), after: entry })
    }
  }

  for id, entry in before.entries {
    if not after.entries.has(id) { changes.push(Change { id, before: entry, after: none }) }
  }

  changes
}

// What to write over the saved records so that they load as this log. A record can hold a link that
// loading left out, so it's written again if that link would now count. Any other is left alone,
// since its cause may only be unreadable for now, and another tab may be saving it.
pub fn writes_for(saved: Map<Id, Entry>, log: Log) -> List<Change> {
  var writes = List<Change>()
  for id, entry in log.entries {
    if saved.get(id) is some(record)
        and (record == entry or record.mended_for(log.entries) == entry) {
      continue
    }

    writes.push(Change { id, before: saved.get(id), after: entry })
  }

  for id, record in saved {
    if not log.entries.has(id) { writes.push(Change { id, before: record, after: none }) }
  }

  writes
}

fn applied(entries: Map<Id, Entry>, changes: [Change]) -> Map<Id, Entry> {
  var changed = copy entries
  for change in changes {
    match change.after {
      some(entry) => changed[change.id] = entry
      none => changed.swap_remove(change.id)
    }
  }

  changed
}

// One thing that a controller did, such as "accepting a link".
pub data Step { label: Text, changes: List<Change> }

const most_steps = 100

// A step holds only the entries that it changed, so a long history of a large log stays small.
pub type History { done: List<Step> = [], undone: List<Step> = [] }

pub fn History.new() -> History { History {} }

pub fn History.next_undo(self) -> Str? { @done.last()?.label }
pub fn History.next_redo(self) -> Str? { @undone.last()?.label }

pub fn History.add(edit self, step: Step) {
  if step.changes.is_empty() { return }
  if @done.size == most_steps { _ = @done.remove(0) }
  @done.push(step)
  @undone.clear()
}

// Returns the log with the last step taken back.
pub fn History.undo(edit self, log: Log) -> Log {
  step = @done.pop() else return log
  @undone.push(step)
  back = step.changes.map(it => Change { id: it.id, before: it.after, after: it.before })
  Log.of(applied(log.entries, back).values())
}

pub fn History.redo(edit self, log: Log) -> Log {
  step = @undone.pop() else return log
  @done.push(step)
  Log.of(applied(log.entries, step.changes).values())
}
