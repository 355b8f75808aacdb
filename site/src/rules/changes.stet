// The difference between two versions of the log, which is all that has to be saved or undone.
import ./log { Entry, Id, Log }

// An entry that doesn't exist on one side is none there.
pub data Change { id: Id, before: Entry?, after: Entry? }

pub fn changes_between(before: Log, after: Log) -> List<Change> {
  var changes = List<Change>()
  for id, entry in after.entries {
    if before.entries.get(id) != entry {
      changes.push(Change { id, before: before.entries.get(id), after: entry })
    }
  }

  for id, entry in before.entries {
    if not after.entries.has(id) { changes.push(Change { id, before: entry, after: none }) }
  }

  changes
}

// One thing that a controller did, such as "accepting a link".
pub data Step { label: Text, changes: List<Change> }

const most_steps = 100

// A step holds only the entries that it changed, so a long history of a large log stays small.
pub type History { done: List<Step> = [], undone: List<Step> = [] }

pub fn History.new() -> History { History {} }

pub fn History.next_undo(self) -> Str? { @done.last()?.label }
pub fn History.next_redo(self) -> Str? { @undone.last()?.label }

pub fn History.add(edit self, step: Step) {
  if step.changes.is_empty() { return }
  if @done.size == most_steps { _ = @done.remove(0) }
  @done.push(step)
  @undone.clear()
}

// Returns the changes that take the last step back.
pub fn History.undo(edit self) -> List<Change> {
  step = @done.pop() else return []
  @undone.push(step)
  step.changes.map(it => Change { id: it.id, before: it.after, after: it.before })
}

pub fn History.redo(edit self) -> List<Change> {
  step = @undone.pop() else return []
  @done.push(step)
  step.changes
}
