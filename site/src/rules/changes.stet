// The difference between two versions of the log, which is all that has to be saved or undone.
import ./log { Entry, Id, Log }

// An entry that doesn't exist on one side is none there.
pub data Change { id: Id, before: Entry?, after: Entry? }

pub fn changes_between(before: Log, after: Log) -> List<Change> {
  var changes = List<Change>()
  for id, entry in after.entries {
    if before.entries.get(id) != entry {
      changes.push(Change { id, before: before.entries.get(id), after: entry })
    }
  }

  for id, entry in before.entries {
    if not after.entries.has(id) { changes.push(Change { id, before: entry, after: none }) }
  }

  changes
}
