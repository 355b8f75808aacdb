// Makes a sound log of saved entries, whatever they hold.
part of log

// Makes a log of saved entries. Two tabs that save at once, or a hand that edits a file, can leave
// a link whose cause is gone or no longer earlier. Such a link is left out, and so are the kept
// minutes of a delay that has no cause.
pub fn Log.of(saved: [Entry]) -> Log {
  claim every entry in saved { result.entries.has(entry.id) }
  claim every _, entry in result.entries {
    any given in saved { is_mended(entry, given, result.entries) }
  }

  Log { entries: all_mended(Map.of(saved, entry => (entry.id, entry))) }
}

fn all_mended(given: Map<Id, Entry>) -> Map<Id, Entry> {
  claim every id, _ in result { given.has(id) }
  claim every _, entry in result {
    every cause in entry.causes { begins_before(result, cause, entry.delay.start) }
  }

  claim every id, entry in given {
    result.get(id) is some(mended) and is_mended(mended, entry, result)
  }

  var entries = Map<Id, Entry>()
  for id, entry in given {
    invariant every done, _ in entries { given.has(done) }
    invariant every done, was in given {
      _rest.has(done) or (entries.get(done) is some(mended) and is_mended(mended, was, given))
    }

    entries[id] = entry.mended_for(given)
  }

  entries
}

// The entry as it would be loaded beside these others.
pub fn Entry.mended_for(self, others: Map<Id, Entry>) -> Entry {
  claim is_mended(result, self, others)

  var mended = copy self

  // Nearly every entry is sound, and needs no new set.
  if not @causes.all(cause => begins_before(others, cause, @delay.start)) {
    mended.causes = @causes.filter(cause => begins_before(others, cause, @delay.start))
  }

  mended.forget_kept_if_uncaused()
  mended
}

// Whether `mended` is `entry` with just those causes that exist and begin earlier, and with its
// kept minutes only if one of those is left.
pub spec fn is_mended(mended: Entry, entry: Entry, entries: Map<Id, Entry>) -> Bool {
  mended.id == entry.id
    and mended.delay == entry.delay
    and mended.kept == kept_with(mended.causes, entry.kept)
    and mended.dismissed == entry.dismissed
    and every cause: Id {
      mended.causes.has(cause)
        == (entry.causes.has(cause) and begins_before(entries, cause, entry.delay.start))
    }
}
