// The saved delays of both daybooks. No other file can write them (package.stet), and here only
// `save` does, so that app.stet's claim about `save` covers every write.
import storage
import ./book
import ./rules/changes { writes_for }
import ./rules/log { Entry, Log }

live own = storage.records<Entry>("delays", on.outside_change: book.forget_steps(is_sample: false))

live sample =
  storage.records<Entry>("sample-delays", on.outside_change: book.forget_steps(is_sample: true))

live own_log = Log.of(@own.all.values())
live sample_log = Log.of(@sample.all.values())

pub live is_loading = @own.is_loading or @sample.is_loading
pub live is_unavailable = @own.is_unavailable
pub live own_size = @own.all.size

pub fn count_unreadable(is_sample: Bool) -> Int {
  if is_sample { @sample.unreadable.size } else { @own.unreadable.size }
}

pub fn load(is_sample: Bool) -> Log {
  if is_sample { @sample_log } else { @own_log }
}

// It compares the log with the records and not with the loaded log, which has no trace of a link
// that was left out.
pub fn save(log: Log, is_sample: Bool) {
  for change in writes_for(if is_sample { @sample.all } else { @own.all }, log) {
    match change.after {
      some(entry) => if is_sample {
        @sample.set(change.id, entry)
      } else {
        @own.set(change.id, entry)
      }
      none => if is_sample { @sample.remove(change.id) } else { @own.remove(change.id) }
    }
  }
}
