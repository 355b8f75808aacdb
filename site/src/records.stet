// The two daybooks, as they're saved in the browser. No other file can write their delays
// (package.stet), and here only `save` does, so that app.stet's claim about it covers every write.
import storage
import ./rules/changes { writes_for }
import ./rules/log { Entry, Log }
import ./rules/network { Network }
import ./sample/city

// The sample is saved apart from a controller's own daybook, so trying things in it does no harm.
pub type Daybook = own | sample

// This is the only place that picks between the two daybooks' stores. A store can't be kept in a
// variable or handed to a closure, so each function has its own `match`.
//
// Each part of a daybook is read by itself. If one value held them all, a change to any part would
// count as a change to a large log, and every figure would be worked out again.
pub helper daybooks(on.outside_change: Daybook) {
  live own_delays = storage.records<Entry>("delays", on.outside_change: on.outside_change(:own))
  live own_lines = storage.slot("lines", Network {})
  live own = store(@own_delays)

  live sample_delays =
    storage.records<Entry>("sample-delays", on.outside_change: on.outside_change(:sample))

  live sample_lines = storage.slot("sample-lines", city.subway)
  live sample = store(@sample_delays)

  pub live is_loading = @own_delays.is_loading or @sample_delays.is_loading
  pub live is_unavailable = @own_delays.is_unavailable
  pub live own_size = @own_delays.all.size

  pub fn load(daybook: Daybook) -> Log {
    match daybook {
      :own => @own.log
      :sample => @sample.log
    }
  }

  pub fn count_unreadable(daybook: Daybook) -> Int {
    match daybook {
      :own => @own_delays.unreadable.size
      :sample => @sample_delays.unreadable.size
    }
  }

  pub fn save(log: Log, daybook: Daybook) {
    match daybook {
      :own => @own.save(log)
      :sample => @sample.save(log)
    }
  }

  pub fn load_lines(daybook: Daybook) -> Network {
    match daybook {
      :own => @own_lines.value
      :sample => @sample_lines.value
    }
  }

  pub fn are_lines_unreadable(daybook: Daybook) -> Bool {
    match daybook {
      :own => @own_lines.is_unreadable
      :sample => @sample_lines.is_unreadable
    }
  }

  pub fn set_lines(network: Network, daybook: Daybook) {
    match daybook {
      :own => @own_lines.set(network)
      :sample => @sample_lines.set(network)
    }
  }

  pub fn change_lines<E>(daybook: Daybook, change: pure fn(edit Network) fails E) fails E {
    match daybook {
      :own => @own_lines.change(change)
      :sample => @sample_lines.change(change)
    }
  }
}

// One daybook's delays. Nothing in here can reach the lines, or the other daybook.
helper store(delays: storage.records<Entry>) {
  pub live log = Log.of(delays.all.values())

  // It compares the log with the records and not with the loaded log, which has no trace of a link
  // that was left out.
  pub fn save(revised: Log) {
    for change in writes_for(delays.all, revised) {
      match change.after {
        some(entry) => delays.set(change.id, entry)
        none => delays.remove(change.id)
      }
    }
  }
}
