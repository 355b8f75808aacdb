// The two daybooks, as they're saved in the browser. No other file can write their delays
// (package.stet), and here only `save` does, so that app.stet's claim about it covers every write.
import storage
import ./rules/changes { writes_for }
import ./rules/log { Entry, Log }
import ./rules/network { Network }
import ./sample/city

// The sample is saved apart from a controller's own daybook, so trying things in it does no harm.
pub type Daybook = own | sample

// What could be read of a daybook, and what couldn't.
pub data Contents { log: Log, network: Network, unreadable_delays: Int, are_lines_unreadable: Bool }

// This is the only place that picks between the two daybooks' stores. A store can't be kept in a
// variable or handed to a closure, so each of the four functions has its own `match`.
pub helper daybooks(on.outside_change: Daybook) {
  live own_delays = storage.records<Entry>("delays", on.outside_change: on.outside_change(:own))
  live own_lines = storage.slot("lines", Network {})
  live own = store(@own_delays, @own_lines)

  live sample_delays =
    storage.records<Entry>("sample-delays", on.outside_change: on.outside_change(:sample))

  live sample_lines = storage.slot("sample-lines", city.subway)
  live sample = store(@sample_delays, @sample_lines)

  pub live is_loading = @own_delays.is_loading or @sample_delays.is_loading
  pub live is_unavailable = @own_delays.is_unavailable
  pub live own_size = @own_delays.all.size

  pub fn load(daybook: Daybook) -> Contents {
    match daybook {
      :own => @own.contents
      :sample => @sample.contents
    }
  }

  pub fn save(log: Log, daybook: Daybook) {
    match daybook {
      :own => @own.save(log)
      :sample => @sample.save(log)
    }
  }

  pub fn set_lines(network: Network, daybook: Daybook) {
    match daybook {
      :own => @own_lines.set(network)
      :sample => @sample_lines.set(network)
    }
  }

  pub fn change_lines<E>(daybook: Daybook, change: pure fn(edit Network) fails E) fails E {
    match daybook {
      :own => @own_lines.change(change)
      :sample => @sample_lines.change(change)
    }
  }
}

// One daybook. Nothing in here can reach the other.
helper store(delays: storage.records<Entry>, lines: storage.slot<Network>) {
  live log = Log.of(delays.all.values())

  pub live contents = Contents {
    log: @log,
    network: lines.value,
    unreadable_delays: delays.unreadable.size,
    are_lines_unreadable: lines.is_unreadable,
  }

  // It compares the log with the records and not with the loaded log, which has no trace of a link
  // that was left out.
  pub fn save(revised: Log) {
    for change in writes_for(delays.all, revised) {
      match change.after {
        some(entry) => delays.set(change.id, entry)
        none => delays.remove(change.id)
      }
    }
  }
}
