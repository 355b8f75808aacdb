// The open daybook: what's saved in the browser, and every way to change it.
import json { Json }
import storage
import widgets/toasts
import ./now
import ./rules/changes { History, writes_for }
import ./rules/delay { Delay }
import ./rules/log { Entry, Id, KeptMinutes, Log }
import ./rules/network { Network }
import ./rules/trace { Ledger }
import ./sample/city
import ./sample/sample { sample_log }

data Shelf { is_sample_open: Bool = true, is_sample_written: Bool = false }
Shelf is Json

// The sample is saved apart from a controller's own daybook, so trying things in it does no harm.
live shelf = storage.slot("shelf", Shelf {})
live own_entries = storage.records<Entry>("delays", on.outside_change: forget_steps())
live own_network = storage.slot("lines", Network {})
live sample_entries = storage.records<Entry>("sample-delays", on.outside_change: forget_steps())
live sample_network = storage.slot("sample-lines", city.subway)

pub var history = History()

// Each tab keeps to the daybook that it opened, so another tab can't send its entries astray.
pub var is_sample = @shelf.value.is_sample_open

pub live is_loading = @own_entries.is_loading
  or @sample_entries.is_loading
  or (@is_sample and not @shelf.value.is_sample_written)

pub live network = if @is_sample { @sample_network.value } else { @own_network.value }

pub live current =
  Log.of(if @is_sample { @sample_entries.all.values() } else { @own_entries.all.values() })

pub live own_size = @own_entries.all.size
pub live is_unavailable = @own_entries.is_unavailable

pub live unreadable = if @is_sample {
  @sample_entries.unreadable.size
} else {
  @own_entries.unreadable.size
}

pub live timeline = @current.timeline()
pub live ledger = Ledger.of(@current)

task write_sample_once {
  run while @is_sample and not @sample_entries.is_loading and not @shelf.value.is_sample_written

  write_sample()
}

pub fn write_sample() {
  if not @is_sample { return }
  overwrite(sample_log(now.today.plus_days(-1) else now.today), city.subway)
  @shelf.change(it => it.is_sample_written = true)
}

// A backup is someone's real work, so it never goes into the sample.
pub fn restore(log: Log, network: Network) {
  open(is_sample: false)
  overwrite(log, network)
}

fn overwrite(log: Log, network: Network) {
  save(log)
  if @is_sample { @sample_network.set(network) } else { @own_network.set(network) }
  forget_steps()
}

pub fn open(is_sample: Bool) {
  @is_sample = is_sample
  @shelf.change(it => it.is_sample_open = is_sample)
  forget_steps()
}

// Undo mustn't reach into the other daybook, or erase what another tab has done.
fn forget_steps() { @history = History() }

pub fn record(id: Id, delay: Delay) {
  label = if @current.entries.has(id) { "correcting a delay" } else { "logging a delay" }
  revise(label, log => log.record(id, delay))
}

pub fn remove(id: Id) { revise("deleting a delay", log => log.remove(id)) }

pub fn accept(cause: Id, effect: Id) {
  revise("accepting a link", log => log.link(cause, effect)) catch _ {
    toasts.show("Those two can't be linked any more.", kind: :error)
  }
}

pub fn unlink(cause: Id, effect: Id) { revise("removing a link", log => log.unlink(cause, effect)) }

pub fn dismiss(cause: Id, effect: Id) {
  revise("dismissing a suggestion", log => log.dismiss(cause, effect))
}

pub fn keep(id: Id, minutes: KeptMinutes) {
  revise("changing the minutes that a delay keeps", log => log.keep(id, minutes))
}

// A change that's refused saves nothing.
fn revise<E>(label: Str, make_change: fn(edit Log) fails E) fails E {
  var revised = copy @current
  make_change(edit revised)
  @history.add(label, @current, revised)
  save(revised)
}

pub fn change_network<E>(make_change: pure fn(edit Network) fails E) fails E {
  if @is_sample { @sample_network.change(make_change) } else { @own_network.change(make_change) }
}

pub fn undo() {
  toasts.show("Undid {@history.next_undo() else return}.")
  save(@history.undo(@current))
}

pub fn redo() {
  toasts.show("Redid {@history.next_redo() else return}.")
  save(@history.redo(@current))
}

// It compares the log with the records and not with `current`, which has no trace of a link that
// was left out.
fn save(log: Log) {
  for change in writes_for(if @is_sample { @sample_entries.all } else { @own_entries.all }, log) {
    match change.after {
      some(entry) => if @is_sample {
        @sample_entries.set(change.id, entry)
      } else {
        @own_entries.set(change.id, entry)
      }
      none => if @is_sample {
        @sample_entries.remove(change.id)
      } else {
        @own_entries.remove(change.id)
      }
    }
  }
}
