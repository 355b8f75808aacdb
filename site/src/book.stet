// The open daybook: what's saved in the browser, and every way to change it.
import json { Json }
import page
import storage
import widgets/toasts
import ./now
import ./records
import ./rules/changes { History }
import ./rules/delay { Delay }
import ./rules/log { Id, KeptMinutes, Link, Log }
import ./rules/network { Network }
import ./rules/trace { Ledger }
import ./sample/city
import ./sample/sample { sample_log }

data Shelf { is_sample_open: Bool = true, is_sample_written: Bool = false }
Shelf is Json

// The sample is saved apart from a controller's own daybook, so trying things in it does no harm.
live shelf = storage.slot("shelf", Shelf {})
live own_network = storage.slot("lines", Network {})
live sample_network = storage.slot("sample-lines", city.subway)

pub var history = History()

// Each tab keeps to the daybook that it opened, even after a reload, so another tab can't send its
// entries astray.
live was_sample = storage.slot("was-sample", false, area: :session)
pub var is_sample = @was_sample.found else @shelf.value.is_sample_open

task remember_daybook {
  restart on @is_sample

  @was_sample.set(@is_sample)
}

pub live is_loading = records.is_loading or (@is_sample and not @shelf.value.is_sample_written)

pub live network = if @is_sample { @sample_network.value } else { @own_network.value }

pub live own_lines = @own_network.value

pub live are_lines_unreadable = if @is_sample {
  @sample_network.is_unreadable
} else {
  @own_network.is_unreadable
}

pub live is_all_read = not (@is_loading or records.is_unavailable or @are_lines_unreadable)
  and records.count_unreadable(@is_sample) == 0

pub live current = records.load(@is_sample)
pub live timeline = @current.timeline()
pub live ledger = Ledger.of(@current)

task write_sample_once {
  run while @is_sample and not records.is_loading and not @shelf.value.is_sample_written

  write_sample()
}

pub fn write_sample() {
  if not @is_sample { return }
  overwrite(sample_log(now.today.plus_days(-1) else now.today), city.subway, is_sample: true)
  @shelf.change(it => it.is_sample_written = true)
}

// A backup is someone's real work, so it never goes into the sample.
pub fn restore(log: Log, network: Network) {
  open(is_sample: false)
  overwrite(log, network, is_sample: false)
}

fn overwrite(log: Log, network: Network, is_sample: Bool) {
  records.save(log, is_sample)
  if is_sample { @sample_network.set(network) } else { @own_network.set(network) }
  forget_steps(is_sample)
}

pub fn open(is_sample: Bool) {
  if is_sample != @is_sample { forget_steps(@is_sample) }
  @is_sample = is_sample
  @shelf.change(it => it.is_sample_open = is_sample)
}

// Undo mustn't reach into the other daybook, or erase what another tab has done. Only the open
// daybook has steps to forget.
pub fn forget_steps(is_sample: Bool) {
  if is_sample == @is_sample { @history = History() }
}

pub fn record(id: Id, delay: Delay) {
  label = if @current.entries.has(id) { "correcting a delay" } else { "logging a delay" }
  revise(label, log => log.record(id, delay))
}

// A spreadsheet is someone's real work, so it never goes into the sample.
pub fn import_delays(delays: [Delay]) {
  open(is_sample: false)
  batch = page.uuid()
  revise("importing {delays.size.with_noun("delay", "delays")}", log => log.add_all(delays, batch))
}

pub fn remove(id: Id) { revise("deleting a delay", log => log.remove(id)) }

pub fn merge(duplicate: Id, original: Id) {
  revise("merging two delays", log => log.merge(duplicate, original))
}

pub fn accept(cause: Id, effect: Id) {
  revise("accepting a link", log => log.link(cause, effect)) catch _ {
    toasts.show("Those two can't be linked any more.", kind: :error)
  }
}

// They're made all or none.
pub fn accept_all(links: [Link]) {
  revise("accepting {links.size.with_noun("link", "links")}", log => log.link_all(links)) catch _ {
    toasts.show("Some of those can't be linked any more, so none was.", kind: :error)
  }
}

pub fn unlink(cause: Id, effect: Id) { revise("removing a link", log => log.unlink(cause, effect)) }

pub fn dismiss(cause: Id, effect: Id) {
  revise("dismissing a suggestion", log => log.dismiss(cause, effect))
}

pub fn keep(id: Id, minutes: KeptMinutes) {
  revise("changing the minutes that a delay keeps", log => log.keep(id, minutes))
}

// A change that's refused saves nothing.
fn revise<E>(label: Str, make_change: fn(edit Log) fails E) fails E {
  was = records.load(@is_sample)
  var revised = copy was
  make_change(edit revised)
  @history.add(label, was, revised)
  records.save(revised, @is_sample)
}

pub fn change_network<E>(make_change: pure fn(edit Network) fails E) fails E {
  if @is_sample { @sample_network.change(make_change) } else { @own_network.change(make_change) }
}

pub fn undo() {
  toasts.show("Undid {@history.next_undo() else return}.")
  records.save(@history.undo(records.load(@is_sample)), @is_sample)
}

pub fn redo() {
  toasts.show("Redid {@history.next_redo() else return}.")
  records.save(@history.redo(records.load(@is_sample)), @is_sample)
}
