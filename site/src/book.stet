// The open daybook: which one it is, what it holds, and every way to change it.
import json { Json }
import page
import storage
import widgets/toasts
import ./now
import ./records { Daybook }
import ./rules/changes { History }
import ./rules/delay { Delay }
import ./rules/log { Id, KeptMinutes, Link, Log }
import ./rules/network { Network }
import ./rules/trace { Ledger }
import ./sample/city
import ./sample/sample { sample_log }

data Shelf { is_sample_open: Bool = true, is_sample_written: Bool = false }
Shelf is Json

live shelf = storage.slot("shelf", Shelf {})
live daybooks = records.daybooks(on.outside_change: forget_steps(value))

pub var history = History()

// Each tab keeps to the daybook that it opened, even after a reload, so another tab can't send its
// entries astray.
live was_sample = storage.slot("was-sample", false, area: :session)

var opened: Daybook = if @was_sample.found else @shelf.value.is_sample_open {
  :sample
} else {
  :own
}

pub live is_sample = @opened == :sample

task remember_daybook {
  restart on @is_sample

  @was_sample.set(@is_sample)
}

pub live is_loading = @daybooks.is_loading or (@is_sample and not @shelf.value.is_sample_written)
pub live is_unavailable = @daybooks.is_unavailable

pub live current = @daybooks.load(@opened)
pub live network = @daybooks.load_lines(@opened)
pub live unreadable_delays = @daybooks.count_unreadable(@opened)
pub live are_lines_unreadable = @daybooks.are_lines_unreadable(@opened)

pub live is_all_read =
  not (@is_loading or @is_unavailable or @are_lines_unreadable) and @unreadable_delays == 0

pub live timeline = @current.timeline()
pub live ledger = Ledger.of(@current)

// An import or a restore goes into one's own daybook, whichever is open.
pub live own_log = @daybooks.load(:own)
pub live own_network = @daybooks.load_lines(:own)
pub live own_unreadable_delays = @daybooks.count_unreadable(:own)
pub live own_size = @daybooks.own_size

task write_sample_once {
  run while @is_sample and not @daybooks.is_loading and not @shelf.value.is_sample_written

  write_sample()
}

pub fn write_sample() {
  if not @is_sample { return }
  overwrite(sample_log(now.today.plus_days(-1) else now.today), city.subway, :sample)
  @shelf.change(it => it.is_sample_written = true)
}

// A backup is someone's real work, so it never goes into the sample.
pub fn restore(log: Log, network: Network) {
  open(:own)
  overwrite(log, network, :own)
}

fn overwrite(log: Log, network: Network, daybook: Daybook) {
  @daybooks.save(log, daybook)
  @daybooks.set_lines(network, daybook)
  forget_steps(daybook)
}

pub fn open(daybook: Daybook) {
  if daybook != @opened { forget_steps(@opened) }
  @opened = daybook
  @shelf.change(it => it.is_sample_open = daybook == :sample)
}

// Undo mustn't reach into the other daybook, or erase what another tab has done. Only the open
// daybook has steps to forget.
fn forget_steps(daybook: Daybook) {
  if daybook == @opened { @history = History() }
}

pub fn record(id: Id, delay: Delay) {
  label = if @current.entries.has(id) { "correcting a delay" } else { "logging a delay" }
  revise(label, log => log.record(id, delay))
}

// A spreadsheet is someone's real work, so it never goes into the sample.
pub fn import_delays(delays: [Delay]) {
  open(:own)
  batch = page.uuid()
  revise("importing {delays.size.with_noun("delay", "delays")}", log => log.add_all(delays, batch))
}

pub fn remove(id: Id) { revise("deleting a delay", log => log.remove(id)) }

pub fn merge(duplicate: Id, original: Id) {
  revise("merging two delays", log => log.merge(duplicate, original))
}

pub fn accept(cause: Id, effect: Id) {
  revise("accepting a link", log => log.link(cause, effect)) catch _ {
    toasts.show("Those two can't be linked any more.", kind: :error)
  }
}

// They're made all or none.
pub fn accept_all(links: [Link]) {
  revise("accepting {links.size.with_noun("link", "links")}", log => log.link_all(links)) catch _ {
    toasts.show("Some of those can't be linked any more, so none was.", kind: :error)
  }
}

pub fn unlink(cause: Id, effect: Id) { revise("removing a link", log => log.unlink(cause, effect)) }

pub fn dismiss(cause: Id, effect: Id) {
  revise("dismissing a suggestion", log => log.dismiss(cause, effect))
}

pub fn keep(id: Id, minutes: KeptMinutes) {
  revise("changing the minutes that a delay keeps", log => log.keep(id, minutes))
}

// A change that's refused saves nothing.
fn revise<E>(label: Str, make_change: fn(edit Log) fails E) fails E {
  was = @daybooks.load(@opened)
  var revised = copy was
  make_change(edit revised)
  @history.add(label, was, revised)
  @daybooks.save(revised, @opened)
}

pub fn change_network<E>(make_change: pure fn(edit Network) fails E) fails E {
  @daybooks.change_lines(@opened, make_change)
}

pub fn undo() {
  toasts.show("Undid {@history.next_undo() else return}.")
  @daybooks.save(@history.undo(@daybooks.load(@opened)), @opened)
}

pub fn redo() {
  toasts.show("Redid {@history.next_redo() else return}.")
  @daybooks.save(@history.redo(@daybooks.load(@opened)), @opened)
}
