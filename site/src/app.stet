import calls { CallError }
import widgets/dialog
import ./frame { Frame }
import ./book
import ./records { Daybook }
import ./rules/backup { read_backup }
import ./rules/changes { History }
import ./rules/log { Id, Link, Log }
import ./sample/sample { sample_log }
import ./screens/causes
import ./screens/day
import ./screens/explain
import ./screens/faults
import ./screens/hotspots
import ./screens/lines
import ./screens/merge_form
import ./screens/search

// No handler or task makes a link in any other way, so a suggestion can't come to count by itself.
claim never uses Log.link except [book.accept, book.accept_all]
claim never uses book.accept except [causes.Suggested, causes.CausePicker]
claim never uses book.accept_all except [explain.AcceptButton]

// A link moves only when a controller merges its delay into another.
claim never uses Log.merge except [book.merge]
claim never uses book.merge except [merge_form.MergeForm]

// Undo and Redo only know of steps that were really taken.
claim never uses History.add except [book.revise]

// Whatever is saved is the same daybook's log after one more step, an Undo or a Redo, or else the
// sample or an agreed backup as it came. Only the sample's own daybook gets the sample.
claim before records.daybooks.save(log, daybook) {
  (any History.add(_, _, was, now) returned _ {
    is_loaded(was, daybook) and identical(now, log) and adds_only_accepted(was, now)
  })
    or (any History.undo(_, was) returned now { is_loaded(was, daybook) and identical(now, log) })
    or (any History.redo(_, was) returned now { is_loaded(was, daybook) and identical(now, log) })
    or (daybook == :sample and any sample_log(_) returned sample { identical(sample, log) })
    or (daybook == :own
      and dialog.confirm returned true
      and any read_backup(_) returned some(found) { identical(found.log, log) })
}

spec fn is_loaded(log: Log, daybook: Daybook) -> Bool {
  any records.daybooks.load(from) returned loaded { from == daybook and identical(loaded, log) }
}

spec fn adds_only_accepted(was: Log, now: Log) -> Bool {
  every cause: Id {
    every effect: Id {
      not now.has_link(cause, effect)
        or was.has_link(cause, effect)
        or Log.link(_, cause, effect) returned _
        or (any Log.link_all(_, links) returned _ { links.has(Link { cause, effect }) })
        or any Log.merge(_, duplicate, original) returned _ {
          (cause == original and was.has_link(duplicate, effect))
            or (effect == original and was.has_link(cause, duplicate))
        }
    }
  }
}

// A backup never replaces a daybook without a yes.
claim before book.restore(_, _) { dialog.confirm returned true }

view NotFound(error: CallError) at else in Frame {
  <title>"Not found · Subway Delay Daybook"</title>
  <div class="empty">
    <h1>{error.message}</h1>
    <a href="/">"Back to the daybook"</a>
  </div>
}
