import calls { CallError }
import widgets/dialog
import ./frame { Frame }
import ./book
import ./rules/log { Log }
import ./screens/day
import ./screens/faults
import ./screens/hotspots
import ./screens/lines
import ./screens/search

// No handler or task makes a link in any other way, so a suggestion can't come to count by itself.
claim never uses Log.link except [book.accept]

// A backup never replaces a daybook without a yes.
claim before book.restore(_, _) { dialog.confirm returned true }

view NotFound(error: CallError) at else in Frame {
  <title>"Not found · Subway Delay Daybook"</title>
  <div class="empty">
    <h1>{error.message}</h1>
    <a href="/">"Back to the daybook"</a>
  </div>
}
