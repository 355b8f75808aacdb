import calls { CallError }
import ./frame { Frame }
import ./screens/day

view NotFound(error: CallError) at else in Frame {
  <title>"Not found · Subway Delay Daybook"</title>
  <div class="empty">
    <h1>{error.message}</h1>
    <a href="/">"Back to the daybook"</a>
  </div>
}
