import ../rules/incidents { Totals }

// The three places where a minute can end up, written as the sum that they are.
pub view Balance(totals: Totals) {
  <div class="balance">
    <dl>
      <Figure label="Minutes lost" minutes={totals.all()} part="all"/>
      <Figure label="To faults directly" minutes={totals.direct} part="direct"/>
      <Figure label="To their knock-on" minutes={totals.knock_on} part="knock-on"/>
      <Figure label="Unexplained" minutes={totals.unexplained} part="unexplained"/>
    </dl>
    <div class="split-bar" aria-hidden="true">
      <i data-part="direct" style.flex-grow="{totals.direct}"></i>
      <i data-part="knock-on" style.flex-grow="{totals.knock_on}"></i>
      <i data-part="unexplained" style.flex-grow="{totals.unexplained}"></i>
    </div>
  </div>
}

view Figure(label: Str, minutes: Int, part: Str) {
  <div data-part={part}><dt>{label}</dt><dd>{minutes.with_commas()}</dd></div>
}
