import extra/data_table { Query }
import ../rules/incidents { Totals }

// The three places where a minute can end up, written as the sum that they are.
pub view Balance(totals: Totals) {
  <div class="balance">
    <dl>
      <Figure minutes={totals.all()} part="all">"Minutes lost"</Figure>
      <Figure minutes={totals.direct} part="direct">"To faults directly"</Figure>
      <Figure minutes={totals.knock_on} part="knock-on">"To their knock-on"</Figure>
      <Figure minutes={totals.unexplained} part="unexplained">
        <a href="/search?filter={unexplained_filter()}">"Unexplained"</a>
      </Figure>
    </dl>
    <div class="split-bar" aria-hidden="true">
      <i data-part="direct" style.flex-grow="{totals.direct}"></i>
      <i data-part="knock-on" style.flex-grow="{totals.knock_on}"></i>
      <i data-part="unexplained" style.flex-grow="{totals.unexplained}"></i>
    </div>
  </div>
}

view Figure(minutes: Int, part: Str, children: view()) {
  <div data-part={part}><dt>children()</dt><dd>{minutes.with_commas()}</dd></div>
}

fn unexplained_filter() -> Text { Query {}.with_filter_value("standing", "unexplained").filter }
