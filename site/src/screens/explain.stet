// The delays that are waiting for a cause, to work through a page at a time.
import icons { Icon }
import locale
import extra/data_table/pagination { Pagination }
import ../book
import ../frame { Frame }
import ../parts/marks { Place }
import ../parts/period_picker { NothingFound, PeriodPicker }
import ../rules/backlog { to_explain }
import ../rules/clock
import ../rules/log { Entry }
import ../rules/suggestions { Suggestion, suggest }
import ../wording
import ./causes { name_of }

const page_size = 25

// The page is in the address, so that Back returns to it from the daybook.
view Explain(edit page: Int = 1) at "/explain" in Frame {
  var paged_for = period_picker.choice
  live waiting = to_explain(book.timeline, book.network, period_picker.chosen)
  live page_count = max(1, @waiting.size.ceil_div(page_size))
  live shown = @page.clamp(1, @page_count)
  live entries = @waiting[(@shown - 1) * page_size..min(@shown * page_size, @waiting.size)]

  task start_each_period_at_its_top {
    restart on period_picker.choice

    if @paged_for != period_picker.choice { (@paged_for, @page) = (period_picker.choice, 1) }
  }

  fn turn_to(other: Int) {
    @page = other
    Window.scroll_to("backlog")
  }

  <title>"To explain · Subway Delay Daybook"</title>
  <header class="screen-head">
    <hgroup>
      <h1>"To explain"</h1>
      <p>"Delays with no fault and no linked cause, and what may have held them up"</p>
    </hgroup>
    <PeriodPicker/>
  </header>
  if @waiting.is_empty() {
    <NothingFound>"No delay in this period has a suggestion waiting."</NothingFound>
  } else {
    minutes = @waiting.sum(entry => entry.delay.minutes)
    <section id="backlog" class="panel flush" aria-label="Delays to explain">
      <Worksheet entries={@entries}>
        "{@waiting.size.with_noun("delay", "delays")}, {minutes.with_noun("minute", "minutes")}"
      </Worksheet>
      if @page_count > 1 {
        <div class="pages">
          <Pagination page={@shown} page_count={@page_count} on.change={turn_to(value)}/>
        </div>
      }
    </section>
  }
}

data Case { entry: Entry, suggestions: List<Suggestion> }

// One page of the list.
view Worksheet(entries: [Entry], children: view()) {
  live cases = entries.map(entry => {
    Case { entry, suggestions: suggest(entry, book.timeline, book.network) }
  })

  <div class="bar"><h2>children()</h2></div>
  <ol class="cases">
    for case in @cases key case.entry.id {
      <li>
        <Effect entry={case.entry}/>
        <ul>
          for it in case.suggestions key it.cause.id {
            <Offer suggestion={it} effect={case.entry}/>
          }
        </ul>
      </li>
    }
  </ol>
}

view Effect(entry: Entry) {
  delay = entry.delay
  day = clock.day_of(delay.start)

  <div class="effect">
    <a href="/?day={day}&delay={entry.id}">"Train {delay.train} at " <Place name={delay.place}/></a>
    <small>
      "{locale.date(day)}, {clock.label(delay.start)} · {wording.minutes(delay.minutes)}"
    </small>
  </div>
}

view Offer(suggestion: Suggestion, effect: Entry) {
  name = name_of(suggestion.cause, effect)
  pair = "{name} for {name_of(effect, effect)}"

  <li class="offer">
    <div>{name}<small>{suggestion.reason(effect.delay)}</small></div>
    <button
      class="ghost icon small"
      aria-label="Dismiss {pair}"
      data-tip="Dismiss"
      on.click={book.dismiss(suggestion.cause.id, effect.id)}
    >
      <Icon name={icons.x}/>
    </button>
  </li>
}
