// The delays that are waiting for a cause, to work through a page at a time.
import icons { Icon }
import locale
import extra/data_table/pagination { Pagination }
import ../book
import ../frame { Frame }
import ../parts/marks { Place }
import ../parts/opening { LinkToDelay }
import ../parts/period_picker { NothingFound, PeriodPicker }
import ../parts/suggested_cause { SuggestedCause }
import ../rules/backlog { Case, ticked_in, to_explain }
import ../rules/clock
import ../rules/log { Entry, Link }
import ../rules/suggestions { Suggestion, suggest }
import ../wording

const page_size = 25

// The page is in the address, so that Back returns to it from the daybook.
view Explain(edit page: Int = 1) at "/explain" in Frame {
  var paged_for = period_picker.choice
  live waiting = to_explain(book.timeline, book.network, period_picker.chosen)
  live page_count = max(1, @waiting.size.ceil_div(page_size))
  live shown = @page.clamp(1, @page_count)
  live entries = @waiting[(@shown - 1) * page_size..min(@shown * page_size, @waiting.size)]

  // A new period starts at its top, and a page that has emptied isn't turned to if it fills again.
  task settle_page {
    restart on period_picker.choice, @shown

    @page = if @paged_for == period_picker.choice { @shown } else { 1 }
    @paged_for = period_picker.choice
  }

  fn turn_to(other: Int) {
    @page = other
    Window.scroll_to("top-of-list")
  }

  <title>"To explain · Subway Delay Daybook"</title>
  <header id="top-of-list" class="screen-head">
    <hgroup>
      <h1>"To explain"</h1>
      <p>"Delays with no fault and no linked cause, and what may have held them up"</p>
    </hgroup>
    <PeriodPicker/>
  </header>
  if @waiting.is_empty() {
    <NothingFound>"No delay in this period has a suggestion waiting."</NothingFound>
  } else {
    minutes = @waiting.sum(entry => entry.delay.minutes)
    <section class="panel flush" aria-label="Delays to explain">
      <Worksheet key={(period_picker.choice, book.is_sample)} entries={@entries}>
        "{@waiting.size.with_noun("delay", "delays")}, {minutes.with_noun("minute", "minutes")}"
      </Worksheet>
      if @page_count > 1 {
        <div class="pages">
          <Pagination page={@shown} page_count={@page_count} on.change={turn_to(value)}/>
        </div>
      }
    </section>
  }
}

// One page of the list, and the suggestions that are ticked on it.
view Worksheet(entries: [Entry], children: view()) {
  var ticks = Set<Link>()
  live cases = entries.map(entry => {
    Case { entry, suggestions: suggest(entry, book.timeline, book.network) }
  })

  live ticked = ticked_in(@cases, @ticks)

  // A suggestion that leaves the page and comes back isn't ticked.
  task forget_hidden_ticks {
    restart on @ticked, @ticks

    if @ticked.size < @ticks.size { @ticks = Set.of(@ticked) }
  }

  fn tick_likeliest() {
    for case in @cases { @ticks.add(case.link_for(case.suggestions[0])) }
  }

  <div class="bar">
    <h2>children()</h2>
    <button on.click={tick_likeliest()}>"Tick the likeliest"</button>
    <AcceptButton links={@ticked}/>
  </div>
  <ol class="cases">
    for case in @cases key case.entry.id {
      <li>
        <Effect entry={case.entry}/>
        <ul>
          for it in case.suggestions key it.cause.id {
            link = case.link_for(it)
            <Offer
              suggestion={it}
              effect={case.entry}
              is_ticked={@ticks.has(link)}
              on.tick={if value { @ticks.add(link) } else { @ticks.swap_remove(link) }}
            />
          }
        </ul>
      </li>
    }
  </ol>
}

view AcceptButton(links: [Link]) {
  fn accept() {
    book.accept_all(links)

    // Other delays have moved up to fill the page.
    Window.scroll_to("top-of-list")
  }

  <button class="primary" disabled={links.is_empty()} on.click={accept()}>
    "Accept ticked ({links.size.with_noun("link", "links")})"
  </button>
}

view Effect(entry: Entry) {
  delay = entry.delay
  day = clock.day_of(delay.start)

  <div class="effect">
    <LinkToDelay class="name" day={day} delay={entry.id}>
      "Train {delay.train} at " <Place name={delay.place}/>
    </LinkToDelay>
    <small>
      "{locale.date(day)}, {clock.label(delay.start)} · {wording.minutes(delay.minutes)}"
    </small>
  </div>
}

view Offer(suggestion: Suggestion, effect: Entry, is_ticked: Bool, on.tick: Bool) {
  name = wording.cause_name(suggestion.cause.delay, effect.delay)
  pair = "{name} for {wording.delay_name(effect.delay)}"

  <li class="offer">
    <label>
      <input type="checkbox" aria-label={pair} checked={is_ticked} on.change={on.tick(checked)}/>
      <span><SuggestedCause suggestion={suggestion} effect={effect.delay}/></span>
    </label>
    <button
      class="ghost icon small"
      aria-label="Dismiss {pair}"
      data-tip="Dismiss"
      on.click={book.dismiss(suggestion.cause.id, effect.id)}
    >
      <Icon name={icons.x}/>
    </button>
  </li>
}
