// One day's page of the daybook.
import icons { Icon }
import locale
import time { Date }
import ../book
import ../frame { Frame }
import ../now
import ../parts/opening { reveal_on_arrival }
import ../parts/totals { Balance }
import ../rules/clock
import ../rules/incidents { Totals, incidents_in }
import ../rules/log { Entry, Id }
import ../rules/period { Period }
import ./day_strip { DayStrip }
import ./day_table { DayTable }
import ./delay_form { start_logging }
import ./inspector { Inspector }

view Day(edit day: Date? = none, edit delay: Text = "") at "/" in Frame {
  live shown = @day else opening_day()
  live period = Period.day(@shown)
  live entries = book.timeline.filter(entry => @period.has(entry.delay.start))
  live found = incidents_in(book.ledger, @period)

  task arrive { reveal_on_arrival(@delay) }

  fn turn_to(other: Date?) {
    @day = other else return
    @delay = ""
  }

  <title>"Daybook · Subway Delay Daybook"</title>
  <header class="screen-head">
    <hgroup>
      <h1>{locale.date(@shown, :full)}</h1>
      <p>"{@entries.size.with_noun("delay", "delays")} logged"</p>
    </hgroup>
    <DayPicker day={@shown} on.pick={turn_to(value)}/>
    <button class="primary" on.click={start_logging()}>
      <Icon name={icons.plus}/>"Log a delay"
    </button>
  </header>
  <section class="panel overview" aria-label="The day's minutes">
    <Balance totals={Totals.of(@found)}/>
    <DayStrip day={@shown} on.pick={turn_to(value)}/>
  </section>
  if @entries.is_empty() {
    <div class="panel empty">
      <Icon name={icons.train_front}/>
      <h2>"Nothing is logged for this day"</h2>
      <p>"When a train is delayed, press “Log a delay”. Then link it to whatever held it up."</p>
    </div>
  } else {
    <ListAndDetail
      key={(@shown, book.is_sample)}
      day={@shown}
      entries={@entries}
      chosen={@delay}
      costliest={@found.max_by(incident => incident.total)?.id else ""}
    />
  }
}

// The day's list, beside the delay that's selected in it.
view ListAndDetail(day: Date, entries: [Entry], chosen: Str, costliest: Str) {
  // This is kept from when the day opened, so that a new link doesn't move the selection.
  var opening: Id = costliest
  live selected =
    book.current.entries.get(chosen) else book.current.entries.get(@opening) else entries.first()

  entry = @selected else return

  <div class="list-and-detail">
    <div class="panel flush"><DayTable entries={entries} day={day} selected={entry.id}/></div>
    <Inspector entry={entry} day={day}/>
  </div>
}

// Nothing is logged in the sample as the days go by, so it opens at its last page.
fn opening_day() -> Date {
  if book.is_sample and book.timeline.last() is some(last) { return clock.day_of(last.delay.start) }
  now.today
}

view DayPicker(day: Date, on.pick: Date?) {
  <div class="row day-picker">
    <button class="icon" aria-label="Previous day" on.click={on.pick(day.plus_days(-1))}>
      <Icon name={icons.chevron_left}/>
    </button>
    <input type="date" aria-label="Day" value={day} on.change={on.pick(value)}/>
    <button
      class="icon"
      aria-label="Next day"
      disabled={day >= now.today}
      on.click={on.pick(day.plus_days(1))}
    >
      <Icon name={icons.chevron_right}/>
    </button>
    <button disabled={day == now.today} on.click={on.pick(now.today)}>"Today"</button>
  </div>
}
