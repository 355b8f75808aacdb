// All that's known about the selected delay.
import icons { Icon }
import time { Date }
import widgets/toasts
import ../book
import ../parts/marks { FaultIcon, MinuteBar, Place }
import ../rules/blame { blame_label, portions_of }
import ../rules/chain { Chain }
import ../rules/log { Entry }
import ../wording
import ./causes { Causes }
import ./chain_diagram { ChainDiagram }
import ./delay_form { start_correcting }
import ./merge_form { start_merging }

pub view Inspector(entry: Entry, day: Date) {
  live linked = Chain.around(book.current, entry)

  delay = entry.delay

  <article id="detail" class="panel detail" aria-label="The selected delay">
    <header>
      <hgroup>
        <h2>"Train {delay.train} lost {delay.minutes.with_noun("minute", "minutes")}"</h2>
        <p class="facts">
          <span>{wording.day_and_time(delay)}</span>
          <Place name={delay.place}/>
          if delay.fault is some(fault) { <span>{fault.label}</span> }
          if not delay.driver.is_empty() { <span>"Driver {delay.driver}"</span> }
        </p>
        if not delay.note.is_empty() { <p class="note">{delay.note}</p> }
      </hgroup>
      <button class="ghost small" aria-label="Correct" on.click={start_correcting(entry)}>
        <Icon name={icons.pencil}/><span class="wide-only">"Correct"</span>
      </button>
      <button class="ghost small" aria-label="Logged twice" on.click={start_merging(entry.id)}>
        <Icon name={icons.merge}/><span class="wide-only">"Logged twice"</span>
      </button>
      // With a key, a double click can't also delete the delay that's shown next.
      <button key={entry.id} class="ghost small" aria-label="Delete" on.click={delete(entry)}>
        <Icon name={icons.trash_2}/><span class="wide-only">"Delete"</span>
      </button>
    </header>
    if @linked.entries.size > 1 {
      <section class="story" aria-label="Its chain">
        <p class="wake">{summarize(@linked, entry)}</p>
        <ChainDiagram chain={@linked} selected={entry} day={day}/>
      </section>
    }
    <div class="halves">
      <Causes key={entry.id} entry={entry}/>
      <Origins entry={entry}/>
    </div>
  </article>
}

fn delete(entry: Entry) {
  toasts.show("Deleted the delay to train {entry.delay.train}. Undo brings it back.")
  book.remove(entry.id)
}

fn summarize(linked: Chain, entry: Entry) -> Text {
  wake = linked.wake_of(book.ledger, entry.id)
  if wake.minutes == 0 {
    lost = linked.entries.sum(it => it.delay.minutes)
    return "One of {linked.entries.size} linked delays, which lost {lost} minutes in all."
  }

  own = entry.own_minutes()
  later = wake.delays.with_noun("later delay", "later delays")
  "Its {own.with_noun("minute", "minutes")} grew to {own + wake.minutes}, across {later}."
}

view Origins(entry: Entry) {
  live portions = portions_of(book.ledger, entry)

  <section aria-label="Origins">
    <h3>"Its minutes end up with"</h3>
    <MinuteBar portions={@portions}/>
    <ul class="origins">
      for portion in @portions key portion.origin.id {
        origin = portion.origin.delay
        <li>
          <FaultIcon fault={origin.fault}/>
          <div>
            {blame_label(origin.fault)}
            <small>
              if portion.is_own {
                "This delay itself"
              } else {
                {wording.cause_name(origin, entry.delay)}
              }
            </small>
          </div>
          <strong>{wording.minutes(portion.minutes)}</strong>
        </li>
      }
    </ul>
  </section>
}
