import ../rules/blame { blame_label }
import ../rules/clock
import ../rules/incidents { Incident }
import ../wording
import ./opening { LinkToDelay }

const most_shown = 6

// The incidents that cost most, each with a link to its page of the daybook.
pub view WorstCases(incidents: [Incident]) {
  live worst = incidents.sorted_by(it => (-it.total, -it.delay.start))

  <h3>"Worst cases"</h3>
  <ul class="worst">
    for it in @worst[..min(most_shown, @worst.size)] {
      <li>
        <LinkToDelay class="case" day={clock.day_of(it.delay.start)} delay={it.id}>
          <div>
            {wording.day_and_time(it.delay)}
            <small>"{blame_label(it.delay.fault)}, train {it.delay.train}, {it.delay.place}"</small>
          </div>
          <span>"{it.own} + {it.knock_on()} = "<strong>{wording.minutes(it.total)}</strong></span>
        </LinkToDelay>
      </li>
    }
  </ul>
}
