import time { Date }
import ../book
import ../now
import ../rules/period { Period }
import ../rules/trend { bars_over, percent_of }
import ../wording

const days_shown = 28

// A bar for each day. The strip moves in whole lengths, so that it stays still while days are
// picked.
pub view DayStrip(day: Date, on.pick: Date) {
  live strips_back = time.days_between(day, now.today).floor_div(days_shown)
  live period = Period.ending(now.today.plus_days(-@strips_back * days_shown) else day, days_shown)
  live bars =
    bars_over(@period, 1, book.timeline.map(entry => (entry.delay.start, Int(entry.delay.minutes))))
  live largest = @bars.map(bar => bar.minutes).max() else 0

  <div class="day-strip">
    <div class="days" role="group" aria-label="Minutes lost each day">
      for bar in @bars {
        label = "{wording.day_name(bar.first)}: {wording.minutes(bar.minutes)}"
        <button
          class="plain"
          aria-label={label}
          data-tip={label}
          aria-pressed={bar.first == day}
          tabindex="-1"
          on.click={on.pick(bar.first)}
        >
          <i style.height="{percent_of(bar.minutes, @largest)}%"></i>
        </button>
      }
    </div>
    <p class="chart-foot">
      <span>{wording.day_name(@period.first)}</span>
      <span>"Minutes lost each day"</span>
      <span>{wording.day_name(@period.last)}</span>
    </p>
  </div>
}
