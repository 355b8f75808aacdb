// The period that the reports cover. It's the same on each of them.
import ../book
import ../now
import ../rules/clock
import ../rules/incidents { incidents_in }
import ../rules/period { Period }

pub table Preset | label: Str | days: Int? {
  month          | "30 days"  | 30
  quarter        | "90 days"  | 90
  year           | "A year"   | 365
  everything     | "All"      | none
}

pub type Choice = preset(Preset) | custom(Period)

pub var choice = Choice.preset(:everything)

pub live chosen = match @choice {
  :preset(preset) => if preset.days is some(days) {
    Period.ending(now.today, days)
  } else {
    whole_log()
  }
  :custom(period) => period
}

pub live found = incidents_in(book.ledger, @chosen)

fn whole_log() -> Period {
  first = book.timeline.first() else return Period.day(now.today)
  last = book.timeline.last() else first
  Period {
    first: clock.day_of(first.delay.start),
    last: max(now.today, clock.day_of(last.delay.start)),
  }
}

pub view PeriodPicker() {
  <div class="row period">
    <div class="segmented" role="group" aria-label="Period">
      for preset in Preset.all {
        <button aria-pressed={@choice == :preset(preset)} on.click={@choice = :preset(preset)}>
          {preset.label}
        </button>
      }
    </div>
    <div class="row dates">
      <input
        type="date"
        aria-label="From"
        value={@chosen.first}
        on.change={@choice = :custom(Period { ..@chosen, first: value })}
      />
      "to"
      <input
        type="date"
        aria-label="To"
        value={@chosen.last}
        on.change={@choice = :custom(Period { ..@chosen, last: value })}
      />
    </div>
  </div>
}

// What a report shows in place of its charts.
pub view NothingFound(children: view()) {
  <div class="panel empty">
    if @chosen.first > @chosen.last {
      <p>"This period ends before it begins."</p>
    } else if @found.is_empty() {
      <p>"No delays are logged in this period."</p>
    } else {
      <p>children()</p>
    }
  </div>
}
