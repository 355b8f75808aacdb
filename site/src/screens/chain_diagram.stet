// Draws a chain with a row for each delay. Each block is a minute, in its origin's color.
import time { Date }
import ../book
import ../parts/marks { MinuteBar }
import ../parts/opening { LinkWithinDay }
import ../rules/blame { portions_of }
import ../rules/chain { Chain, Wire }
import ../rules/clock
import ../rules/log { Entry }
import ../wording

// Over a longer time, the lines between minutes would hide the bars.
const longest_with_blocks = 90

pub view ChainDiagram(chain: Chain, selected: Entry, day: Date) {
  <figure class="chain" class.blocks={chain.to - chain.from <= longest_with_blocks}>
    <div class="axis" aria-hidden="true">
      for tick in chain.ticks() {
        <span style.left="{chain.percent_at(tick)}%">{tick_label(chain, tick)}</span>
      }
    </div>
    <div class="rows">
      <Wires chain={chain} selected={selected}/>
      for entry in chain.entries {
        <ChainRow chain={chain} entry={entry} day={day} is_selected={entry.id == selected.id}/>
      }
    </div>
  </figure>
}

fn tick_label(chain: Chain, tick: Int) -> Text {
  if chain.step < clock.minutes_per_day { return clock.label(tick) }

  // The last tick may be past the end of the calendar.
  wording.day_name(clock.day_of(clock.Minute.of(tick) else return ""))
}

view ChainRow(chain: Chain, entry: Entry, day: Date, is_selected: Bool) {
  delay = entry.delay
  left = chain.percent_at(delay.start)
  right = chain.percent_at(delay.end())

  <LinkWithinDay
    class="delay"
    day={day}
    delay={entry.id}
    is_selected={is_selected}
    aria-label="{wording.delay_name_seen_from(day, delay)}, {wording.minutes(delay.minutes)}"
  >
    <span class="who"><strong>{delay.train}</strong>" {delay.place}"</span>
    <span class="track">
      <span
        class="bar"
        style.left="{left}%"
        style.width="{right - left}%"
        style.--minutes="{delay.minutes}"
      >
        <MinuteBar portions={portions_of(book.ledger, entry)}/>
        <b>"{delay.minutes}"</b>
      </span>
    </span>
  </LinkWithinDay>
}

// The picture is stretched over the rows, so a unit is a percent across and a row down.
view Wires(chain: Chain, selected: Entry) {
  <svg viewBox="0 0 100 {chain.entries.size}" preserveAspectRatio="none" aria-hidden="true">
    for tick in chain.ticks() {
      <path class="tick" d="M {chain.percent_at(tick)} 0 V {chain.entries.size}"/>
    }
    for wire in chain.wires() key (wire.cause, wire.effect) {
      ends = [chain.entries[wire.cause].id, chain.entries[wire.effect].id]
      <path class="wire" class.near={ends.has(selected.id)} d={path_of(chain, wire)}/>
    }
  </svg>
}

// A wire drops from the first minute of its cause. Every later row starts to the right of that, so
// it never runs through a bar.
fn path_of(chain: Chain, wire: Wire) -> Text {
  start = chain.entries[wire.cause].delay.start
  from = (chain.percent_at(start) + chain.percent_at(start + 1)) / 2.0
  to = chain.percent_at(chain.entries[wire.effect].delay.start)
  (top, level) = (F64(wire.cause) + 0.5, F64(wire.effect) + 0.5)
  bend = min(to, from + 2.0)
  "M {from} {top} V {level - 0.3} Q {from} {level} {bend} {level} H {to}"
}
