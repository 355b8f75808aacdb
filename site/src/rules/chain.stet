// A group of delays that are joined by accepted links, and where each falls along its time.
import ./clock { minutes_per_day }
import ./log { Entry, Id, Log, in_order }
import ./trace { Ledger }

// `from` and `to` are the round times that the drawing spans, with a tick every `step` minutes.
pub data Chain { entries: List<Entry>, from: Int, to: Int, step: Int }

pub fn Chain.around(log: Log, entry: Entry) -> Chain {
  entries = in_order(linked_to(log, entry))
  first = entries[0].delay.start
  last = entries.map(it => it.delay.end()).max() else first
  step = step_for(last - first)
  Chain { entries, from: first / step * step, to: last.ceil_div(step) * step, step }
}

fn linked_to(log: Log, first: Entry) -> List<Entry> {
  var effects = Map<Id, List<Id>>()
  for id, entry in log.entries {
    for cause in entry.causes { effects.get_or_insert(cause, []).push(id) }
  }

  var found: List<Entry> = [first], seen = Set.of([first.id]), next = 0
  while next < found.size {
    neighbors = found[next].causes.keys() + (effects.get(found[next].id) else [])
    for id in neighbors {
      if seen.add(id) { found.push(log.entries[id]) }
    }

    next += 1
  }

  found
}

const round_steps: List<Int> = [5, 10, 15, 30, 60, 120, 360, 720]

fn step_for(span: Int) -> Int {
  round_steps.first_where(step => span <= 5 * step)
    else (span.ceil_div(5 * minutes_per_day) * minutes_per_day)
}

// How far along the drawing a minute is, as a percentage.
pub fn Chain.percent_at(self, minute: Int) -> F64 { 100.0 * F64(minute - @from) / F64(@to - @from) }

pub fn Chain.ticks(self) -> List<Int> {
  List.filled_by((@to - @from) / @step + 1, i => @from + i * @step)
}

// A link as it's drawn. Its ends are positions in `entries`.
pub data Wire { cause: Int, effect: Int }

pub fn Chain.wires(self) -> List<Wire> {
  row_of = Map.of_pairs(List.filled_by(@entries.size, row => (@entries[row].id, row)))
  @entries.flat_map(entry => entry.causes.map(id => Wire {
    cause: row_of[id],
    effect: row_of[entry.id],
  }))
}

// What was traced to one of the chain's delays, apart from its own minutes.
pub data Wake { minutes: Int = 0, delays: Int = 0 }

pub fn Chain.wake_of(self, ledger: Ledger, origin: Id) -> Wake {
  shares =
    @entries.filter(it => it.id != origin).filter_map(it => ledger.origins[it.id].get(origin))
  Wake { minutes: shares.sum(), delays: shares.size }
}
