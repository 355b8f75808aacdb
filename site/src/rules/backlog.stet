// The delays that are waiting for a controller to pick their causes.
import ./log { Entry, is_in_order }
import ./network { Network }
import ./period { Period }
import ./suggestions { has_suggestion, is_due }

// The earliest comes first. A suggested cause may be from before the period.
pub fn to_explain(timeline: [Entry], network: Network, period: Period) -> List<Entry> {
  require is_in_order(timeline)
  claim result == timeline.filter(entry => is_waiting(entry, timeline, network, period))

  var waiting = List<Entry>()
  for at, entry in timeline {
    if entry.delay.fault is not none or not entry.causes.is_empty() { continue }
    if period.has(entry.delay.start) and has_suggestion(timeline, at, network) {
      waiting.push(entry)
    }
  }

  waiting
}

spec fn is_waiting(entry: Entry, timeline: [Entry], network: Network, period: Period) -> Bool {
  period.has(entry.delay.start)
    and entry.delay.fault is none
    and entry.causes.is_empty()
    and any cause in timeline { is_due(cause, entry, network) }
}
