// The delays that are waiting for a controller to pick their causes.
import ./log { Entry, Link, is_in_order }
import ./network { Network }
import ./period { Period }
import ./suggestions { Suggestion, has_suggestion, is_due }

// The earliest comes first. A suggested cause may be from before the period.
pub fn to_explain(timeline: [Entry], network: Network, period: Period) -> List<Entry> {
  require is_in_order(timeline)
  claim result == timeline.filter(entry => is_waiting(entry, timeline, network, period))

  var waiting = List<Entry>()
  for at, entry in timeline {
    if entry.delay.fault is not none or not entry.causes.is_empty() { continue }
    if period.has(entry.delay.start) and has_suggestion(timeline, at, network) {
      waiting.push(entry)
    }
  }

  waiting
}

spec fn is_waiting(entry: Entry, timeline: [Entry], network: Network, period: Period) -> Bool {
  period.has(entry.delay.start)
    and entry.delay.fault is none
    and entry.causes.is_empty()
    and any cause in timeline { is_due(cause, entry, network) }
}

// A delay on the page, with its suggestions.
pub data Case { entry: Entry, suggestions: List<Suggestion> }

pub fn Case.link_for(self, suggestion: Suggestion) -> Link {
  Link { cause: suggestion.cause.id, effect: @entry.id }
}

// The links that are both ticked and on the page.
pub fn ticked_in(cases: [Case], ticks: Set<Link>) -> List<Link> {
  claim every link: Link {
    result.has(link) == (ticks.has(link) and is_shown(link, cases))
  }

  cases.flat_map(case => case.suggestions.map(it => case.link_for(it))).filter(it => ticks.has(it))
}

spec fn is_shown(link: Link, cases: [Case]) -> Bool {
  any case in cases {
    case.entry.id == link.effect and any it in case.suggestions { it.cause.id == link.cause }
  }
}
