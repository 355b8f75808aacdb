// Proposes causes for a delay. Nothing here changes the log, so a suggestion has no effect on any
// figure until a controller accepts it.
import ./delay { Delay, longest_delay }
import ./log { Entry, is_in_order }
import ./network { Network }

const most_suggestions = 4
const most_stops = 3

// A clue counts for `strength` while the earlier delay lasts, and fades over `reach` minutes once
// that has cleared. A late driver can carry a delay through a break and into the next shift.
pub table Clue       | strength: Int | reach: Int {
  same_train         | 90            | 45
  same_driver        | 80            | 240
  same_place         | 80            | 10
  nearby(stops: Int) | 60            | 10
}

pub data Suggestion { cause: Entry, clues: List<Clue>, score: Int }

// The likeliest comes first.
pub fn suggest(effect: Entry, candidates: [Entry], network: Network) -> List<Suggestion> {
  claim every it in result {
    candidates.has(it.cause) and is_due(it.cause, effect, network)
  }

  // As many are offered as there's room for, and none twice.
  claim result.size == min(most_suggestions, candidates.count(it => is_due(it, effect, network)))
  claim if candidates.all_distinct(it => it.id) { result.all_distinct(it => it.cause.id) }

  var found = List<Suggestion>()
  for at, cause in candidates {
    invariant found.map(it => it.cause)
      == candidates[..at].filter(it => is_due(it, effect, network))

    if not can_be_offered(cause, effect) { continue }
    gap = max(0, effect.delay.start - cause.delay.end())

    // No clue reaches further, and most of the log is that old.
    if gap > Clue.same_driver.reach { continue }
    clues = clues_for(cause.delay, effect.delay, gap, network)
    if not clues.is_empty() {
      found.push(Suggestion { cause, clues, score: clues.sum(clue => score(clue, gap)) })
    }
  }

  found.sort_by(it => (-it.score, -it.cause.delay.start))
  found.truncate(most_suggestions)
  found
}

// Whether `suggest` has anything for the delay at this position. It looks back only as far as a
// cause could begin, so it's quick enough to ask of every delay.
pub fn has_suggestion(timeline: [Entry], at: Size, network: Network) -> Bool {
  proved require at < timeline.size and is_in_order(timeline)
  claim result == any cause in timeline { is_due(cause, timeline[at], network) }

  effect = timeline[at]
  for cause in reverse timeline[..at] {
    if effect.delay.start - cause.delay.start > longest_delay + Clue.same_driver.reach { break }
    gap = effect.delay.start - cause.delay.end()
    if gap > Clue.same_driver.reach { continue }
    if not clues_for(cause.delay, effect.delay, gap, network).is_empty()
        and can_be_offered(cause, effect) {
      return true
    }
  }

  false
}

pub spec fn is_due(cause: Entry, effect: Entry, network: Network) -> Bool {
  cause.delay.start < effect.delay.start
    and not effect.causes.has(cause.id)
    and not effect.dismissed.has(cause.id)
    and is_related(cause.delay, effect.delay, network)
}

// README.md's rule. Any one of the three is enough, whatever else the two delays share.
spec fn is_related(cause: Delay, effect: Delay, network: Network) -> Bool {
  gap = effect.start - (cause.start + cause.minutes)
  is_near = cause.place == effect.place
    or (network.stops_between(cause.place, effect.place) is some(stops) and stops <= 3)

  (cause.train == effect.train and gap <= 45)
    or (cause.driver == effect.driver and not cause.driver.is_empty() and gap <= 4 * 60)
    or (is_near and gap <= 10)
}

fn can_be_offered(cause: Entry, effect: Entry) -> Bool {
  cause.delay.start < effect.delay.start
    and not effect.causes.has(cause.id)
    and not effect.dismissed.has(cause.id)
}

// What two delays share that reaches across the gap between them.
fn clues_for(cause: Delay, effect: Delay, gap: Int, network: Network) -> List<Clue> {
  var clues = List<Clue>()
  if gap <= Clue.same_train.reach and cause.train == effect.train { clues.push(:same_train) }
  if gap <= Clue.same_driver.reach
      and cause.driver == effect.driver
      and not cause.driver.is_empty() {
    clues.push(:same_driver)
  }

  // Looking along the lines is slow, so it's only done when a place could matter.
  if gap > Clue.same_place.reach { return clues }
  if cause.place == effect.place {
    clues.push(:same_place)
  } else if network.stops_between(cause.place, effect.place) is some(stops)
      and stops <= most_stops {
    clues.push(:nearby(stops))
  }

  clues
}

fn score(clue: Clue, gap: Int) -> Int {
  distance = if clue is :nearby(stops) { 10 * stops } else { 0 }
  (clue.strength - distance) * (2 * clue.reach - gap) / (2 * clue.reach)
}

// Says why it's suggested, as in "Same train, cleared 4 min before".
pub fn Suggestion.reason(self, effect: Delay) -> Text {
  words = @clues.map(clue => match clue {
    :same_train => "same train"
    :same_driver => "same driver"
    :same_place => "same place"
    :nearby(stops) => "{stops.with_noun("stop", "stops")} away"
  })

  gap = effect.start - @cause.delay.end()
  timing = if gap < 0 {
    "still going on"
  } else if gap == 0 {
    "had just cleared"
  } else {
    "cleared {gap} min before"
  }

  reason = "{words.join(", ")}, {timing}"
  reason[..1].upper_ascii() + reason[1..]
}
