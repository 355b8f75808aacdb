import ../rules/delay { Delay }
import ../rules/suggestions { Suggestion }
import ../wording

// A suggestion's three lines: the earlier delay, what it lost, and why it's suggested.
pub view SuggestedCause(suggestion: Suggestion, effect: Delay) {
  cause = suggestion.cause.delay

  {wording.cause_name(cause, effect)}
  <small>{wording.minutes_and_fault(cause)}</small>
  <small>{suggestion.reason(effect)}</small>
}
