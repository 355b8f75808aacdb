// Finds the earlier delays that match what's typed into the field that links one.
import text_search
import unicode
import ../rules/clock
import ../rules/log { Entry, Id }
import ../wording

const most_matches = 8

pub fn latest_matches(effect: Entry, timeline: [Entry], typed: Str) -> List<Id> {
  words = unicode.words(typed)
  var found = List<Id>()
  for cause in reverse timeline {
    if found.size == most_matches { break }
    if cause.delay.start >= effect.delay.start or effect.causes.has(cause.id) { continue }
    text =
      "{clock.label(cause.delay.start)} {wording.train_and_place(cause.delay)} {cause.delay.driver}"
    if words.all(word => text_search.contains(text, word)) { found.push(cause.id) }
  }

  found
}
