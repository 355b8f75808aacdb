// Finds the earlier delays that match what's typed into the field that links one. It matches
// the words that the field shows, and takes them from wording.stet as the field does.
import text_search
import time { Date }
import unicode
import ../rules/clock
import ../rules/delay { Delay }
import ../rules/log { Entry, Id }
import ../wording

const most_matches = 8

// Returns the latest matches, latest first. One that's named in full is never crowded out, as
// train 1 could be by trains 10 to 19.
pub fn latest_matches(effect: Entry, timeline: [Entry], typed: Str) -> List<Id> {
  words = words_in(typed)
  days = days_in(words)
  var found = List<Match>()
  for cause in reverse timeline {
    if found.size == most_matches and days.is_empty() { break }
    if cause.delay.start >= effect.delay.start or effect.causes.has(cause.id) { continue }
    found.push(match_of(cause, words, days) else continue)
    if found.size > most_matches {
      _ = found.remove(found.find_last_where(it => not it.is_in_full) else most_matches)
    }
  }

  found.map(it => it.id)
}

data Match { id: Id, is_in_full: Bool }

fn match_of(entry: Entry, words: [Text], days: [TypedDay]) -> Match? {
  delay = entry.delay
  text = "{wording.delay_name(delay)} {delay.driver}"
  for day in days {
    if day.has(delay) and day.other_words.all(word => text_search.contains(text, word)) {
      return Match { id: entry.id, is_in_full: names_in_full(day.other_words, delay) }
    }
  }

  // What looks like another day can only be part of a name, as in "May 1 Square".
  if words.all(word => text_search.contains(text, word))
      and days.all(day => not positions_of(day.words, words_in(text)).is_empty()) {
    return Match { id: entry.id, is_in_full: false }
  }

  none
}

// Whether these are just the delay's time, train and place, in any order.
fn names_in_full(words: [Text], delay: Delay) -> Bool {
  telling(words) == telling(words_in(wording.delay_name(delay)))
}

fn telling(words: [Text]) -> List<Text> {
  words.filter(word => word != "train" and word != "at").sorted()
}

// Some of the typed words, read as a day.
data TypedDay { date: Date, is_any_year: Bool, words: List<Text>, other_words: List<Text> }

fn TypedDay.has(self, delay: Delay) -> Bool {
  began = clock.day_of(delay.start)
  (began.month, began.day) == (@date.month, @date.day)
    and (@is_any_year or began.year == @date.year)
}

const leap_year = List.filled_by(366, at => {
  Date.from_day_number(Date { year: 2000, month: 1, day: 1 }.day_number() + at)
})

// The field shows "Feb 27" or "27 Feb" as the reader would write it, so each day's name is tried.
fn days_in(words: [Text]) -> List<TypedDay> {
  if words.is_empty() { return [] }
  var days = List<TypedDay>()
  for at, word in words {
    if Date.parse(word) is some(date) { days.push(read_as(date, words, at, 1, is_any_year: false)) }
  }

  for date in leap_year {
    name = words_in(wording.day_name(date))
    for at in positions_of(name, words) {
      days.push(read_as(date, words, at, name.size, is_any_year: true))
    }
  }

  days
}

fn read_as(date: Date, words: [Text], at: Int, count: Int, is_any_year: Bool) -> TypedDay {
  end = at + count
  TypedDay { date, is_any_year, words: words[at..end], other_words: words[..at] + words[end..] }
}

fn positions_of(phrase: [Text], words: [Text]) -> List<Int> {
  List.filled_by(words.size, at => at).filter(at => words[at..].starts_with(phrase))
}

fn words_in(text: Str) -> List<Text> {
  unicode.words(text_search.fold(text).replace(",", " ")).map(word => copy word)
}
