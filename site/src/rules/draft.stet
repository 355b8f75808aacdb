// A delay while it's being typed.
import time { Date, TimeOfDay }
import unicode
import ./clock { Minute }
import ./delay { Delay, Fault, Minutes, longest_delay }
import ./edits { newest }
import ./log { Entry }
import ./names { spelled_as }
import ./network { Network }

// The day and the minutes are kept as they were typed. A field that's tied to a date or a number
// would refuse a wrong one by itself, and say no more than "This isn't valid."
pub data Draft {
  day: Text,
  at: TimeOfDay?,
  place: Text = "",
  train: Text = "",
  minutes: Text = "",
  fault: Fault? = none,
  driver: Text = "",
  note: Text = "",
}

pub fn Draft.starting(start: Minute) -> Draft {
  Draft { day: "{clock.day_of(start)}", at: clock.time_of(start) }
}

pub fn Draft.of(delay: Delay) -> Draft {
  Delay { start, place, train, minutes, fault, driver, note } = delay
  Draft { ..Draft.starting(start), place, train, minutes: "{minutes}", fault, driver, note }
}

// The saved draft, with just the changes that this one has made to `first`.
pub fn Draft.over(self, first: Draft, saved: Draft) -> Draft {
  Draft {
    day: newest(first.day, @day, saved.day),
    at: newest(first.at, @at, saved.at),
    place: newest(first.place, @place, saved.place),
    train: newest(first.train, @train, saved.train),
    minutes: newest(first.minutes, @minutes, saved.minutes),
    fault: newest(first.fault, @fault, saved.fault),
    driver: newest(first.driver, @driver, saved.driver),
    note: newest(first.note, @note, saved.note),
  }
}

pub table Problem | message: Str {
  no_start        | "Give the day and the time that it began."
  too_early       | "That's too long ago. Check the year."
  in_future       | "That time hasn't come yet. Check the day and the time."
  no_place        | "Say where it happened."
  no_train        | "Say which train was delayed."
  no_minutes      | "Say how many minutes were lost."
  wrong_minutes   | "Enter whole minutes, from 1 to {longest_delay}."
}

pub data KnownNames { places: List<Text>, trains: List<Text>, drivers: List<Text> }

pub fn KnownNames.of(entries: [Entry], network: Network) -> KnownNames {
  KnownNames {
    places: Set.of(network.stations() + entries.map(entry => entry.delay.place)).into_list(),
    trains: Set.of(entries.map(entry => entry.delay.train)).into_list(),
    drivers: Set.of(entries.map(entry => entry.delay.driver)).into_list(),
  }
}

pub fn Draft.to_delay(self, known: KnownNames, now: Minute) -> Delay {
  claim if succeeds {
    result.start <= now and result.minutes == read_minutes(@minutes)
  }

  if @day.is_empty() { fail Problem.no_start }
  at = @at else fail Problem.no_start

  // A date field gives a real day or nothing, so this only fails for a year after 9999.
  day = Date.parse(@day) else fail Problem.in_future
  start = clock.minute_at(day, at) else fail Problem.too_early
  if start > now { fail Problem.in_future }
  place = spelled_as(@place, known.places)
  if place.is_empty() { fail Problem.no_place }
  train = spelled_as(@train, known.trains)
  if train.is_empty() { fail Problem.no_train }
  if unicode.trim(@minutes).is_empty() { fail Problem.no_minutes }
  minutes = read_minutes(@minutes) else fail Problem.wrong_minutes
  driver = spelled_as(@driver, known.drivers)
  Delay { start, place, train, minutes, fault: @fault, driver, note: @note.trim() }
}

// The digits may be any script's, and a comma may mark the thousands.
fn read_minutes(typed: Str) -> Minutes? {
  var plain = ""
  for char in unicode.trim(typed).chars {
    plain.add(if unicode.digit_value(char) is some(digit) { "{digit}" } else { "{char}" })
  }

  number = try plain.replace(",", "").to_int()
  if plain.has(',') and plain != number.with_commas() { return none }
  Minutes.of(number)
}

expect ["1", "1440", "1,440", "٥"].map(read_minutes) == [1, 1440, 1440, 5]
expect ["0", "1441", "1,44", "1 2", "1e2", "-"].all(typed => read_minutes(typed) is none)

test "a delay's draft gives back its start and its minutes" (start: Minute, minutes: Minutes) {
  delay = Delay { start, minutes, place: "Mill", train: "1" }
  expect Draft.of(delay).to_delay(KnownNames.of([], Network {}), start) == delay
}
