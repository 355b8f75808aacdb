// A delay while it's being typed.
import time { Date, TimeOfDay }
import ./clock { Minute }
import ./delay { Delay, Fault, Minutes }
import ./log { Entry }
import ./names { spelled_as }
import ./network { Network }

pub data Draft {
  day: Date?,
  at: TimeOfDay?,
  place: Text = "",
  train: Text = "",
  minutes: Minutes? = none,
  fault: Fault? = none,
  driver: Text = "",
  note: Text = "",
}

pub fn Draft.of(delay: Delay) -> Draft {
  Delay { start, place, train, minutes, fault, driver, note } = delay
  Draft {
    day: clock.day_of(start),
    at: clock.time_of(start),
    place,
    train,
    minutes,
    fault,
    driver,
    note,
  }
}

pub table Problem | message: Str {
  no_start        | "Give the day and the time that it began."
  too_early       | "That's too long ago. Check the year."
  in_future       | "That time hasn't come yet. Check the day and the time."
  no_place        | "Say where it happened."
  no_train        | "Say which train was delayed."
  no_minutes      | "Say how many minutes were lost."
}

pub data KnownNames { places: List<Text>, trains: List<Text>, drivers: List<Text> }

pub fn KnownNames.of(entries: [Entry], network: Network) -> KnownNames {
  KnownNames {
    places: Set.of(network.stations() + entries.map(entry => entry.delay.place)).into_list(),
    trains: Set.of(entries.map(entry => entry.delay.train)).into_list(),
    drivers: Set.of(entries.map(entry => entry.delay.driver)).into_list(),
  }
}

pub fn Draft.to_delay(self, known: KnownNames, now: Minute) -> Delay {
  claim if succeeds { result.start <= now and result.minutes == @minutes }

  day = @day else fail Problem.no_start
  at = @at else fail Problem.no_start
  start = clock.minute_at(day, at) else fail Problem.too_early
  if start > now { fail Problem.in_future }
  place = spelled_as(@place, known.places)
  if place.is_empty() { fail Problem.no_place }
  train = spelled_as(@train, known.trains)
  if train.is_empty() { fail Problem.no_train }
  minutes = @minutes else fail Problem.no_minutes
  driver = spelled_as(@driver, known.drivers)
  Delay { start, place, train, minutes, fault: @fault, driver, note: @note.trim() }
}
