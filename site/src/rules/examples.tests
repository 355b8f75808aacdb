// Small logs for the tests of the rules.
import time { Date, DayNumber }
import ./clock { Minute }
import ./delay { Delay, Fault, Minutes }
import ./log { Log }
import ./period { Period }

pub fn delay_at(
  start: Minute,
  minutes: Minutes,
  fault: Fault? = none,
  place: Str = "Mill",
  train: Str = "1",
) -> Delay {
  Delay { start, minutes, fault, place, train }
}

// Each link is a cause and then its effect.
pub fn log_of(delays: [(Str, Delay)], links: [(Str, Str)] = []) -> Log {
  var log = Log()
  for (id, delay) in delays { log.record(id, delay) }
  for (cause, effect) in links { log.link(cause, effect) }
  log
}

// a caused b, which caused c.
pub fn three_in_a_row() -> Log {
  log_of(
    [("a", delay_at(10, 3)), ("b", delay_at(20, 3)), ("c", delay_at(30, 3))],
    [("a", "b"), ("b", "c")],
  )
}

// Day 0 has two small door faults at Mill that spread, one long signal fault that doesn't, and a
// delay that nobody explained. The second door's chain runs on past midnight.
pub fn two_days() -> Log {
  log_of(
    [
      ("door", delay_at(480, 2, fault: :doors, train: "1")),
      ("mystery", delay_at(481, 4, place: "Quay", train: "2")),
      ("held", delay_at(485, 9, train: "3")),
      ("signal", delay_at(700, 10, fault: :signal, place: "Quay", train: "1")),
      ("late door", delay_at(1438, 3, fault: :doors, train: "4")),
      ("next day", delay_at(1441, 7, train: "5")),
    ],
    [("door", "held"), ("mystery", "held"), ("late door", "next day")],
  )
}

pub fn days(first: DayNumber, last: DayNumber) -> Period {
  Period { first: Date.from_day_number(first), last: Date.from_day_number(last) }
}

// With so few lengths and times, shares often tie and delays often begin in the same minute.
pub type Slot = Int where 0 <= it <= 5
pub type Few = Int where 0 <= it <= 3
pub data Drawn { start: Slot, extra_minutes: Few, kept: Few, is_caused_by: [Bool; 6] }

// The delays are at two places, on both sides of the first midnight.
pub fn drawn_log(drawn: [Drawn]) -> Log {
  var log = Log()
  for id, it in drawn {
    place = if id % 2 == 0 { "Mill" } else { "Quay" }
    log.record("{id}", delay_at(1437 + it.start, 1 + it.extra_minutes, place: place))
  }

  for id, it in drawn {
    for cause, other in drawn {
      if it.is_caused_by[cause] and other.start < it.start { log.link("{cause}", "{id}") }
    }

    log.keep("{id}", it.kept)
  }

  log
}

// A door and an alarm may both have held train 3 at Quay, which is late again at Hill. Nothing
// explains train 4. Some of the cells are written loosely, as a spreadsheet's may be.
pub const five_delays_csv = """
  Day,Time,Place,Train,Minutes,Fault,Driver,Note
  2027-02-28,08:00,Mill,1,2,Sticking door,,
  2027-02-28,08:01,Zoo,2,4,passenger alarm,,
  2027-02-28,8:03:59,quay,3,9,,,"Held, doors open"
  2027-02-28,08:40,Hill,3,3,,Ng,
  2027-02-28,15:00,Dock,4,5,,,
  """
