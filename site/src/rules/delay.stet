// What a controller writes down about one delay.
import json { Json }
import unicode
import ./clock { Minute, minutes_per_day }

pub table Fault | label: Str {
  doors         | "Sticking door"
  signal        | "Signal fault"
  points        | "Points failure"
  brakes        | "Brake fault"
  power         | "Power dip"
  alarm         | "Passenger alarm"
  illness       | "Ill passenger"
  crowding      | "Crowded platform"
  obstruction   | "Object on track"
  crew          | "Missing crew"
  other         | "Other fault"
}

// A day is the limit, since a longer stoppage is a closure and not a delay.
pub const longest_delay = minutes_per_day

pub type Minutes = Int where 1 <= it <= longest_delay

pub data Delay {
  start: Minute,
  place: Text,
  train: Text,
  minutes: Minutes,
  // It's none if nothing was seen to go wrong with this train, as when it was only held.
  fault: Fault? = none,
  driver: Text = "",
  note: Text = "",
}

pub Delay is Json

pub fn Delay.end(self) -> Int { @start + @minutes }

// This delay, with the other's fault, driver and note wherever its own is blank.
pub fn Delay.filled_from(self, other: Delay) -> Delay {
  claim result == Delay { ..self, fault: result.fault, driver: result.driver, note: result.note }
  claim result.fault == if @fault is none { other.fault } else { @fault }
  claim result.driver == if unicode.trim(@driver).is_empty() { other.driver } else { @driver }
  claim result.note == if unicode.trim(@note).is_empty() { other.note } else { @note }

  var filled = copy self
  if @fault is none { filled.fault = other.fault }
  if unicode.trim(@driver).is_empty() { filled.driver = other.driver }
  if unicode.trim(@note).is_empty() { filled.note = other.note }
  filled
}
