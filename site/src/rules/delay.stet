// What a controller writes down about one delay.
import json { Json }
import ./clock { Minute }

pub table Fault | label: Str {
  doors         | "Sticking door"
  signal        | "Signal fault"
  points        | "Points failure"
  brakes        | "Brake fault"
  power         | "Power dip"
  alarm         | "Passenger alarm"
  illness       | "Ill passenger"
  crowding      | "Crowded platform"
  obstruction   | "Object on track"
  crew          | "Missing crew"
  other         | "Other fault"
}

// A day is the limit, since a longer stoppage is a closure and not a delay.
pub type Minutes = Int where 1 <= it <= 1440, "Enter whole minutes, from 1 to 1440."

pub data Delay {
  start: Minute,
  place: Text,
  train: Text,
  minutes: Minutes,
  // It's none if nothing was seen to go wrong with this train, as when it was only held.
  fault: Fault? = none,
  driver: Text = "",
  note: Text = "",
}

pub Delay is Json

pub fn Delay.end(self) -> Int { @start + @minutes }
