// Times as the control room's wall clock shows them. They have no zone, so a daybook reads the same
// on every device.
import time { Date, TimeOfDay }

pub const minutes_per_day = 24 * 60

// Minutes since the start of 1970, up to the end of the year 9999.
pub type Minute = Int where 0 <= it < 2_932_897 * minutes_per_day

// It's none before 1970.
pub fn minute_at(day: Date, of_day: TimeOfDay) -> Minute? {
  Minute.of(day.day_number() * minutes_per_day + of_day.hour * 60 + of_day.minute)
}

pub fn day_of(minute: Minute) -> Date { Date.from_day_number(minute / minutes_per_day) }

pub fn hour_of(minute: Minute) -> Int {
  claim result == minute / 60 % 24

  minute % minutes_per_day / 60
}

pub fn time_of(minute: Minute) -> TimeOfDay {
  TimeOfDay.from_ms_since_midnight(minute % minutes_per_day * 60_000)
}

// The time on a 24-hour clock, such as "07:42".
pub fn label(minute: Int) -> Text {
  of_day = minute.floor_mod(minutes_per_day)
  "{(of_day / 60).zero_pad(2)}:{(of_day % 60).zero_pad(2)}"
}

test "a minute gives back its day and its time" (minute: Minute) {
  expect minute_at(day_of(minute), time_of(minute)) == minute
}

expect label(minutes_per_day + 7 * 60 + 5) == "07:05"
expect hour_of(minutes_per_day - 1) == 23
