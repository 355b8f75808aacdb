import time { Date }
import ./clock { minutes_per_day }

// A run of whole days, including both ends.
pub data Period { first: Date, last: Date }

pub fn Period.day(day: Date) -> Period { Period { first: day, last: day } }

pub fn Period.has(self, minute: Int) -> Bool {
  @first.day_number() * minutes_per_day <= minute < (@last.day_number() + 1) * minutes_per_day
}

test "a day runs from its midnight up to the next" {
  day = Period.day(Date.from_day_number(1))
  expect [1439, 1440, 2879, 2880].map(minute => day.has(minute)) == [false, true, true, false]
}
