import time { Date }
import ./clock { minutes_per_day }

// A run of whole days, including both ends.
pub data Period { first: Date, last: Date }

pub fn Period.day(day: Date) -> Period { Period { first: day, last: day } }

// It's shorter if it would begin before the calendar does.
pub fn Period.ending(last: Date, days: Int) -> Period {
  Period { first: last.plus_days(1 - days) else last, last }
}

pub fn Period.days(self) -> Int { time.days_between(@first, @last) + 1 }

pub fn Period.has(self, minute: Int) -> Bool {
  claim result == (@first.day_number() <= minute.floor_div(24 * 60) <= @last.day_number())

  @first.day_number() * minutes_per_day <= minute < (@last.day_number() + 1) * minutes_per_day
}

test "a day runs from its midnight up to the next" {
  day = Period.day(Date.from_day_number(1))
  expect [1439, 1440, 2879, 2880].map(minute => day.has(minute)) == [false, true, true, false]
}

test "a period can be found from its last day and its length" {
  period = Period.ending(Date.from_day_number(30), 7)
  expect period.first.day_number() == 24 and period.days() == 7
}
