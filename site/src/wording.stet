// Phrases that several screens use.
import locale
import time { Date }
import ./rules/clock
import ./rules/delay { Delay }
import ./rules/hotspots { Spot }

// Such as "08:05", or "Mar 3, 08:05" if it began on another day than the one that's being read.
pub fn time_seen_from(day: Date, delay: Delay) -> Text {
  if clock.day_of(delay.start) == day { clock.label(delay.start) } else { day_and_time(delay) }
}

pub fn day_and_time(delay: Delay) -> Text {
  "{locale.date(clock.day_of(delay.start), :month_and_day)}, {clock.label(delay.start)}"
}

pub fn train_and_place(delay: Delay) -> Text { "Train {delay.train} at {delay.place}" }

pub fn train_and_time(delay: Delay) -> Text { "train {delay.train} ({day_and_time(delay)})" }

pub fn minutes(count: Int) -> Text { "{count.with_commas()} min" }

// Such as "2 min · Sticking door", or just "2 min" if it has no fault of its own.
pub fn minutes_and_fault(delay: Delay) -> Text {
  fault = delay.fault else return minutes(delay.minutes)
  "{minutes(delay.minutes)} · {fault.label}"
}

pub fn spot_name(spot: Spot) -> Text {
  hours = spot.hour.map(hour => "{clock.label(hour * 60)} to {clock.label(hour * 60 + 59)}")
  "{spot.place else "All places"}, {hours else "all day"}"
}
