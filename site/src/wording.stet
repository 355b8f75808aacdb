// Phrases that several screens use.
import locale
import time { Date }
import ./rules/clock
import ./rules/delay { Delay }
import ./rules/hotspots { Spot }
import ./rules/ranking { Grouping, Recurring }

// Such as "Mar 3".
pub fn day_name(day: Date) -> Text { locale.date(day, :month_and_day) }

pub fn day_and_time(delay: Delay) -> Text {
  "{day_name(clock.day_of(delay.start))}, {clock.label(delay.start)}"
}

// Such as "08:05", or "Mar 3, 08:05" if it began on another day than the one that's being read.
pub fn time_seen_from(day: Date, delay: Delay) -> Text {
  day_unless(day, delay) + clock.label(delay.start)
}

// Such as "08:05 Train 1 at Mill".
pub fn delay_name(delay: Delay) -> Text {
  "{clock.label(delay.start)} Train {delay.train} at {delay.place}"
}

// The same, after its day if that isn't the one that's being read.
pub fn delay_name_seen_from(day: Date, delay: Delay) -> Text {
  day_unless(day, delay) + delay_name(delay)
}

// A cause or an origin is read from its effect's day.
pub fn cause_name(cause: Delay, effect: Delay) -> Text {
  delay_name_seen_from(clock.day_of(effect.start), cause)
}

fn day_unless(day: Date, delay: Delay) -> Text {
  began = clock.day_of(delay.start)
  if began == day { "" } else { "{day_name(began)}, " }
}

pub fn train_and_time(delay: Delay) -> Text { "train {delay.train} ({day_and_time(delay)})" }

pub fn minutes(count: Int) -> Text { "{count.with_commas()} min" }

// Such as "2 min · Sticking door", or just "2 min" if it has no fault of its own.
pub fn minutes_and_fault(delay: Delay) -> Text {
  fault = delay.fault else return minutes(delay.minutes)
  "{minutes(delay.minutes)} · {fault.label}"
}

pub fn fault_name(row: Recurring, by: Grouping) -> Text {
  (label, site) = (row.culprit.fault.label, row.culprit.site)
  match by {
    :place => "{label} at {site}"
    :train => "{label} on train {site}"
    :kind => label
  }
}

pub fn spot_name(spot: Spot) -> Text {
  hours = spot.hour.map(hour => "{clock.label(hour * 60)} to {clock.label(hour * 60 + 59)}")
  "{spot.place else "All places"}, {hours else "all day"}"
}
