import messages
import time { Date, TimeOfDay }
import ../rules/examples { delay_at }
import ../rules/log { in_order }

with Intl = messages.English {}

fn entry_at(day: Str, at: Str, train: Str, place: Str) -> Entry {
  date = Date.parse(day) else panic("not a day")
  start =
    clock.minute_at(date, TimeOfDay.parse(at) else panic("not a time")) else panic("too early")
  Entry { id: "{day} {at} {train} {place}", delay: delay_at(start, 2, place: place, train: train) }
}

fn effect() -> Entry { entry_at("2027-03-01", "09:00", "7", "Zoo") }

// Each delay is crowded by others whose day, time, train and place contain its own, or look like
// one of the other three.
fn crowd() -> List<Entry> {
  trains = List.filled_by(9, at => "1{at}") + ["1", "2", "08:00", "Mar"]
  var entries = List<Entry>()
  for day in ["2024-02-29", "2026-02-02", "2027-02-02", "2027-02-20", "2027-03-01"] {
    for at in ["08:00", "08:01"] {
      for place in ["Mill", "Mill, east", "1 Market", "Feb 2 Square"] {
        for train in trains { entries.push(entry_at(day, at, train, place)) }
      }
    }
  }

  in_order(entries)
}

test "every earlier delay can be found by its day, time, train and place" {
  set_time_limit(120s)
  (timeline, later) = (crowd(), effect())
  next_day = Date { year: 2027, month: 3, day: 2 }
  for cause in timeline {
    as_listed = wording.delay_name_seen_from(next_day, cause.delay)
    for typed in [as_listed, cause.id] {
      found = latest_matches(later, timeline, typed)
      expect found.has(cause.id) and found.size <= 8
    }
  }
}

fn offers(typed: Str) -> List<Id> {
  timeline = [
    entry_at("2024-02-29", "08:00", "1", "Mill"),
    entry_at("2026-02-02", "08:00", "1", "Mill"),
    entry_at("2027-02-02", "08:00", "1", "Mill"),
    entry_at("2027-02-20", "08:00", "1", "Market"),
    entry_at("2027-02-21", "08:00", "2", "May 1 Square"),
    entry_at("2027-03-01", "08:00", "3", "Mill"),
    entry_at("2027-03-01", "09:00", "4", "Mill"),
  ]
  latest_matches(effect(), timeline, typed).map(id => copy id[..10])
}

test offers {
  "Feb 2"            => ["2027-02-02", "2026-02-02"]
  "mill  FEB 2,08:0" => ["2027-02-02", "2026-02-02"]
  "2026-02-02"       => ["2026-02-02"]
  "Feb 2 Market"     => []
  "Feb 2 Feb 20"     => []
  "Feb 29"           => ["2024-02-29"]
  "Mar 1"            => ["2027-03-01"]
  "mar"              => ["2027-02-20"]
  "May 1"            => ["2027-02-21"]
  "May 2"            => []
}

test "the matches stay latest first, and just the earliest makes way for one that's named in full" {
  trains = List.filled_by(10, at => "1{at}")
  timeline = in_order((trains + ["1"]).map(train => entry_at("2027-02-02", "08:00", train, "Mill")))
  found = latest_matches(effect(), timeline, "Feb 2, 08:00 Train 1 at Mill")
  expect found == [19, 18, 17, 16, 15, 14, 13, 1].map(train => "2027-02-02 08:00 {train} Mill")
}
