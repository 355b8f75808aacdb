// The sample's last day, which is written by hand to show each thing that the page does.
import time { Date }
import ../rules/clock { minutes_per_day }
import ../rules/delay { Delay, Fault, Minutes }
import ../rules/log { Entry }

data Row {
  id: Text,
  // The time as it's read aloud, so 752 is 07:52.
  at: Int,
  place: Text,
  train: Text,
  minutes: Minutes,
  fault: Fault? = none,
  after: List<Text> = [],
  driver: Text = "",
  note: Text = "",
}

const rows: List<Row> = [
  Row {
    id: "door",
    at: 752,
    place: "Market Cross",
    train: "104",
    minutes: 3,
    fault: :doors,
    note: "Second car. It closed on the fourth try.",
  },
  Row { id: "held-1", at: 754, place: "Old Mint", train: "107", minutes: 4, after: ["door"] },
  Row { id: "held-2", at: 757, place: "Saltworks", train: "110", minutes: 5, after: ["held-1"] },
  Row {
    id: "crossing",
    at: 756,
    place: "Market Cross",
    train: "203",
    minutes: 3,
    after: ["door"],
    note: "Waited for the connection.",
  },
  Row {
    id: "alarm",
    at: 800,
    place: "Cathedral",
    train: "101",
    minutes: 2,
    fault: :alarm,
    note: "Pulled by mistake.",
  },
  Row {
    id: "meeting",
    at: 803,
    place: "Market Cross",
    train: "113",
    minutes: 7,
    after: ["held-2", "alarm"],
    driver: "Okafor",
  },
  Row {
    id: "crossing-2",
    at: 801,
    place: "Canal Street",
    train: "206",
    minutes: 4,
    after: ["crossing"],
  },
  Row { id: "held-3", at: 809, place: "Old Mint", train: "116", minutes: 5, after: ["meeting"] },
  Row {
    id: "shift",
    at: 835,
    place: "North Gate",
    train: "119",
    minutes: 9,
    after: ["meeting"],
    driver: "Okafor",
    note: "The driver came in late for the next shift.",
  },
  Row { id: "signal", at: 1218, place: "Gasworks", train: "209", minutes: 14, fault: :signal },
  Row { id: "signal-1", at: 1226, place: "Airport", train: "212", minutes: 6, after: ["signal"] },
  Row { id: "crowd", at: 1731, place: "Union Square", train: "305", minutes: 2, fault: :crowding },
  Row { id: "crowd-1", at: 1734, place: "Museum", train: "308", minutes: 4, after: ["crowd"] },
  Row {
    id: "open",
    at: 1739,
    place: "Linden Park",
    train: "311",
    minutes: 5,
    note: "Held at a red signal.",
  },
  Row { id: "open-1", at: 1745, place: "Orchard End", train: "314", minutes: 3, after: ["open"] },
  Row { id: "mystery", at: 2110, place: "Observatory", train: "215", minutes: 2 },
]

pub fn story_on(day: Date) -> List<Entry> {
  rows.map(row => {
    Row { id, at, place, train, minutes, fault, after, driver, note } = row
    start = day.day_number() * minutes_per_day + at / 100 * 60 + at % 100
    Entry {
      id,
      delay: Delay { start, place, train, minutes, fault, driver, note },
      causes: Set.of(after),
    }
  })
}
