// The log as CSV. There's a row for each origin of each delay, so that the last column adds up to
// all the minutes that were lost, and can be summed by any of the others.
import csv
import ./blame { blame_label, portions_of }
import ./clock
import ./delay { Delay }
import ./log { Entry }
import ./trace { Ledger }

// A spreadsheet would read a train such as 007 as a number, unless its column is one of words.
table Column   | heading: Str   | format: csv.ColumnFormat {
  day          | "Day"          | :general
  time         | "Time"         | :general
  place        | "Place"        | :words
  train        | "Train"        | :words
  driver       | "Driver"       | :words
  note         | "Note"         | :words
  origin       | "Origin"       | :words
  origin_day   | "Origin day"   | :general
  origin_time  | "Origin time"  | :general
  origin_place | "Origin place" | :words
  origin_train | "Origin train" | :words
  minutes      | "Minutes"      | :general
}

// Without this, Excel doesn't take the file for UTF-8.
const byte_order_mark = "\u{feff}"

pub fn to_csv(ledger: Ledger, entries: [Entry]) -> Text {
  var out = csv.Writer.for_people(',', columns: Column.all.map(it => it.format))
  out.write_row(Column.all.map(it => it.heading))
  for entry in entries {
    for portion in portions_of(ledger, entry) {
      origin = portion.origin.delay
      about: List<Text> = [entry.delay.driver, entry.delay.note, blame_label(origin.fault)]
      out.write_row(whereabouts(entry.delay) + about + whereabouts(origin) + ["{portion.minutes}"])
    }
  }

  byte_order_mark + out.take_text()
}

fn whereabouts(delay: Delay) -> List<Text> {
  ["{clock.day_of(delay.start)}", clock.label(delay.start), delay.place, delay.train]
}
