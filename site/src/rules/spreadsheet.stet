// The log as CSV. There's a row for each origin of each delay, so that the last column adds up to
// all the minutes that were lost, and can be summed by any of the others.
import csv
import ./blame { blame_label, portions_of }
import ./clock
import ./delay { Delay }
import ./log { Entry }
import ./trace { Ledger }

const headings: List<Text> = [
  "Day", "Time", "Place", "Train", "Driver", "Note", "Origin", "Origin day", "Origin time",
  "Origin place", "Origin train", "Minutes",
]

pub fn to_csv(ledger: Ledger, entries: [Entry]) -> Text {
  var out = csv.Writer.for_people(',')
  out.write_row(headings)
  for entry in entries {
    for portion in portions_of(ledger, entry) {
      origin = portion.origin.delay
      about: List<Text> = [entry.delay.driver, entry.delay.note, blame_label(origin.fault)]
      out.write_row(whereabouts(entry.delay) + about + whereabouts(origin) + ["{portion.minutes}"])
    }
  }

  out.take_text()
}

fn whereabouts(delay: Delay) -> List<Text> {
  ["{clock.day_of(delay.start)}", clock.label(delay.start), delay.place, delay.train]
}
