import ./clock { minutes_per_day }
import ./examples { five_delays_csv, two_days }
import ./csv_export { to_csv }
import ./trace { Ledger }

// 09:00 on March 1, 2027.
const nine: Minute = Date { year: 2027, month: 3, day: 1 }.day_number() * minutes_per_day + 9 * 60

fn told(file: Str) -> List<Text> {
  read_csv(file, nine).map(row => match row.reading {
    :sound(it) => {
      began = "{clock.day_of(it.start)} {clock.label(it.start)}"
      rest = "{it.place}|{it.train}|{it.minutes}|{it.fault?.name else ""}|{it.driver}|{it.note}"
      "{row.number}: {began}|{rest}"
    }
    :bad(why) => "{row.number}: {why.message()}"
  })
}

fn reading_of(row: Str) -> Reading {
  read_csv("Day,Time,Place,Train,Minutes,Fault\n{row}", nine)[0].reading
}

test "each row gives a delay, whatever ends its lines" {
  expect told(five_delays_csv.replace("\n", each("\n", "\r\n", "\r"))) == [
    "2: 2027-02-28 08:00|Mill|1|2|doors||",
    "3: 2027-02-28 08:01|Zoo|2|4|alarm||",
    "4: 2027-02-28 08:03|quay|3|9|||Held, doors open",
    "5: 2027-02-28 08:40|Hill|3|3||Ng|",
    "6: 2027-02-28 15:00|Dock|4|5|||",
  ]
}

test "the headings settle the separator, and come in any order and capitals" {
  file = "\u{feff}"
    + `"Wind, rain, snow, ice, fog, sun, hail";" MINUTES";train;Place;Time;Day;;`
    + "\na,b,c,d,e,f,g,h,i;1,440;007; Mill,  east ;09:00:59;2027-03-01;;"
  expect told(file) == ["2: 2027-03-01 09:00|Mill, east|007|1440|||"]
}

test "rows are numbered as in the spreadsheet, past blank rows and notes of several lines" {
  file = """
    ,,,,,,
    Day,Time,Place,Train,Minutes,Note,Weather
    2027-02-28,08:00,Mill,1,2,"One
    ""two"" three"

    , ,,,,,
    ,,,,,,rain
    2027-02-28,08:00,Mill,2
    2027-02-28,08:00,Mill,3,2,,
    """
  expect told(file) == [
    "3: 2027-02-28 08:00|Mill|1|2|||One\n\"two\" three",
    "7: Say how many minutes were lost.",
    "8: 2027-02-28 08:00|Mill|3|2|||",
  ]
}

test "a day or a time in any other shape is refused" {
  for day in ["", "01/02/2027", "2027-2-28", "2027-02-29", "27-02-28", "2027-02-28 08:00"] {
    expect reading_of("{day},08:00,Mill,1,2") == :bad(:day)
  }

  for at in ["", "8", "805", "8:5", "8.05", "24:00", "08:60", "08:05:", "8:05 PM", "008:05"] {
    expect reading_of("2027-02-28,{at},Mill,1,2") == :bad(:time)
  }
}

test reading_of {
  "2027-03-01,09:01,Mill,1,2"            => :bad(:form(:in_future))
  "1969-12-31,09:01,Mill,1,2"            => :bad(:form(:too_early))
  "2027-02-28,08:00, ,1,2"               => :bad(:form(:no_place))
  "2027-02-28,08:00,Mill,,2"             => :bad(:form(:no_train))
  "2027-02-28,08:00,Mill,1,1441"         => :bad(:form(:wrong_minutes))
  "2027-02-28,08:00,Mill,1,2.5"          => :bad(:form(:wrong_minutes))
  "2027-02-28,08:00,Mill,1,2,doors"      => :bad(:fault)
  "2027-02-28,08:00,Mill,1,2,,held, too" => :bad(:beyond_headings)
  "2027-02-28,08:00,Mill,3,2,,,,,"       => :bad(:extra_cells)
  ",,,,,,held"                           => :bad(:beyond_headings)
}

test "a column with no heading is ignored if it's before the last heading" {
  expect told(
    "Day,Time,,Place,Train,Minutes,Weather,\n2027-02-28,08:00,x,Mill,1,2,rain,\n,,x,,,,rain,,,"
  ) == ["2: 2027-02-28 08:00|Mill|1|2|||"]
}

test "a fault is any of the form's names, in any capitals" {
  for fault in Fault.all { expect read_fault(fault.label.upper_ascii()) == fault }
  expect read_fault("") is none and read_fault("None Seen") is none
}

test "a file is refused whole, with its own reason" {
  exported = to_csv(Ledger.of(two_days()), two_days().timeline())
  expect read_csv(exported, nine) fails BadFile.exported
  expect read_csv(concat([five_delays_csv, [u8(0xe2)], "telet"]), nine) fails BadFile.not_utf8
  expect read_csv(five_delays_csv.replace(`open"`, "open"), nine) fails BadFile.not_csv(_)
  expect read_csv(five_delays_csv.replace("Minutes", "Mins"), nine) fails BadFile.lacks(["Minutes"])
  expect read_csv(five_delays_csv.replace("Note", "time"), nine) fails BadFile.doubles("Time")
  expect read_csv("", nine) fails BadFile.lacks(["Day", "Time", "Place", "Train", "Minutes"])
}

type Few = Int where 0 <= it <= 3
type Position = Int where 0 <= it <= 7

// Any row that a spreadsheet saves is as wide as its headings, which may end in blanks.
test "a row is never imported with a stray separator in any of its cells" (
  optional: Few,
  are_filled: [Bool; 3],
  padding: Few,
  stray: Position,
  is_semicolon: Bool,
) {
  separator = if is_semicolon { ";" } else { "," }
  headings: List<Text> = ["Day", "Time", "Place", "Train", "Minutes", "Note", "Driver", "Weather"]
  var cells: List<Text> = ["2027-02-28", "08:05", "1", "2", "3"]
  for at in 0..optional {
    cells.push(if are_filled[at] { "4" } else { "" })
  }

  end = separator.repeat(padding)
  first_row = headings[..cells.size].join(separator) + end
  expect read_csv("{first_row}\n{cells.join(separator)}{end}", nine)[0].reading is :sound(_)

  cells[stray % cells.size].add("{separator}5")
  expect read_csv("{first_row}\n{cells.join(separator)}{end}", nine)[0].reading is :bad(_)
}
