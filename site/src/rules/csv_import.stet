// Reads a control room's spreadsheet of delays, saved as CSV.
import csv
import time { Date, TimeOfDay }
import unicode
import ./clock { Minute }
import ./delay { Delay, Fault }
import ./draft { Draft, KnownNames, Problem }
import ./names { key_of }

table Column | heading: Str | is_needed: Bool {
  day        | "Day"        | true
  time       | "Time"       | true
  place      | "Place"      | true
  train      | "Train"      | true
  minutes    | "Minutes"    | true
  fault      | "Fault"      | false
  driver     | "Driver"     | false
  note       | "Note"       | false
}

// Why a whole file is refused.
pub type BadFile =
  | not_utf8
  | not_csv(csv.ParseError)
  | exported
  | lacks(headings: List<Text>)
  | doubles(heading: Text)

pub fn BadFile.message(self) -> Text {
  match self {
    :not_utf8 => "It isn't UTF-8 text. Save it from the spreadsheet as “CSV UTF-8”."
    :not_csv(error) => "It isn't valid CSV: on line {error.line}, {error.kind.message()}."
    :exported => "It has an “Origin day” heading, so it's this page's export, which splits a delay over several rows."
    :lacks(headings) => "Its first row has no heading for {headings.join(", ")}."
    :doubles(heading) => "It has more than one “{heading}” heading, so it isn't clear which to use."
  }
}

// Why one row is refused.
pub type BadRow = beyond_headings | extra_cells | day | time | fault | form(Problem)

pub fn BadRow.message(self) -> Str {
  match self {
    :beyond_headings => "It has something beyond the last heading. Put quotes around any cell that has a comma or a semicolon in it, or give that column a heading."
    :extra_cells => "It has more cells than the row of headings. Put quotes around any cell that has a comma or a semicolon in it, or delete the spare ones at the row's end."
    :day => "Write the day like 2027-02-28."
    :time => "Write the time like 08:05."
    :fault => "Leave the fault blank, or use one of the form's names, such as “Sticking door”."
    :form(problem) => problem.message
  }
}

pub type Reading = sound(Delay) | bad(BadRow)

// The number is the one that a spreadsheet shows beside the row.
pub data Row { number: Int, reading: Reading }

// Returns the rows that aren't blank, with their names as they're spelled in the file.
pub fn read_csv(file: [u8], now: Minute) -> List<Row> {
  text = file.utf8() else fail BadFile.not_utf8
  separator = separator_of(text)
  rows_in(csv.repair(text, separator), separator, now) catch csv.ParseError(error) {
    fail BadFile.not_csv(error)
  }
}

// The headings decide, since the other rows may be full of both commas and semicolons.
fn separator_of(text: Str) -> csv.Separator {
  if count_headings(text, ';') > count_headings(text, ',') { ';' } else { ',' }
}

fn count_headings(text: Str, separator: csv.Separator) -> Int {
  repaired = csv.repair(text, separator)
  var reader = csv.reader(repaired, separator)
  headings = read_headings(edit reader) catch csv.ParseError(_) { return 0 }
  Column.all.count(column => headings.has(key_of(column.heading)))
}

fn read_headings(edit reader: csv.Reader) -> List<Text> {
  while reader.next() {
    if not reader.row.all(is_blank) { return reader.row.map(cell => key_of(cell)) }
  }

  []
}

fn rows_in(text: Str, separator: csv.Separator, now: Minute) -> List<Row> {
  // No delay is read from a row that has cells beyond its headings.
  claim before delay_in(cells, _, _) {
    any read_headings(_) returned found { lies_under(cells, found) }
  }

  var reader = csv.reader(text, separator), rows = List<Row>()
  headings = read_headings(edit reader)
  positions = find_columns(headings)

  // A spreadsheet pads its headings with blanks, to the width of its longest row.
  width = headings.find_last_where(it => not it.is_empty()).map(last => last + 1) else 0
  while reader.next() {
    cells = reader.row

    // A separator in a cell that isn't quoted shifts the later cells, so none can be trusted.
    reading = if cells.size > width and not cells[width..].all(is_blank) {
      Reading.bad(:beyond_headings)
    } else if Column.all.all(column => cell(cells, positions, column).is_empty()) {
      continue
    } else if cells.size > headings.size {
      Reading.bad(:extra_cells)
    } else {
      Reading.sound(delay_in(cells, positions, now)) catch why { Reading.bad(why) }
    }

    rows.push(Row { number: reader.row_number, reading })
  }

  rows
}

// Each cell is below one of the first row's, and all that's written is at or before a heading.
spec fn lies_under(cells: [Text], headings: [Text]) -> Bool {
  cells.size <= headings.size and every at, it in cells {
    is_blank(it) or any later in at..headings.size { not headings[later].is_empty() }
  }
}

fn find_columns(headings: [Text]) -> Map<Column, Size> {
  if headings.has(key_of("Origin day")) { fail BadFile.exported }
  var positions = Map<Column, Size>(), missing = List<Text>()
  for column in Column.all {
    wanted = key_of(column.heading)
    if headings.count(it => it == wanted) > 1 { fail BadFile.doubles(column.heading) }
    match headings.find(wanted) {
      some(at) => positions[column] = at
      none => if column.is_needed { missing.push(column.heading) }
    }
  }

  if not missing.is_empty() { fail BadFile.lacks(missing) }
  positions
}

fn is_blank(cell: Text) -> Bool { unicode.trim(cell).is_empty() }

// It's blank if the file has no such column, or the row stops short of it.
fn cell(cells: [Text], positions: Map<Column, Size>, column: Column) -> Text {
  at = positions.get(column) else return ""
  unicode.trim(cells.get(at) else return "")
}

// The form judges the row, once it's in the shape that the form's fields would give it.
fn delay_in(cells: [Text], positions: Map<Column, Size>, now: Minute) -> Delay {
  day = cell(cells, positions, :day)
  if Date.parse(day) is none { fail BadRow.day }
  draft = Draft {
    day,
    at: read_time(cell(cells, positions, :time)) else fail BadRow.time,
    place: cell(cells, positions, :place),
    train: cell(cells, positions, :train),
    minutes: cell(cells, positions, :minutes),
    fault: read_fault(cell(cells, positions, :fault)),
    driver: cell(cells, positions, :driver),
    note: cell(cells, positions, :note),
  }

  no_names = KnownNames { places: [], trains: [], drivers: [] }
  draft.to_delay(no_names, now) catch problem { fail BadRow.form(problem) }
}

fn read_time(typed: Str) -> TimeOfDay? { TimeOfDay.parse(typed) else TimeOfDay.parse("0{typed}") }

const faults = Map.of(Fault.all, fault => (key_of(fault.label), fault))

// "None seen" is the form's name for having no fault.
fn read_fault(typed: Str) -> Fault? {
  wanted = key_of(typed)
  if wanted.is_empty() or wanted == "none seen" { return none }
  fault = faults.get(wanted) else fail BadRow.fault
  fault
}
