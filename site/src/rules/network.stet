// The lines, which tell which stations are near each other.
import json { Json }
import ./names { spelled_as }

pub table Color | css: Literal {
  red           | "#d9382c"
  blue          | "#1f6fd0"
  green         | "#12894e"
  amber         | "#d98e04"
  violet        | "#8a4fc7"
  teal          | "#0d8f96"
  pink          | "#d6478f"
  gray          | "#6b7280"
}

// A station that's on several lines has the same name on each.
pub data Line { name: Text, color: Color, stations: List<Text> }

pub data Network { lines: List<Line> = [] }

pub Network is Json

pub fn Network.lines_at(self, place: Str) -> List<Line> {
  @lines.filter(line => line.stations.has(place))
}

pub fn Network.stations(self) -> List<Text> {
  Set.of(@lines.flat_map(line => line.stations)).into_list()
}

// The fewest stops between two stations without a change. It's none if no line has both.
pub fn Network.stops_between(self, from: Str, to: Str) -> Int? {
  @lines.filter_map(line => (try line.stations.find(from) - try line.stations.find(to)).abs()).min()
}

pub table LineProblem | message: Str {
  no_name             | "Give the line a name."
  name_taken          | "Another line has that name."
  too_short           | "List at least two stations, each on a row of its own."
  repeated_station    | "A station is listed twice."
}

pub fn Line.rows(self) -> Text { @stations.join("\n") }

// Reads a line as it was typed, with a station on each row.
pub fn Line.read(name: Str, color: Color, rows: Str, known_places: [Text]) -> Line {
  if name.is_blank() { fail LineProblem.no_name }
  var stations = List<Text>()
  for row in rows.lines() {
    station = spelled_as(row, known_places)
    if stations.has(spelled_as(station, stations)) { fail LineProblem.repeated_station }
    if not station.is_empty() { stations.push(station) }
  }

  if stations.size < 2 { fail LineProblem.too_short }
  Line { name: name.trim(), color, stations }
}

// Puts a line in the place of the one that's called `replacing`, or else at the end.
pub fn Network.put(edit self, line: Line, replacing: Str) {
  if @lines.any(other => other.name != replacing and other.name == line.name) {
    fail LineProblem.name_taken
  }

  match @lines.find_where(other => other.name == replacing) {
    some(at) => @lines[at] = line
    none => @lines.push(line)
  }
}

pub fn Network.remove(edit self, name: Str) { @lines.retain(line => line.name != name) }
