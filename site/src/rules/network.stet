// The lines, which tell which stations are near each other.
import json { Json }

pub table Color | css: Literal {
  red           | "#d9382c"
  blue          | "#1f6fd0"
  green         | "#12894e"
  amber         | "#d98e04"
  violet        | "#8a4fc7"
  teal          | "#0d8f96"
  pink          | "#d6478f"
  gray          | "#6b7280"
}

// A station that's on several lines has the same name on each.
pub data Line { name: Text, color: Color, stations: List<Text> }

pub data Network { lines: List<Line> = [] }

pub Network is Json

pub fn Network.lines_at(self, place: Str) -> List<Line> {
  @lines.filter(line => line.stations.has(place))
}

pub fn Network.stations(self) -> List<Text> {
  Set.of(@lines.flat_map(line => line.stations)).into_list()
}

// The fewest stops between two stations without a change. It's none if no line has both.
pub fn Network.stops_between(self, from: Str, to: Str) -> Int? {
  @lines.filter_map(line => (try line.stations.find(from) - try line.stations.find(to)).abs()).min()
}
