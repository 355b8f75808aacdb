// Where and when small troubles spread. Knock-on minutes are counted at the place and the hour at
// which their trouble began, and not where they were lost.
import ./clock
import ./incidents { Incident }

// A trouble counts whether or not its fault is known, since its place and its hour are.
pub fn small_troubles(incidents: [Incident], longest: Int) -> List<Incident> {
  incidents.filter(incident => incident.size <= longest)
}

pub table Measure | label: Str    | unit: Str {
  total           | "In all"      | "knock-on minutes"
  average         | "Per trouble" | "knock-on minutes per trouble"
}

pub data Spread { troubles: Int = 0, knock_on: Int = 0, reached: Int = 0 }

pub fn Spread.of(troubles: [Incident]) -> Spread {
  Spread {
    troubles: troubles.size,
    knock_on: troubles.sum(it => it.knock_on()),
    reached: troubles.sum(it => it.reached),
  }
}

// An average is rounded to whole minutes.
pub fn Spread.by(self, measure: Measure) -> Int {
  match measure {
    :total => @knock_on
    :average => if @troubles == 0 { 0 } else { (2 * @knock_on + @troubles) / (2 * @troubles) }
  }
}

// A place, an hour of the day, or both.
pub data Spot { place: Text? = none, hour: Int? = none }

pub fn Spot.has(self, trouble: Incident) -> Bool {
  (@place is none or @place == trouble.delay.place)
    and (@hour is none or @hour == clock.hour_of(trouble.delay.start))
}

pub type Hotspots { pub readonly measure: Measure, spreads: Map<Spot, Spread> }

pub fn Hotspots.of(troubles: [Incident], measure: Measure) -> Hotspots {
  var groups = Map<Spot, List<Incident>>()
  for trouble in troubles {
    (place, hour) = (trouble.delay.place, clock.hour_of(trouble.delay.start))
    for spot in [Spot { place }, Spot { hour }, Spot { place, hour }] {
      groups.get_or_insert(spot, []).push(trouble)
    }
  }

  Hotspots { measure, spreads: Map.of_pairs(groups.map((spot, group) => (spot, Spread.of(group)))) }
}

// It's none if no small trouble began there.
pub fn Hotspots.at(self, spot: Spot) -> Int? { @spreads.get(spot)?.by(@measure) }

fn Hotspots.worst_first(self, is_wanted: fn(Spot) -> Bool) -> List<Spot> {
  @spreads.keys().filter(is_wanted).sorted_by(spot => {
    (-@spreads[spot].by(@measure), spot.place else "", spot.hour else 0)
  })
}

pub fn Hotspots.places(self) -> List<Spot> { @worst_first(spot => spot.hour is none) }
pub fn Hotspots.hours(self) -> List<Spot> { @worst_first(spot => spot.place is none) }

pub fn Hotspots.cells(self) -> List<Spot> {
  @worst_first(spot => spot.place is not none and spot.hour is not none)
}

pub fn Hotspots.largest_of(self, spots: [Spot]) -> Int {
  spots.filter_map(spot => @at(spot)).max() else 0
}

// Every hour from the earliest that had a trouble to the latest.
pub fn Hotspots.hours_spanned(self) -> List<Int> {
  hours = @hours().filter_map(spot => spot.hour)
  first = hours.min() else return []
  List.filled_by((hours.max() else first) - first + 1, i => first + i)
}
