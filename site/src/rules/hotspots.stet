// Where and when small troubles spread. Knock-on minutes are counted at the place and the hour at
// which their trouble began, and not where they were lost.
import ./clock
import ./incidents { Incident }

// A trouble counts whether or not its fault is known, since its place and its hour are.
pub fn small_troubles(incidents: [Incident], longest: Int) -> List<Incident> {
  claim result == incidents.filter(it => it.size <= longest)

  incidents.filter(incident => incident.size <= longest)
}

pub table Measure | label: Str    | unit: Str {
  total           | "In all"      | "knock-on minutes"
  average         | "Per trouble" | "knock-on minutes per trouble"
}

pub data Spread { troubles: Int = 0, knock_on: Int = 0, reached: Int = 0 }

pub fn Spread.of(troubles: [Incident]) -> Spread {
  claim is_spread_of(result, troubles)

  Spread {
    troubles: troubles.size,
    knock_on: troubles.sum(it => it.knock_on()),
    reached: troubles.sum(it => it.reached),
  }
}

spec fn is_spread_of(spread: Spread, troubles: [Incident]) -> Bool {
  spread.troubles == troubles.size
    and spread.knock_on == troubles.sum(it => it.total - it.own)
    and spread.reached == troubles.sum(it => it.reached)
}

// An average is rounded to whole minutes, and a half goes up.
pub fn Spread.by(self, measure: Measure) -> Int {
  claim if measure == :total { result == @knock_on }
  claim if measure == :average and @troubles > 0 and @knock_on >= 0 {
    -@troubles < 2 * (result * @troubles - @knock_on) <= @troubles
  }

  match measure {
    :total => @knock_on
    :average => if @troubles == 0 { 0 } else { (2 * @knock_on + @troubles) / (2 * @troubles) }
  }
}

// A place, an hour of the day, or both.
pub data Spot { place: Text? = none, hour: Int? = none }

pub fn Spot.has(self, trouble: Incident) -> Bool {
  claim result == began_at(self, trouble)

  (@place is none or @place == trouble.delay.place)
    and (@hour is none or @hour == clock.hour_of(trouble.delay.start))
}

spec fn began_at(spot: Spot, trouble: Incident) -> Bool {
  (spot.place else trouble.delay.place) == trouble.delay.place
    and (spot.hour else (trouble.delay.start / 60 % 24)) == trouble.delay.start / 60 % 24
}

pub type Hotspots { pub readonly measure: Measure, spreads: Map<Spot, Spread> }

pub fn Hotspots.of(troubles: [Incident], measure: Measure) -> Hotspots {
  claim result.measure == measure and not result.spreads.has(Spot {})

  // Each place, each hour and each pair of them has the figures of just the troubles that began
  // there.
  claim every spot: Spot {
    here = troubles.filter(it => began_at(spot, it))
    spot == Spot {} or match result.spreads.get(spot) {
      some(spread) => not here.is_empty() and is_spread_of(spread, here)
      none => here.is_empty()
    }
  }

  var groups = Map<Spot, List<Incident>>()
  for at, trouble in troubles {
    invariant every spot, group in groups { spot != Spot {} and not group.is_empty() }
    invariant every spot: Spot {
      spot == Spot {}
        or (groups.get(spot) else []) == troubles[..at].filter(it => began_at(spot, it))
    }

    (place, hour) = (trouble.delay.place, clock.hour_of(trouble.delay.start))
    for spot in [Spot { place }, Spot { hour }, Spot { place, hour }] {
      groups.get_or_insert(spot, []).push(trouble)
    }
  }

  Hotspots { measure, spreads: Map.of_pairs(groups.map((spot, group) => (spot, Spread.of(group)))) }
}

// It's none if no small trouble began there.
pub fn Hotspots.at(self, spot: Spot) -> Int? {
  claim match @spreads.get(spot) {
    some(spread) => result == spread.by(@measure)
    none => result is none
  }

  @spreads.get(spot)?.by(@measure)
}

fn Hotspots.worst_first(self, is_wanted: fn(Spot) -> Bool) -> List<Spot> {
  @spreads.keys().filter(is_wanted).sorted_by(spot => {
    (-@spreads[spot].by(@measure), spot.place else "", spot.hour else 0)
  })
}

spec fn Hotspots.is_worst_first(self, spots: [Spot]) -> Bool {
  every i in 1..spots.size { (@at(spots[i - 1]) else 0) >= (@at(spots[i]) else 0) }
}

pub fn Hotspots.places(self) -> List<Spot> {
  claim @is_worst_first(result)
  claim is_permutation(result, @spreads.keys().filter(spot => spot.hour is none))

  @worst_first(spot => spot.hour is none)
}

pub fn Hotspots.hours(self) -> List<Spot> {
  claim @is_worst_first(result)
  claim is_permutation(result, @spreads.keys().filter(spot => spot.place is none))

  @worst_first(spot => spot.place is none)
}

pub fn Hotspots.cells(self) -> List<Spot> {
  claim @is_worst_first(result)
  claim is_permutation(
    result,
    @spreads.keys().filter(spot => spot.place is not none and spot.hour is not none),
  )

  @worst_first(spot => spot.place is not none and spot.hour is not none)
}

pub fn Hotspots.largest_of(self, spots: [Spot]) -> Int {
  spots.filter_map(spot => @at(spot)).max() else 0
}

// Every hour from the earliest that had a trouble to the latest.
pub fn Hotspots.hours_spanned(self) -> List<Int> {
  hours = @hours().filter_map(spot => spot.hour)
  first = hours.min() else return []
  List.filled_by((hours.max() else first) - first + 1, i => first + i)
}
