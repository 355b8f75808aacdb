// A place or an hour that can be picked, in any of the hotspots' charts.
import ../parts/detail { reveal_detail }
import ../rules/hotspots { Hotspots, Spot }
import ../wording

var picked: Spot? = none

// It's the worst place and hour, unless the spot that was picked is still among these.
pub fn selected_in(spots: Hotspots) -> Spot? {
  if @picked is some(spot) and spots.at(spot) is not none { return spot }
  spots.cells().first()
}

pub view SpotButton(spots: Hotspots, spot: Spot, selected: Spot, children: view(), ...button) {
  label = "{wording.spot_name(spot)}: {spots.at(spot) else 0} {spots.measure.unit}"

  <button
    aria-label={label}
    data-tip={label}
    aria-pressed={spot == selected}
    disabled={spots.at(spot) is none}
    on.click={
      @picked = spot
      reveal_detail()
    }
    ...
  >
    children()
  </button>
}
