// The lines, with a circle at each station whose area is how far its troubles spread.
import ../book
import ../parts/strip_map { StripMap }
import ../rules/hotspots { Hotspots, Spot }
import ../rules/trend { percent_of }
import ./spot_button { SpotButton }

const widest_circle = 44.0
const narrowest_with_figure = 22.0

pub view HeatMap(spots: Hotspots, selected: Spot) {
  live largest = spots.largest_of(spots.places())

  <section class="panel" aria-label="Along the lines">
    <h2>"Along the lines "<small>"An interchange is shown on each of its lines"</small></h2>
    if book.network.lines.is_empty() {
      <p class="muted"><a href="/lines">"Add your lines"</a>" to see these places on a map."</p>
    }
    for i, line in book.network.lines key i {
      <StripMap line={line}>
        view mark(place) {
          spot = Spot { place }
          amount = spots.at(spot) else return
          width = widest_circle * (percent_of(amount, @largest) / 100.0).sqrt()
          <SpotButton spots={spots} spot={spot} selected={selected} class="plain circle">
            <i style.width="{width}px" style.height="{width}px">
              if width >= narrowest_with_figure { "{amount}" }
            </i>
          </SpotButton>
        }
      </StripMap>
    }
  </section>
}
