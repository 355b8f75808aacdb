// A row for each place and a column for each hour, with the hours' own figures as bars on top.
import ../parts/marks { Place }
import ../rules/hotspots { Hotspots, Spot }
import ../rules/trend { percent_of }
import ./spot_button { SpotButton }

const rows_at_first = 8

pub view HeatGrid(spots: Hotspots, selected: Spot) {
  var shows_all = false
  live places = spots.places()
  live listed = if @shows_all { @places } else { @places[..min(rows_at_first, @places.size)] }
  live hours = spots.hours_spanned()
  live hottest = spots.largest_of(spots.cells())
  live tallest = spots.largest_of(spots.hours())

  <section class="panel" aria-label="By place and hour">
    <h2>"By place and hour"</h2>
    <div class="scroller">
      <div class="grid" style.--hours="{@hours.size}">
        <div class="line">
          <span class="corner">"All places"</span>
          for hour in @hours {
            <SpotButton spots={spots} selected={selected} spot={Spot { hour }} class="plain hour">
              <span>
                <i style.height="{percent_of(spots.at(Spot { hour }) else 0, @tallest)}%"></i>
              </span>
              {hour.zero_pad(2)}
            </SpotButton>
          }
        </div>
        for place in @listed key place {
          <div class="line">
            <SpotButton spots={spots} selected={selected} spot={place} class="plain name">
              <Place name={place.place else ""}/><strong>"{spots.at(place) else 0}"</strong>
            </SpotButton>
            for hour in @hours {
              spot = Spot { ..place, hour }
              if spots.at(spot) is some(amount) {
                heat = percent_of(amount, @hottest).sqrt() * 10.0
                <SpotButton
                  spots={spots}
                  selected={selected}
                  spot={spot}
                  class="plain cell"
                  class.hot={heat > 70.0}
                  style.--heat="{heat}%"
                >
                  "{amount}"
                </SpotButton>
              } else {
                <span class="cell"></span>
              }
            }
          </div>
        }
      </div>
    </div>
    if @places.size > rows_at_first {
      <button class="link" on.click={@shows_all = not @shows_all}>
        if @shows_all { "Show only the worst places" } else { "Show all {@places.size} places" }
      </button>
    }
  </section>
}
