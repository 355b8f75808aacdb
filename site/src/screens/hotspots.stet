// The places and hours where small troubles spread furthest.
import ../frame { Frame }
import ../parts/period_picker { NothingFound, PeriodPicker }
import ../parts/worst_cases { WorstCases }
import ../rules/hotspots { Hotspots, Measure, Spot, Spread, small_troubles }
import ../rules/incidents { Incident }
import ../wording
import ./heat_grid { HeatGrid }
import ./heat_map { HeatMap }
import ./spot_button { selected_in }

const limits: List<Int> = [2, 3, 5, 10]

view HotspotsScreen(edit longest: Int = 5, edit measure: Measure = :total) at "/hotspots" in Frame {
  live troubles = small_troubles(period_picker.found, @longest)
  live spots = Hotspots.of(@troubles, @measure)
  live selected = selected_in(@spots)

  <title>"Hotspots · Subway Delay Daybook"</title>
  <header class="screen-head">
    <hgroup>
      <h1>"Where small troubles spread"</h1>
      <p>"Knock-on minutes, shown at the place and hour where their first delay began"</p>
    </hgroup>
    <PeriodPicker/>
  </header>
  <Settings longest={edit @longest} measure={edit @measure}/>
  if @selected is some(spot) {
    <div class="report">
      <div class="charts">
        <HeatMap spots={@spots} selected={spot}/>
        <HeatGrid spots={@spots} selected={spot}/>
      </div>
      <SpotDetail spot={spot} troubles={@troubles.filter(trouble => spot.has(trouble))}/>
    </div>
  } else {
    <NothingFound>"No trouble in this period began as small as that."</NothingFound>
  }
}

view Settings(edit longest: Int, edit measure: Measure) {
  <div class="row settings">
    <div class="row" role="group" aria-label="Troubles of up to">
      "Troubles of up to"
      <div class="segmented">
        for limit in limits {
          <button aria-pressed={@longest == limit} on.click={@longest = limit}>
            "{limit} min"
          </button>
        }
      </div>
    </div>
    <div class="row" role="group" aria-label="Knock-on">
      "Knock-on"
      <div class="segmented">
        for choice in Measure.all {
          <button aria-pressed={@measure == choice} on.click={@measure = choice}>
            {choice.label}
          </button>
        }
      </div>
    </div>
  </div>
}

view SpotDetail(spot: Spot, troubles: [Incident]) {
  spread = Spread.of(troubles)

  <article id="detail" class="panel detail" aria-label="The selected spot">
    <h2>{wording.spot_name(spot)}</h2>
    <dl class="figures">
      <div><dt>"Small troubles"</dt><dd>{spread.troubles.with_commas()}</dd></div>
      <div><dt>"Knock-on minutes"</dt><dd>{spread.knock_on.with_commas()}</dd></div>
      <div>
        <dt>"Later delays each"</dt>
        <dd>{(F64(spread.reached) / F64(spread.troubles)).to_fixed(1)}</dd>
      </div>
    </dl>
    <WorstCases incidents={troubles}/>
  </article>
}
