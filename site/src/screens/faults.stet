// The ranking of original faults by all the harm that they did.
import locale
import ../frame { Frame }
import ../parts/period_picker { NothingFound, PeriodPicker }
import ../parts/totals { Balance }
import ../rules/incidents { Totals }
import ../rules/ranking { Grouping, Ranks, Recurring, ranks_in, rank }
import ../wording
import ./fault_detail { FaultDetail }
import ./fault_table { FaultTable, id_of }

view Faults(edit by: Grouping = :place, edit fault: Text = "") at "/faults" in Frame {
  live totals = Totals.of(period_picker.found)
  live ranked = rank(period_picker.found, @by)
  live ranks = ranks_in(@ranked)
  live selected = @ranked.first_where(row => id_of(row) == @fault) else @ranked.first()

  <title>"Faults · Subway Delay Daybook"</title>
  <header class="screen-head">
    <hgroup>
      <h1>"What costs most"</h1>
      <p>"Original faults, ranked by every minute that was traced back to them"</p>
    </hgroup>
    <PeriodPicker/>
  </header>
  <section class="panel overview" aria-label="The period's minutes">
    <Balance totals={@totals}/>
    if @ranked.find_where(row => row.is_small_and_recurring()) is some(at) {
      <Finding row={@ranked[at]} ranks={@ranks[at]} by={@by} all_minutes={@totals.all()}/>
    }
  </section>
  if @selected is some(row) {
    <div class="report">
      <section class="panel flush" aria-label="Ranking">
        <div class="panel-bar">
          <h2>"Ranking "<small>"▲ places gained by counting knock-on"</small></h2>
          <div class="segmented" role="group" aria-label="Grouping">
            for grouping in Grouping.all {
              <button aria-pressed={@by == grouping} on.click={@by = grouping}>
                {grouping.label}
              </button>
            }
          </div>
        </div>
        <FaultTable key={@by} ranked={@ranked} ranks={@ranks} by={@by} selected={id_of(row)}/>
      </section>
      <FaultDetail row={row} by={@by} period={period_picker.chosen}/>
    </div>
  } else {
    <NothingFound>"No minutes in this period were traced to a fault."</NothingFound>
  }
}

view Finding(row: Recurring, ranks: Ranks, by: Grouping, all_minutes: Int) {
  share = locale.percent(F64(row.total) / F64(all_minutes))
  (traced, logged) = (ranks.as_traced, ranks.as_logged)

  <div class="finding">
    <small>"The costliest small, recurring fault"</small>
    <h2>{wording.fault_name(row, by)}</h2>
    <p>
      "It's only {row.typical().to_fixed(1)} minutes a time, but it caused {share} of all delay."
      if logged > traced { " Tracing lifts it from number {logged} to number {traced}." }
    </p>
  </div>
}
