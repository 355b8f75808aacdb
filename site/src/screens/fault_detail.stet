// One recurring fault's history.
import locale
import ../book
import ../parts/marks { FaultIcon }
import ../parts/worst_cases { WorstCases }
import ../rules/period { Period }
import ../rules/ranking { Grouping, Recurring }
import ../rules/trend { history_of, percent_of }
import ../wording

const most_bars = 60

pub view FaultDetail(row: Recurring, by: Grouping, period: Period) {
  times = row.incidents.size.with_noun("time", "times")
  reach = F64(row.incidents.sum(it => it.reached)) / F64(row.incidents.size)

  <article id="detail" class="panel detail" aria-label="The selected fault">
    <h2><FaultIcon fault={row.culprit.fault}/>{wording.fault_name(row, by)}</h2>
    <p class="summary">
      "It happened {times}, for {row.typical().to_fixed(1)} minutes on average."
      if row.knock_on() > 0 {
        " Each spread to {reach.to_fixed(1)} later delays on average,"
        " which added {wording.minutes(row.knock_on())} in all."
      } else {
        " No later delay was traced to it."
      }
    </p>
    <History row={row} period={period}/>
    <WorstCases incidents={row.incidents}/>
  </article>
}

view History(row: Recurring, period: Period) {
  live days_each = if period.days() <= most_bars {
    1
  } else {
    7 * period.days().ceil_div(7 * most_bars)
  }

  live bars = history_of(row.incidents, book.ledger, period, @days_each)
  live largest = @bars.map(bar => bar.minutes).max() else 0

  each = if @days_each == 1 { "each day" } else { "every {@days_each} days" }

  <figure>
    <h3>"History "<small>"Minutes {each}, up to {@largest}"</small></h3>
    <div class="history" role="img" aria-label="Minutes {each}, up to {@largest}">
      for bar in @bars {
        <span data-tip="From {wording.day_name(bar.first)}: {wording.minutes(bar.minutes)}">
          <i style.height="{percent_of(bar.minutes, @largest)}%"></i>
        </span>
      }
    </div>
    <figcaption class="chart-foot">
      <span>{locale.date(period.first)}</span>
      <span>{locale.date(period.last)}</span>
    </figcaption>
  </figure>
}
