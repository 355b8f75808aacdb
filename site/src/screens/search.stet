// Every delay that's been logged, to search, filter and export.
import browser
import fields
import icons { Icon }
import locale
import time { Date }
import extra/data_table { DataTable, FilterOption, Query }
import ../book
import ../frame { Frame }
import ../now
import ../parts/marks { Place }
import ../parts/opening { LinkToDelay }
import ../rules/blame { Standing, standing_of }
import ../rules/clock
import ../rules/log { Entry, Id }
import ../rules/csv_export { to_csv }
import ./importer { Importer }

data Row {
  id: Id,
  day: Date,
  at: Text,
  train: Text,
  place: Text,
  minutes: Int,
  standing: Standing,
  fault: Text,
  driver: Text,
  note: Text,
}

Row is fields.Fields

fn row_of(entry: Entry) -> Row {
  delay = entry.delay
  Row {
    id: entry.id,
    day: clock.day_of(delay.start),
    at: clock.label(delay.start),
    train: delay.train,
    place: delay.place,
    minutes: delay.minutes,
    standing: standing_of(entry),
    fault: delay.fault?.label else "",
    driver: delay.driver,
    note: delay.note,
  }
}

fn columns() -> List<data_table.Column> {
  standings = Standing.all.map(it => FilterOption { value: it.name, label: it.label })
  [
    data_table.column("day", "Day", cell_class: "card-top"),
    data_table.column("at", "Time", cell_class: "card-top"),
    data_table.column("train", "Train"),
    data_table.column("place", "Place", filter: true),
    data_table.column("minutes", "Minutes"),
    data_table.column("standing", "Kind", options: standings),
    data_table.column("fault", "Fault"),
    data_table.column("driver", "Driver"),
    data_table.column("note", "Note", cell_class: "wrap"),
  ]
}

view Search(
  edit search: Text = "",
  edit filter: Text = "",
  edit sort: Text = "",
  edit page: Int = 1,
  edit page_size: Int = 25,
) at "/search" in Frame {
  live query = Query {
    search: @search,
    filter: @filter,
    sort: @sort,
    page: @page,
    page_size: @page_size,
  }

  live rows = book.timeline.map(row_of)
  live table = data_table.table(
    @rows,
    row => row.id,
    columns(),
    @query,
    default_sort: "-day,-at",
    on.query: (@search, @filter, @sort, @page, @page_size) = value.parts(),
  )

  fn download() {
    entries = @table.matching_rows().filter_map(row => book.current.entries.get(row.id))
    Files.download(File([to_csv(book.ledger, entries)], "delays-{now.today}.csv"))
  }

  <title>"Search · Subway Delay Daybook"</title>
  <header class="screen-head">
    <hgroup>
      <h1>"Every delay"</h1>
      <p>"Filter by kind to find the unexplained ones, and open one to link it"</p>
    </hgroup>
    <Importer/>
    <button disabled={@table.total == 0} on.click={download()}>
      <Icon name={icons.download}/>"Export these as CSV"
    </button>
  </header>
  <div class="panel">
    <DataTable table={@table} label="Delays" empty="Nothing has been logged yet.">
      view cell(row, field) {
        match field {
          "day" => <LinkToDelay class="row-link" day={row.day} delay={row.id}>
            {locale.date(row.day)}
          </LinkToDelay>
          "place" => <Place name={row.place}/>
          "standing" => <span class="badge" class.warning={row.standing == :unexplained}>
            {row.standing.label}
          </span>
          else => "{@table.cell_text(row, field)}"
        }
      }
    </DataTable>
  </div>
}
