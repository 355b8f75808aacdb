import fields
import icons { Icon }
import time { Date }
import extra/data_table { Query }
import ../book
import ../parts/detail { is_detail_below, turned_to }
import ../parts/marks { FaultIcon, Place, tone_of }
import ../parts/opening { LinkWithinDay }
import ../rules/blame { blame_label, portions_of, standing_of }
import ../rules/clock
import ../rules/log { Entry, Id }
import ../rules/suggestions { suggest }

data Row { id: Id, start: Text, train: Text, place: Text, minutes: Int }
Row is fields.Fields

fn row_of(entry: Entry) -> Row {
  delay = entry.delay
  Row {
    id: entry.id,
    start: clock.label(delay.start),
    train: delay.train,
    place: delay.place,
    minutes: delay.minutes,
  }
}

pub view DayTable(entries: [Entry], day: Date, selected: Str) {
  var query = Query { page_size: 100 }
  live columns = [
    data_table.column("start", "Time"),
    data_table.column("train", "Train"),
    data_table.column("place", "Place"),
    data_table.column("minutes", "Min"),
    data_table.column("origins", "Origin", has_data: false),
  ]
  live table = data_table.table(
    entries.map(row_of),
    row => row.id,
    @columns,
    query: @query,
    default_sort: "start",
    on.query: @query = value,
  )

  task keep_selection_in_view {
    restart on selected

    @query = turned_to(@query, @table.matching_rows().find_where(row => row.id == selected))
    await next_draw()
    if not is_detail_below() { Window.scroll_into_view("selected-delay") }
  }

  <data_table.Table table={@table} label="The day's delays" class="day-table" cards={false}>
    view cell(row, field) {
      match field {
        "start" => <LinkWithinDay
          id={if row.id == selected { "selected-delay" }}
          class="row-link time"
          day={day}
          delay={row.id}
          is_selected={row.id == selected}
          aria-label="{row.start}, train {row.train}"
        >
          {row.start}
        </LinkWithinDay>
        "place" => <Place name={row.place}/>
        "origins" => if book.current.entries.get(row.id) is some(entry) {
          <TracedTo entry={entry}/>
        }
        else => "{@table.cell_text(row, field)}"
      }
    }
  </data_table.Table>
  if @table.page_count > 1 { <data_table.Footer table={@table}/> }
}

// Names the origin that has the most of a delay's minutes, and counts the others.
view TracedTo(entry: Entry) {
  portions = portions_of(book.ledger, entry)
  largest = portions.max_by(portion => portion.minutes) else return
  fault = largest.origin.delay.fault

  <span class="traced-to" class.passed={not largest.is_own} data-tone={tone_of(fault)}>
    if largest.is_own {
      <FaultIcon fault={fault}/>
    } else {
      <Icon name={icons.corner_down_right}/><span class="sr-only">"Knock-on of "</span>
    }
    <span class="words">{blame_label(fault)}</span>
    if portions.size > 1 { <small>" +{portions.size - 1}"</small> }
    if standing_of(entry) == :unexplained
        and not suggest(entry, book.timeline, book.network).is_empty() {
      <span class="hint" data-tip="A cause is suggested">
        <Icon name={icons.lightbulb}/><span class="sr-only">"A cause is suggested"</span>
      </span>
    }
  </span>
}
