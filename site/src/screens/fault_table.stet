import fields
import extra/data_table { Query }
import ../parts/detail { reveal_detail, turned_to }
import ../parts/marks { FaultIcon }
import ../rules/delay { Fault }
import ../rules/ranking { Grouping, Ranks, Recurring }
import ../rules/trend { percent_of }
import ../wording

data Row {
  id: Text,
  rank: Int,
  fault: Fault,
  name: Text,
  times: Int,
  own: Int,
  knock_on: Int,
  total: Int,
  ranks_gained: Int,
}

Row is fields.Fields

pub fn id_of(row: Recurring) -> Text { "{row.culprit.fault.name}-{row.culprit.site}" }

fn row_of(row: Recurring, ranks: Ranks, by: Grouping) -> Row {
  Row {
    id: id_of(row),
    rank: ranks.as_traced,
    fault: row.culprit.fault,
    name: wording.fault_name(row, by),
    times: row.incidents.size,
    own: row.own(),
    knock_on: row.knock_on(),
    total: row.total,
    ranks_gained: ranks.as_logged - ranks.as_traced,
  }
}

pub view FaultTable(ranked: [Recurring], ranks: [Ranks], by: Grouping, selected: Str) {
  var query = Query { page_size: 10 }
  live columns = [
    data_table.column("rank", "#", cell_class: "wide-only"),
    data_table.column("name", "Fault", cell_class: "card-top"),
    data_table.column("times", "Times"),
    data_table.column("own", "Direct"),
    data_table.column("knock_on", "Knock-on"),
    data_table.column("total", "Total minutes"),
  ]
  live rows = List.filled_by(ranked.size, at => row_of(ranked[at], ranks[at], by))
  live table = data_table.table(
    @rows,
    row => row.id,
    @columns,
    @query,
    default_sort: "rank",
    on.query: @query = value,
  )
  live largest = ranked.first()?.total else 0

  task keep_selection_in_view {
    restart on selected

    @query = turned_to(@query, @table.matching_rows().find_where(row => row.id == selected))
  }

  <data_table.Table table={@table} label="Faults" class="faults">
    view cell(row, field) {
      match field {
        "name" => <NameCell row={row} by={by} is_selected={row.id == selected}/>
        "total" => <span class="harm">
          <span class="track">
            <span class="split-bar" style.width="{percent_of(row.total, @largest)}%">
              <i data-part="direct" style.flex-grow="{row.own}"></i>
              <i data-part="knock-on" style.flex-grow="{row.knock_on}"></i>
            </span>
          </span>
          <strong>{row.total.with_commas()}</strong>
        </span>
        else => "{@table.cell_text(row, field)}"
      }
    }
  </data_table.Table>
  if ranked.size > 10 {
    <div class="panel-foot"><data_table.Footer table={@table}/></div>
  }
}

view NameCell(row: Row, by: Grouping, is_selected: Bool) {
  <span class="name">
    <FaultIcon fault={row.fault}/>
    <a
      class="row-link"
      href="/faults?by={by.name}&fault={row.id}"
      aria-current={if is_selected { "true" }}
      on.click={reveal_detail()}
    >
      {row.name}
    </a>
    if row.ranks_gained > 0 {
      <small>"▲{row.ranks_gained}"</small>
    }
  </span>
}
