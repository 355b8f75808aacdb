// Brings a spreadsheet's delays into one's own daybook, after a preview.
import fields
import icons { Icon }
import router
import uploads
import extra/data_table
import widgets/dialog
import widgets/toasts
import ../book
import ../now
import ../rules/clock
import ../rules/delay { Delay }
import ../rules/draft { KnownNames }
import ../rules/intake { Counts, Judged, judge, new_delays }
import ../rules/csv_import { Row, read_csv }
import ../wording

type Chosen = rows(List<Row>) | refused(reason: Text)

pub view Importer() {
  var name = ""
  var chosen: Chosen? = none

  action read(file: File) {
    restart if running

    bytes = await Files.read_bytes(file)
    @name = Files.name(file)
    @chosen = contents_of(bytes)
  }

  <uploads.FileButton
    accept=".csv,text/csv"
    multiple={false}
    on.files={read(value.first() else return)}
  >
    <Icon name={icons.upload}/>"Import a CSV"
  </uploads.FileButton>
  match @chosen {
    some(:rows(rows)) => <Preview name={@name} rows={rows} on.close={@chosen = none}/>
    some(:refused(reason)) => <Refused name={@name} reason={reason} on.close={@chosen = none}/>
    none => {}
  }
}

// The clock is read just once, so a row that's refused as being in the future stays refused.
fn contents_of(file: List<u8>?) -> Chosen {
  bytes = file else return :refused("The browser couldn't read it. Try choosing it again.")
  Chosen.rows(read_csv(bytes, now.read_clock())) catch why { Chosen.refused(why.message()) }
}

view Refused(name: Str, reason: Str, on.close) {
  <dialog.Dialog aria-label="The file was refused" on.close={on.close()}>
    <div class="parts">
      <h2>"{name} can't be imported"</h2>
      <p class="alert danger" role="alert">{reason}</p>
      <p class="muted">
        "Nothing was saved. A file needs the headings Day, Time, Place, Train and Minutes,"
        " and may have Fault, Driver and Note."
      </p>
    </div>
    <footer><button on.click={on.close()}>"Close"</button></footer>
  </dialog.Dialog>
}

view Preview(name: Str, rows: [Row], on.close) {
  // It follows the daybook, so what another tab logs meanwhile isn't logged again.
  live known = KnownNames.of(book.own_log.timeline(), book.own_network)
  live judged = judge(rows, book.own_log, @known)
  live counts = Counts.of(@judged)
  live remarks = @judged.filter_map(remark_on)

  fn confirm() {
    delays = new_delays(@judged)
    latest = delays.map(it => it.start).max() else return
    book.import_delays(delays)
    toasts.show("Imported {delays.size.with_noun("delay", "delays")}.", kind: :success)
    router.push("/?day={clock.day_of(latest)}")
    on.close()
  }

  <dialog.AlertDialog class="preview" aria-label="Import a CSV" on.close={on.close()}>
    <div class="parts">
      <h2>"Import {name}"</h2>
      <dl>
        <div><dt>"New"</dt><dd>{@counts.new.with_commas()}</dd></div>
        <div><dt>"Repeated"</dt><dd>{@counts.repeated.with_commas()}</dd></div>
        <div><dt>"Refused"</dt><dd>{@counts.refused.with_commas()}</dd></div>
      </dl>
      <p class="muted">
        if @counts.new == 0 {
          "No row is new, so there's nothing to log."
        } else {
          "The new rows go into your own daybook, with no links. Any others are skipped."
        }
      </p>
      if book.is_unavailable or book.own_unreadable_delays > 0 {
        <p class="alert warning">
          "Some of your daybook couldn't be read, and a row that repeats any of that counts as new."
        </p>
      }
      if not @remarks.is_empty() { <Remarks remarks={@remarks}/> }
    </div>
    <footer>
      <button on.click={on.close()}>"Cancel"</button>
      <button class="primary" disabled={@counts.new == 0} on.click={confirm()}>
        "Import {@counts.new.with_noun("delay", "delays")}"
      </button>
    </footer>
  </dialog.AlertDialog>
}

data Remark { number: Int, is_refused: Bool, why: Text }
Remark is fields.Fields

fn remark_on(row: Judged) -> Remark? {
  match row.verdict {
    :new(_) | :same => none
    :refused(why) => Remark { number: row.number, is_refused: true, why: why.message() }
    :differs(given, kept) => {
      why = "It has {summary(given)}. The delay that it repeats keeps {summary(kept)}."
      Remark { number: row.number, is_refused: false, why }
    }
  }
}

fn summary(delay: Delay) -> Text {
  "{wording.minutes(delay.minutes)} ({delay.fault?.label else "no fault"})"
}

view Remarks(remarks: List<Remark>) {
  live columns = [
    data_table.column("number", "Row"),
    data_table.column("why", "Why it's skipped", cell_class: "wrap"),
  ]
  live table = data_table.table(remarks, it => "{it.number}", @columns, default_sort: "number")

  <data_table.Table table={@table} label="Rows to check" class="remarks" cards={false}>
    view cell(row, field) {
      if field == "number" {
        "{row.number}"
      } else {
        <span class="badge" class.warning={row.is_refused}>
          if row.is_refused { "Refused" } else { "Differs" }
        </span>
        " {row.why}"
      }
    }
  </data_table.Table>
  if @table.page_count > 1 { <data_table.Footer table={@table}/> }
}
