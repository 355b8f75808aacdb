// The menu that switches between the daybooks, and backs up the open one.
import browser
import icons { Icon }
import router
import uploads
import widgets/dialog
import widgets/menus
import widgets/toasts
import ./book
import ./now
import ./records { Daybook }
import ./rules/backup { Backup, read_backup, write_backup }

pub fn switch_book(daybook: Daybook) {
  book.open(daybook)
  router.push("/")
}

pub view BookMenu() {
  var is_backing_up = false

  <menus.Menu class="ghost" aria-label="Daybook menu">
    view label() {
      if book.is_sample { "Sample" } else { "My daybook" }
      <Icon name={icons.chevron_down}/>
    }
    <menus.RadioItem checked={not book.is_sample} on.click={switch_book(:own)}>
      "My own daybook"
    </menus.RadioItem>
    <menus.RadioItem checked={book.is_sample} on.click={switch_book(:sample)}>
      "The sample subway"
    </menus.RadioItem>
    <hr/>
    <menus.MenuItem on.click={@is_backing_up = true}>"Back up or restore…"</menus.MenuItem>
    if book.is_sample {
      <menus.MenuItem on.click={reset_sample()}>"Start the sample over…"</menus.MenuItem>
    }
  </menus.Menu>
  if @is_backing_up { <BackupDialog on.close={@is_backing_up = false}/> }
}

action reset_sample() {
  skip if running

  if await dialog.confirm(
    "Start the sample over?",
    detail: "Your changes to it will go.",
    accept: "Start over",
  ) {
    book.write_sample()
    router.push("/")
  }
}

view BackupDialog(on.close) {
  <dialog.Dialog aria-label="Back up or restore" on.close={on.close()}>
    <h2>"Back up or restore"</h2>
    <p>
      "A daybook is kept only in this browser, and clearing the browser's data erases it."
      " A backup has all its delays, links and lines."
    </p>
    if book.is_sample {
      <p class="alert warning">
        "The sample is open, so a backup will have nothing from your own daybook."
      </p>
    } else if not book.is_all_read {
      <p class="alert warning">
        "Some of this daybook hasn't been read, and a backup will leave that out."
      </p>
    }
    <footer>
      <button on.click={on.close()}>"Close"</button>
      <uploads.FileButton
        accept=".json,application/json"
        multiple={false}
        on.files={
          restore(value.first() else return)
          on.close()
        }
      >
        "Restore a backup"
      </uploads.FileButton>
      <button class="primary" on.click={download()}>"Download a backup"</button>
    </footer>
  </dialog.Dialog>
}

fn download() {
  name = if book.is_sample { "sample-daybook" } else { "daybook" }
  Files.download(File([write_backup(book.current, book.network)], "{name}-{now.today}.json"))
}

action restore(file: File) {
  skip if running

  found = read_backup(await Files.read_text(file) else "") else {
    toasts.show("That file isn't a daybook's backup, so nothing was changed.", kind: :error)
    return
  }

  if await dialog.confirm(
    "Replace your own daybook?",
    detail: warning_for(found),
    accept: "Replace",
    is_destructive: true,
  ) {
    book.restore(found.log, found.network)
    router.push("/")
    toasts.show("Restored {count_delays(found.log.entries.size)}.", kind: :success)
  }
}

fn warning_for(found: Backup) -> Text {
  (ours, theirs) = (count_delays(book.own_size), count_delays(found.log.entries.size))
  warning = "Its lines and {ours} will be replaced by the backup's lines and {theirs}, for good."
  if found.broken_links == 0 { return warning }
  links = found.broken_links.with_noun("link", "links")
  "{warning} {links} with no earlier cause will be left out."
}

fn count_delays(count: Int) -> Text { count.with_noun("delay", "delays") }
