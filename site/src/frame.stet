// What surrounds every screen.
import icons { Icon }
import router
import widgets/dialog
import widgets/shortcuts
import widgets/toasts
import widgets/tooltips
import ./book
import ./book_menu { BookMenu, switch_book }
import ./screens/delay_form
import ./screens/merge_form

type Command = new_delay | undo | redo

const commands: List<shortcuts.Command<Command>> = [
  shortcuts.Command { id: :new_delay, label: "Log a delay", keys: "n" },
  shortcuts.Command { id: :undo, label: "Undo", keys: "mod+z" },
  shortcuts.Command { id: :redo, label: "Redo", keys: "mod+shift+z" },
]

fn run(command: Command) {
  match command {
    :new_delay => delay_form.start_logging()
    :undo => book.undo()
    :redo => book.redo()
  }
}

pub view Frame(children: view()) {
  var listener = shortcuts.Listener()

  <div class="shell" on.keydown={if @listener.press(event, commands) is some(id) { run(id) }}>
    <header>
      <a class="brand" href="/"><Icon name={icons.train_front_tunnel}/>"Delay Daybook"</a>
      <Nav/>
      <div class="row tools"><UndoButtons/><BookMenu/></div>
    </header>
    <main>
      if book.is_loading {
        <p class="empty" role="status">"Opening the daybook…"</p>
      } else {
        if book.is_sample { <SampleNotice/> }
        <StorageTrouble/>
        children()
      }
    </main>
    <delay_form.OpenForm/>
    <merge_form.OpenForm/>
    <dialog.ConfirmDialog/>
    <toasts.ToastList/>
    <tooltips.Tooltips/>
  </div>
}

view Nav() {
  <nav>
    <a href="/" aria-current={mark_if_at("")}><Icon name={icons.notebook_pen}/>"Daybook"</a>
    <a href="/explain" aria-current={mark_if_at("explain")}>
      <Icon name={icons.lightbulb}/>"To explain"
    </a>
    <a href="/faults" aria-current={mark_if_at("faults")}>
      <Icon name={icons.chart_bar_decreasing}/>"Faults"
    </a>
    <a href="/hotspots" aria-current={mark_if_at("hotspots")}>
      <Icon name={icons.flame}/>"Hotspots"
    </a>
    <a href="/search" aria-current={mark_if_at("search")}><Icon name={icons.search}/>"Search"</a>
    <a href="/lines" aria-current={mark_if_at("lines")}><Icon name={icons.route}/>"Lines"</a>
  </nav>
}

fn mark_if_at(segment: Str) -> Str? {
  if (router.segments().first() else "") == segment { "page" } else { none }
}

view UndoButtons() {
  undoes = book.history.next_undo()
  redoes = book.history.next_redo()

  <button
    class="ghost icon"
    aria-label="Undo"
    data-tip="Undo {undoes else ""}"
    disabled={undoes is none}
    on.click={book.undo()}
  >
    <Icon name={icons.undo_2}/>
  </button>
  <button
    class="ghost icon"
    aria-label="Redo"
    data-tip="Redo {redoes else ""}"
    disabled={redoes is none}
    on.click={book.redo()}
  >
    <Icon name={icons.redo_2}/>
  </button>
}

view StorageTrouble() {
  unreadable = book.unreadable_delays

  if book.is_unavailable {
    <p class="alert danger">
      "This browser won't open its storage, so saved delays are missing and new ones may be lost."
    </p>
  }
  if unreadable > 0 {
    <p class="alert warning">
      "{unreadable.with_noun("saved delay", "saved delays")} couldn't be read, and every figure leaves that out."
    </p>
  }
  if book.are_lines_unreadable {
    <p class="alert warning">"The saved lines couldn't be read, and are left out."</p>
  }
}

view SampleNotice() {
  <p class="sample-notice">
    <span>
      <strong>"This is a made-up subway."</strong>
      " Pick a delay to see where its minutes began, or change anything."
      " Your own daybook is kept apart."
    </span>
    <button class="link" on.click={switch_book(:own)}>"Open my daybook"</button>
  </p>
}
