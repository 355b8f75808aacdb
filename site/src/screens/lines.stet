// Where a control room describes its own subway.
import icons { Icon }
import router
import widgets/dialog
import ../book
import ../frame { Frame }
import ../parts/strip_map { StripMap }
import ../rules/draft { KnownNames }
import ../rules/edits { newest }
import ../rules/network { Color, Line }

view Lines() at "/lines" in Frame {
  var editing: Line? = none

  <title>"Lines · Subway Delay Daybook"</title>
  <header class="screen-head">
    <hgroup>
      <h1>"Lines"</h1>
      <p>"With the stations in order, delays at nearby stops can be suggested as causes"</p>
    </hgroup>
    <button class="primary" on.click={@editing = blank_line()}>
      <Icon name={icons.plus}/>"Add a line"
    </button>
  </header>
  if book.network.lines.is_empty() {
    <div class="panel empty">
      <Icon name={icons.route}/>
      <h2>"There are no lines yet"</h2>
      <p>"You can log delays without them. They add a map, and better suggestions."</p>
    </div>
  }
  for i, line in book.network.lines key i {
    <section class="panel line" aria-label="{line.name} line">
      <StripMap line={line}/>
      <div class="row">
        <button class="ghost small" aria-label="Edit {line.name}" on.click={@editing = line}>
          "Edit"
        </button>
        <button class="ghost small" aria-label="Remove {line.name}" on.click={remove(line.name)}>
          "Remove"
        </button>
      </div>
    </section>
  }
  if @editing is some(line) { <LineForm line={line} on.close={@editing = none}/> }
}

fn blank_line() -> Line {
  unused = Color.all.first_where(color => not book.network.lines.any(line => line.color == color))
  Line { name: "", color: unused else :gray, stations: [] }
}

action remove(name: Text) {
  skip if running

  detail = "The delays that were logged along it are kept."
  if await dialog.confirm(
    "Remove the {name} line?",
    detail: detail,
    accept: "Remove",
    is_destructive: true,
  ) {
    book.change_network(network => network.remove(name))
  }
}

view LineForm(line: Line, on.close) {
  var name = line.name
  var color = line.color
  var rows = line.rows()
  var problem = ""
  live title = if line.name.is_empty() { "Add a line" } else { "Edit the {line.name} line" }

  task guard_typing {
    run while @name != line.name or @color != line.color or @rows != line.rows()

    await router.ask_before_leaving("Leave without saving this line?")
  }

  fn save() {
    replacing = line.name
    var others = copy book.network
    others.remove(replacing)
    saved = copy (book.network.lines.first_where(it => it.name == replacing) else line)
    new_color = newest(line.color, @color, saved.color)
    new_rows = newest(line.rows(), @rows, saved.rows())
    {
      typed = Line.read(@name, new_color, new_rows, KnownNames.of(book.timeline, others).places)
      book.change_network(network => network.put(typed, replacing))
    } catch e {
      @problem = e.message
      return
    }

    on.close()
  }

  <dialog.AlertDialog aria-label={@title} on.close={on.close()}>
    <form on.submit={save()} on.input={@problem = ""}>
      <h2>{@title}</h2>
      <label>"Name" <input autofocus autocomplete="off" value={edit @name}/></label>
      <label>
        "Color"
        <select value={edit @color}>
          for choice in Color.all { <option value={choice.name}>{choice.name}</option> }
        </select>
      </label>
      <label>
        "Stations"
        <textarea aria-label="Stations" value={edit @rows}></textarea>
        <small>
          "One on each row, from end to end. Renaming one doesn't change delays that are already logged."
        </small>
      </label>
      if not @problem.is_empty() { <p class="alert danger" role="alert">{@problem}</p> }
      <footer>
        <button type="button" on.click={on.close()}>"Cancel"</button>
        <button class="primary">"Save"</button>
      </footer>
    </form>
  </dialog.AlertDialog>
}
