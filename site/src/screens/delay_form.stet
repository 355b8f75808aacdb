// The dialog in which a delay is logged or corrected.
import page
import router
import text_search
import widgets/combobox
import widgets/dialog
import ../book
import ../now
import ../parts/opening { open_saved }
import ../rules/clock { Minute }
import ../rules/delay { Fault }
import ../rules/draft { Draft, KnownNames, Problem }
import ../rules/log { Entry, Id, Refusal }
import ../wording

data Editing { id: Id, draft: Draft, opened: Minute }

var editing: Editing? = none

// The day and the time come from one reading of the clock, so midnight can't fall between them.
pub fn start_logging() {
  opened = now.read_clock()
  @editing = Editing { id: page.uuid(), draft: Draft.starting(opened), opened }
}

pub fn start_correcting(entry: Entry) {
  @editing = Editing { id: entry.id, draft: Draft.of(entry.delay), opened: now.read_clock() }
}

pub view OpenForm() {
  if @editing is some(open) {
    <DelayForm
      key={open.id}
      id={open.id}
      first={open.draft}
      opened={open.opened}
      on.close={@editing = none}
    />
  }
}

// A click outside doesn't close it, since that would lose what's been typed.
view DelayForm(id: Id, first: Draft, opened: Minute, on.close) {
  var draft = first
  var problem = ""

  // The delay itself is left out, so that its own spelling can be corrected.
  live known = KnownNames.of(book.timeline.filter(entry => entry.id != id), book.network)
  live places = @known.places.filter(place => text_search.contains(place, @draft.place.trim()))
  live title = if book.current.entries.has(id) { "Correct this delay" } else { "Log a delay" }

  task guard_typing {
    run while @draft != first

    await router.ask_before_leaving("Leave without saving this delay?")
  }

  fn save() {
    saved = book.current.entries.get(id)?.delay
    merged = @draft.over(first, saved.map(Draft.of) else first)

    // The delay's own minute and the form's have both come, even if the clocks have gone back
    // since.
    latest = max(max(saved?.start else 0, opened), now.read_clock())
    book.record(id, merged.to_delay(@known, latest)) catch e {
      @problem = match e {
        Problem(it) => it.message
        Refusal(it) => why_not_saved(it)
      }

      return
    }

    open_saved(book.current.entries[id], is_correction: saved is not none)
    on.close()
  }

  <dialog.AlertDialog aria-label={@title} on.close={on.close()}>
    <form on.submit={save()} on.input={@problem = ""}>
      <h2>{@title}</h2>
      <div class="fields">
        <label class="two">
          "Place"
          <combobox.Combobox
            autofocus
            text={@draft.place}
            options={@places}
            on.input={@draft.place = value}
            on.pick={@draft.place = value}
          >
            view row(place) { {place} }
          </combobox.Combobox>
        </label>
        <label>"Train" <input autocomplete="off" value={edit @draft.train}/></label>
        <label>
          "Minutes" <input inputmode="numeric" autocomplete="off" value={edit @draft.minutes}/>
        </label>
        <label class="two">"Began on" <input type="date" value={edit @draft.day}/></label>
        <label class="two">"Began at" <input type="time" value={edit @draft.at}/></label>
        <label class="two">
          "Fault"
          <select value={edit @draft.fault}>
            <option value="">"None seen"</option>
            for fault in Fault.all { <option value={fault.name}>{fault.label}</option> }
          </select>
        </label>
        <label class="two">
          "Driver (optional)" <input autocomplete="off" value={edit @draft.driver}/>
        </label>
        <label class="four">"Note (optional)" <textarea value={edit @draft.note}></textarea></label>
      </div>
      if not @problem.is_empty() { <p class="alert danger" role="alert">{@problem}</p> }
      <footer>
        <button type="button" on.click={on.close()}>"Cancel"</button>
        <button class="primary">"Save"</button>
      </footer>
    </form>
  </dialog.AlertDialog>
}

fn why_not_saved(refusal: Refusal) -> Text {
  match refusal {
    :before_cause(cause) =>
      "It has to begin after its cause, {wording.train_and_time(cause)}. Remove that link first."
    :after_effect(effect) =>
      "It has to begin before its effect, {wording.train_and_time(effect)}. Remove that link first."
    :missing | :not_earlier => "That couldn't be saved."
  }
}
