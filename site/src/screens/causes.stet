// Where a controller links a delay to the earlier ones that caused it.
import icons { Icon }
import widgets/combobox
import ../book
import ../parts/suggested_cause { SuggestedCause }
import ../rules/log { Entry, KeptMinutes }
import ../rules/suggestions { suggest }
import ../rules/trace { passed_back }
import ../wording
import ./lookup { latest_matches }

pub view Causes(entry: Entry) {
  live passed = passed_back(book.current, entry)

  <section aria-label="Causes" tabindex="-1">
    <h3>"Caused by"</h3>
    if @passed.is_empty() {
      <p class="muted">"No earlier delay is linked to this one."</p>
    }
    <ul class="links">
      for share in @passed {
        cause = book.current.entries.get(share.id) else continue
        name = wording.cause_name(cause.delay, entry.delay)
        <li>
          <div>{name}<small>"Takes {wording.minutes(share.minutes)}"</small></div>
          <button
            class="ghost icon small"
            aria-label="Unlink {name}"
            data-tip="Unlink"
            on.click={book.unlink(cause.id, entry.id)}
          >
            <Icon name={icons.unlink}/>
          </button>
        </li>
      }
    </ul>
    if not @passed.is_empty() { <OwnMinutes entry={entry}/> }
    <Suggested entry={entry}/>
    <CausePicker entry={entry}/>
  </section>
}

view OwnMinutes(entry: Entry) {
  live own = entry.own_minutes()

  <label class="own">
    <span>
      "Minutes it would have lost anyway: "<strong>"{@own} of {entry.delay.minutes}"</strong>
    </span>
    <input
      type="range"
      aria-label="Minutes it would have lost anyway"
      min="0"
      max={entry.delay.minutes}
      value={@own}
      on.change={book.keep(entry.id, KeptMinutes.of(value) else return)}
    />
    if entry.delay.fault is some(fault) and @own == 0 {
      <small>"Its “{fault.label}” isn't counted as an original fault until it keeps some."</small>
    }
  </label>
}

view Suggested(entry: Entry) {
  // A delay that already has a cause doesn't need its suggestions in the way.
  var is_open = entry.causes.is_empty()
  live offered = suggest(entry, book.timeline, book.network)

  if @offered.is_empty() { return }
  if not @is_open {
    <button class="link" on.click={@is_open = true}>
      "Show {@offered.size.with_noun("more suggestion", "more suggestions")}"
    </button>
    return
  }
  <h3>"Suggested "<small>"Not counted until you accept"</small></h3>
  <ul class="suggestions">
    for it in @offered key it.cause.id {
      name = wording.cause_name(it.cause.delay, entry.delay)
      <li>
        <div><SuggestedCause suggestion={it} effect={entry.delay}/></div>
        <button
          class="small accept"
          aria-label="Accept {name}"
          on.click={book.accept(it.cause.id, entry.id)}
        >
          "Accept"
        </button>
        <button
          class="ghost icon small"
          aria-label="Dismiss {name}"
          data-tip="Dismiss"
          on.click={book.dismiss(it.cause.id, entry.id)}
        >
          <Icon name={icons.x}/>
        </button>
      </li>
    }
  </ul>
}

// Finds any earlier delay, for a cause that wasn't suggested.
view CausePicker(entry: Entry) {
  var typed = ""
  live matches = latest_matches(entry, book.timeline, @typed)

  <combobox.Combobox
    aria-label="Link an earlier delay"
    placeholder="Link an earlier delay: day, time, train, place"
    text={@typed}
    options={@matches}
    no_options="No earlier delay matches."
    on.input={@typed = value}
    on.pick={
      book.accept(value, entry.id)
      @typed = ""
    }
  >
    view row(id) {
      if book.current.entries.get(id) is some(cause) {
        {wording.cause_name(cause.delay, entry.delay)}
      }
    }
  </combobox.Combobox>
}
