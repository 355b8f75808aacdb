// The dialog in which a delay that was logged twice is merged into the one that stays.
import widgets/dialog
import widgets/toasts
import ../book
import ../parts/marks { Place }
import ../parts/opening { open_merged }
import ../rules/clock
import ../rules/duplicates { most_minutes_apart, possible_originals }
import ../rules/log { Entry, Id, Refusal }
import ../wording

// It's kept here, since the selection moves to another delay if another tab deletes this one.
var merging: Id? = none

pub fn start_merging(duplicate: Id) { @merging = duplicate }

pub view OpenForm() {
  id = @merging else return

  <dialog.AlertDialog aria-label="Logged twice" on.close={@merging = none}>
    <h2>"Logged twice"</h2>
    if book.current.entries.get(id) is some(duplicate) {
      <MergeForm key={id} duplicate={duplicate} on.close={@merging = none}/>
    } else {
      <p class="alert warning" role="alert">"This delay has gone, so nothing can be merged."</p>
      <footer><button on.click={@merging = none}>"Close"</button></footer>
    }
  </dialog.AlertDialog>
}

view MergeForm(duplicate: Entry, on.close) {
  live offered = possible_originals(duplicate, book.timeline)
  var picked: Id? = if @offered.size == 1 { @offered[0].id } else { none }

  // Another tab may delete or move the one that was picked, and no other may take its place.
  live original = @offered.first_where(it => it.id == @picked)
  live refusal = if @original is some(it) {
    book.current.refusal_to_merge(duplicate.id, it.id)
  } else {
    none
  }

  fn confirm() {
    stays = copy @original else return

    // The form already shows why, if it's refused.
    book.merge(duplicate.id, stays.id) catch _ { return }
    toasts.show("Merged the two delays to train {stays.delay.train}. Undo brings both back.")
    open_merged(stays)
    on.close()
  }

  delay = duplicate.delay

  <form on.submit={confirm()}>
    if @offered.is_empty() {
      <p>
        "Train {delay.train} has no other delay that began within {most_minutes_apart} minutes"
        " of this one."
      </p>
    } else {
      <p>
        <strong>{wording.delay_name(delay)}</strong>
        " ({wording.minutes(delay.minutes)}) is the copy, and will be removed. The one that stays"
        " takes over its links, and its fault, driver or note if it has none."
      </p>
      <fieldset>
        <legend>"Which one stays?"</legend>
        for it in @offered {
          <Offer
            entry={it}
            duplicate={duplicate}
            is_picked={it.id == @picked}
            on.pick={@picked = it.id}
          />
        }
      </fieldset>
    }
    if @refusal is some(refusal) {
      <p class="alert danger" role="alert">{why_not_merged(refusal)}</p>
    } else if @original is some(original) {
      if original.causes.has(duplicate.id) or duplicate.causes.has(original.id) {
        <p class="muted">"The link between these two will go, since a delay can't cause itself."</p>
      }
    } else if @picked is not none {
      <p class="alert warning" role="alert">
        "The one that was picked has been deleted or changed."
      </p>
    }
    <footer>
      <button type="button" on.click={on.close()}>"Cancel"</button>
      <button class="primary" disabled={@original is none or @refusal is not none}>"Merge"</button>
    </footer>
  </form>
}

view Offer(entry: Entry, duplicate: Entry, is_picked: Bool, on.pick) {
  at = wording.time_seen_from(clock.day_of(duplicate.delay.start), entry.delay)

  <label>
    <input type="radio" name="stays" checked={is_picked} on.change={on.pick()}/>
    <span class="time">{at}</span>
    <Place name={entry.delay.place}/>
    <span class="minutes">{wording.minutes(entry.delay.minutes)}</span>
  </label>
}

fn why_not_merged(refusal: Refusal) -> Text {
  way_out = "Remove that link or correct a time first."
  match refusal {
    :before_cause(cause) => "The one that stays has to begin after the copy's cause, {wording.train_and_time(cause)}. {way_out}"
    :after_effect(effect) => "The one that stays has to begin before the copy's effect, {wording.train_and_time(effect)}. {way_out}"
    :missing | :not_earlier => "Those two can't be merged."
  }
}
