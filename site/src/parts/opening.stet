// Every way to open a delay in the daybook. They differ in where they leave the page scrolled,
// which matters most on a narrow screen, where the delay's detail is below the day's list.
import router
import time { Date }
import ../book
import ../rules/clock
import ../rules/log { Entry, Id }
import ./detail { reveal_detail }

fn address(day: Date, id: Str) -> Href { "/?day={day}&delay={id}" }

fn address_on_own_day(entry: Entry) -> Href { address(clock.day_of(entry.delay.start), entry.id) }

// A link from another screen, to the day on which the delay began. It reveals nothing itself, since
// the daybook does that as it appears.
pub view LinkToDelay(day: Date, delay: Str, children: view(), ...a) {
  <a href={address(day, delay)} ...>children()</a>
}

// The daybook calls this as it appears. Back returns to the place that was left, so it isn't
// scrolled.
pub fn reveal_on_arrival(id: Id) {
  if book.current.entries.has(id) and router.arrival != :back_forward { reveal_detail() }
}

// A link within the daybook, which stays on `day` even if the delay began on another. The screen
// doesn't appear afresh, so the link has to reveal the detail.
pub view LinkWithinDay(day: Date, delay: Str, is_selected: Bool, children: view(), ...a) {
  <a
    href={address(day, delay)}
    aria-current={if is_selected { "true" }}
    on.click={reveal_detail()}
    ...
  >
    children()
  </a>
}

// A delay can be logged from any screen, so this pushes, which starts a new screen at its top. A
// correction began in the detail, and returns to it.
pub fn open_saved(entry: Entry, is_correction: Bool) {
  router.push(address_on_own_day(entry))
  if is_correction { reveal_detail() }
}

// A merge began in the detail too, and only ever in the daybook. So this steps, which leaves the
// page scrolled as it is.
pub fn open_merged(entry: Entry) {
  router.step(address_on_own_day(entry))
  reveal_detail()
}
