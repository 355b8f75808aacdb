// What surrounds every screen.
import icons { Icon }
import router
import widgets/toasts
import widgets/tooltips
import ./book

pub view Frame(children: view()) {
  <div class="shell">
    <header>
      <a class="brand" href="/"><Icon name={icons.train_front_tunnel}/>"Delay Daybook"</a>
      <nav>
        <a href="/" aria-current={mark_if_at("")}><Icon name={icons.notebook_pen}/>"Daybook"</a>
      </nav>
    </header>
    <main>
      if book.is_loading {
        <p class="empty" role="status">"Opening the daybook…"</p>
      } else {
        if book.is_sample { <SampleNotice/> }
        children()
      }
    </main>
    <toasts.ToastList/>
    <tooltips.Tooltips/>
  </div>
}

fn mark_if_at(segment: Str) -> Str? {
  if (router.segments().first() else "") == segment { "page" } else { none }
}

fn switch_book(is_sample: Bool) {
  book.open(is_sample)
  router.push("/")
}

view SampleNotice() {
  <p class="sample-notice">
    <span>
      <strong>"This is a made-up subway."</strong>
      " Change anything. Your own daybook is kept apart."
    </span>
    <button class="link" on.click={switch_book(false)}>"Open my daybook"</button>
  </p>
}
