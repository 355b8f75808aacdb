import json
import test_tabs { BrowserTab, css, open_tab, role, wait }
import ./rules/log { Entry }
import ./testing {
  balance, choose, days_ago, logged, morning, open_with, rows, store, with_broken_link,
}

with test_tabs

test "deleting a delay leaves its effects unexplained, and Undo brings its links back" {
  tab = open_with(morning())
  expect tab.is_disabled("Undo")
  tab.click(role(:link, "08:05, train 3"))
  tab.click("Delete")
  expect balance(tab) == ["17", "6", "0", "11"]
  tab.click("Undo")
  expect balance(tab) == ["26", "6", "15", "5"]
  tab.click("Redo")
  tab.reload()
  expect balance(tab) == ["17", "6", "0", "11"]
}

test "a new change leaves nothing to redo" {
  tab = open_with(morning())
  tab.click(role(:link, "08:30, train 5"))
  tab.click("Accept 08:20 Train 4 at Mill")
  tab.press("ctrl+z")
  expect balance(tab) == ["26", "6", "15", "5"] and not tab.is_disabled("Redo")
  wait(1s)
  tab.click("Dismiss 08:20 Train 4 at Mill")
  expect tab.is_disabled("Redo")
}

test "what was done in the sample can't be undone into one's own daybook" {
  tab = open_tab("/")
  tab.click("Delete")
  tab.click("Open my daybook")
  expect tab.is_disabled("Undo")
}

test "two tabs see each other's work, and Undo can't erase the other's" {
  first = open_with(morning())
  second = open_tab("/?day={days_ago(1)}&delay=loose")
  first.click(role(:link, "08:00, train 1"))
  first.click("Delete")
  second.click("Accept 08:20 Train 4 at Mill")
  wait(2s)
  expect balance(first) == ["24", "4", "20", "0"] and balance(second) == balance(first)
  expect first.is_disabled("Undo")
}

test "in the sample too, Undo works until another tab makes a change" {
  first = open_tab("/")
  first.click("Delete")
  first.click("Undo")
  expect balance(first)[0] == "78" and not first.is_disabled("Redo")
  open_tab("/").click("Delete")
  wait(2s)
  expect balance(first)[0] == "75" and first.is_disabled("Redo")
}

test "a deleted delay can still be brought back after another tab has looked at the sample" {
  tab = open_with(morning())
  tab.click("Delete")
  choose(open_tab("/"), "The sample subway")
  wait(2s)
  expect not tab.is_disabled("Undo")
  tab.click("Undo")
  expect balance(tab) == ["26", "6", "15", "5"]
}

fn open_book(tab: BrowserTab, in_sample: Bool) {
  choose(tab, if in_sample { "The sample subway" } else { "My own daybook" })
  if not in_sample { tab.click("Previous day") }
}

test "Undo lasts until its own daybook is left, or is changed by another tab" {
  set_time_limit(120s)
  (in_sample, is_same_book, is_same_tab) = (each(false, true), each(false, true), each(false, true))
  tab = open_with(morning())
  open_book(tab, in_sample)
  whole = balance(tab)
  tab.click("Delete")
  actor = if is_same_tab { tab } else { open_tab("/") }
  open_book(actor, in_sample == is_same_book)
  if not is_same_tab { actor.click("Delete") }
  wait(2s)
  lasts = is_same_book == is_same_tab
  expect tab.is_disabled("Undo") == not lasts
  if lasts {
    tab.click("Undo")
    expect balance(tab) == whole
  }
}

test "a link to a delay that another tab has just removed is dropped, and no minute is lost" {
  tab = open_with(morning())
  tab.store_file("delays/meeting", none)
  wait(2s)
  expect rows(tab).size == 4 and balance(tab) == ["17", "6", "0", "11"]
}

test "N opens the form, but not while someone is typing" {
  tab = open_with(morning())
  tab.press_in(css(".halves [role=combobox]"), "n")
  expect tab.count(css("dialog")) == 0
  tab.press_in("Correct", "n")
  expect tab.texts(css("dialog h2")) == ["Log a delay"]
}

test "a double click on Delete deletes one delay" {
  tab = open_with(morning())
  tab.double_click("Delete")
  expect rows(tab).size == 4
}

test "a tab stays in its daybook when another tab opens the other" {
  first = open_tab("/")
  second = open_tab("/")
  second.click("Open my daybook")
  wait(2s)
  expect balance(first)[0] == "78" and balance(second)[0] == "0"
}

test "a reload doesn't move a tab into the sample because another tab has opened that" {
  tab = open_with(morning())
  choose(open_tab("/"), "The sample subway")
  tab.reload()
  expect balance(tab)[0] == "26"
}

test "each tab is in the daybook that it last chose, and a new one opens in anyone's last choice" (
  steps: [(Bool, Bool?); 3],
) {
  set_time_limit(5m)
  tabs = [open_with([]), open_tab("/")]
  var in_sample = [false, false], last = false

  // An empty sample is much quicker to open.
  tabs[0].store(:local, "shelf", `{"is_sample_open":false,"is_sample_written":true}`)

  // In each step, one of the tabs chooses a daybook or else reloads.
  for (is_second, choice) in steps {
    at = Int(is_second)
    if choice is some(chosen) {
      open_book(tabs[at], chosen)
      (in_sample[at], last) = (chosen, chosen)
    } else {
      tabs[at].reload()
    }

    expect tabs.map(tab => tab.is_visible("Open my daybook")) == in_sample
  }

  expect open_tab("/").is_visible("Open my daybook") == last
}

test "a saved delay that's damaged is reported" {
  tab = open_with(morning())
  tab.store_file("delays/loose", `{"id":"loose"}`.bytes)
  tab.reload()
  expect tab.is_visible("1 saved delay couldn't be read, and every figure leaves that out.")
  expect balance(tab)[0] == "21"
}

test "saved lines that are damaged are reported" {
  tab = open_with(morning())
  tab.store(:local, "lines", `{"lines":[{"name":"One"}]}`)
  tab.reload()
  expect tab.texts(css("main .alert")) == ["The saved lines couldn't be read, and are left out."]
}

test "damage is reported only in the daybook that has it" {
  (in_sample, is_sample_damaged) = (each(false, true), each(false, true))
  tab = open_with(morning())
  open_book(tab, in_sample)
  prefix = if is_sample_damaged { "sample-" } else { "" }
  tab.store_file("{prefix}delays/damaged", `{}`.bytes)
  tab.store(:local, "{prefix}lines", `{"lines":[{"name":"One"}]}`)
  wait(2s)
  expect tab.count(css("main .alert")) == if in_sample == is_sample_damaged { 2 } else { 0 }
}

fn correct_start(tab: BrowserTab, row: Str, at: Str) {
  tab.click(role(:link, row))
  tab.click("Correct")
  tab.type("Began at", at)
  tab.click("Save")
}

test "a link that was left out doesn't count when its cause is corrected, until it's accepted" {
  tab = open_with(with_broken_link()[..1])
  store(tab, with_broken_link()[1])
  wait(2s)
  expect balance(tab) == ["6", "2", "0", "4"]
  correct_start(tab, "08:00, train 1", "07:50")
  expect balance(tab) == ["6", "2", "0", "4"]
  for button in ["Undo", "Redo"] {
    tab.click(button)
    expect balance(tab) == ["6", "2", "0", "4"]
  }

  tab.reload()
  expect balance(tab) == ["6", "2", "0", "4"]
  tab.click(role(:link, "07:55, train 2"))
  tab.click("Accept 07:50 Train 1 at Mill")
  expect balance(tab) == ["6", "2", "4", "0"]
}

test "saving a delay that another tab has just deleted doesn't bring its links back" {
  tab = open_with(morning())
  tab.click(role(:link, "08:05, train 3"))
  tab.click("Correct")
  tab.store_file("delays/meeting", none)
  wait(2s)
  tab.click("Save")
  expect balance(tab) == ["26", "6", "0", "20"]
}

test "a change elsewhere spares the links to a delay that can't be read just now" {
  tab = open_with(morning())
  tab.store_file("delays/meeting", `{"id":"meeting"}`.bytes)
  wait(2s)
  correct_start(tab, "08:30, train 5", "08:31")
  wait(2s)
  store(tab, morning()[2])
  wait(2s)
  expect balance(tab) == ["26", "6", "15", "5"]
}

test "a delay that was saved under the wrong key can be deleted" {
  tab = open_with(morning()[..4])
  tab.store_file("delays/misfiled", json.encode(morning()[4]).bytes)
  wait(2s)
  tab.click(role(:link, "08:30, train 5"))
  tab.click("Delete")
  tab.reload()
  expect balance(tab) == ["21", "6", "15", "0"]
}

test "a link that a third tab saves just after its cause has moved stays out, in every tab" {
  first = open_with([
    logged("door", 1, 750, "Mill", "1", 2, fault: :doors),
    logged("early", 1, 755, "Mill", "2", 4),
  ])
  second = open_tab("/?day={days_ago(1)}")
  correct_start(first, "07:50, train 1", "08:00")
  store(first, with_broken_link()[1])
  wait(2s)
  expect balance(first) == ["6", "2", "0", "4"] and balance(second) == balance(first)
  correct_start(second, "08:00, train 1", "07:50")
  wait(2s)
  expect balance(first) == ["6", "2", "0", "4"] and balance(second) == balance(first)
}

// Three trains' delays begin at 08:00 to 08:03, and are saved with any links at all, even in a
// loop.
type Train = Int where 0 <= it <= 2
type Start = Int where 0 <= it <= 3
type Action = correct(Train, Start) | delete(Train) | undo | redo | reload
data Model { starts: Map<Int, Int> = Map(), links: List<(Int, Int)> = [] }

fn Model.is_valid(self, link: (Int, Int)) -> Bool {
  @starts.get(link.0) is some(cause) and @starts.get(link.1) is some(effect) and cause < effect
}

fn Model.row(self, train: Int) -> Text { "08:0{@starts[train]}, train {train}" }

test "whatever was saved, the links that count are those of a plain list of versions" (
  starts: [Start; 3],
  is_unlinked: [[Bool; 3]; 3],
  actions: [Action; 4],
) {
  set_time_limit(5m)
  var model = Model {}, saved = List<Entry>()
  for effect, start in starts {
    causes = [0, 1, 2].filter(cause => not is_unlinked[effect][cause])
    saved.push(
      logged(
        "{effect}",
        1,
        800 + start,
        "Mill",
        "{effect}",
        1 << effect,
        fault: :doors,
        after: causes.map(it => "{it}"),
      )
    )
    model.starts[effect] = start
    model.links += causes.filter(cause => starts[cause] < start).map(cause => (cause, effect))
  }

  tab = open_with(saved)
  var past = List<Model>(), future = List<Model>()
  for action in actions {
    var next = copy model
    match action {
      :correct(train, start) => {
        if not model.starts.has(train) { continue }
        correct_start(tab, model.row(train), "08:0{start}")
        next.starts[train] = start
        if not next.links.all(link => next.is_valid(link)) {
          tab.click("Cancel")
          next = model
        }
      }
      :delete(train) => {
        if not model.starts.has(train) { continue }
        tab.click(role(:link, model.row(train)))
        tab.click("Delete")
        next.starts.swap_remove(train)
        next.links = model.links.filter(link => next.is_valid(link))
      }
      :undo => {
        next = past.pop() else continue
        tab.click("Undo")
        future.push(model)
      }
      :redo => {
        next = future.pop() else continue
        tab.click("Redo")
        past.push(model)
      }
      :reload => {
        tab.reload()
        (past, future) = ([], [])
      }
    }

    if action is :correct(_, _) | :delete(_) and next != model {
      past.push(model)
      future.clear()
    }

    model = next
    wait(1s)
    expect (tab.is_disabled("Undo"), tab.is_disabled("Redo"))
      == (past.is_empty(), future.is_empty())

    // The delays last 1, 2 and 4 minutes, so a total says just which of them are in it.
    trains = model.starts.keys()
    linked = trains.filter(train => model.links.any(link => link.1 == train))
    expect balance(tab)[0] == "{trains.sum(train => 1 << train)}"
    expect balance(tab)[2] == "{linked.sum(train => 1 << train)}"
  }

  for train, _ in model.starts {
    tab.click(role(:link, model.row(train)))
    causes = model.links.filter(link => link.1 == train).map(link => link.0)
    expect tab.texts(css(".links li > div")).map(text => copy text[..13]).sorted()
      == causes.map(cause => "08:0{model.starts[cause]} Train {cause}").sorted()
  }
}
