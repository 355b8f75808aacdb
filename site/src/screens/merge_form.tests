import test_tabs { BrowserTab, css, open_tab, role, wait }
import ../rules/log { Entry }
import ../testing {
  alerts, balance, go_to, import_csv, logged, logged_twice, open_with, ranking, rows, store,
  suggestions, two_lines,
}

with test_tabs

fn start_at(tab: BrowserTab, row: Str) {
  tab.click(role(:link, row))
  tab.click("Logged twice")
}

fn offers(tab: BrowserTab) -> List<Text> { tab.texts(css("dialog label")) }
fn pick(tab: BrowserTab, offer: Str) { tab.click(css("dialog label", text: offer)) }
fn details(tab: BrowserTab) -> List<Text> { tab.texts(css("#detail hgroup > *")) }

// The time of each linked cause, for every row of the day.
fn causes(tab: BrowserTab) -> List<Text> {
  List.filled_by(rows(tab).size, at => {
    tab.click(css("tbody tr:nth-child({at + 1}) a"))
    tab.texts(css(".links li > div")).map(text => copy text[..5]).join(" ")
  })
}

const causes_before: List<Text> = ["", "", "08:00", "08:00 08:01", "08:06", "08:05 08:06"]

test "the one that stays takes over the copy's links, as one step" {
  tab = open_with(logged_twice())
  expect ranking(tab) == ["Sticking door at Mill 19", "Passenger alarm at Zoo 13"]
  before = rows(tab)
  start_at(tab, "08:06, train 3")
  expect offers(tab) == ["08:05 Quay 9 min"]
  tab.click("Cancel")
  expect balance(tab) == ["32", "6", "26", "0"] and tab.is_disabled("Undo")

  tab.click("Logged twice")
  tab.click("Merge")
  expect details(tab) == ["Train 3 lost 9 minutes", "Feb 28, 08:05 Quay Driver Ng", "Held"]
  expect balance(tab) == ["24", "6", "18", "0"]
  expect ranking(tab) == ["Passenger alarm at Zoo 16", "Sticking door at Mill 8"]
  merged: List<Text> = ["", "", "08:00 08:01", "08:05", "08:05"]
  expect causes(tab) == merged

  tab.click("Undo")
  expect rows(tab) == before and causes(tab) == causes_before and tab.is_disabled("Undo")
  tab.click(role(:link, "08:05, train 3"))
  expect details(tab) == ["Train 3 lost 9 minutes", "Feb 28, 08:05 Quay", "Held"]
  tab.click("Redo")
  tab.reload()
  expect balance(tab) == ["24", "6", "18", "0"] and causes(tab) == merged
}

test "the later one can be the one that stays" {
  tab = open_with(logged_twice())
  start_at(tab, "08:05, train 3")
  tab.click("Merge")
  expect details(tab) == ["Train 3 lost 8 minutes", "Feb 28, 08:06 Quay Driver Ng", "Doors open"]
  expect balance(tab) == ["23", "6", "17", "0"]
  expect ranking(tab) == ["Passenger alarm at Zoo 15", "Sticking door at Mill 8"]
}

test "the one that stays keeps the minutes that it would have lost anyway" {
  var entries = logged_twice()
  (entries[2].kept, entries[3].kept) = (3, 5)
  tab = open_with(entries)
  start_at(tab, "08:06, train 3")
  tab.click("Merge")
  expect tab.texts(css(".own strong")) == ["3 of 9"] and balance(tab) == ["24", "6", "12", "6"]
  expect ranking(tab) == ["Passenger alarm at Zoo 12", "Sticking door at Mill 6"]
}

// Train 9 at noon, and its delays on either side.
fn around_noon() -> List<Entry> {
  [1129, 1130, 1155, 1200, 1205, 1230, 1231].map(at => logged("{at}", 1, at, "Park", "9", 2))
    + [logged("zoo", 1, 1200, "Zoo", "9", 3), logged("ten", 1, 1200, "Park", "10", 4)]
}

test "the same train's delays are offered, nearest first, or it says that there are none" {
  tab = open_with(around_noon(), address: "/?day=2027-02-28&delay=1200")
  tab.click("Logged twice")
  expect offers(tab) == [
    "12:00 Zoo 3 min",
    "11:55 Park 2 min",
    "12:05 Park 2 min",
    "11:30 Park 2 min",
    "12:30 Park 2 min",
  ]
  expect tab.is_disabled("Merge")
  pick(tab, "11:55 Park 2 min")
  pick(tab, "12:30 Park 2 min")
  tab.click("Merge")
  expect tab.address() == "/?day=2027-02-28&delay=1230" and balance(tab)[0] == "19"

  start_at(tab, "12:00, train 10")
  expect tab.texts(css("dialog p"))
    == ["Train 10 has no other delay that began within 30 minutes of this one."]
  expect offers(tab).is_empty() and tab.is_disabled("Merge")
}

test "the page turns to the day of the one that stays, which takes the copy's fault" {
  tab = open_with([
    logged("late", 2, 2359, "Dock", "7", 5),
    logged("early", 1, 1, "Dock", "7", 4, fault: :signal),
    logged("held", 1, 4, "Dock", "8", 6, after: ["early"]),
  ])
  start_at(tab, "00:01, train 7")
  expect offers(tab) == ["Feb 27, 23:59 Dock 5 min"]
  tab.click("Merge")
  expect tab.texts(css("h1")) == ["Saturday, February 27, 2027"]
  expect balance(tab) == ["5", "5", "0", "0"] and ranking(tab) == ["Signal fault at Dock 11"]
  tab.click("Next day")
  expect balance(tab) == ["6", "0", "6", "0"]
}

test "following a chain stays on the day, but a merge turns the page, and Back returns" {
  entries = [
    logged("door", 2, 2350, "Mill", "1", 2, fault: :doors),
    logged("stays", 2, 2358, "Mill", "2", 5),
    logged("copy", 1, 3, "Mill", "2", 4, after: ["door"]),
  ]
  tab = open_with(entries, lines: two_lines)
  tab.click(role(:link, "00:03, train 2"))
  tab.click("Feb 27, 23:50 Train 1 at Mill, 2 min")
  expect details(tab)[0] == "Train 1 lost 2 minutes"
  expect tab.texts(css("h1")) == ["Sunday, February 28, 2027"]

  start_at(tab, "00:03, train 2")
  tab.click("Merge")
  expect tab.texts(css("h1")) == ["Saturday, February 27, 2027"]
  expect details(tab)[0] == "Train 2 lost 5 minutes" and balance(tab) == ["7", "2", "5", "0"]
  tab.back()
  expect tab.texts(css("h1")) == ["Sunday, February 28, 2027"]
  expect tab.is_visible("Nothing is logged for this day")
}

fn delete_in_another_tab(id: Str) {
  open_tab("/?day=2027-02-28&delay={id}").click("Delete")
  wait(2s)
}

const pick_is_gone = "The one that was picked has been deleted or changed."

test "nothing is merged once another tab has deleted the one that would stay" {
  tab = open_with(logged_twice())
  start_at(tab, "08:06, train 3")
  pick(tab, "08:05 Quay 9 min")
  delete_in_another_tab("first")
  expect alerts(tab) == [pick_is_gone] and tab.is_disabled("Merge")
  tab.click("Cancel")
  expect balance(tab) == ["23", "6", "17", "0"]
  expect causes(tab) == ["", "", "08:00 08:01", "08:06", "08:06"]
}

test "no other delay takes the place of a copy that another tab has deleted" {
  tab = open_with(logged_twice())
  start_at(tab, "08:06, train 3")
  delete_in_another_tab("second")
  expect alerts(tab) == ["This delay has gone, so nothing can be merged."]
  expect tab.texts(css("dialog button")) == ["Close"]
  tab.click("Close")
  expect balance(tab) == ["24", "6", "15", "3"]
}

test "no other offer takes the place of one that another tab has moved out of reach" {
  tab = open_with(logged_twice())
  start_at(tab, "08:06, train 3")
  store(tab, logged("first", 1, 805, "Quay", "33", 9))
  store(tab, logged("third", 1, 807, "Quay", "3", 1))
  wait(2s)
  expect offers(tab) == ["08:07 Quay 1 min"] and alerts(tab) == [pick_is_gone]
  expect tab.is_disabled("Merge") and tab.count(css("dialog input:checked")) == 0
  pick(tab, "08:07 Quay 1 min")
  expect alerts(tab).is_empty() and not tab.is_disabled("Merge")
}

test "a link and a correction that another tab makes meanwhile are merged too" {
  tab = open_with(logged_twice())
  start_at(tab, "08:06, train 3")
  store(tab, logged("first", 1, 804, "Quay", "3", 7))
  store(tab, logged("new", 1, 820, "Zoo", "6", 1, after: ["second"]))
  wait(2s)
  tab.click("Merge")
  expect details(tab) == ["Train 3 lost 7 minutes", "Feb 28, 08:04 Quay Driver Ng", "Doors open"]
  expect causes(tab) == ["", "", "08:00 08:01", "08:04", "08:04", "08:04"]
}

test "a merge that would put a cause no earlier than its effect is refused, and says which" {
  tab = open_with(
    logged_twice() + [logged("a", 1, 801, "Mill", "3", 1), logged("b", 1, 812, "Park", "3", 1)]
  )
  start_at(tab, "08:06, train 3")
  way_out = "Remove that link or correct a time first."
  pick(tab, "08:01 Mill 1 min")
  expect tab.is_disabled("Merge")
    and alerts(tab) == [
      "The one that stays has to begin after the copy's cause, train 2 (Feb 28, 08:01). {way_out}",
    ]
  pick(tab, "08:12 Park 1 min")
  expect tab.is_disabled("Merge")
    and alerts(tab) == [
      "The one that stays has to begin before the copy's effect, train 4 (Feb 28, 08:12). {way_out}",
    ]
  tab.press("enter")
  tab.click("Cancel")
  expect balance(tab) == ["34", "6", "26", "2"] and tab.is_disabled("Undo")
}

test "a link between the two goes, after a word about it, and Undo brings it back" {
  tab = open_with([
    logged("a", 1, 805, "Quay", "3", 4, fault: :doors),
    logged("b", 1, 806, "Quay", "3", 4, after: ["a"]),
  ])
  start_at(tab, each("08:05, train 3", "08:06, train 3"))
  expect tab.is_visible("The link between these two will go, since a delay can't cause itself.")
  tab.click("Merge")
  expect balance(tab) == ["4", "4", "0", "0"] and causes(tab) == [""]
  tab.press("ctrl+z")
  expect balance(tab) == ["8", "4", "4", "0"] and causes(tab) == ["", "08:05"]
}

test "the copy's dismissed suggestions are forgotten, and those of the one that stays aren't" {
  tab = open_with([
    logged("door", 1, 800, "Mill", "1", 2, fault: :doors),
    logged("alarm", 1, 801, "Park", "2", 4, fault: :alarm),
    Entry { ..logged("first", 1, 805, "Quay", "3", 9), dismissed: Set.of(["alarm"]) },
    Entry { ..logged("second", 1, 806, "Quay", "3", 8), dismissed: Set.of(["door"]) },
  ])
  start_at(tab, "08:06, train 3")
  tab.click("Merge")
  expect suggestions(tab).map(text => copy text[..5]) == ["08:00"]
}

test "importing a merged copy's row again logs it afresh" {
  tab = open_with(logged_twice())
  start_at(tab, "08:06, train 3")
  tab.click("Merge")
  import_csv(tab, "Day,Time,Place,Train,Minutes\n2027-02-28,08:06,Quay,3,8")
  expect balance(tab) == ["32", "6", "18", "8"]
}

test "long names and many offers fit a phone, which then shows the one that stays" {
  set_time_limit(120s)
  long = "Llanfair".repeat(8)
  tab = open_with(List.filled_by(20, at => logged("{at}", 1, 800 + at, long, long, 1 + at)))
  tab.resize(360, 740)
  start_at(tab, "08:00, train {long}")
  expect not tab.overflows_horizontally(css("html"))
  expect not tab.overflows_horizontally(css("dialog"))
  tab.click(css("dialog label:last-of-type"))
  tab.double_click("Merge")
  wait(1s)
  expect balance(tab)[0] == "209" and details(tab)[0] == "Train {long} lost 20 minutes"
  expect 0 < tab.bounding_box(css("#detail h2")).y < 600
}
