import test_tabs { BrowserTab, css, role }
import ../rules/log { Entry }
import ../testing { balance, go_to, logged, logged_twice, open_with, rows }

with test_tabs

fn start_at(tab: BrowserTab, row: Str) {
  tab.click(role(:link, row))
  tab.click("Logged twice")
}

fn offers(tab: BrowserTab) -> List<Text> { tab.texts(css("dialog label")) }
fn pick(tab: BrowserTab, offer: Str) { tab.click(css("dialog label", text: offer)) }
fn details(tab: BrowserTab) -> List<Text> { tab.texts(css("#detail hgroup > *")) }

// The time of each linked cause, for every row of the day.
fn causes(tab: BrowserTab) -> List<Text> {
  List.filled_by(rows(tab).size, at => {
    tab.click(css("tbody tr:nth-child({at + 1}) a"))
    tab.texts(css(".links li > div")).map(text => copy text[..5]).join(" ")
  })
}

fn ranking(tab: BrowserTab) -> List<Text> {
  go_to(tab, "Faults")
  totals = tab.texts(css(".harm"))
  faults = tab.texts(css("tbody a"))
  tab.back()
  List.filled_by(faults.size, at => "{faults[at]} {totals[at]}")
}

const causes_before: List<Text> = ["", "", "08:00", "08:00 08:01", "08:06", "08:05 08:06"]

test "the one that stays takes over the copy's links, as one step (case 1)" {
  tab = open_with(logged_twice())
  expect ranking(tab) == ["Sticking door at Mill 19", "Passenger alarm at Zoo 13"]
  before = rows(tab)
  start_at(tab, "08:06, train 3")
  expect offers(tab) == ["08:05 Quay 9 min"]
  tab.click("Cancel")
  expect balance(tab) == ["32", "6", "26", "0"] and tab.is_disabled("Undo")

  tab.click("Logged twice")
  tab.click("Merge")
  expect details(tab) == ["Train 3 lost 9 minutes", "Feb 28, 08:05 Quay Driver Ng", "Held"]
  expect balance(tab) == ["24", "6", "18", "0"]
  expect ranking(tab) == ["Passenger alarm at Zoo 16", "Sticking door at Mill 8"]
  merged: List<Text> = ["", "", "08:00 08:01", "08:05", "08:05"]
  expect causes(tab) == merged

  tab.click("Undo")
  expect rows(tab) == before and causes(tab) == causes_before and tab.is_disabled("Undo")
  tab.click(role(:link, "08:05, train 3"))
  expect details(tab) == ["Train 3 lost 9 minutes", "Feb 28, 08:05 Quay", "Held"]
  tab.click("Redo")
  tab.reload()
  expect balance(tab) == ["24", "6", "18", "0"] and causes(tab) == merged
}

test "the later one can be the one that stays (case 2)" {
  tab = open_with(logged_twice())
  start_at(tab, "08:05, train 3")
  tab.click("Merge")
  expect details(tab) == ["Train 3 lost 8 minutes", "Feb 28, 08:06 Quay Driver Ng", "Doors open"]
  expect balance(tab) == ["23", "6", "17", "0"]
  expect ranking(tab) == ["Passenger alarm at Zoo 15", "Sticking door at Mill 8"]
}

test "the one that stays keeps the minutes that it would have lost anyway (case 3)" {
  var entries = logged_twice()
  (entries[2].kept, entries[3].kept) = (3, 5)
  tab = open_with(entries)
  start_at(tab, "08:06, train 3")
  tab.click("Merge")
  expect tab.texts(css(".own strong")) == ["3 of 9"] and balance(tab) == ["24", "6", "12", "6"]
  expect ranking(tab) == ["Passenger alarm at Zoo 12", "Sticking door at Mill 6"]
}

// Train 9 at noon, and its delays on either side.
fn around_noon() -> List<Entry> {
  [1129, 1130, 1155, 1200, 1205, 1230, 1231].map(at => logged("{at}", 1, at, "Park", "9", 2))
    + [logged("zoo", 1, 1200, "Zoo", "9", 3), logged("ten", 1, 1200, "Park", "10", 4)]
}

test "the same train's delays are offered, nearest first, or it says that there are none (case 5)" {
  tab = open_with(around_noon(), address: "/?day=2027-02-28&delay=1200")
  tab.click("Logged twice")
  expect offers(tab) == [
    "12:00 Zoo 3 min",
    "11:55 Park 2 min",
    "12:05 Park 2 min",
    "11:30 Park 2 min",
    "12:30 Park 2 min",
  ]
  expect tab.is_disabled("Merge")
  pick(tab, "11:55 Park 2 min")
  pick(tab, "12:30 Park 2 min")
  tab.click("Merge")
  expect tab.address() == "/?day=2027-02-28&delay=1230" and balance(tab)[0] == "19"

  start_at(tab, "12:00, train 10")
  expect tab.texts(css("dialog p"))
    == ["Train 10 has no other delay that began within 30 minutes of this one."]
  expect offers(tab).is_empty() and tab.is_disabled("Merge")
}

test "the page turns to the day of the one that stays, which takes the copy's fault (case 6)" {
  tab = open_with([
    logged("late", 2, 2359, "Dock", "7", 5),
    logged("early", 1, 1, "Dock", "7", 4, fault: :signal),
    logged("held", 1, 4, "Dock", "8", 6, after: ["early"]),
  ])
  start_at(tab, "00:01, train 7")
  expect offers(tab) == ["Feb 27, 23:59 Dock 5 min"]
  tab.click("Merge")
  expect tab.texts(css("h1")) == ["Saturday, February 27, 2027"]
  expect balance(tab) == ["5", "5", "0", "0"] and ranking(tab) == ["Signal fault at Dock 11"]
  tab.click("Next day")
  expect balance(tab) == ["6", "0", "6", "0"]
}
