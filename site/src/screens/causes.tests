import json
import test_tabs { BrowserTab, css, role, wait }
import ../testing {
  alerts, balance, go_to, logged, morning, offer_backup, one_line, open_with, ranking, suggestions,
  two_lines,
}

with test_tabs

fn open_at(row: Str) -> BrowserTab {
  tab = open_with(morning())
  tab.click(role(:link, row))
  tab
}

fn origins(tab: BrowserTab) -> List<Text> { tab.texts(css(".origins li")) }
fn links(tab: BrowserTab) -> List<Text> { tab.texts(css(".links li > div")) }

test "where causes meet, each shows the minutes that it takes" {
  tab = open_at("08:05, train 3")
  expect links(tab) == ["08:00 Train 1 at Mill Takes 3 min", "08:01 Train 2 at Park Takes 6 min"]
  tab.click(role(:link, "08:20, train 4"))
  expect origins(tab)
    == ["Sticking door 08:00 Train 1 at Mill 2 min", "Passenger alarm 08:01 Train 2 at Park 4 min"]
}

test "a suggestion counts only once it's accepted, and until it's unlinked" {
  tab = open_at("08:30, train 5")
  expect suggestions(tab) == ["08:20 Train 4 at Mill 6 min Same place, cleared 4 min before"]
  expect balance(tab) == ["26", "6", "15", "5"]
  tab.click("Accept 08:20 Train 4 at Mill")
  tab.reload()
  expect balance(tab) == ["26", "6", "20", "0"] and suggestions(tab).is_empty()
  tab.click("Unlink 08:20 Train 4 at Mill")
  expect balance(tab) == ["26", "6", "15", "5"]
  expect origins(tab) == ["Unexplained This delay itself 5 min"]
}

test "a dismissed suggestion stays away, but can still be linked by hand" {
  tab = open_at("08:30, train 5")
  tab.click("Dismiss 08:20 Train 4 at Mill")
  tab.reload()
  expect suggestions(tab).is_empty() and balance(tab) == ["26", "6", "15", "5"]
  tab.type(css(".halves [role=combobox]"), "mill 08:2")
  tab.click(role(:option, "08:20 Train 4 at Mill"))
  expect links(tab) == ["08:20 Train 4 at Mill Takes 5 min"]
}

test "only an earlier delay is offered as a cause" {
  tab = open_at("08:01, train 2")
  tab.type(css(".halves [role=combobox]"), "train")
  expect tab.texts(css("[role=option]")) == ["08:00 Train 1 at Mill"]
}

test "a double click removes one link and not the next too" {
  tab = open_at("08:05, train 3")
  tab.double_click("Unlink 08:00 Train 1 at Mill")
  expect links(tab) == ["08:01 Train 2 at Park Takes 9 min"]
}

test "minutes that a delay keeps aren't passed back" {
  tab = open_at("08:05, train 3")
  tab.type("Minutes it would have lost anyway", "3")
  tab.press("tab")

  // It keeps 3 of its 9, and so 2 of the 6 that follow it. Those 5 have no fault.
  expect balance(tab) == ["26", "6", "10", "10"]
  expect links(tab) == ["08:00 Train 1 at Mill Takes 2 min", "08:01 Train 2 at Park Takes 4 min"]
}

test "a correction can't put a delay before its cause or after its effect" {
  tab = open_at("08:05, train 3")
  way_out = "Remove that link first."
  tab.click("Correct")
  tab.type("Began at", "08:01")
  tab.click("Save")
  expect alerts(tab) == ["It has to begin after its cause, train 2 (Feb 28, 08:01). {way_out}"]
  tab.type("Began at", "08:20")
  tab.click("Save")
  expect alerts(tab) == ["It has to begin before its effect, train 4 (Feb 28, 08:20). {way_out}"]
  tab.type("Began at", "08:19")
  tab.type("Minutes", "12")
  tab.click("Save")
  expect links(tab) == ["08:00 Train 1 at Mill Takes 4 min", "08:01 Train 2 at Park Takes 8 min"]
}

test "a delay that has a cause offers its other suggestions on request" {
  tab = open_at("08:05, train 3")
  tab.click("Unlink 08:00 Train 1 at Mill")
  expect suggestions(tab).is_empty()
  tab.click("Show 1 more suggestion")
  expect suggestions(tab)
    == ["08:00 Train 1 at Mill 2 min · Sticking door 1 stop away, cleared 3 min before"]
}

fn three_delays() -> List<Entry> {
  [
    logged("door", 1, 800, "Mill", "1", 2, fault: :doors),
    logged("alarm", 1, 801, "Quay", "2", 4, fault: :alarm),
    logged("held", 1, 805, "Quay", "3", 9),
  ]
}

const door = "08:00 Train 1 at Mill"
const alarm = "08:01 Train 2 at Quay"

fn link_by_field(tab: BrowserTab, cause: Str) {
  tab.type(css(".halves [role=combobox]"), cause)
  tab.click(role(:option, cause))
}

fn keep(tab: BrowserTab, minutes: Int) {
  tab.type("Minutes it would have lost anyway", "{minutes}")
  tab.press("tab")
}

fn kept(tab: BrowserTab) -> List<Text> { tab.texts(css(".own strong")) }

test "the minutes that a delay keeps go with its last cause, and Undo brings both back" {
  set_time_limit(120s)
  tab = open_with(three_delays(), address: "/?day=2027-02-28&delay=held")
  link_by_field(tab, door)
  keep(tab, 9)
  expect balance(tab) == ["15", "6", "0", "9"]
  tab.click("Unlink {door}")
  go_to(tab, "To explain")
  tab.click("{alarm} for 08:05 Train 3 at Quay")
  tab.click(css("button.primary"))
  tab.back()
  expect balance(tab) == ["15", "6", "9", "0"]
  expect ranking(tab) == ["Passenger alarm at Quay 13", "Sticking door at Mill 2"]

  tab.click("Undo")
  tab.click("Undo")
  expect links(tab) == ["{door} Takes 0 min"] and kept(tab) == ["9 of 9"]
  tab.click(role(:link, "08:00, train 1"))
  tab.click("Delete")
  tab.click(role(:link, "08:05, train 3"))
  tab.click("Accept {alarm}")
  expect balance(tab) == ["13", "4", "9", "0"]
}

test "they stay while any cause remains" {
  tab = open_with(three_delays(), address: "/?day=2027-02-28&delay=held")
  link_by_field(tab, door)
  link_by_field(tab, alarm)
  keep(tab, 3)
  tab.click("Unlink {door}")
  expect kept(tab) == ["3 of 9"] and balance(tab) == ["15", "6", "6", "3"]
  expect ranking(tab) == ["Passenger alarm at Quay 10", "Sticking door at Mill 2"]
}

test "those that an older daybook or backup has for a delay with no cause don't count" {
  set_time_limit(120s)
  var older = three_delays()
  older[2].kept = 9
  is_backup = each(true, false)
  tab = open_with(if is_backup { [] } else { older })
  if is_backup {
    (lines, entries) = (json.encode(one_line), json.encode(older))
    offer_backup(tab, "\{\"network\":{lines},\"entries\":{entries}}")
    tab.click("Replace")
    tab.click("Previous day")
  }

  tab.click(role(:link, "08:05, train 3"))
  tab.click("Accept {alarm}")
  expect balance(tab) == ["15", "6", "9", "0"]
  tab.click("Undo")

  tab.click("Log a delay")
  tab.type(role(:field, "Place"), "Quay")
  tab.type(role(:field, "Train"), "3")
  tab.type("Minutes", "8")
  tab.type("Began on", "2027-02-28")
  tab.type("Began at", "08:06")
  tab.click("Save")
  link_by_field(tab, door)
  tab.click("Logged twice")
  tab.click("Merge")
  expect balance(tab) == ["15", "6", "9", "0"]
  expect ranking(tab) == ["Sticking door at Mill 11", "Passenger alarm at Quay 4"]
}

fn offers_for(tab: BrowserTab, typed: Str) -> List<Text> {
  tab.type(css(".halves [role=combobox]"), typed)
  tab.texts(css("[role=option]"))
}

test "an earlier delay is found by its day, alone or with other words" {
  set_time_limit(120s)
  daily = List.filled_by(27, at => logged("{at}", 2 + at, 800, "Mill", "1", 2))
  others = [logged("late", 2, 2350, "Mill", "12", 2), logged("zoo", 1, 900, "Zoo", "7", 2)]
  tab = open_with(daily + others)
  late = "Feb 27, 23:50 Train 12 at Mill"
  for typed in ["Feb 27, 23:50", late] { expect offers_for(tab, typed) == [late] }
  expect offers_for(tab, "Feb 28").is_empty() and tab.is_visible("No earlier delay matches.")
  expect offers_for(tab, "Mill")
    == [copy late] + List.filled_by(7, at => "Feb {27 - at}, 08:00 Train 1 at Mill")

  second = "Feb 2, 08:00 Train 1 at Mill"
  for typed in ["Feb 2", "2027-02-02", second] { expect offers_for(tab, typed) == [second] }
  tab.click(role(:option, second))
  expect links(tab) == ["{second} Takes 2 min"]
}

test "a day is typed as the reader's own English shows it" {
  set_time_limit(120s)
  earlier = [2, 9, 27].map(days => logged("{days}", days, 800, "Mill", "1", 2))
  tab = open_with(earlier + [logged("zoo", 1, 900, "Zoo", "7", 2)], language: "en-GB")
  second = "2 Feb, 08:00 Train 1 at Mill"
  for typed in ["2 Feb", second] { expect offers_for(tab, typed) == [second] }
}

// Five delays could each have caused the one at 08:30, which is selected. The first shares its
// driver and the second its train, and the rest were none, one and three stops away.
fn open_with_five_candidates() -> BrowserTab {
  var entries = [
    logged("driver", 1, 600, "Hill", "1", 2),
    logged("train", 1, 800, "Mill", "7", 2),
    logged("here", 1, 826, "Park", "2", 2),
    logged("near", 1, 827, "Quay", "3", 2),
    logged("far", 1, 828, "Hill", "4", 2),
    logged("held", 1, 830, "Park", "7", 5),
  ]
  (entries[0].delay.driver, entries[5].delay.driver) = ("Ng", "Ng")
  open_with(entries, address: "/?day=2027-02-28&delay=held", lines: two_lines)
}

fn suggested_times(tab: BrowserTab) -> List<Text> { suggestions(tab).map(text => copy text[..5]) }

test "the four likeliest are suggested, and a dismissal makes room for the fifth" {
  tab = open_with_five_candidates()
  expect suggested_times(tab) == ["08:26", "08:00", "06:00", "08:27"]
  tab.click("Dismiss 08:26 Train 2 at Park")
  expect suggested_times(tab) == ["08:00", "06:00", "08:27", "08:28"]
  expect offers_for(tab, "Ng") == ["06:00 Train 1 at Hill"]
}

test "a dismissal is undone and redone by the keyboard, and the page says so" {
  tab = open_with_five_candidates()
  tab.click("Dismiss 08:26 Train 2 at Park")
  tab.press("ctrl+z")
  expect tab.is_visible("Undid dismissing a suggestion.")
  expect suggested_times(tab) == ["08:26", "08:00", "06:00", "08:27"]
  tab.press("ctrl+shift+z")
  expect tab.is_visible("Redid dismissing a suggestion.")
  expect suggested_times(tab) == ["08:00", "06:00", "08:27", "08:28"]
}

test "a linked delay's own fault is ranked only once it keeps some minutes, and its detail says so" {
  entries = [
    logged("door", 1, 800, "Mill", "1", 2, fault: :doors),
    logged("signal", 1, 805, "Quay", "2", 25, fault: :signal, after: ["door"]),
  ]
  tab = open_with(entries, address: "/?day=2027-02-28&delay=signal", lines: two_lines)
  notice = "Its “Signal fault” isn't counted as an original fault until it keeps some."
  expect tab.is_visible(notice) and ranking(tab, grouping: "By kind") == ["Sticking door 27"]
  keep(tab, 20)
  expect not tab.is_visible(notice)
  expect ranking(tab, grouping: "By kind") == ["Signal fault 20", "Sticking door 7"]
}
