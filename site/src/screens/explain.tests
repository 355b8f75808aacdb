import test_tabs { BrowserTab, css, open_tab, role, wait }
import ../rules/examples { five_delays_csv }
import ../rules/log { Entry }
import ../rules/network { Network }
import ../testing {
  balance, choose, days_ago, go_to, import_csv, logged, logged_twice, offer_csv, open_for_import,
  open_with, ranking, store, suggestions,
}

with test_tabs

// Train 3's delay at Quay has two suggestions, and its delay at Hill has one.
fn open_with_two_waiting() -> BrowserTab {
  tab = open_for_import()
  import_csv(tab, five_delays_csv)
  go_to(tab, "To explain")
  tab
}

fn total(tab: BrowserTab) -> List<Text> { tab.texts(css(".bar h2")) }
fn listed(tab: BrowserTab) -> List<Text> { tab.texts(css(".effect a")) }
fn offers(tab: BrowserTab) -> List<Text> { tab.texts(css(".offer")) }

const door = "08:00 Train 1 at Mill for 08:03 Train 3 at Quay"
const alarm = "08:01 Train 2 at Zoo for 08:03 Train 3 at Quay"
const held = "08:03 Train 3 at Quay for 08:40 Train 3 at Hill"
const nothing_waiting = "No delay in this period has a suggestion waiting."

// A door, and then a delay of 2 minutes every 12 at the same place, so each has one suggestion.
fn long_day(count: Int) -> List<Entry> {
  List.filled_by(count + 1, at => {
    time = at / 5 * 100 + at % 5 * 12
    logged("d{at}", 1, time, "Mill", "{at}", 2, fault: if at == 0 { :doors } else { none })
  })
}

test "README.md's example leads from four delays to the ranking of their faults" {
  tab = open_with([], lines: Network {})
  file = """
    Day,Time,Place,Train,Minutes,Fault
    2026-11-02,08:00,Mill,1,2,Sticking door
    2026-11-02,08:03,Mill,2,4,
    2026-11-02,08:20,Park,2,3,
    2026-11-02,14:00,Quay,5,6,Signal fault
    """
  offer_csv(tab, file)
  tab.click("Import 4 delays")
  expect ranking(tab) == ["Signal fault at Quay 6", "Sticking door at Mill 2"]
  expect balance_on_faults(tab) == ["15", "8", "0", "7"]
  tab.click("Tick the likeliest")
  tab.click("Accept ticked (2 links)")
  expect ranking(tab) == ["Sticking door at Mill 9", "Signal fault at Quay 6"]
  expect balance_on_faults(tab) == ["15", "8", "7", "0"]
}

test "each delay has the daybook's suggestions, and leads to its place there" {
  tab = open_with_two_waiting()
  expect total(tab) == ["2 delays, 12 minutes"]
  expect tab.texts(css(".effect")) == [
    "Train 3 at Quay Feb 28, 2027, 08:03 · 9 min",
    "Train 3 at Hill Feb 28, 2027, 08:40 · 3 min",
  ]
  shown = offers(tab)
  expect shown == [
    "08:00 Train 1 at Mill 2 min · Sticking door 1 stop away, cleared 1 min before",
    "08:01 Train 2 at Zoo 4 min · Passenger alarm 2 stops away, still going on",
    "08:03 Train 3 at Quay 9 min Same train, cleared 28 min before",
  ]
  tab.click(css(".effect a", text: "Train 3 at Quay"))
  expect suggestions(tab) == shown[..2]
}

test "a suggestion shows the earlier delay's minutes, and only a fault of its own" {
  tab = open_with(logged_twice() + [logged("new", 1, 804, "Mill", "6", 2)])
  of_door = "08:00 Train 1 at Mill 2 min · Sticking door Same place, cleared 2 min before"
  tab.click(role(:link, "08:04, train 6"))
  expect suggestions(tab) == [of_door]

  // The minutes of 08:05 all end up with the door, but it has no fault itself.
  tab.click(role(:link, "08:12, train 4"))
  tab.click("Unlink 08:06 Train 3 at Quay")
  tab.click("Correct")
  tab.type("Place", "Quay")
  tab.click("Save")
  tab.click("Show 4 more suggestions")
  for_train_4 = suggestions(tab)
  expect for_train_4.has("08:05 Train 3 at Quay 9 min Same place, still going on")
  go_to(tab, "To explain")
  expect offers(tab) == [of_door] + for_train_4
}

test "a delay leaves the list with its last suggestion, and no minute moves" {
  tab = open_with_two_waiting()
  tab.click("Dismiss {held}")
  expect total(tab) == ["1 delay, 9 minutes"]
  tab.click("Dismiss {door}")
  expect listed(tab) == ["Train 3 at Quay"]
  tab.click("Dismiss {alarm}")
  expect tab.is_visible(nothing_waiting)
  go_to(tab, "Faults")
  expect balance(tab) == ["23", "6", "0", "17"]
}

test "the period is the one on Faults, and a suggestion may be from before it" {
  tab = open_with(
    [
      logged("door", 2, 2350, "Mill", "1", 2, fault: :doors),
      logged("before", 2, 2358, "Mill", "2", 3),
      logged("after", 1, 5, "Mill", "3", 4),
    ],
    address: "/faults",
  )
  tab.type("From", "{days_ago(1)}")
  tab.press("enter")
  go_to(tab, "To explain")
  expect total(tab) == ["1 delay, 4 minutes"]
  expect offers(tab) == ["Feb 27, 23:58 Train 2 at Mill 3 min Same place, cleared 4 min before"]
}

test "there are 25 to a page, under the total of them all" {
  tab = open_with(long_day(26), address: "/explain")
  expect listed(tab) == List.filled_by(25, at => "Train {at + 1} at Mill")
  tab.click("Next page")
  expect total(tab) == ["26 delays, 52 minutes"] and listed(tab) == ["Train 26 at Mill"]
  tab.click(css(".effect a"))
  tab.back()
  expect listed(tab) == ["Train 26 at Mill"]
  tab.click("30 days")
  expect listed(tab).size == 25

  // When the last page empties, the one before takes its place.
  tab.click("Next page")
  tab.click(css(".offer button"))
  expect total(tab) == ["25 delays, 50 minutes"] and listed(tab).size == 25
  store(tab, logged("late", 1, 513, "Mill", "Z", 2))
  wait(2s)
  expect total(tab) == ["26 delays, 52 minutes"] and listed(tab).size == 25
}

fn count_ticks(tab: BrowserTab) -> Int { tab.count(css(".offer input:checked")) }

fn balance_on_faults(tab: BrowserTab) -> List<Text> {
  go_to(tab, "Faults")
  found = balance(tab)
  go_to(tab, "To explain")
  found
}

test "a line brings its suggestions at once, and neither adding nor removing it moves a minute" {
  tab = open_with([], lines: Network {})
  file = """
    Day,Time,Place,Train,Minutes,Fault
    2026-11-02,08:00,Mill,1,2,Sticking door
    2026-11-02,08:05,Quay,2,4,
    """
  import_csv(tab, file)
  expect balance_on_faults(tab) == ["6", "2", "0", "4"] and tab.is_visible(nothing_waiting)

  go_to(tab, "Lines")
  tab.click("Add a line")
  tab.type("Name", "One")
  tab.type("Stations", "Mill\nQuay")
  tab.click("Save")
  go_to(tab, "To explain")
  tab.click("08:00 Train 1 at Mill for 08:05 Train 2 at Quay")
  expect listed(tab) == ["Train 2 at Quay"] and offers(tab).size == 1
  expect balance_on_faults(tab) == ["6", "2", "0", "4"]

  tab.click("Tick the likeliest")
  tab.click("Accept ticked (1 link)")
  expect balance_on_faults(tab) == ["6", "2", "4", "0"]
  go_to(tab, "Lines")
  tab.click("Remove One")
  tab.click(css("dialog .danger"))
  expect balance_on_faults(tab) == ["6", "2", "4", "0"]

  tab.click("Undo")
  expect balance_on_faults(tab) == ["6", "2", "0", "4"] and tab.is_visible(nothing_waiting)
  go_to(tab, "Lines")
  expect tab.is_visible("There are no lines yet")
}

test "ticks count only once they're accepted, and are then one step" {
  tab = open_with_two_waiting()
  expect count_ticks(tab) == 0 and tab.is_disabled("Accept ticked (0 links)")
  tab.click("Tick the likeliest")
  expect [door, alarm, held].map(it => tab.is_checked(it)) == [true, false, true]
  tab.click(alarm)
  expect balance(open_tab("/faults")) == ["23", "6", "0", "17"]
  tab.click("Accept ticked (3 links)")
  expect tab.is_visible(nothing_waiting)
  tab.click("Undo")
  expect total(tab) == ["2 delays, 12 minutes"] and count_ticks(tab) == 0
  tab.click("Redo")
  go_to(tab, "Faults")
  expect balance(tab) == ["23", "6", "12", "5"]
  expect tab.texts(css("tbody .row-link")) == ["Passenger alarm at Zoo", "Sticking door at Mill"]
  expect tab.texts(css("tbody .harm strong")) == ["12", "6"]
}

test "a tick can be taken off, and the likeliest join those that are there" {
  tab = open_with_two_waiting()
  tab.click(alarm)
  tab.click("Tick the likeliest")
  tab.click(held)
  tab.click("Accept ticked (2 links)")
  expect listed(tab) == ["Train 3 at Hill"]
  tab.click("Undo")
  expect total(tab) == ["2 delays, 12 minutes"] and count_ticks(tab) == 0
  tab.click("Redo")
  expect balance_on_faults(tab) == ["23", "6", "9", "8"]
}

test "changing the period clears the ticks, even of delays that stay" {
  tab = open_with_two_waiting()
  tab.click(door)
  tab.type("From", "2027-03-01")
  tab.press("enter")
  expect listed(tab).is_empty()
  tab.click("All")
  expect offers(tab).size == 3 and count_ticks(tab) == 0
  tab.click(door)
  expect count_ticks(tab) == 1
  tab.click("30 days")
  expect offers(tab).size == 3 and count_ticks(tab) == 0
  tab.click("Dismiss {held}")
  expect total(tab) == ["1 delay, 9 minutes"] and balance_on_faults(tab) == ["23", "6", "0", "17"]
}

test "a tick goes for good with its suggestion, when another tab deletes the cause" {
  tab = open_with_two_waiting()
  tab.click("Tick the likeliest")
  if each(false, true) { tab.hide() }
  other = open_tab("/?day=2027-02-28")
  other.click(role(:link, "08:00, train 1"))
  other.click("Delete")
  wait(2s)
  is_put_back = each(false, true)
  if is_put_back { other.click("Undo") }
  wait(2s)
  tab.show()
  expect offers(tab).size == 2 + Int(is_put_back) and count_ticks(tab) == 1 and tab.is_checked(held)
  tab.click("Accept ticked (1 link)")
  expect listed(tab) == ["Train 3 at Quay"]
  expect balance_on_faults(tab)
    == if is_put_back { ["23", "6", "0", "17"] } else { ["21", "4", "0", "17"] }
}

test "a dismissed suggestion comes back unticked" {
  tab = open_with_two_waiting()
  tab.click("Tick the likeliest")
  tab.click("Dismiss {door}")
  tab.click("Undo")
  expect [door, alarm, held].map(it => tab.is_checked(it)) == [false, false, true]
}

test "ticks are for one page, and go when it's turned" {
  tab = open_with(long_day(27), address: "/explain")
  tab.click("Tick the likeliest")
  expect count_ticks(tab) == 25
  tab.click("Next page")
  expect count_ticks(tab) == 0
  tab.click("Previous page")
  expect count_ticks(tab) == 0
  tab.click("Tick the likeliest")
  tab.click("Accept ticked (25 links)")
  expect listed(tab) == ["Train 26 at Mill", "Train 27 at Mill"] and count_ticks(tab) == 0
}

test "when another tab adds an earlier day, only the tick that's pushed off the page goes" {
  tab = open_with(long_day(25), address: "/explain")
  tab.click("Tick the likeliest")
  store(tab, logged("old door", 9, 800, "Mill", "1", 2, fault: :doors))
  store(tab, logged("old", 9, 805, "Mill", "Z", 2))
  wait(2s)
  expect listed(tab)[0] == "Train Z at Mill" and count_ticks(tab) == 24
  tab.store_file("delays/old", none)
  wait(2s)
  tab.click("Accept ticked (24 links)")
  expect listed(tab) == ["Train 25 at Mill"]
}

test "the screen is for the open daybook, and a switch clears its ticks" {
  tab = open_with_two_waiting()
  tab.click("Tick the likeliest")
  choose(tab, "The sample subway")
  tab.back()
  expect listed(tab) == ["Train 311 at Linden Park"] and count_ticks(tab) == 0
  tab.click("Tick the likeliest")
  tab.click(css(".bar .primary"))
  choose(tab, "My own daybook")
  go_to(tab, "To explain")
  expect total(tab) == ["2 delays, 12 minutes"] and count_ticks(tab) == 0
}

test "Ctrl+Z takes back an Accept, though its button has gone" {
  tab = open_with_two_waiting()
  tab.click("Tick the likeliest")
  tab.click("Accept ticked (2 links)")
  expect listed(tab).is_empty()
  tab.press("ctrl+z")
  expect listed(tab).size == 2
}

test "long names fit a phone, where Accept stays in reach at the end of the list" {
  set_time_limit(120s)
  long = "Llanfair".repeat(8)
  names = [logged("a", 2, 800, long, long, 2), logged("b", 2, 801, long, long, 2)]
  tab = open_with(names + long_day(26), address: "/explain")
  tab.resize(360, 740)
  tab.click(css(".cases > li:last-child input"))
  expect not tab.overflows_horizontally(css("html"))
  expect not tab.overflows_horizontally(css(".cases"))
  expect 0 < tab.bounding_box("Accept ticked (1 link)").y < 200
}
