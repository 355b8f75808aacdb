// Opens the page on a small daybook whose figures can be worked out by hand.
import json
import test_tabs { BrowserTab, css, open_blank_tab, wait }
import time { Date }
import ./rules/clock { minutes_per_day }
import ./rules/delay { Delay, Fault, Minutes }
import ./rules/log { Entry }
import ./rules/network { Line, Network }

pub fn days_ago(days: Int) -> Date { time.date(Clock.now() - 24h * days) }

// `at` is the time as it's read aloud, so 805 is 08:05.
pub fn logged(
  id: Str,
  days: Int,
  at: Int,
  place: Str,
  train: Str,
  minutes: Minutes,
  fault: Fault? = none,
  after: List<Text> = [],
) -> Entry {
  start = days_ago(days).day_number() * minutes_per_day + at / 100 * 60 + at % 100
  Entry { id, delay: Delay { start, place, train, minutes, fault }, causes: Set.of(after) }
}

// Yesterday, a door and an alarm met at train 3, whose 9 minutes go 3 to the door and 6 to the
// alarm. Train 4's 6 minutes follow them, 2 and 4. Train 5's 5 minutes haven't been linked.
pub fn morning() -> List<Entry> {
  [
    logged("door", 1, 800, "Mill", "1", 2, fault: :doors),
    logged("alarm", 1, 801, "Park", "2", 4, fault: :alarm),
    logged("meeting", 1, 805, "Quay", "3", 9, after: ["door", "alarm"]),
    logged("tail", 1, 820, "Mill", "4", 6, after: ["meeting"]),
    logged("loose", 1, 830, "Mill", "5", 5),
  ]
}

// The same, with a long signal fault ten days ago, and another door at Mill forty days ago.
pub fn six_weeks() -> List<Entry> {
  morning() + [
    logged("signal", 10, 1400, "Quay", "1", 16, fault: :signal),
    logged("old door", 40, 815, "Mill", "7", 3, fault: :doors),
    logged("old tail", 40, 819, "Quay", "8", 8, after: ["old door"]),
  ]
}

// Yesterday, train 3's delay was logged at 08:05 and again at 08:06.
pub fn logged_twice() -> List<Entry> {
  var first = logged("first", 1, 805, "Quay", "3", 9, after: ["door"])
  first.delay.note = "Held"
  var second = logged("second", 1, 806, "Quay", "3", 8, after: ["door", "alarm"])
  second.delay.driver = "Ng"
  second.delay.note = "Doors open"
  [
    logged("door", 1, 800, "Mill", "1", 2, fault: :doors),
    logged("alarm", 1, 801, "Zoo", "2", 4, fault: :alarm),
    first,
    second,
    logged("park", 1, 812, "Park", "4", 3, after: ["second"]),
    logged("quay", 1, 815, "Quay", "5", 6, after: ["first", "second"]),
  ]
}

// Yesterday has a delay in each minute from 08:00, to trains 1 to 20, with each fault in turn. Each
// one's id is its train.
pub fn twenty_delays() -> List<Entry> {
  List.filled_by(20, at => {
    logged("{at + 1}", 1, 800 + at, "Mill", "{at + 1}", 2, fault: Fault.all[at % 11])
  })
}

// Nine days in a row, each at a place of its own. Three days ago at P3, for example, a door lost 1
// minute and held the next train for 3.
pub fn nine_doors() -> List<Entry> {
  List.filled_by(9, at => at + 1).flat_map(days => [
    logged("door {days}", days, 800, "P{days}", "1", 1, fault: :doors),
    logged("held {days}", days, 805, "P{days}", "2", days, after: ["door {days}"]),
  ])
}

pub const one_line = Network {
  lines: [Line { name: "One", color: :red, stations: ["Mill", "Quay", "Park"] }],
}

pub const two_lines = Network {
  lines: [
    Line { name: "One", color: :red, stations: ["Mill", "Quay", "Park", "Zoo", "Dock", "Hill"] },
    Line { name: "Two", color: :blue, stations: ["Fort", "Park", "Yard"] },
  ],
}

pub fn open_with(
  entries: [Entry],
  address: Str? = none,
  lines: Network = one_line,
  zone: Str? = none,
  language: Str? = none,
  has_touch: Bool = false,
) -> BrowserTab {
  tab = open_blank_tab()
  if has_touch { tab.add_touch_screen() }
  if zone is some(name) { tab.set_time_zone(name) }
  if language is some(tag) { tab.set_language(tag) }
  tab.store(:local, "shelf", `{"is_sample_open":false}`)
  tab.store(:local, "lines", json.encode(lines))
  tab.visit(address else "/?day={days_ago(1)}")
  for entry in entries { store(tab, entry) }
  tab.reload()
  wait(1s)
  tab
}

// Saves an entry as another tab would.
pub fn store(tab: BrowserTab, entry: Entry) {
  tab.store_file("delays/{entry.id}", json.encode(entry).bytes)
}

// The door began after the delay that names it as a cause, so that link is left out.
pub fn with_broken_link() -> List<Entry> {
  [
    logged("door", 1, 800, "Mill", "1", 2, fault: :doors),
    logged("early", 1, 755, "Mill", "2", 4, after: ["door"]),
  ]
}

// Opens Search in a daybook with no delays. Its one line has every place in `five_delays_csv`.
pub fn open_for_import() -> BrowserTab {
  open_with([], address: "/search", lines: Network { lines: two_lines.lines[..1] })
}

pub fn go_to(tab: BrowserTab, screen: Str) { tab.click(css(".shell > header nav a", text: screen)) }

pub fn offer_csv(tab: BrowserTab, contents: [u8]) {
  go_to(tab, "Search")
  tab.add_file("delays.csv", "text/csv", contents)
  tab.type(css("input[type=file]"), "delays.csv")
  wait(1s)
}

pub fn import_csv(tab: BrowserTab, contents: [u8]) {
  offer_csv(tab, contents)
  tab.click(css("dialog button.primary"))
}

pub fn choose(tab: BrowserTab, item: Str) {
  tab.click("Daybook menu")
  tab.click(item)
}

pub fn offer_backup(tab: BrowserTab, contents: [u8]) {
  choose(tab, "Back up or restore…")
  tab.add_file("backup.json", "application/json", contents)
  tab.type(css("input[type=file]"), "backup.json")
  wait(1s)
}

// All the minutes, and then the direct, the knock-on and the unexplained.
pub fn balance(tab: BrowserTab) -> List<Text> { tab.texts(css(".balance dd")) }

pub fn rows(tab: BrowserTab) -> List<Text> { tab.texts(css("tbody tr")) }

// What the open dialog warns of or refuses.
pub fn alerts(tab: BrowserTab) -> List<Text> { tab.texts(css("dialog .alert")) }

// The causes that are suggested for the selected delay.
pub fn suggestions(tab: BrowserTab) -> List<Text> { tab.texts(css(".suggestions li > div")) }

// Each fault with its total minutes. The tab comes back to the screen that it was on.
pub fn ranking(tab: BrowserTab, grouping: Str? = none) -> List<Text> {
  go_to(tab, "Faults")
  if grouping is some(button) { tab.click(button) }
  totals = tab.texts(css(".harm"))
  faults = tab.texts(css("tbody a"))
  tab.back()
  List.filled_by(faults.size, at => "{faults[at]} {totals[at]}")
}
