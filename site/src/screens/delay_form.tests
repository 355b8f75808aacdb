import tasks
import test_tabs { BrowserTab, css, open_blank_tab, open_tab, role, wait }
import time
import ../testing { alerts, balance, days_ago, go_to, logged, morning, open_with, rows }

with test_tabs

fn fill_in(tab: BrowserTab, place: Str, train: Str, minutes: Str, at: Str? = none) {
  tab.type(role(:field, "Place"), place)
  tab.type(role(:field, "Train"), train)
  tab.type("Minutes", minutes)
  if at is some(began) { tab.type("Began at", began) }
}

fn open_form(tab: BrowserTab, by_key: Bool) {
  if by_key { tab.press("n") } else { tab.click("Log a delay") }
}

fn start_in_form(tab: BrowserTab) -> Text { "{tab.value("Began on")} {tab.value("Began at")}" }
fn heading(tab: BrowserTab) -> Text { tab.texts(css("h1")).join("") }

// Sets the time at which the first tab opens. Without this it's 2027-03-01, just after 09:00 UTC.
fn begin_at(utc: Str, offset: Duration = 0s) {
  _ = tasks.sleep((time.parse(utc) else panic("not a time")) + offset - Clock.now())
}

fn refusal(tab: BrowserTab) -> List<Text> {
  tab.click("Save")
  alerts(tab)
}

test "a delay is logged on the day that's typed, and is still there after a reload" {
  tab = open_with([])
  tab.click("Log a delay")
  fill_in(tab, " quay ", "12", "7", at: "17:45")
  tab.type("Began on", "{days_ago(1)}")
  tab.type("Fault", "brakes")
  tab.click("Save")
  tab.reload()
  expect rows(tab) == ["17:45 12 Quay 7 Brake fault"]
  expect balance(tab) == ["7", "7", "0", "0"]
}

test "the page turns to the day on which a delay was logged" {
  tab = open_with(morning())
  tab.click("Log a delay")
  fill_in(tab, "Depot", "12", "7", at: "06:00")
  tab.type("Began on", "{days_ago(3)}")
  tab.click("Save")
  expect rows(tab) == ["06:00 12 Depot 7 Unexplained"]
}

test "a form that's half filled says what's missing, and saves nothing" {
  tab = open_with([])
  tab.click("Log a delay")
  expect refusal(tab) == ["Say where it happened."]
  tab.type(role(:field, "Place"), "Depot")
  expect refusal(tab) == ["Say which train was delayed."]
  tab.type(role(:field, "Train"), "12")
  expect refusal(tab) == ["Say how many minutes were lost."]
  tab.type("Minutes", "0")
  tab.click("Save")
  tab.type("Minutes", "4")
  tab.type("Began on", "{days_ago(-1)}")
  expect refusal(tab) == ["That time hasn't come yet. Check the day and the time."]
  tab.click("Cancel")
  expect balance(tab) == ["0", "0", "0", "0"]
  tab.click("Log a delay")
  expect tab.value(role(:field, "Train")) == ""
}

test "a name's capitals can be corrected, and Escape abandons a correction" {
  tab = open_with([logged("a", 1, 800, "depot", "1", 5)])
  tab.click("Correct")
  tab.type(role(:field, "Place"), "Depot")
  tab.click("Save")
  tab.click("Correct")
  tab.type("Minutes", "50")
  tab.press("escape")
  expect rows(tab) == ["08:00 1 Depot 5 Unexplained"] and tab.count(css("dialog")) == 0
}

test "a new delay begins at the time on the device's own clock" {
  tab = open_blank_tab()
  tab.set_time_zone("Asia/Tokyo")
  tab.visit("/")
  tab.press("n")
  in_tokyo = time.time_of_day(Clock.now() + 9h)
  expect tab.value("Began at") == "{in_tokyo.hour.zero_pad(2)}:{in_tokyo.minute.zero_pad(2)}"
}

test "a delay that's logged after midnight is on the new day, and can follow one from before" {
  begin_at("2027-03-01T23:55:00Z")
  tab = open_with([], address: "/")
  tab.click("Log a delay")
  fill_in(tab, "Mill", "1", "4")
  tab.type("Fault", "doors")
  tab.click("Save")

  wait(7m)
  tab.click("Log a delay")
  expect start_in_form(tab) == "2027-03-02 00:02"
  fill_in(tab, "Mill", "2", "3")
  tab.click("Save")
  expect heading(tab) == "Tuesday, March 2, 2027"
  expect rows(tab) == ["00:02 2 Mill 3 Unexplained A cause is suggested"]
  expect tab.texts(css(".suggestions small"))
    == ["4 min · Sticking door", "Same place, cleared 3 min before"]

  tab.click(css(".suggestions .accept"))
  expect balance(tab) == ["3", "0", "3", "0"]
  tab.click("Previous day")
  expect balance(tab) == ["4", "4", "0", "0"]
  go_to(tab, "Faults")
  expect rows(tab) == ["1 Sticking door at Mill 1 4 3 7"]
}

test "two seconds after midnight, the form offers the new day" {
  // Opening the page takes a second.
  begin_at("2027-03-01T22:00:10Z")
  tab = open_with([], address: "/")
  wait(2h - 9s)
  open_form(tab, each(false, true))
  expect start_in_form(tab) == "2027-03-02 00:00"
}

test "on an earlier day's page, the form opens on the present, and Correct on the delay's own time" {
  tab = open_with([], address: "/?day=2027-02-27")
  tab.click("Log a delay")
  expect start_in_form(tab) == "2027-03-01 09:00"
  fill_in(tab, "Mill", "7", "5", at: "17:30")
  tab.type("Began on", "2027-02-27")
  tab.click("Save")
  expect heading(tab) == "Saturday, February 27, 2027"
  expect rows(tab) == ["17:30 7 Mill 5 Unexplained"]
  tab.click("Correct")
  expect start_in_form(tab) == "2027-02-27 17:30"
  tab.click("Cancel")
  tab.click("Today")
  expect heading(tab) == "Monday, March 1, 2027" and rows(tab).is_empty()
}

// Moments at which a wall clock changes, with what it shows for the minute on each side.
table Turn | zone: Str       | utc: Str               | before: Str        | after: Str {
  noon     | "UTC"           | "2027-03-01T12:00:00Z" | "2027-03-01 11:59" | "2027-03-01 12:00"
  midnight | "UTC"           | "2027-03-02T00:00:00Z" | "2027-03-01 23:59" | "2027-03-02 00:00"
  utc_only | "Asia/Tokyo"    | "2027-03-02T00:00:00Z" | "2027-03-02 08:59" | "2027-03-02 09:00"
  new_year | "Asia/Tokyo"    | "2027-12-31T15:00:00Z" | "2027-12-31 23:59" | "2028-01-01 00:00"
  spring   | "Europe/London" | "2027-03-28T01:00:00Z" | "2027-03-28 00:59" | "2027-03-28 02:00"
  autumn   | "Europe/London" | "2027-10-31T01:00:00Z" | "2027-10-31 01:59" | "2027-10-31 01:00"
}

type Seconds = Int where 0 <= it < 30

// Opens an empty daybook, and waits until `offset` after the turn. The page's timers began `age`
// before that, which has to be over a second.
fn open_near(turn: Turn, offset: Duration, age: Duration, address: Str) -> BrowserTab {
  begin_at(turn.utc, offset: offset - age)
  tab = open_with([], address: address, zone: turn.zone)
  wait(age - 1s)
  tab
}

test "a new delay that's left alone is logged at the minute when its form opened" (
  turn: Turn,
  is_after: Bool,
  apart: Seconds,
  age: Seconds,
  typing: Seconds,
  by_key: Bool,
  on_old_page: Bool,
) {
  set_time_limit(5m)
  offset = if is_after { 1s * apart } else { -1s * (apart + 1) }
  tab = open_near(turn, offset, 1s * (age + 2), if on_old_page { "/?day=2027-02-27" } else { "/" })
  open_form(tab, by_key)
  fill_in(tab, "Mill", "1", "4")
  wait(10s * typing)
  expect refusal(tab).is_empty()

  expected = if is_after { turn.after } else { turn.before }
  expect rows(tab).map(row => "{tab.value("Day")} {row}") == ["{expected} 1 Mill 4 Unexplained"]
}

test "the sample's form opens on the present too, though its last page is yesterday's" {
  tab = open_tab("/")
  expect heading(tab) == "Sunday, February 28, 2027"
  open_form(tab, each(false, true))
  expect start_in_form(tab) == "2027-03-01 09:00"
}

test "a form that's open while the clocks go back saves its own minute, but no later one" {
  tab = open_near(:autumn, -10s, 5s, "/")
  tab.click("Log a delay")
  fill_in(tab, "Mill", "1", "4", at: "02:00")
  wait(30s)
  expect refusal(tab) == ["That time hasn't come yet. Check the day and the time."]
  tab.type("Began at", "01:59")
  expect refusal(tab).is_empty() and rows(tab) == ["01:59 1 Mill 4 Unexplained"]
}

test "a delay from just before the clocks went back can be corrected just after" {
  tab = open_near(:autumn, -10s, 5s, "/")
  tab.click("Log a delay")
  fill_in(tab, "Mill", "1", "4")
  tab.click("Save")
  wait(10m)
  tab.click("Correct")
  tab.type("Minutes", "10")
  expect refusal(tab).is_empty() and rows(tab) == ["01:59 1 Mill 10 Unexplained"]
}

// A backup from a clock in another zone, or a clock that's been put right, has the same effect.
test "wherever the clock stands, a correction may keep its delay's time, but not move on past both" {
  (days, at) = each((1, 2359), (0, 900), (0, 901), (0, 1800), (-1, 0), (-400, 900))
  tab = open_with([logged("a", days, at, "Mill", "1", 4)], address: "/?day={days_ago(days)}")
  tab.click("Correct")
  start = start_in_form(tab)
  tab.type("Minutes", "10")
  expect refusal(tab).is_empty()
  tab.click("Correct")
  expect start_in_form(tab) == start and tab.value("Minutes") == "10"
  tab.type("Began on", "{days_ago(days - 1)}")
  expect refusal(tab) == ["That time hasn't come yet. Check the day and the time."]
}

test "a delay that's saved just after midnight lands on a page that knows it's today" {
  tab = open_near(:midnight, 2s, 1s * each(3..23), "/")
  tab.press("n")
  fill_in(tab, "Mill", "1", "4")
  tab.click("Save")
  expect heading(tab) == "Tuesday, March 2, 2027" and tab.is_disabled("Today")
  expect tab.texts(css(".day-strip .chart-foot span"))
    == ["Feb 3", "Minutes lost each day", "Mar 2"]
  go_to(tab, "Faults")
  tab.click("30 days")
  expect balance(tab) == ["4", "0", "0", "4"]
}

const wrong_minutes = "Enter whole minutes, from 1 to 1440."

test "wrong minutes are explained, and stay in the form to be mended" {
  tab = open_with([], address: "/")
  tab.click("Log a delay")
  for typed in ["0", "1441", "2.5", "-3", "abc"] {
    fill_in(tab, "Mill", "7", typed)
    expect refusal(tab) == [wrong_minutes]
    expect tab.value("Minutes") == typed and rows(tab).is_empty()
  }

  tab.type("Minutes", "1440")
  expect refusal(tab).is_empty() and rows(tab) == ["09:00 7 Mill 1440 Unexplained"]
}

// What might be typed for the minutes. It's a number that's written well or badly.
type Typed =
  | plain(Nearby)
  | padded(Nearby)
  | signed(Nearby)
  | grouped(Nearby)
  | wide(Nearby)
  | decimal(Nearby, Digit)
  | comma(Nearby, Digit)
  | with_unit(Nearby)
  | huge(Nearby)

type Nearby = Int where -3 <= it <= 1443
type Digit = Int where 0 <= it <= 9

// The text, and the whole number that it means, if it means one of a likely size.
fn Typed.written(self) -> (Text, Int?) {
  match self {
    :plain(n) => ("{n}", n)
    :padded(n) => (" {n.zero_pad(3)}\u{a0}", n)
    :signed(n) => ("+{n}", n)
    :grouped(n) => (n.with_commas(), n)
    :wide(n) =>
      ("{n.abs()}".bytes.map(digit => "{Char.of(0xfee0 + u32(digit)) else '?'}").join(""), n.abs())
    :decimal(n, digit) => ("{n}.{digit}", none)
    :comma(n, digit) => ("{n},{digit}", none)
    :with_unit(n) => ("{n} min", none)
    :huge(n) => ("{n}99999999999999999999", none)
  }
}

test "whatever the minutes are, Save logs just that number or says what's wanted" (
  typed: Typed,
  is_correction: Bool,
) {
  set_time_limit(5m)
  tab = open_with([logged("first", 0, 900, "Mill", "7", 5)], address: "/")
  tab.click(if is_correction { "Correct" } else { "Log a delay" })
  (text, meant) = typed.written()
  fill_in(tab, "Mill", "7", text)
  if meant is some(minutes) and 1 <= minutes <= 1440 {
    expect refusal(tab).is_empty()
    expect tab.texts(css("#detail h2")) == ["Train 7 lost {minutes.with_noun("minute", "minutes")}"]
  } else {
    expect refusal(tab) == [wrong_minutes]
    expect tab.value("Minutes") == text and rows(tab) == ["09:00 7 Mill 5 Unexplained"]
  }
}

test "minutes that are only spaces count as none" {
  tab = open_with([])
  tab.click("Log a delay")
  fill_in(tab, "Mill", "7", "  ")
  expect refusal(tab) == ["Say how many minutes were lost."]
}

test "a slip in the year is explained by the form too" {
  tab = open_with([])
  tab.click("Log a delay")
  fill_in(tab, "Mill", "7", "5")
  (day, message) = each(
    ("20271-03-01", "That time hasn't come yet. Check the day and the time."),
    ("1927-03-01", "That's too long ago. Check the year."),
    ("", "Give the day and the time that it began."),
  )
  tab.type("Began on", day)
  expect refusal(tab) == [message] and tab.value("Began on") == day
}

fn open_correction(address: Str) -> BrowserTab {
  tab = open_tab(address)
  tab.click("Correct")
  tab
}

test "saving a note doesn't put back the minutes that another tab has corrected meanwhile" {
  first = open_with([logged("a", 1, 800, "Mill", "1", 5)])
  first.click("Correct")
  second = open_correction(first.address())
  second.type("Minutes", "50")
  second.click("Save")
  wait(2s)
  first.type("Note (optional)", "Second car.")
  first.click("Save")
  expect rows(first) == ["08:00 1 Mill 50 Unexplained"] and first.is_visible("Second car.")
}

// What two tabs type in each field. Neither is what it held before.
table Field | label: Str          | ours: Str    | theirs: Str {
  place     | "Place"             | "Quay"       | "Park"
  train     | "Train"             | "2"          | "3"
  minutes   | "Minutes"           | "6"          | "7"
  day       | "Began on"          | "2027-02-20" | "2027-02-21"
  at        | "Began at"          | "07:00"      | "07:30"
  fault     | "Fault"             | "doors"      | "alarm"
  driver    | "Driver (optional)" | "Ada"        | "Bo"
  note      | "Note (optional)"   | "Ours."      | "Theirs."
}

test "a correction changes just the fields that were changed in its own form" {
  set_time_limit(120s)
  changed = Field.all[each(0..8)]
  first = open_with([logged("a", 1, 800, "Mill", "1", 5)])
  first.click("Correct")
  second = open_correction(first.address())
  for field in Field.all { second.type(role(:field, field.label), field.theirs) }
  second.click("Save")
  wait(2s)
  first.type(role(:field, changed.label), changed.ours)
  first.click("Save")
  first.click("Correct")
  expect Field.all.map(field => first.value(role(:field, field.label)))
    == Field.all.map(field => if field == changed { "{field.ours}" } else { "{field.theirs}" })
}

test "the browser asks before a reload loses what's been typed, and at no other time" {
  tab = open_with(morning())
  form = each("Log a delay", "Correct")
  tab.click(form)
  tab.reload()
  tab.click(form)
  fill_in(tab, "Mill", "7", "5")
  tab.click("Save")
  wait(2s)
  tab.reload()
  expect tab.browser_messages().is_empty()
  tab.click(form)
  tab.type("Note (optional)", "A long account.")
  tab.reload()
  expect tab.browser_messages() == ["Leave site?"]
}
