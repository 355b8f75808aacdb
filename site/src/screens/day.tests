import test_tabs { css, open_tab, wait }
import ../testing { balance, days_ago, logged, morning, open_with, rows, six_weeks }

with test_tabs

test "a day lists its own delays in order, with where their minutes went" {
  tab = open_with(six_weeks())
  expect rows(tab) == [
    "08:00 1 Mill 2 Sticking door",
    "08:01 2 Park 4 Passenger alarm",
    "08:05 3 Quay 9 Knock-on of Passenger alarm +1",
    "08:20 4 Mill 6 Knock-on of Passenger alarm +1",
    "08:30 5 Mill 5 Unexplained A cause is suggested",
  ]
  expect balance(tab) == ["26", "6", "15", "5"]
}

test "the days can be turned, but not past today" {
  tab = open_with(six_weeks())
  tab.click("Next day")
  expect balance(tab) == ["0", "0", "0", "0"] and tab.is_disabled("Next day")
  tab.type("Day", "{days_ago(9)}")
  tab.press("enter")
  tab.click("Previous day")
  expect rows(tab) == ["14:00 1 Quay 16 Signal fault"]
}

test "a first visit opens the sample's last day, and one's own daybook starts empty" {
  tab = open_tab("/")
  expect balance(tab) == ["78", "21", "47", "10"]
  tab.click("Open my daybook")
  expect balance(tab) == ["0", "0", "0", "0"]
  tab.reload()
  expect not tab.is_visible("Open my daybook")
}

test "the strip has a bar as tall as each day's minutes, which opens that day" {
  tab = open_with(six_weeks())
  full = tab.bounding_box(css(".days")).height
  bars = tab.bounding_boxes(css(".days i")).map(bar => (26.0 * bar.height / full).round())
  expect bars.size == 28 and bars[26] == 26.0 and bars[17] == 16.0
  expect bars.count(height => height > 1.0) == 2
  tab.click(css(".days button:nth-child(18)"))
  expect rows(tab) == ["14:00 1 Quay 16 Signal fault"]
}

test "a delay that's opened by a link is scrolled into view in the list" {
  tab = open_tab("/")
  tab.resize(1280, 720)
  tab.visit("/?delay=mystery")
  wait(1s)
  row = tab.bounding_box(css("tbody [aria-current]"))
  expect row.overlaps(tab.bounding_box(css(".day-table"))) and row.y < 720.0
}

test "on a busy day, the list turns to the page that has the selected delay" {
  set_time_limit(120s)
  busy = List.filled_by(101, i => logged("{i}", 1, 600 + i / 60 * 100 + i % 60, "S{i}", "{i}", 3))
  selected = each(99, 100)
  tab = open_with(busy, address: "/?day={days_ago(1)}&delay={selected}")
  expect tab.texts(css("tbody [aria-current]")) == ["07:{selected - 60}"]
}
