import test_tabs { BrowserTab, css, role, wait }
import ../testing { go_to, logged, morning, open_with, twenty_delays }

with test_tabs

fn is_at_top(tab: BrowserTab) -> Bool {
  wait(1s)
  tab.bounding_box(css("body")).y == 0.0
}

// The detail's heading, if it's on a screen 740 pixels high, and clear of the bars.
fn heading_in_view(tab: BrowserTab) -> Text? {
  wait(1s)
  heading = tab.bounding_box(css("#detail h2"))
  bars = tab.bounding_boxes(css(".shell > header, .shell nav"))
  if heading.y < 0.0 or heading.y + heading.height > 740.0 { return none }
  if bars.any(bar => bar.overlaps(heading)) { return none }
  tab.texts(css("#detail h2"))[0]
}

test "on a phone, a day opens at its top, and a tapped delay or fault comes into view" {
  set_time_limit(120s)
  tab = open_with(twenty_delays(), address: "/")
  tab.resize(375, 740)
  tab.click("Previous day")
  expect is_at_top(tab) and heading_in_view(tab) is none
  tab.click(role(:link, "08:07, train 8"))
  expect heading_in_view(tab) == "Train 8 lost 2 minutes"
  expect tab.texts(css("tbody [aria-current]")) == ["08:07"]

  go_to(tab, "Search")
  expect is_at_top(tab)
  tab.click(css("tbody tr:nth-child(13) a"))
  expect heading_in_view(tab) == "Train 8 lost 2 minutes"

  go_to(tab, "Faults")
  expect is_at_top(tab)
  tab.click(css("tbody tr:nth-child(6) a"))
  expect heading_in_view(tab) == "Passenger alarm at Mill"
}

test "on a wide screen, the list and the detail stay side by side" {
  set_time_limit(120s)
  tab = open_with(twenty_delays())
  tab.resize(1280, 800)
  tab.click(role(:link, "08:07, train 8"))
  expect is_at_top(tab)
  (list, detail) =
    (tab.bounding_box(css(".list-and-detail > .flush")), tab.bounding_box(css("#detail")))
  expect list.y == detail.y and list.x + list.width < detail.x
}

test "wherever the detail is below the list, each screen's links to a delay or a fault show it" {
  set_time_limit(120s)
  address = each("/?day=2027-02-28&delay=tail", "/explain", "/faults", "/hotspots", "/search")
  tab = open_with(morning(), address: address, has_touch: each(false, true))
  tab.resize(each(375, 780, 1120), 740)
  var followed = 0
  for end in ["delay=alarm", "delay=tail", "delay=loose", "fault=doors-Mill"] {
    for within in [":is(#detail *)", ":not(#detail *)"] {
      link = css("a[href$='{end}']{within}")
      if tab.count(link) == 0 { continue }
      tab.click(link)
      expect tab.address().ends_with(end) and heading_in_view(tab) is not none
      followed += 1
      tab.visit(address)
    }
  }

  expect followed > 0
}

test "a corrected delay stays in view, and Back returns to the place that was left" {
  set_time_limit(120s)
  tab = open_with(twenty_delays(), address: "/?day=2027-02-28&delay=8")
  tab.resize(375, 740)
  tab.click("Correct")
  tab.type("Minutes", "3")
  tab.click("Save")
  expect heading_in_view(tab) == "Train 8 lost 3 minutes"

  tab.scroll_by(css("#detail"), 0.0, -5000.0)
  expect is_at_top(tab)
  go_to(tab, "Faults")
  tab.back()
  expect is_at_top(tab) and tab.texts(css("tbody [aria-current]")) == ["08:07"]
}

fn log_by_key(tab: BrowserTab, minutes: Str) {
  tab.press("n")
  tab.type(role(:field, "Place"), "Mill")
  tab.type(role(:field, "Train"), "21")
  tab.type("Minutes", minutes)
  tab.type("Began on", "2027-02-28")
  tab.type("Began at", "07:00")
  tab.click("Save")
}

test "a new delay is scrolled to only if it was logged from another screen" {
  set_time_limit(120s)
  tab = open_with(twenty_delays())
  tab.resize(375, 740)
  log_by_key(tab, "3")
  expect is_at_top(tab) and tab.texts(css("#detail h2")) == ["Train 21 lost 3 minutes"]
  go_to(tab, "Faults")
  log_by_key(tab, "4")
  expect not is_at_top(tab) and heading_in_view(tab) == "Train 21 lost 4 minutes"
}

test "on a wide screen, a delay that's logged from far down another screen opens at the top" {
  set_time_limit(120s)
  tab = open_with(twenty_delays(), address: "/search")
  tab.resize(1280, 600)
  tab.scroll_by(css("h1"), 0.0, 300.0)
  expect not is_at_top(tab)
  log_by_key(tab, "3")
  expect is_at_top(tab) and tab.texts(css("#detail h2")) == ["Train 21 lost 3 minutes"]
}

test "a grouping or another day doesn't scroll to the detail" {
  set_time_limit(120s)
  tab = open_with(
    twenty_delays() + List.filled_by(20, at => logged("older {at}", 2, 800, "Zoo", "{at}", 1))
  )
  tab.resize(375, 740)
  tab.click(role(:link, "08:07, train 8"))
  wait(1s)
  tab.click("Previous day")
  expect heading_in_view(tab) is none and tab.has_text(css("#detail"), "Zoo")
  go_to(tab, "Faults")
  tab.click(css("tbody tr:nth-child(6) a"))
  wait(1s)
  tab.click("By train")
  expect heading_in_view(tab) is none
}
