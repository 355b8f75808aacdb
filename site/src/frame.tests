// How the page fits a small screen. test/small_screens.py tries other sizes and odder daybooks.
import test_tabs { BoundingBox, BrowserTab, css, role, wait }
import ./testing { balance, choose, go_to, offer_csv, open_with, twenty_delays }

with test_tabs

const screens: List<Text> = ["Daybook", "To explain", "Faults", "Hotspots", "Search", "Lines"]
const controls = ".shell > header nav a, .tools > button"

fn open_twenty(width: Int, height: Int, has_touch: Bool = true) -> BrowserTab {
  tab = open_with(twenty_delays(), has_touch: has_touch)
  tab.resize(width, height)
  tab
}

fn is_on_screen(tab: BrowserTab, selector: Str, width: Int, height: Int) -> Bool {
  wait(1s)
  tab.bounding_boxes(css(selector)).all(box => {
    0.0 <= box.x <= F64(width) - box.width and 0.0 <= box.y <= F64(height) - box.height
  })
}

fn are_apart(boxes: [BoundingBox]) -> Bool {
  boxes.all(box => boxes.count(other => other.overlaps(box)) == 1)
}

fn expect_fit(tab: BrowserTab, width: Int, height: Int, daybook: Str) {
  expect is_on_screen(tab, controls, width, height)
  expect not tab.overflows_horizontally(css("html, {controls}"))
  expect tab.bounding_box(css("html")).width == F64(width)
  expect tab.count(css(controls)) == 9 and are_apart(tab.bounding_boxes(css(controls)))
  expect tab.texts(css(".shell > header nav a")) == screens
  expect tab.texts(role(:button, "Daybook menu")) == [daybook]
}

fn expect_each_screen_to_fit(tab: BrowserTab, width: Int, height: Int, daybook: Str) {
  for screen in screens {
    go_to(tab, screen)
    expect_fit(tab, width, height, daybook)
    expect tab.texts(css(".shell > header [aria-current]")) == [screen]
    expect tab.count(css(".panel")) > 0
  }
}

test "on a touch screen, a day opens with the way to every screen in view" {
  set_time_limit(120s)
  tab = open_twenty(375, 740)
  expect_fit(tab, 375, 740, "My daybook")
  expect tab.bounding_box(css("body")).y == 0.0
  expect balance(tab) == ["40", "40", "0", "0"]
}

test "every screen of both daybooks fits a touch screen, whose buttons fit a finger" {
  set_time_limit(120s)
  (width, height) = each(
    (320, 740),
    (360, 740),
    (390, 740),
    (412, 740),
    (780, 740),
    (820, 1180),
    (844, 390),
    (1024, 768),
  )
  tab = open_twenty(width, height)
  expect_each_screen_to_fit(tab, width, height, "My daybook")
  expect tab.bounding_boxes(css(".tools > button")).all(box => min(box.width, box.height) >= 44.0)
  choose(tab, "The sample subway")
  expect_each_screen_to_fit(tab, width, height, "Sample")
  expect tab.bounding_boxes(css(".tools > button")).all(box => min(box.width, box.height) >= 44.0)
}

test "on a touch screen, a delay is logged in a form that fits, and is undone" {
  set_time_limit(120s)
  tab = open_twenty(375, 740)
  tab.tap("Log a delay")
  expect is_on_screen(tab, "dialog", 375, 740)
  tab.type(role(:field, "Place"), "Mill")
  tab.type(role(:field, "Train"), "21")
  tab.type("Minutes", "3")
  tab.type("Began on", "2027-02-28")
  tab.type("Began at", "08:30")
  tab.tap("Save")
  expect balance(tab) == ["43", "40", "0", "3"]
  expect_fit(tab, 375, 740, "My daybook")
  tab.tap("Undo")
  expect balance(tab) == ["40", "40", "0", "0"]
}

test "the menu and the dialogs lie within the narrowest touch screen" {
  set_time_limit(120s)
  tab = open_twenty(320, 740)
  tab.tap("Daybook menu")
  expect is_on_screen(tab, "[role=menu], [role^=menuitem]", 320, 740)
  expect tab.count(css("[role^=menuitem]")) == 3
  tab.tap("Back up or restore…")
  expect is_on_screen(tab, "dialog", 320, 740)
  tab.tap("Close")

  tab.tap(role(:link, "08:07, train 8"))
  tab.tap("Logged twice")
  expect is_on_screen(tab, "dialog", 320, 740)
  tab.tap("Cancel")

  tab.tap(role(:link, "Lines"))
  tab.tap("Add a line")
  expect is_on_screen(tab, "dialog", 320, 740)
  tab.tap("Cancel")

  rows = "Day,Time,Place,Train,Minutes\n2027-02-28,09:00,Mill,21,3\n2027-02-28,09:01,Mill,22,0"
  offer_csv(tab, rows)
  expect tab.texts(css("dialog dd")) == ["1", "0", "1"]
  expect is_on_screen(tab, "dialog", 320, 740)
}

test "on a touch screen, a tapped delay comes into view, and the bars stay clear of it" {
  set_time_limit(120s)
  tab = open_twenty(375, 740)
  tab.tap(role(:link, "08:07, train 8"))
  expect is_on_screen(tab, "#detail h2", 375, 740)
  expect tab.texts(css("#detail h2")) == ["Train 8 lost 2 minutes"]
  expect are_apart(tab.bounding_boxes(css("#detail h2, .shell > header, .shell > header nav")))
  expect_fit(tab, 375, 740, "My daybook")
}

test "with a mouse, every screen of both daybooks fits a narrow window" {
  set_time_limit(120s)
  width = each(320, 360, 780)
  tab = open_twenty(width, 740, has_touch: false)
  expect_each_screen_to_fit(tab, width, 740, "My daybook")
  choose(tab, "The sample subway")
  expect_each_screen_to_fit(tab, width, 740, "Sample")
}

test "a wide screen has the page's name and all nine controls in one row" {
  set_time_limit(120s)
  tab = open_twenty(1280, 800, has_touch: false)
  expect_fit(tab, 1280, 800, "My daybook")
  expect tab.texts(css(".brand")) == ["Delay Daybook"]
  row = tab.bounding_boxes(css(".brand, {controls}"))
  for at in 1..row.size {
    expect row[at - 1].x + row[at - 1].width <= row[at].x
    expect (row[at].y + row[at].height / 2.0 - 26.0).abs() < 1.0
  }
}
