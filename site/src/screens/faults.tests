import test_tabs { BrowserTab, css, role }
import ../rules/network { Network }
import ../testing { balance, days_ago, logged, nine_doors, open_with, rows, six_weeks }

with test_tabs

fn open_faults() -> BrowserTab { open_with(six_weeks(), address: "/faults") }

test "faults are ranked by their traced minutes, which add up with the unexplained" {
  tab = open_faults()
  expect rows(tab) == [
    "1 Sticking door at Mill ▲1 2 5 13 18",
    "2 Signal fault at Quay 1 16 0 16",
    "3 Passenger alarm at Park 1 4 10 14",
  ]
  expect balance(tab) == ["53", "25", "23", "5"]
  full = tab.bounding_boxes(css(".harm .track"))[0].width
  expect tab.bounding_boxes(css(".harm .split-bar")).map(bar => (18.0 * bar.width / full).round())
    == [18.0, 16.0, 14.0]
}

test "a shorter period leaves out the older door" {
  tab = open_faults()
  tab.click("30 days")
  expect tab.texts(css(".harm")) == ["16", "14", "7"]
  expect balance(tab) == ["42", "22", "15", "5"]
  tab.type("To", "{days_ago(10)}")
  tab.press("enter")
  expect rows(tab) == ["1 Signal fault at Quay 1 16 0 16"]
  tab.type("From", "{days_ago(9)}")
  tab.press("enter")
  expect tab.is_visible("This period ends before it begins.")
}

test "faults can be grouped by train" {
  tab = open_faults()
  tab.click("By train")
  expect tab.texts(css("tbody a")) == [
    "Signal fault on train 1",
    "Passenger alarm on train 2",
    "Sticking door on train 7",
    "Sticking door on train 1",
  ]
}

test "a fault's detail has its history, and its worst cases lead to the daybook" {
  tab = open_faults()
  expect tab.texts(css(".summary")) == [
    "It happened 2 times, for 2.5 minutes on average. Each spread to 1.5 later delays on average, which added 13 min in all.",
  ]
  expect tab.texts(css(".worst a > span")) == ["3 + 8 = 11 min", "2 + 5 = 7 min"]
  bars = tab.bounding_boxes(css(".history i")).map(bar => bar.height)
  expect bars.size == 41 and (11.0 * bars[39] / bars[0]).round() == 7.0
  tab.click(role(:link, "Signal fault at Quay"))
  tab.click(css(".worst a"))
  expect tab.texts(css("#detail h2")) == ["Train 1 lost 16 minutes"]
}

test "a small fault is singled out once it has happened three times" {
  third = logged("third", 5, 900, "Mill", "9", 1, fault: :doors)
  tab = open_with(six_weeks() + [third], address: "/faults")
  expect tab.texts(css(".finding :is(h2, p)")) == [
    "Sticking door at Mill",
    "It's only 2.0 minutes a time, but it caused 35% of all delay. Tracing lifts it from number 2 to number 1.",
  ]
  tab.click("30 days")
  expect tab.count(css(".finding")) == 0
}

test "an empty daybook says so" {
  expect open_with([], address: "/faults").is_visible("No delays are logged in this period.")
}

test "a fault that recurs but averages over five minutes isn't called small" {
  third = logged("third", 5, 900, "Mill", "9", 11, fault: :doors)
  expect open_with(six_weeks() + [third], address: "/faults").count(css(".finding")) == 0
}

test "the bars are divided as their figures are" {
  tab = open_faults()
  expect shares(tab, ".balance i", 53) == [25, 23, 5]
  expect shares(tab, "tbody tr:has([aria-current]) .split-bar i", 18) == [5, 13]
}

// How many of `whole` each element's width stands for.
fn shares(tab: BrowserTab, selector: Str, whole: Int) -> List<Int> {
  widths = tab.bounding_boxes(css(selector)).map(box => box.width)
  widths.map(width => (F64(whole) * width / widths.sum()).round().to_int_clamped(0, whole))
}

test "a fault from just before the period is charged with its knock-on inside it" {
  tab = open_with(
    [
      logged("door", 30, 2358, "Mill", "1", 2, fault: :doors),
      logged("held", 29, 3, "Mill", "2", 5, after: ["door"]),
    ],
    address: "/faults",
  )
  tab.click("30 days")
  expect rows(tab) == ["1 Sticking door at Mill 1 0 5 5"]
  expect tab.is_visible("Minutes each day, up to 5")
}

test "a fault's history has its knock-on on the day when that was lost" {
  tab = open_with(
    [
      logged("door", 2, 2358, "Mill", "1", 2, fault: :doors),
      logged("held", 1, 3, "Mill", "2", 5, after: ["door"]),
    ],
    address: "/faults",
  )
  expect [1, 2, 3].map(bar => tab.attribute(css(".history span:nth-child({bar})"), "data-tip"))
    == ["From Feb 27: 2 min", "From Feb 28: 5 min", "From Mar 1: 0 min"]
}

test "the ranking turns to the page that has the selected fault, whatever its rank" {
  set_time_limit(120s)
  faults = List.filled_by(21, i => logged("{i}", 1, 800 + i, "S{i}", "1", 30 - i, fault: :doors))
  tab = open_with(faults, address: "/faults")
  for i in [0, 9, 10, 19, 20] {
    tab.visit("/faults?fault=doors-S{i}")
    expect tab.texts(css("tbody [aria-current]")) == ["Sticking door at S{i}"]
  }
}

test "a fault has six worst cases, and a longer period's history goes by weeks" {
  tab = open_with(nine_doors(), address: "/faults", lines: Network {})
  tab.click("By kind")
  expect tab.texts(css("tbody :is(a, .harm)")) == ["Sticking door", "54"]
  expect tab.texts(css(".worst a > span")) == [
    "1 + 9 = 10 min",
    "1 + 8 = 9 min",
    "1 + 7 = 8 min",
    "1 + 6 = 7 min",
    "1 + 5 = 6 min",
    "1 + 4 = 5 min",
  ]
  tab.click("30 days")
  expect tab.is_visible("Minutes each day, up to 10")
  tab.click("90 days")
  expect tab.count(css(".history i")) == 13 and tab.is_visible("Minutes every 7 days, up to 34")
}
