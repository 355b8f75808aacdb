import test_tabs { BrowserTab, css }
import ../rules/examples { file_a }
import ../rules/log { Entry }
import ../testing { balance, days_ago, go_to, import_csv, logged, open_empty, open_with }

with test_tabs

fn after_case_1() -> BrowserTab {
  tab = open_empty()
  import_csv(tab, file_a)
  go_to(tab, "To explain")
  tab
}

fn total(tab: BrowserTab) -> List<Text> { tab.texts(css("#backlog h2")) }
fn listed(tab: BrowserTab) -> List<Text> { tab.texts(css(".effect a")) }
fn offers(tab: BrowserTab) -> List<Text> { tab.texts(css(".offer")) }

const door = "08:00 Train 1 at Mill for 08:03 Train 3 at Quay"
const alarm = "08:01 Train 2 at Zoo for 08:03 Train 3 at Quay"
const held = "08:03 Train 3 at Quay for 08:40 Train 3 at Hill"
const nothing_waiting = "No delay in this period has a suggestion waiting."

// A door, and then a delay of 2 minutes every 12 at the same place, so each has one suggestion.
fn long_day(count: Int) -> List<Entry> {
  List.filled_by(count + 1, at => {
    time = at / 5 * 100 + at % 5 * 12
    logged("d{at}", 1, time, "Mill", "{at}", 2, fault: if at == 0 { :doors } else { none })
  })
}

test "each delay has the daybook's suggestions, and leads to its place there" {
  tab = after_case_1()
  expect total(tab) == ["2 delays, 12 minutes"]
  expect tab.texts(css(".effect")) == [
    "Train 3 at Quay Feb 28, 2027, 08:03 · 9 min",
    "Train 3 at Hill Feb 28, 2027, 08:40 · 3 min",
  ]
  shown = offers(tab)
  expect shown == [
    "08:00 Train 1 at Mill 1 stop away, cleared 1 min before",
    "08:01 Train 2 at Zoo 2 stops away, still going on",
    "08:03 Train 3 at Quay Same train, cleared 28 min before",
  ]
  tab.click(css(".effect a", text: "Train 3 at Quay"))
  expect tab.texts(css(".suggestions li > div")) == shown[..2]
}

test "a delay leaves the list with its last suggestion, and no minute moves" {
  tab = after_case_1()
  tab.click("Dismiss {held}")
  expect total(tab) == ["1 delay, 9 minutes"]
  tab.click("Dismiss {door}")
  expect listed(tab) == ["Train 3 at Quay"]
  tab.click("Dismiss {alarm}")
  expect tab.is_visible(nothing_waiting)
  go_to(tab, "Faults")
  expect balance(tab) == ["23", "6", "0", "17"]
}

test "the period is the one on Faults, and a suggestion may be from before it" {
  tab = open_with(
    [
      logged("door", 2, 2350, "Mill", "1", 2, fault: :doors),
      logged("before", 2, 2358, "Mill", "2", 3),
      logged("after", 1, 5, "Mill", "3", 4),
    ],
    address: "/faults",
  )
  tab.type("From", "{days_ago(1)}")
  tab.press("enter")
  go_to(tab, "To explain")
  expect total(tab) == ["1 delay, 4 minutes"]
  expect offers(tab) == ["Feb 27, 23:58 Train 2 at Mill Same place, cleared 4 min before"]
}

test "there are 25 to a page, under the total of them all" {
  tab = open_with(long_day(26), address: "/explain")
  expect listed(tab) == List.filled_by(25, at => "Train {at + 1} at Mill")
  tab.click("Next page")
  expect total(tab) == ["26 delays, 52 minutes"] and listed(tab) == ["Train 26 at Mill"]
  tab.click(css(".effect a"))
  tab.back()
  expect listed(tab) == ["Train 26 at Mill"]
  tab.click("30 days")
  expect listed(tab).size == 25

  // When the last page empties, the one before takes its place.
  tab.click("Next page")
  tab.click(css(".offer button"))
  expect total(tab) == ["25 delays, 50 minutes"] and listed(tab).size == 25
}
