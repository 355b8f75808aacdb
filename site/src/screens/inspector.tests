import test_tabs { BrowserTab, css, role }
import ../rules/log { Entry, KeptMinutes }
import ../testing { logged, open_with, ranking }

with test_tabs

fn origins_of(tab: BrowserTab, row: Str) -> List<Text> {
  tab.click(role(:link, row))
  tab.texts(css(".origins li"))
}

test "a spare minute goes to the origin that began first, though it came by the later cause" {
  tab = open_with([
    logged("door", 1, 800, "Mill", "1", 2, fault: :doors),
    logged("alarm", 1, 801, "Zoo", "2", 2, fault: :alarm),
    logged("held", 1, 803, "Quay", "3", 2, after: ["door"]),
    logged("meeting", 1, 805, "Park", "4", 4, after: ["alarm", "held"]),
    logged("tail", 1, 809, "Park", "5", 3, after: ["meeting"]),
  ])
  expect origins_of(tab, "08:05, train 4")
    == ["Sticking door 08:00 Train 1 at Mill 2 min", "Passenger alarm 08:01 Train 2 at Zoo 2 min"]
  expect origins_of(tab, "08:09, train 5")
    == ["Sticking door 08:00 Train 1 at Mill 2 min", "Passenger alarm 08:01 Train 2 at Zoo 1 min"]
  expect ranking(tab) == ["Sticking door at Mill 8", "Passenger alarm at Zoo 5"]
}

// A door holds train 2, which has an alarm of its own and holds train 3.
fn open_with_alarm_keeping(kept: KeptMinutes, last_minutes: Int) -> BrowserTab {
  open_with([
    logged("door", 1, 800, "Mill", "1", 2, fault: :doors),
    Entry { ..logged("alarm", 1, 802, "Quay", "2", 4, fault: :alarm, after: ["door"]), kept },
    logged("tail", 1, 805, "Park", "3", last_minutes, after: ["alarm"]),
  ])
}

test "a cause that keeps some minutes loses a tie to its own origin" {
  tab = open_with_alarm_keeping(2, 3)
  expect origins_of(tab, "08:05, train 3")
    == ["Sticking door 08:00 Train 1 at Mill 2 min", "Passenger alarm 08:02 Train 2 at Quay 1 min"]
  expect ranking(tab) == ["Sticking door at Mill 6", "Passenger alarm at Quay 3"]
}

test "with no tie, a spare minute can go to the later origin" {
  tab = open_with_alarm_keeping(3, 1)
  expect origins_of(tab, "08:05, train 3") == ["Passenger alarm 08:02 Train 2 at Quay 1 min"]
  expect ranking(tab) == ["Passenger alarm at Quay 4", "Sticking door at Mill 3"]
}

test "of two origins from the same minute, the one that's listed first gets a spare minute" {
  (door, alarm) = each(("a", "b"), ("b", "a"))
  tab = open_with([
    logged(door, 1, 800, "Mill", "1", 2, fault: :doors),
    logged(alarm, 1, 800, "Zoo", "2", 2, fault: :alarm),
    logged("held", 1, 803, "Quay", "3", 2, after: [door]),
    logged("meeting", 1, 805, "Park", "4", 4, after: [alarm, "held"]),
    logged("tail", 1, 809, "Park", "5", 3, after: ["meeting"]),
  ])
  tab.click(role(:link, "08:09, train 5"))
  expect tab.texts(css(".origins strong")) == ["2 min", "1 min"]
}
