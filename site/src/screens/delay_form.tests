import test_tabs { BrowserTab, css, open_blank_tab, role }
import time
import ../testing { balance, days_ago, logged, morning, open_with, rows }

with test_tabs

fn fill_in(tab: BrowserTab, place: Str, train: Str, minutes: Str, at: Str) {
  tab.type(role(:field, "Place"), place)
  tab.type(role(:field, "Train"), train)
  tab.type("Minutes", minutes)
  tab.type("Began at", at)
}

fn refusal(tab: BrowserTab) -> List<Text> {
  tab.click("Save")
  tab.texts(css("dialog .alert"))
}

test "a delay is logged on the day that's open, and is still there after a reload" {
  tab = open_with([])
  tab.click("Log a delay")
  fill_in(tab, " quay ", "12", "7", "17:45")
  tab.type("Fault", "brakes")
  tab.click("Save")
  tab.reload()
  expect rows(tab) == ["17:45 12 Quay 7 Brake fault"]
  expect balance(tab) == ["7", "7", "0", "0"]
}

test "the page turns to the day on which a delay was logged" {
  tab = open_with(morning())
  tab.click("Log a delay")
  fill_in(tab, "Depot", "12", "7", "06:00")
  tab.type("Began on", "{days_ago(3)}")
  tab.click("Save")
  expect rows(tab) == ["06:00 12 Depot 7 Unexplained"]
}

test "a form that's half filled says what's missing, and saves nothing" {
  tab = open_with([])
  tab.click("Log a delay")
  expect refusal(tab) == ["Say where it happened."]
  tab.type(role(:field, "Place"), "Depot")
  expect refusal(tab) == ["Say which train was delayed."]
  tab.type(role(:field, "Train"), "12")
  expect refusal(tab) == ["Say how many minutes were lost."]
  tab.type("Minutes", "0")
  tab.click("Save")
  tab.type("Minutes", "4")
  tab.type("Began on", "{days_ago(-1)}")
  expect refusal(tab) == ["That time hasn't come yet. Check the day and the time."]
  tab.click("Cancel")
  expect balance(tab) == ["0", "0", "0", "0"]
  tab.click("Log a delay")
  expect tab.value(role(:field, "Train")) == ""
}

test "a name's capitals can be corrected, and Escape abandons a correction" {
  tab = open_with([logged("a", 1, 800, "depot", "1", 5)])
  tab.click("Correct")
  tab.type(role(:field, "Place"), "Depot")
  tab.click("Save")
  tab.click("Correct")
  tab.type("Minutes", "50")
  tab.press("escape")
  expect rows(tab) == ["08:00 1 Depot 5 Unexplained"] and tab.count(css("dialog")) == 0
}

test "a new delay begins at the time on the device's own clock" {
  tab = open_blank_tab()
  tab.set_time_zone("Asia/Tokyo")
  tab.visit("/")
  tab.press("n")
  in_tokyo = time.time_of_day(Clock.now() + 9h)
  expect tab.value("Began at") == "{in_tokyo.hour.zero_pad(2)}:{in_tokyo.minute.zero_pad(2)}"
}
