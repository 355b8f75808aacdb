import test_tabs { css, role, wait }
import ../rules/delay { Delay }
import ../rules/log { Entry }
import ../testing { days_ago, logged, open_with, six_weeks }

with test_tabs

test "the newest delay is first, and a search leads to its page of the daybook" {
  tab = open_with(six_weeks(), address: "/search")
  expect tab.texts(css("tbody td:nth-child(3)")) == ["5", "4", "3", "2", "1", "1", "8", "7"]
  tab.type(css("input[type=search]"), "signal")
  wait(1s)
  tab.click(css("tbody a"))
  expect tab.texts(css("#detail h2")) == ["Train 1 lost 16 minutes"]
}

test "the unexplained total leads to the delays that it came from" {
  tab = open_with(six_weeks(), address: "/faults")
  tab.click(role(:link, "Unexplained"))
  expect tab.texts(css("tbody td:nth-child(3)")) == ["5"]
}

test "the export has the rows that match, with a line for each origin" {
  tab = open_with(six_weeks(), address: "/search?search=08:05")
  tab.click("Export these as CSV")
  day = days_ago(1)
  expect tab.downloads()[0].text().lines()[1..] == [
    "{day},08:05,Quay,3,,,Sticking door,{day},08:00,Mill,1,3",
    "{day},08:05,Quay,3,,,Passenger alarm,{day},08:01,Park,2,6",
  ]
}

test "a linked delay that keeps minutes with no fault is listed as unexplained" {
  partly = Entry { ..logged("partly", 1, 900, "Mill", "6", 5, after: ["door"]), kept: 2 }
  tab = open_with(six_weeks() + [partly], address: "/search")
  expect tab.texts(css("tbody .badge"))[..5]
    == ["Unexplained", "Unexplained", "Knock-on", "Knock-on", "Original fault"]
}

test "the export tells a spreadsheet that it's UTF-8, and that its names aren't numbers" {
  held = logged("held", 1, 805, "Châtelet", "1E23", 5, after: ["door"])
  tab = open_with(
    [
      logged("door", 1, 800, "3-4", "007", 2, fault: :doors),
      Entry { ..held, delay: Delay { ..held.delay, driver: "0042", note: "1/2" } },
    ],
    address: "/search?search=08:05",
  )
  tab.click("Export these as CSV")
  file = tab.downloads()[0].body
  day = days_ago(1)
  expect file.starts_with("\u{feff}Day,")
  expect file.utf8_lossy().replace(`"`, "").lines()[1..]
    == ["{day},08:05,Châtelet,'1E23,'0042,'1/2,Sticking door,{day},08:00,'3-4,'007,5"]
}
