import test_tabs { BrowserTab, css, open_tab, wait }
import ../testing { alerts, balance, choose, days_ago, go_to, logged, morning, open_with }

with test_tabs

fn submit(tab: BrowserTab, name: Str, stations: Str) -> List<Text> {
  tab.type("Name", name)
  tab.type("Stations", stations)
  tab.click("Save")
  alerts(tab)
}

test "a new line makes its stations neighbors, however they're capitalized" {
  tab = open_with(
    [logged("a", 1, 800, "Zoo", "1", 5), logged("b", 1, 802, "Mill", "2", 3)],
    address: "/lines",
  )
  tab.click("Add a line")
  expect submit(tab, "Two", "mill\n\n Hill \nZOO\n").is_empty()
  expect tab.texts(css(".station")) == ["Mill", "Quay", "Park", "Mill", "Hill", "Zoo"]
  tab.visit("/?day={days_ago(1)}&delay=b")
  expect tab.texts(css(".suggestions small")) == ["5 min", "2 stops away, still going on"]
}

test "a line that makes no sense is refused with the reason" {
  tab = open_with([], address: "/lines")
  tab.click("Add a line")
  expect submit(tab, " ", "A\nB") == ["Give the line a name."]
  expect submit(tab, "One", "A\nB") == ["Another line has that name."]
  expect submit(tab, "Two", "A") == ["List at least two stations, each on a row of its own."]
  expect submit(tab, "Two", "A\nB\na") == ["A station is listed twice."]
  tab.click("Cancel")
  expect tab.texts(css(".strip h3")) == ["One"]
}

test "a line can be renamed and removed, and its delays stay" {
  tab = open_with(morning(), address: "/lines")
  tab.click("Edit One")
  expect submit(tab, "Loop", "Park\nMill").is_empty()
  expect tab.texts(css(".strip :is(h3, .station)")) == ["Loop", "Park", "Mill"]
  tab.click("Remove Loop")
  tab.click(css("dialog .danger"))
  expect tab.is_visible("There are no lines yet")
  go_to(tab, "Faults")
  expect balance(tab)[0] == "26"
}

test "changing a line's color doesn't drop the station that another tab has added meanwhile" {
  first = open_with([], address: "/lines")
  first.click("Edit One")
  second = open_tab("/lines")
  second.click("Edit One")
  expect submit(second, "One", "Mill\nQuay\nPark\nZoo").is_empty()
  wait(2s)
  first.type("Color", "teal")
  first.click("Save")
  expect first.texts(css(".station")) == ["Mill", "Quay", "Park", "Zoo"]
}

test "editing a line changes just the fields that were changed in its own form" {
  (field, typed, expected) = each(
    ("Name", "Uno", ("Uno", "pink", "C\nD")),
    ("Color", "teal", ("One", "teal", "C\nD")),
    ("Stations", "A\nB", ("One", "pink", "A\nB")),
  )
  first = open_with([], address: "/lines")
  first.click("Edit One")
  second = open_tab("/lines")
  second.click("Edit One")
  second.type("Color", "pink")
  expect submit(second, "One", "C\nD").is_empty()
  wait(2s)
  first.type(field, typed)
  first.click("Save")
  first.click("Edit {expected.0}")
  expect (first.value("Name"), first.value("Color"), first.value("Stations")) == expected
}

test "the browser asks before Back loses a line that's being typed, and not if none is" {
  tab = open_with([])
  go_to(tab, "Lines")
  tab.click("Add a line")
  tab.back()
  expect tab.browser_messages().is_empty()
  tab.forward()
  tab.click("Add a line")
  (field, typed) = each(("Name", "Two"), ("Color", "teal"), ("Stations", "Hill\nZoo"))
  tab.type(field, typed)
  tab.back()
  expect tab.browser_messages() == ["Leave without saving this line?"]
}

test "a line is added to the open daybook alone, and starting the sample over spares one's own" {
  tab = open_with([], address: "/lines")
  tab.click("Add a line")
  expect submit(tab, "Mine", "A\nB").is_empty()
  choose(tab, "The sample subway")
  go_to(tab, "Lines")
  tab.click("Add a line")
  expect submit(tab, "Trial", "A\nB").is_empty()
  expect tab.texts(css(".strip h3")) == ["Harbor", "River", "Garden", "Trial"]

  choose(tab, "Start the sample over…")
  tab.click("Start over")
  go_to(tab, "Lines")
  expect tab.texts(css(".strip h3")) == ["Harbor", "River", "Garden"]
  choose(tab, "My own daybook")
  go_to(tab, "Lines")
  expect tab.texts(css(".strip h3")) == ["One", "Mine"]
}
