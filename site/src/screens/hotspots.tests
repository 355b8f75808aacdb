import test_tabs { BrowserTab, css }
import ../rules/network { Network }
import ../testing { go_to, logged, nine_doors, open_with, six_weeks }

with test_tabs

fn open_hotspots() -> BrowserTab { open_with(six_weeks(), address: "/hotspots") }

fn detail(tab: BrowserTab) -> List<Text> { tab.texts(css("#detail :is(h2, dd)")) }

test "small troubles are shown where they began, and the long signal fault isn't one" {
  tab = open_hotspots()
  expect tab.texts(css(".grid .name strong")) == ["13", "10"]
  expect tab.texts(css("button.cell")) == ["13", "10"]

  // Two doors and the unlinked delay began at Mill, and reached three later delays between them.
  expect detail(tab) == ["Mill, 08:00 to 08:59", "3", "13", "1.0"]
  tab.click("All places, 08:00 to 08:59: 23 knock-on minutes")
  expect detail(tab) == ["All places, 08:00 to 08:59", "4", "23", "1.3"]
}

test "per trouble, the one alarm at Park spreads further" {
  tab = open_hotspots()
  tab.click("Per trouble")
  expect tab.texts(css("button.cell")) == ["10", "4"]
  expect detail(tab) == ["Park, 08:00 to 08:59", "1", "10", "2.0"]
}

test "a spot that a lower limit leaves out is no longer selected" {
  tab = open_hotspots()
  tab.click(css(".grid .name", showing: "Park"))
  expect detail(tab)[0] == "Park, all day"
  tab.click("2 min")
  expect detail(tab) == ["Mill, 08:00 to 08:59", "1", "5", "2.0"]
}

test "an empty daybook says so" {
  expect open_with([], address: "/hotspots").is_visible("No delays are logged in this period.")
}

test "a station's circle has an area in proportion to its knock-on" {
  tab = open_hotspots()
  expect tab.texts(css(".strip li")) == ["13 Mill", "Quay", "10 Park"]
  areas = tab.bounding_boxes(css(".stop i")).map(circle => circle.width * circle.height)
  expect (13.0 * areas[1] / areas[0]).round() == 10.0
  tab.click(css(".strip li:last-child button"))
  expect detail(tab) == ["Park, all day", "1", "10", "2.0"]
}

test "each cell is under its own hour, whose bar is as tall as its minutes" {
  later = [
    logged("crowd", 3, 1059, "Park", "1", 1, fault: :crowding),
    logged("behind", 3, 1102, "Quay", "2", 7, after: ["crowd"]),
  ]
  tab = open_with(six_weeks() + later, address: "/hotspots")
  expect tab.texts(css(".grid .hour")) == ["08", "09", "10"]
  expect tab.texts(css(".grid .name")) == ["Park 17", "Mill 13"]
  expect tab.texts(css(".cell")) == ["10", "", "7", "13", "", ""]
  heights = tab.bounding_boxes(css(".hour i")).map(bar => bar.height)
  expect (23.0 * (heights.last() else 0.0) / heights[0]).round() == 7.0
}

test "with no lines there's no map, and the grid has the eight worst places until it's asked" {
  tab = open_with(nine_doors(), address: "/hotspots", lines: Network {})
  expect tab.is_visible("Add your lines to see these places on a map.")
  worst: List<Text> = ["P9 9", "P8 8", "P7 7", "P6 6", "P5 5", "P4 4", "P3 3", "P2 2"]
  expect tab.texts(css(".grid .name")) == worst
  tab.click("Show all 9 places")
  expect tab.texts(css(".grid .name")) == worst + ["P1 1"]
}

test "the map shows a line's new stations at once" {
  tab = open_hotspots()
  expect tab.texts(css(".station")) == ["Mill", "Quay", "Park"]
  go_to(tab, "Lines")
  tab.click("Edit One")
  tab.type("Stations", "Park\nZoo")
  tab.click("Save")
  go_to(tab, "Hotspots")
  expect tab.texts(css(".station")) == ["Park", "Zoo"]
  expect tab.texts(css(".grid .name strong")) == ["13", "10"]
}
