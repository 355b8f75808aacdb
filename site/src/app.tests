import test_tabs { css, open_tab, wait }
import ./testing { days_ago, open_with, six_weeks }

with test_tabs

test "an address that leads nowhere offers the way back" {
  tab = open_with([], address: "/nowhere")
  tab.click("Back to the daybook")
  expect tab.is_visible("Nothing is logged for this day")
}

test "an odd address doesn't break its screen" {
  address = each(
    "/?day=0000-01-01",
    "/?day=9999-12-31&delay=door",
    "/?delay=gone",
    "/explain?page=-1",
    "/explain?page=99",
    "/faults?fault=gone",
    "/hotspots?longest=-1",
    "/search?page=99",
  )
  tab = open_with(six_weeks(), address: address)
  expect tab.count(css("h1")) == 1
}

test "random use never panics" {
  set_time_limit(120s)
  address =
    ["/?day={days_ago(1)}", "/faults", "/hotspots", "/search", "/lines", "/explain"][each(0..6)]
  open_with(six_weeks(), address: address).run_random_steps(25)
}

test "every screen fits a phone and a tablet" {
  set_time_limit(120s)
  tab = open_tab("/")
  tab.resize(each(360, 780), 740)
  for screen in ["Daybook", "To explain", "Faults", "Hotspots", "Search", "Lines"] {
    tab.click(css("nav a", text: screen))
    wait(1s)
    expect tab.count(css(".panel")) > 0 and not tab.overflows_horizontally(css("html"))
  }
}
