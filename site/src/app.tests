import test_tabs { css }
import ./testing { days_ago, open_with, six_weeks }

with test_tabs

test "an address that leads nowhere offers the way back" {
  tab = open_with([], address: "/nowhere")
  tab.click("Back to the daybook")
  expect tab.is_visible("Nothing is logged for this day")
}

test "an odd address doesn't break its screen" {
  address = each(
    "/?day=0000-01-01",
    "/?day=9999-12-31&delay=door",
    "/?delay=gone",
    "/explain?page=-1",
    "/explain?page=99",
    "/faults?fault=gone",
    "/hotspots?longest=-1",
    "/search?page=99",
  )
  tab = open_with(six_weeks(), address: address)
  expect tab.count(css("h1")) == 1
}

test "random use never panics" {
  set_time_limit(120s)
  address =
    ["/?day={days_ago(1)}", "/faults", "/hotspots", "/search", "/lines", "/explain"][each(0..6)]
  open_with(six_weeks(), address: address).run_random_steps(25)
}
