import test_tabs { css, role }
import ../rules/delay { Delay }
import ../rules/log { Entry }
import ../testing { logged, morning, open_with }

with test_tabs

test "the costliest chain opens first, with each bar at its time and each wire at its link" {
  tab = open_with(morning())
  expect tab.texts(css("#detail h2")) == ["Train 2 lost 4 minutes"]
  expect tab.texts(css(".wake")) == ["Its 4 minutes grew to 14, across 2 later delays."]
  expect tab.texts(css(".chain a")) == ["1 Mill 2", "2 Park 4", "3 Quay 9", "4 Mill 6"]
  expect tab.texts(css(".chain .axis span")) == ["08:00", "08:10", "08:20", "08:30"]

  axis = tab.bounding_box(css(".chain .axis"))
  minute = axis.width / 30.0
  bars = tab.bounding_boxes(css(".chain .bar"))
  expect bars.map(bar => ((bar.x - axis.x) / minute).round()) == [0.0, 1.0, 5.0, 20.0]
  blocks = tab.bounding_boxes(css(".chain .minute-bar i"))
  expect blocks.map(block => (block.width / minute).round()) == [2.0, 4.0, 3.0, 6.0, 2.0, 4.0]
  expect tab.count(css(".chain [data-tone=doors]")) == 3

  rows = tab.bounding_box(css(".chain .rows"))
  row_at = tab.bounding_boxes(css(".chain .wire")).map(wire => {
    (
      ((wire.y - rows.y) * 4.0 / rows.height).floor(),
      ((wire.y + wire.height - rows.y) * 4.0 / rows.height).floor(),
    )
  })

  expect row_at == [(0.0, 2.0), (1.0, 2.0), (2.0, 3.0)]
}

test "a chain can be followed into the day before" {
  tab = open_with([
    logged("door", 2, 2358, "Mill", "1", 2, fault: :doors),
    logged("held", 1, 3, "Mill", "2", 5, after: ["door"]),
  ])
  tab.click(css(".chain a", text: "1 Mill 2"))
  expect tab.texts(css(".wake")) == ["Its 2 minutes grew to 7, across 1 later delay."]
  tab.click(role(:link, "00:03, train 2"))
  expect tab.texts(css(".wake")) == ["One of 2 linked delays, which lost 7 minutes in all."]
}

test "a backup's chain is drawn even if it runs to the end of the calendar" {
  late = logged("late", 1, 805, "Mill", "2", 5, after: ["door"])
  last_minute = 2_932_897 * 24 * 60 - 1
  tab = open_with([
    logged("door", 1, 800, "Mill", "1", 2, fault: :doors),
    Entry { ..late, delay: Delay { ..late.delay, start: last_minute } },
  ])
  expect tab.texts(css(".chain a")) == ["1 Mill 2", "2 Mill 5"]
}
