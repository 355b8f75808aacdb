import ./delay { Delay }
import ./examples { Few, days, delay_at, log_of }
import ./log { Log }
import ./network { Line }
import ./suggestions { suggest }

const one_line = Network { lines: [Line { name: "One", color: :red, stations: ["0", "1", "2"] }] }

fn waiting(log: Log, period: Period) -> List<Text> {
  to_explain(log.timeline(), one_line, period).map(it => it.id)
}

test "a delay waits until it has a fault, a cause or no suggestion left" {
  var log = log_of([
    ("first", delay_at(1430, 2)),
    ("second", delay_at(1435, 2)),
    ("faulty", delay_at(1438, 2, fault: :doors, train: "2")),
    ("next day", delay_at(1441, 2)),
    ("alone", delay_at(2000, 2)),
  ])
  expect waiting(log, days(0, 1)) == ["second", "next day"]
  expect waiting(log, days(1, 1)) == ["next day"] and waiting(log, days(1, 0)).is_empty()
  log.link("first", "next day")
  log.dismiss("first", "second")
  expect waiting(log, days(0, 1)).is_empty()
}

test "a cause is found as far back as a day's delay and a driver's four hours" {
  gap = each(240, 241)
  log = log_of([
    ("long", Delay { ..delay_at(0, 1440), driver: "Ng" }),
    ("between", delay_at(900, 1, fault: :doors)),
    ("it", Delay { ..delay_at(1440 + gap, 1), driver: "Ng" }),
  ])
  expect waiting(log, days(0, 1)).size == Int(gap == 240)
}

data Drawn { day: Few, start: u8, is_long: Bool, place: Few, train: Few, has_driver: Bool }

test "the list has just the delays for which the daybook suggests something" (drawn: List<Drawn>) {
  var log = Log()
  for id, it in drawn {
    (start, minutes) = (it.day * 720 + it.start, if it.is_long { 1300 } else { 2 })
    delay = delay_at(start, minutes, place: "{it.place}", train: "{it.train}")
    log.record("{id}", Delay { ..delay, driver: if it.has_driver { "Ng" } else { "" } })
  }

  timeline = log.timeline()
  expect to_explain(timeline, one_line, days(0, 1))
    == timeline.filter(it => not suggest(it, timeline, one_line).is_empty())
}
