import ./examples { delay_at, log_of }
import ./log { Log }

fn offered_for(log: Log, id: Str) -> List<Text> {
  possible_originals(log.entries[id], log.entries.values()).map(it => it.id)
}

test "half an hour either way is offered, even over midnight, nearest first and then earliest" {
  var log = Log()
  for gap in [31, 30, 5, 0, -5, -6, -30, -31] { log.record("{gap}", delay_at(1440 + gap, 2)) }
  expect offered_for(log, "0") == ["-5", "5", "-6", "-30", "30"]
}

test "only the same train is offered, wherever it was and however its name is capitalized" {
  log = log_of([
    ("it", delay_at(480, 2, train: "A1")),
    ("elsewhere", delay_at(480, 2, place: "Zoo", train: "A1")),
    ("lower case", delay_at(481, 2, train: "a1")),
    ("other train", delay_at(480, 2, train: "A10")),
  ])
  expect offered_for(log, "it") == ["elsewhere", "lower case"]
  expect offered_for(log, "other train").is_empty()
}
