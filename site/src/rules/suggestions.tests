import ./examples { delay_at, log_of }
import ./log { Log }
import ./network { Line }

const two_lines = Network {
  lines: [
    Line { name: "One", color: :red, stations: ["Mill", "Quay", "Park", "Zoo", "End"] },
    Line { name: "Two", color: :blue, stations: ["Hill", "Quay"] },
  ],
}

fn offered(log: Log) -> List<Text> {
  effect = log.entries["it"]
  suggest(effect, log.timeline(), two_lines).map(it => "{it.cause.id}: {it.reason(effect.delay)}")
}

fn offered_for(cause: Delay) -> List<Text> {
  offered(log_of([("a", cause), ("it", Delay { ..delay_at(500, 4), driver: "Ada" })]))
}

test "the same train is suggested for 45 minutes after it cleared" {
  expect offered_for(delay_at(450, 5, place: "End")) == ["a: Same train, cleared 45 min before"]
  expect offered_for(delay_at(449, 5, place: "End")).is_empty()
}

test "another train is suggested if it was within three stops on one line" {
  expect offered_for(delay_at(498, 5, place: "Zoo", train: "2"))
    == ["a: 3 stops away, still going on"]
  expect offered_for(delay_at(498, 5, place: "End", train: "2")).is_empty()
  expect offered_for(delay_at(498, 5, place: "Hill", train: "2")).is_empty()
  expect offered_for(delay_at(495, 5, train: "2")) == ["a: Same place, had just cleared"]
  expect offered_for(delay_at(484, 5, train: "2")).is_empty()
}

test "a driver carries a delay to another train, but two blank drivers aren't the same" {
  earlier = delay_at(400, 5, place: "End", train: "2")
  expect offered_for(Delay { ..earlier, driver: "Ada" })
    == ["a: Same driver, cleared 95 min before"]
  expect offered(log_of([("a", earlier), ("it", delay_at(500, 4))])).is_empty()
}

test "a driver who stays with the same train carries a delay just as far" {
  earlier = Delay { ..delay_at(400, 5, place: "End"), driver: "Ada" }
  expect offered_for(earlier) == ["a: Same driver, cleared 95 min before"]
  expect offered_for(Delay { ..earlier, start: 450 })
    == ["a: Same train, same driver, cleared 45 min before"]
}

test "the likeliest is first, and none is offered once it's been answered" {
  var log = log_of([
    ("near", delay_at(499, 5, place: "Quay", train: "2")),
    ("both", delay_at(490, 5)),
    ("same minute", delay_at(500, 5)),
    ("it", delay_at(500, 4)),
  ])
  expect offered(log)
    == ["both: Same train, same place, cleared 5 min before", "near: 1 stop away, still going on"]
  log.link("both", "it")
  log.dismiss("near", "it")
  expect offered(log).is_empty()
}
