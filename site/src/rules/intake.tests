import ./backlog { to_explain }
import ./clock
import ./examples { days, delay_at, log_of, two_days }
import ./network { Line, Network }
import ./csv_import { read_csv }

fn numbered(delays: [Delay]) -> List<Row> {
  List.filled_by(delays.size, at => Row { number: at + 2, reading: :sound(delays[at]) })
}

fn judge_in(log: Log, rows: [Row]) -> List<Judged> {
  network = Network { lines: [Line { name: "One", color: :red, stations: ["Mill", "Quay"] }] }
  judge(rows, log, KnownNames.of(log.timeline(), network))
}

test "a name is spelled as it's in use, or else as in the first new row, and never as in a repeat" {
  log = log_of([("a", Delay { ..delay_at(1, 2, train: "7a"), driver: "Ng" })])
  rows = numbered([
    Delay { ..delay_at(1, 2, place: "MILL", train: "7A"), driver: "ADA" },
    Delay { ..delay_at(2, 2, place: "quay", train: "7A"), driver: "Ada" },
    Delay { ..delay_at(3, 2, place: "New Yard", train: "8b"), driver: "NG" },
    Delay { ..delay_at(4, 2, place: "NEW YARD", train: "8B"), driver: "ada" },
  ])
  expect new_delays(judge_in(log, rows)).map(it => "{it.place} {it.train} {it.driver}")
    == ["Quay 7a Ada", "New Yard 8b Ng", "New Yard 8b Ada"]
}

test "a repeat differs only by its minutes or its fault, from every delay that it matches" {
  (short, long) = (delay_at(1, 2), delay_at(1, 5, place: "mill"))
  (faulty, later) = (delay_at(1, 2, fault: :doors), delay_at(9, 2))
  longer = Delay { ..later, minutes: 3 }
  rows = numbered([Delay { ..short, note: "Wet", driver: "Ng" }, long, faulty, later, longer])
  expect judge_in(log_of([("a", short), ("b", long)]), rows).map(it => it.verdict)
    == [:same, :same, :differs(faulty, short), :new(later), :differs(longer, later)]
}

test "imported delays take no id that's in use, and keep the file's order within a minute" {
  var log = two_days()
  delays = List.filled_by(12, at => delay_at(0, 1, train: "{at}"))
  log.add_all(delays, "batch")
  expect log.timeline()[..12].map(it => it.delay) == delays
  log.add_all(delays, "batch")
  expect log.entries.size == 30 and log.has_link("door", "held")
}

// With so few values, rows often repeat each other and the log.
data Drawn { is_late: Bool, is_quay: Bool, is_shouted: Bool, is_long: Bool, is_refused: Bool }

fn delay_of(it: Drawn) -> Delay {
  place = if it.is_quay { "Quay" } else { "Yard" }
  spelled = if it.is_shouted { place.upper_ascii() } else { copy place }
  delay_at(if it.is_late { 1 } else { 0 }, if it.is_long { 9 } else { 1 }, place: spelled)
}

test "the counts agree with a plain list, and a second import adds nothing" (
  logged: List<Drawn>,
  drawn: List<Drawn>,
) {
  var log = Log(), rows = List<Row>(), expected = Counts { new: 0, repeated: 0, refused: 0 }
  var seen = logged.map(it => (it.is_late, it.is_quay))
  for id, it in logged { log.record("{id}", delay_of(it)) }
  for number, it in drawn {
    rows.push(Row {
      number,
      reading: if it.is_refused { :bad(:day) } else { :sound(delay_of(it)) },
    })

    if it.is_refused {
      expected.refused += 1
    } else if seen.has((it.is_late, it.is_quay)) {
      expected.repeated += 1
    } else {
      expected.new += 1
      seen.push((it.is_late, it.is_quay))
    }
  }

  judged = judge_in(log, rows)
  expect Counts.of(judged) == expected
  log.add_all(new_delays(judged), "batch")
  expect log.entries.size == logged.size + expected.new
  expect Counts.of(judge_in(log, rows)).new == 0
}

test "20,000 rows with as many trains are imported once, and then listed" {
  set_time_limit(120s)
  var file = "Day,Time,Place,Train,Minutes", log = Log()

  // They're in pairs at one place, and each pair is 20 minutes after the last.
  for at in 0..20_000 {
    start = at / 2 * 20 + at % 2
    file.add("\n{clock.day_of(start)},{clock.label(start)},mill,T{at},2")
  }

  rows = read_csv(file, 200_000)
  log.add_all(new_delays(judge_in(log, rows)), "batch")
  expect Counts.of(judge_in(log, rows)) == Counts { new: 0, repeated: 20_000, refused: 0 }
  expect to_explain(log.timeline(), Network {}, days(0, 200)).size == 10_000
}
