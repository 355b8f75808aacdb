// Decides what an import does with each of a spreadsheet's rows.
import ./clock { Minute }
import ./delay { Delay }
import ./draft { KnownNames }
import ./log { Log }
import ./names { Spellings, key_of }
import ./csv_import { BadRow, Row }

// A repeat `differs` from the delay that it repeats if their minutes or their faults do.
pub type Verdict = new(Delay) | same | differs(given: Delay, kept: Delay) | refused(BadRow)

pub data Judged { number: Int, verdict: Verdict }

type Identity = (Minute, Text, Text)

// What tells one delay from another. It ignores spelling, which a row may not share with the log.
fn identity(delay: Delay) -> Identity { (delay.start, key_of(delay.place), key_of(delay.train)) }

pub fn judge(rows: [Row], log: Log, known: KnownNames) -> List<Judged> {
  claim result.size == rows.size
  claim every i, row in rows { is_fair(result[i], row, result[..i], log) }

  var seen = by_identity(log), judged = List<Judged>()
  var places = Spellings.of(known.places), trains = Spellings.of(known.trains)
  var drivers = Spellings.of(known.drivers)
  for at, row in rows {
    invariant judged.size == at
      and every i in 0..at { is_fair(judged[i], rows[i], judged[..i], log) }
    invariant every wanted: Identity {
      seen.has(wanted) == (is_logged(wanted, log) or is_new_in(wanted, judged))
    }

    verdict: Verdict = match row.reading {
      :bad(why) => :refused(why)
      :sound(given) => if seen.get(identity(given)) is some(twins) {
        compared(given, twins)
      } else {
        (place, train) = (places.adopt(given.place), trains.adopt(given.train))
        delay = Delay { ..given, place, train, driver: drivers.adopt(given.driver) }
        seen[identity(delay)] = [delay]
        :new(delay)
      }
    }

    judged.push(Judged { number: row.number, verdict })
  }

  judged
}

// A sound row is new just if no logged delay and no earlier new row is the same one.
spec fn is_fair(judged: Judged, row: Row, earlier: [Judged], log: Log) -> Bool {
  judged.number == row.number and match row.reading {
    :bad(why) => judged.verdict == :refused(why)
    :sound(given) => if is_logged(identity(given), log) or is_new_in(identity(given), earlier) {
      judged.verdict is :same | :differs(_, _)
    } else {
      judged.verdict is :new(delay) and is_respelled(delay, given)
    }
  }
}

spec fn is_logged(wanted: Identity, log: Log) -> Bool {
  any _, entry in log.entries { identity(entry.delay) == wanted }
}

spec fn is_new_in(wanted: Identity, judged: [Judged]) -> Bool {
  any it in judged { it.verdict is :new(delay) and identity(delay) == wanted }
}

spec fn is_respelled(delay: Delay, given: Delay) -> Bool {
  delay == Delay { ..given, place: delay.place, train: delay.train, driver: delay.driver }
    and identity(delay) == identity(given)
}

// The form lets one delay be logged twice, so an identity can have several.
fn by_identity(log: Log) -> Map<Identity, List<Delay>> {
  claim every wanted: Identity { result.has(wanted) == is_logged(wanted, log) }

  var found = Map<Identity, List<Delay>>()
  for _, entry in log.entries {
    found.get_or_insert(identity(entry.delay), []).push(entry.delay)
  }

  found
}

fn compared(given: Delay, twins: [Delay]) -> Verdict {
  if twins.any(it => it.minutes == given.minutes and it.fault == given.fault) { return :same }
  :differs(given, twins[0])
}

pub fn new_delays(judged: [Judged]) -> List<Delay> {
  judged.filter_map(it => if it.verdict is :new(delay) { delay } else { none })
}

pub data Counts { new: Int, repeated: Int, refused: Int }

pub fn Counts.of(judged: [Judged]) -> Counts {
  claim result.new + result.repeated + result.refused == judged.size
  claim result.new == new_delays(judged).size

  Counts {
    new: judged.count(it => it.verdict is :new(_)),
    repeated: judged.count(it => it.verdict is :same | :differs(_, _)),
    refused: judged.count(it => it.verdict is :refused(_)),
  }
}

// Once a file has been imported, none of its rows is new, whatever spellings are then in use.
pub proof fn nothing_is_added_twice(
  rows: [Row],
  log: Log,
  known: KnownNames,
  batch: Str,
  known_later: KnownNames,
) {
  claim if imported(rows, log, known, batch) returns grown {
    if judge(rows, grown, known_later) returns again {
      every it in again { it.verdict is not :new(_) }
    }
  }
}

fn imported(rows: [Row], log: Log, known: KnownNames, batch: Str) -> Log {
  claim every row in rows {
    if row.reading is :sound(given) { is_logged(identity(given), result) }
  }

  var grown = copy log
  judged = judge(rows, log, known)
  grown.add_all(new_delays(judged), batch)

  grown
}
