import ../rules/incidents { incidents_in }
import ../rules/period { Period }
import ../rules/ranking { ranks_in, rank }
import ../rules/trace { Ledger }

const last_day = Date { year: 2027, month: 1, day: 8 }

test "every link in the story is a valid one" {
  log = sample_log(last_day)
  for entry in story_on(last_day) { expect log.entries[entry.id] == entry }
}

test "the costliest fault is a small one, which a plain log would rank lower" {
  period = Period { first: Date { year: 2026, month: 1, day: 1 }, last: last_day }
  rows = rank(incidents_in(Ledger.of(sample_log(last_day)), period), :place)
  expect rows[0].culprit.site == "Market Cross" and rows[0].culprit.fault == :doors
  expect ranks_in(rows)[0].as_logged > 2
}
