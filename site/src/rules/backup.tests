import ./examples { Drawn, drawn_log, two_days }
import ./network { Line }

test "a backup reads back as it was written" {
  var log = two_days()
  log.keep("held", 2)
  log.dismiss("door", "signal")
  lines = Network { lines: [Line { name: "One", color: :teal, stations: ["Mill", "Quay"] }] }
  expect read_backup(write_backup(log, lines)) == Backup { log, network: lines, broken_links: 0 }
}

test "any log's backup has just its delays and links" (drawn: [Drawn; 6]) {
  log = drawn_log(drawn)
  expect read_backup(write_backup(log, Network {}))
    == Backup { log, network: Network {}, broken_links: 0 }
}

test "a file that's been edited to have a loop loses the link that points forward" {
  text = write_backup(two_days(), Network {}).replace(`["late door"]`, `["late door","next day"]`)
  expect read_backup(text) == Backup { log: two_days(), network: Network {}, broken_links: 1 }
}

test "other JSON, impossible minutes and repeated ids are refused" {
  text = write_backup(two_days(), Network {})
  expect read_backup(`{}`) is none
  expect read_backup(text.replace(`"minutes":9`, `"minutes":-9`)) is none
  expect read_backup(text.replace(`"id":"signal"`, `"id":"door"`)) is none
}
