import json
import test_tabs { BrowserTab, css, open_tab, wait }
import ./rules/log { Log }
import ./rules/network { Network }
import ./testing {
  alerts, balance, choose, go_to, logged, morning, offer_backup, one_line, open_with, store,
  two_lines, with_broken_link,
}

with test_tabs

test "a backup replaces the daybook only once that's been agreed to" {
  tab = open_with(morning())
  choose(tab, "Back up or restore…")
  tab.click("Download a backup")
  tab.click("Close")
  backup = tab.downloads()[0].body
  tab.click("Delete")

  offer_backup(tab, backup)
  expect tab.has_text(
    css("dialog"),
    "Its lines and 4 delays will be replaced by the backup's lines and 5 delays, for good.",
  )
  tab.click("Cancel")
  expect balance(tab)[0] == "22"

  offer_backup(tab, backup)
  tab.click("Replace")
  expect tab.is_disabled("Undo")
  tab.reload()
  tab.click("Previous day")
  expect balance(tab) == ["26", "6", "15", "5"]
}

test "a backup brings back one's own lines, and leaves the sample's alone" {
  tab = open_with([], address: "/lines", lines: two_lines)
  choose(tab, "Back up or restore…")
  tab.click("Download a backup")
  tab.click("Close")
  for line in ["One", "Two"] {
    tab.click("Remove {line}")
    tab.click(css("dialog .danger"))
  }

  expect tab.is_visible("There are no lines yet")
  offer_backup(tab, tab.downloads()[0].body)
  tab.click("Replace")
  go_to(tab, "Lines")
  expect tab.texts(css(".strip :is(h3, .station)"))
    == ["One", "Mill", "Quay", "Park", "Zoo", "Dock", "Hill", "Two", "Fort", "Park", "Yard"]
  choose(tab, "The sample subway")
  go_to(tab, "Lines")
  expect tab.texts(css(".strip h3")) == ["Harbor", "River", "Garden"]
}

test "on a new device, a backup goes into one's own daybook and not into the sample" {
  tab = open_tab("/")
  offer_backup(tab, write_backup(Log.of(morning()), Network {}).bytes)
  tab.click("Replace")
  tab.click("Previous day")
  expect balance(tab)[0] == "26" and not tab.is_visible("Open my daybook")
  choose(tab, "The sample subway")
  expect balance(tab)[0] == "78"
}

test "a restored daybook has no link but the backup's, even if one had been left out before" {
  tab = open_with(with_broken_link())
  unlinked = [
    logged("door", 1, 750, "Mill", "1", 2, fault: :doors),
    logged("early", 1, 755, "Mill", "2", 4),
  ]
  offer_backup(tab, write_backup(Log.of(unlinked), Network {}).bytes)
  tab.click("Replace")
  tab.click("Previous day")
  expect balance(tab) == ["6", "2", "0", "4"]
}

test "a backup's link with no earlier cause is announced, and isn't saved" {
  tab = open_with([])
  entries = json.encode(with_broken_link())
  offer_backup(tab, (`{"network":{},"entries":` + entries + "}").bytes)
  expect tab.has_text(css("dialog"), "1 link with no earlier cause will be left out.")
  tab.click("Replace")
  wait(2s)
  store(tab, logged("door", 1, 750, "Mill", "1", 2, fault: :doors))
  tab.reload()
  tab.click("Previous day")
  expect balance(tab) == ["6", "2", "0", "4"]
}

test "a file that isn't a backup changes nothing" {
  tab = open_with(morning())
  offer_backup(tab, `{"name":"something else"}`.bytes)
  expect tab.is_visible("That file isn't a daybook's backup, so nothing was changed.")
  expect balance(tab)[0] == "26"
}

test "the sample keeps its changes until it's started over, and leaves one's own daybook alone" {
  tab = open_with(morning())
  choose(tab, "The sample subway")
  tab.click("Delete")
  tab.reload()
  expect balance(tab)[0] == "75"
  choose(tab, "Start the sample over…")
  tab.click("Start over")
  expect balance(tab)[0] == "78"
  choose(tab, "My own daybook")
  tab.click("Previous day")
  expect balance(tab)[0] == "26"
}

test "a backup of the sample can't be taken for one of one's own daybook" {
  tab = open_with(morning())
  choose(tab, "The sample subway")
  choose(tab, "Back up or restore…")
  expect alerts(tab) == [sample_warning]
  tab.click("Download a backup")
  expect tab.downloads()[0].name == "sample-daybook-2027-03-01.json"
}

const sample_warning = "The sample is open, so a backup will have nothing from your own daybook."

test "the dialog has a warning just when its backup isn't the whole of one's own daybook" {
  set_time_limit(120s)
  (in_sample, is_delay_damaged, are_lines_damaged) =
    (each(false, true), each(false, true), each(false, true))
  tab = open_with(morning())
  whole = Backup { log: Log.of(morning()), network: one_line, broken_links: 0 }
  if is_delay_damaged { tab.store_file("delays/loose", "?".bytes) }
  if are_lines_damaged { tab.store(:local, "lines", "?") }
  tab.reload()
  if in_sample { choose(tab, "The sample subway") }
  choose(tab, "Back up or restore…")
  tab.click("Download a backup")
  is_whole = read_backup(tab.downloads()[0].text()) == whole
  expect is_whole == not (in_sample or is_delay_damaged or are_lines_damaged)
  expect alerts(tab).size == if is_whole { 0 } else { 1 }
}
