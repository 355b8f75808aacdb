import test_tabs { BrowserTab, css, open_tab, role, wait }
import ../rules/examples { five_delays_csv }
import ../testing {
  alerts, balance, choose, go_to, import_csv, morning, offer_csv, open_for_import, open_with,
}

with test_tabs

// The new, the repeated and the refused.
fn counts(tab: BrowserTab) -> List<Text> { tab.texts(css("dialog dd")) }

fn remarks(tab: BrowserTab) -> List<Text> { tab.texts(css("dialog tbody tr")) }

fn refused_rows(tab: BrowserTab) -> List<Text> { tab.texts(css("dialog td:first-child")) }

fn column(tab: BrowserTab, at: Int) -> List<Text> {
  tab.texts(css("main tbody td:nth-child({at})"))
}

test "an import is previewed, and then logged as one step" {
  tab = open_for_import()
  offer_csv(tab, five_delays_csv)
  expect counts(tab) == ["5", "0", "0"] and remarks(tab).is_empty()
  tab.click("Cancel")
  expect tab.is_visible("Nothing has been logged yet.") and tab.is_disabled("Undo")

  offer_csv(tab, five_delays_csv)
  tab.click("Import 5 delays")
  expect tab.address() == "/?day=2027-02-28" and balance(tab) == ["23", "6", "0", "17"]
  expect column(tab, 3) == ["Mill", "Zoo", "Quay", "Hill", "Dock"]
  tab.click(role(:link, "08:03, train 3"))
  expect tab.texts(css("#detail .note")) == ["Held, doors open"]
  tab.click("Undo")
  expect balance(tab) == ["0", "0", "0", "0"] and tab.is_disabled("Undo")
  tab.click("Redo")
  tab.reload()
  expect balance(tab) == ["23", "6", "0", "17"]
}

test "a repeat is skipped, and leaves its delay and its links alone" {
  tab = open_for_import()
  import_csv(tab, five_delays_csv)
  tab.click(role(:link, "08:03, train 3"))
  tab.click("Accept 08:00 Train 1 at Mill")
  wait(1s)
  tab.click("Accept 08:01 Train 2 at Zoo")
  tab.click(role(:link, "08:40, train 3"))
  tab.click("Accept 08:03 Train 3 at Quay")

  added = "\n2027-02-28,16:00,New Yard,5,1,,,\n2027-02-28,16:00,new  yard,5,1,,,"
  offer_csv(tab, five_delays_csv.replace("Mill,1,2", "Mill,1,7") + added)
  expect counts(tab) == ["1", "6", "0"]
  expect remarks(tab) == [
    "2 Differs It has 7 min (Sticking door). The delay that it repeats keeps 2 min (Sticking door).",
  ]
  tab.click("Import 1 delay")
  expect column(tab, 3) == ["Mill", "Zoo", "Quay", "Hill", "Dock", "New Yard"]
  expect column(tab, 4) == ["2", "4", "9", "3", "5", "1"]
  expect balance(tab) == ["24", "6", "12", "6"]
}

const mixed = """
  \u{feff}train;MINUTES;Place;Time;Day;Weather;Fault
  7;5;Park;09:00;2027-03-01;rain;
  8;0;Park;08:00;2027-03-01;;
  9;5;Park;09:01;2027-03-01;;
  10;5;;08:00;2027-03-01;;
  11;5;Park;08:00;01/02/2027;;
  12;5;Park;08:00;2027-03-01;;Leaves
  8;4;Park;08:00;2027-03-01;;
  """

test "each refused row is listed, and stays refused however long the preview is open" {
  tab = open_for_import()
  offer_csv(tab, mixed)
  wait(5m)
  expect counts(tab) == ["2", "0", "5"]
  expect remarks(tab) == [
    "3 Refused Enter whole minutes, from 1 to 1440.",
    "4 Refused That time hasn't come yet. Check the day and the time.",
    "5 Refused Say where it happened.",
    "6 Refused Write the day like 2027-02-28.",
    "7 Refused Leave the fault blank, or use one of the form's names, such as “Sticking door”.",
  ]
  tab.click("Import 2 delays")
  expect column(tab, 2) == ["8", "7"] and balance(tab) == ["9", "0", "0", "9"]
}

fn refusal_of(tab: BrowserTab, file: [u8]) -> Text {
  offer_csv(tab, file)
  reason = alerts(tab)[0]
  tab.click("Close")
  reason
}

test "a file that's refused whole gets its reason, and saves nothing" {
  tab = open_with(morning(), address: "/search")
  tab.click("Export these as CSV")
  (above, below) = five_delays_csv.cut_text("Mill")
  latin_1 = concat([above, "Ch", [u8(0xe2)], "telet", below else panic("the file has Mill")])
  expect refusal_of(tab, "Day,Time,Place,Train,Fault,Driver,Note\n2027-02-28,08:00,Mill,1,,,")
    == "Its first row has no heading for Minutes."
  expect refusal_of(tab, five_delays_csv.replace(`open"`, "open"))
    == "It isn't valid CSV: on line 4, a quote isn't closed."
  expect refusal_of(tab, latin_1).starts_with("It isn't UTF-8 text.")
  expect refusal_of(tab, tab.downloads()[0].body).starts_with("It has an “Origin day” heading")
  expect column(tab, 1).size == 5 and tab.is_disabled("Undo")
}

test "with the sample open, an import goes into one's own daybook" {
  tab = open_for_import()
  choose(tab, "The sample subway")
  tab.click("Delete")
  sample = balance(tab)
  import_csv(tab, five_delays_csv)
  expect not tab.is_visible("Open my daybook") and balance(tab) == ["23", "6", "0", "17"]
  expect column(tab, 3) == ["Mill", "Zoo", "Quay", "Hill", "Dock"]
  tab.click("Undo")
  expect balance(tab)[0] == "0" and tab.is_disabled("Undo")
  choose(tab, "The sample subway")
  expect tab.is_visible("Open my daybook") and balance(tab) == sample
}

test "a preview leaves out what another tab has imported meanwhile" {
  first = open_for_import()
  offer_csv(first, five_delays_csv)
  import_csv(open_tab("/"), five_delays_csv.lines()[..3].join("\n"))
  wait(2s)
  expect counts(first) == ["3", "2", "0"]
  first.click("Import 3 delays")
  expect balance(first) == ["23", "6", "0", "17"]
  offer_csv(first, five_delays_csv)
  expect counts(first) == ["0", "5", "0"] and first.is_disabled("Import 0 delays")
}

test "the preview warns that it can't recognize a delay that couldn't be read" {
  tab = open_with(morning())
  is_damaged = each(false, true)
  if is_damaged { tab.store_file("delays/loose", "?".bytes) }
  tab.reload()
  offer_csv(tab, five_delays_csv)
  expect alerts(tab).size == Int(is_damaged)
}

test "every refused row of a long list can be read on a phone" {
  set_time_limit(120s)
  tab = open_for_import()
  tab.resize(360, 740)
  offer_csv(tab, five_delays_csv + "\n2027-02-28,08:00,Mill,1,2,Leaves".repeat(26))
  expect remarks(tab).size == 25 and not tab.overflows_horizontally(css("dialog .remarks"))
  tab.click(css("dialog [aria-label='Next page']"))
  expect refused_rows(tab) == ["32"]
  tab.click("Import 5 delays")
  expect balance(tab)[0] == "23"
}

test "a row with something under a blank last heading is refused" {
  tab = open_for_import()
  file = """
    Day,Time,Place,Train,Minutes,
    2027-02-28,08:00,Mill,1,2,
    2027-02-28,08:05,Quay, east,3,9
    2027-02-28,08:07,"Quay, east",4,6,
    """
  offer_csv(tab, file)
  expect counts(tab) == ["2", "0", "1"] and refused_rows(tab) == ["3"]
  tab.click("Import 2 delays")
  expect balance(tab) == ["8", "0", "0", "8"]
  expect column(tab, 2) == ["1", "4"] and column(tab, 3) == ["Mill", "Quay, east"]

  offer_csv(tab, "Day,Time,Place,Train,Minutes,Note,\n2027-02-28,08:00,Mill,1,2,Held, doors open")
  expect counts(tab) == ["0", "0", "1"]
}

test "a row with a cell too many is refused even if that's blank, unlike a short or blank row" {
  tab = open_for_import()
  file = """
    Day,Time,Place,Train,Minutes,Note
    2027-02-28,08:00,Mill,1,2,
    2027-02-28,08:05,Quay, east,3,9,
    2027-02-28,08:06,Park,4,5
    ,,,,,,,,
    2027-02-28,08:08,Zoo,5,1,Held,
    """
  offer_csv(tab, file)
  expect counts(tab) == ["2", "0", "2"] and refused_rows(tab) == ["3", "6"]
  expect remarks(tab)[1].ends_with("or delete the spare ones at the row's end.")
  tab.click("Import 2 delays")
  expect balance(tab) == ["7", "0", "0", "7"]
}
