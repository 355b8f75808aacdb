# Reviews

## January 9, 2027, after "Logged twice" (a0ed5a7)

### What was tried

The built page was driven in Chromium, with real clicks and keys.

- **Against a separate model:** 56 merges and 26 refusals in random daybooks with many ties, each
  daybook also through Undo, Redo and a reload. Also the sample's totals, ranking by kind, worst
  places and To explain. Everything agreed.
- **Doing things twice, or getting them back:** double clicks, shortcuts inside dialogs, a backup
  that's restored or cut short, a damaged record, and a save that fails.
- **Two tabs,** including one that was frozen, and one that was left and returned to with Back.
- **Odd text:** awkward CSV files, and names full of punctuation in links, filters and the export.
- **Size:** with 100,000 delays, no screen took much over 2 seconds. A chain of 20,000 opened in 4.

### Bugs

**1. A shifted row is imported with the wrong train and minutes if the headings end in a comma.**
Import this file into an empty daybook:

    Day,Time,Place,Train,Minutes,
    2027-01-08,08:00,Mill,1,2,
    2027-01-08,08:05,Quay, east,3,9

- Right: 1 new and 1 refused. README.md refuses "a row with something in a cell beyond the last
  heading, since an unquoted comma may have shifted its cells". The last heading is Minutes, and the
  9 is beyond it. Without the comma after Minutes, that row is refused. A spreadsheet pads its
  headings like this when it saves a sheet in which one row is longer.
- Seen: 2 new, 0 refused and no remark. It logs **3 minutes for train "east"** at Quay, in place of
  9 for train 3. Likewise, under headings that end `Note,`, an unquoted `Held, doors open` is saved
  as "Held".

**2. On a phone, tapping a delay or a fault throws the page to the top, away from its detail.** In
the sample, at 390 by 800, scroll down the daybook's list and tap the sixth row's time.

- Right: that delay's detail comes into view, as a spot's does on Hotspots. It's the only place to
  link, correct or merge a delay.
- Seen: the delay is selected, but the page scrolls from 417 pixels to 0, which leaves the detail
  1,087 pixels down. On Faults, the sixth row goes from 847 to 0, with the detail 1,825 down. No
  data is harmed.

### For the owner to decide

Each of these was seen. They follow the ticket, or are gaps that README.md names.

1. **A merge can take a fault out of the ranking, and the dialog doesn't say so.** A 2-minute door
   held train 3, which lost 9 minutes at 08:05 with a brake fault, and keeps 7 of them. The
   spreadsheet has it at 08:06, also with 9 minutes and a brake fault, and with no links. Merge
   08:05 into 08:06. That now keeps 0, so the door has 11 and the brakes have none, though both rows
   blamed the brakes. Should a delay that had no causes take the copy's kept minutes?
2. **Importing a file again counts a merged or corrected delay twice.** After the ticket's case 1,
   importing 08:06's row takes the day from 24 minutes back to 32, and the preview calls it new. A
   spreadsheet that grows and is imported each week would bring back every copy that was merged.
3. **Two tabs at once can lose both delays of a merge.** In the ticket's daybook, delete 08:06 in
   one tab while another merges 08:05 into it. Both are gone, the total is 15, and neither tab can
   Undo. Merging each into the other does the same. With the roles of the two swapped, the deleted
   delay came back instead. It took presses within a tenth of a second of each other.
4. **Two tabs can both import one file.** With 20,000 rows, confirming a second apart logged 40,000
   delays. Three seconds apart was safe, and with 5 rows, so was 0.3.
5. **A deletion or a merge can't be undone after a reload or a look at the sample.** Delete doesn't
   ask first.
6. **Some pairs can't be merged either way round.** If 08:05 caused another train's 08:06, which
   caused 08:07, both merges of 08:05 and 08:07 are refused. The dialog does say which link to undo.
7. **When the clocks go back, a later delay can be suggested as a cause.** 15 minutes at the second
   01:02 is offered for the same train's first 01:59, and the true link isn't.
8. **A damaged delay outlasts a restore,** and once it's mended, it counts in the restored daybook.
   The page does warn that it's unread, and that a backup leaves it out.

## January 9, 2027, a second look at the same code (adbffa4)

### What was tried

The built page was driven in Chromium, mostly where the review above didn't go. Its two bugs are
still open, since no code has changed.

- **Against a separate model:** in 8 random daybooks with many ties and a custom period, every
  column of the ranking in all three groupings, the top fault's history, every cell of the hotspots'
  grid, and every row of the export. Everything agreed.
- **Changing an earlier entry:** the slider through corrections, Undo and new links, respelled
  names, and lines that were repeated, long or damaged.
- **Typing:** dates and times a key at a time, the field that links a delay, Search, and odd
  addresses. Also zones from UTC-11 to UTC+14, long names on a phone, and 18 more CSV files.
- **Interruptions:** a reload during a large restore, and a browser killed just after a small one.
- **Size:** up to 100,000 delays, with up to 8,000 trains and 470 places.

### Bugs

None of these loses data or changes a total.

**1. "By train" freezes the page for nearly a minute in a large daybook with many trains.** Import
100,000 rows, where row i begins 20 minutes after the last, from January 1, 2023, and has train
i mod 3,000, place i mod 100, 1 + i mod 7 minutes, and the form's fault number i mod 11. That's four
years of a subway that names trains by their runs. Open Faults, press By train, and pick a row.

- Right: a second or two. The same delays open by place in 1 second, and only ten rows are shown.
- Seen: **54 seconds, and 48 more to pick a row.** The first 50,000 rows took 19 and 17, and the
  first 20,000 about 5 each. With 400 trains, all 100,000 took under 2.

**2. The field that links an earlier delay can't find one by the day that it shows.** Log train 12
at Mill on January 7 at 23:50, and any delay on January 8. Select the second. The field lists
"Jan 7, 23:50 Train 12 at Mill". Type that, or just `Jan 7, 23:50`.

- Right: it's offered. The field searches "by train, place or time", and README.md says that you
  can "link any earlier delay".
- Seen: "No earlier delay matches." Typing `23:50` alone does find it. But only the latest eight
  matches are shown, so if train 1 is logged at Mill at 08:00 on nine days, the first of them can't
  be picked for a later delay by its train, place, time or day.

**3. The export doesn't protect a name that looks like a date.** Log train `MAR12` at a station
called `28 May`, and train `007` at Mill. Press Export these as CSV.

- Right: `'MAR12` and `'28 May`. README.md says that "a ' goes before a name or a note that a
  spreadsheet would change", and `stet doc csv.Writer.for_people` gives MAR12 as one that's read as
  a date. No spreadsheet was at hand to open the file in.
- Seen: `'007`, but `28 May,MAR12` with no mark. Nor do `SEP1` and a note of `Jan 5` get one.

### For the owner to decide

Each of these was seen, and README.md doesn't rule it out.

1. **Kept minutes outlast the link that they were set for, unseen.** Link a 9-minute delay with no
   fault to a door, say that it would have lost all 9 anyway, and unlink it. The slider goes. Now
   accept an alarm as its cause on To explain. It leaves that list, but the alarm takes 0 minutes,
   and all 9 stay unexplained. Should the setting go with the last link?
2. **Three more kinds of CSV are misread, with no row refused and no remark.** The preview shows
   only counts, so there's little to notice. Mending the first review's bug 1 may not cover them.
   - Under `Day,Time,Place,Train,Minutes,Note`, the row `2027-01-08,08:05,Quay, east,3,9,` logs 3
     minutes for train "east", with the note "9". It has a cell too many, but that one is blank.
   - In a file written by hand, a lone `"` as a ditto mark under Note swallows the next row that has
     one. Five rows with four such marks gave 3 delays, and the other two rows became notes.
   - In a file with semicolons, where a comma is usually the decimal point, `1,250` logs 1,250
     minutes. `2,0` and `2,500` are refused.
3. **"Unexplained" links to a list that doesn't add up to it.** A 2-minute delay with no fault
   causes one of 20, and a week earlier there's another of 7. The day shows 22 unexplained. Its link
   lists the 2 and the 7, and leaves out the 20 as "Knock-on". That list's export sums to 9.
4. **An interrupted restore can be left half done, and the page doesn't say so afterward.** Reloading
   within a second of restoring 30,000 delays, past the browser's warning, left the old delays with
   the backup's lines, and the old lines were gone. Killing the browser 2 seconds after a small
   restore left the backup's delays with the old lines. After 15 seconds, both were right.
5. **A name's capitals can't be corrected once two delays have it.** With two at "market cross",
   correcting one to "Market Cross" closes the form and changes nothing. Undo can also split a
   place: delete the only delay at "quay", add a line with "Quay", Undo, and log a delay at "Quay".
   The ranking then has a row for each spelling.
6. **A circle line can't be closed,** since its first station can't be listed again at its end.
