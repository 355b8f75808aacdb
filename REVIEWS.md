# Reviews

## January 9, 2027, after "Logged twice" (a0ed5a7)

### What was tried

The built page was driven in Chromium, with real clicks and keys.

- **Against a separate model:** 56 merges and 26 refusals in random daybooks with many ties, each
  daybook also through Undo, Redo and a reload. Also the sample's totals, ranking by kind, worst
  places and To explain. Everything agreed.
- **Doing things twice, or getting them back:** double clicks, shortcuts inside dialogs, a backup
  that's restored or cut short, a damaged record, and a save that fails.
- **Two tabs,** including one that was frozen, and one that was left and returned to with Back.
- **Odd text:** awkward CSV files, and names full of punctuation in links, filters and the export.
- **Size:** with 100,000 delays, no screen took much over 2 seconds. A chain of 20,000 opened in 4.

### Bugs

**1. A shifted row is imported with the wrong train and minutes if the headings end in a comma.**
Import this file into an empty daybook:

    Day,Time,Place,Train,Minutes,
    2027-01-08,08:00,Mill,1,2,
    2027-01-08,08:05,Quay, east,3,9

- Right: 1 new and 1 refused. README.md refuses "a row with something in a cell beyond the last
  heading, since an unquoted comma may have shifted its cells". The last heading is Minutes, and the
  9 is beyond it. Without the comma after Minutes, that row is refused. A spreadsheet pads its
  headings like this when it saves a sheet in which one row is longer.
- Seen: 2 new, 0 refused and no remark. It logs **3 minutes for train "east"** at Quay, in place of
  9 for train 3. Likewise, under headings that end `Note,`, an unquoted `Held, doors open` is saved
  as "Held".

**2. On a phone, tapping a delay or a fault throws the page to the top, away from its detail.** In
the sample, at 390 by 800, scroll down the daybook's list and tap the sixth row's time.

- Right: that delay's detail comes into view, as a spot's does on Hotspots. It's the only place to
  link, correct or merge a delay.
- Seen: the delay is selected, but the page scrolls from 417 pixels to 0, which leaves the detail
  1,087 pixels down. On Faults, the sixth row goes from 847 to 0, with the detail 1,825 down. No
  data is harmed.

### For the owner to decide

Each of these was seen. They follow the ticket, or are gaps that README.md names.

1. **A merge can take a fault out of the ranking, and the dialog doesn't say so.** A 2-minute door
   held train 3, which lost 9 minutes at 08:05 with a brake fault, and keeps 7 of them. The
   spreadsheet has it at 08:06, also with 9 minutes and a brake fault, and with no links. Merge
   08:05 into 08:06. That now keeps 0, so the door has 11 and the brakes have none, though both rows
   blamed the brakes. Should a delay that had no causes take the copy's kept minutes?
2. **Importing a file again counts a merged or corrected delay twice.** After the ticket's case 1,
   importing 08:06's row takes the day from 24 minutes back to 32, and the preview calls it new. A
   spreadsheet that grows and is imported each week would bring back every copy that was merged.
3. **Two tabs at once can lose both delays of a merge.** In the ticket's daybook, delete 08:06 in
   one tab while another merges 08:05 into it. Both are gone, the total is 15, and neither tab can
   Undo. Merging each into the other does the same. With the roles of the two swapped, the deleted
   delay came back instead. It took presses within a tenth of a second of each other.
4. **Two tabs can both import one file.** With 20,000 rows, confirming a second apart logged 40,000
   delays. Three seconds apart was safe, and with 5 rows, so was 0.3.
5. **A deletion or a merge can't be undone after a reload or a look at the sample.** Delete doesn't
   ask first.
6. **Some pairs can't be merged either way round.** If 08:05 caused another train's 08:06, which
   caused 08:07, both merges of 08:05 and 08:07 are refused. The dialog does say which link to undo.
7. **When the clocks go back, a later delay can be suggested as a cause.** 15 minutes at the second
   01:02 is offered for the same train's first 01:59, and the true link isn't.
8. **A damaged delay outlasts a restore,** and once it's mended, it counts in the restored daybook.
   The page does warn that it's unread, and that a backup leaves it out.
