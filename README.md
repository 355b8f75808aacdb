# Subway Delay Daybook

This page is a log for a subway's control room. Controllers record each delay, and link it to the
earlier delays that caused it. The page passes the lost minutes back along those links to the faults
where they began, and shows which small, recurring faults cost the most, and where and when they
spread furthest. It runs in the browser, with no server.

## Getting started

The page is written in Stet. Run this in the project's folder, and open http://127.0.0.1:8080.

    stet run --watch

It opens on a sample, which has four months of a made-up subway. These steps take you from four
delays of your own to the ranking of their faults.

1. Press **Open my daybook**. Your own daybook starts empty, and is saved apart from the sample.
2. Save these lines in a file called delays.csv.

       Day,Time,Place,Train,Minutes,Fault
       2026-11-02,08:00,Mill,1,2,Sticking door
       2026-11-02,08:03,Mill,2,4,
       2026-11-02,08:20,Park,2,3,
       2026-11-02,14:00,Quay,5,6,Signal fault

3. Open **Search**, press **Import a CSV**, choose the file, and press **Import 4 delays**.
4. Open **Faults**. Of the 15 minutes that were lost, 8 went directly to faults, none is knock-on,
   and 7 are unexplained. The signal fault at Quay leads with 6 minutes, and the sticking door at
   Mill has 2.
5. Open **To explain**. It suggests that the door held train 2 at Mill, which made that train late
   again at Park. Press **Tick the likeliest**, and then **Accept ticked (2 links)**.
6. Open **Faults** again. Those 7 minutes are now the door's knock-on, so the door leads with 9.

From day to day you'll work on the **Daybook** screen. Press **Log a delay**, or N, to add one. Pick
a delay to see its chain, where each block is a minute in its origin's color. There you can also
accept or dismiss its suggested causes, or link any earlier delay.

**Faults** can group its ranking by place, train or kind, and **Hotspots** shows the places and
hours where small troubles spread furthest. **Search** finds any delay, lists the unexplained ones
and exports CSV. **Lines** takes your stations, for the map and for suggestions from nearby stops.

Your daybook is kept only in this browser, so download backups from the menu at the top right. Read
the [limits](#limits) before you rely on it.

To publish the page, run `stet release`, which writes it to site/dist. A host has to serve that at
the top of its site, and answer other paths, such as /faults, with index.html.

## What is proved, and what is only tested

`stet prove` proves these five promises for every input. The proofs cover the sums and the changes
to a daybook, within one tab. They don't cover what a screen draws, which delay, period or setting
it passes on, or that nothing crashes. Those in app.stet rest on Stet's experimental model of pages.

**Every delayed minute ends up with exactly one original cause, or in the unexplained total.**

- A delay's minutes end up with its origins, and add up to just what was logged. Each origin gets
  exactly what [steps 1 to 3](#how-the-minutes-are-passed-back) give it, ties included, so at each
  step a share is less than a minute from its exact value.
- Kept minutes start, stay and go as step 1 says, even after a merge or in a daybook from storage or
  a backup.
- A period's direct, knock-on and unexplained minutes add up to those logged in it.
- The ranking's rows, totals and order, and the hotspots' figures and order, follow
  [their rules](#faults-and-hotspots).

**A cause always begins before its effect, and links never form a loop.**

- That holds in every daybook, even one from storage or a backup. Loading leaves out just the links
  that have no earlier cause.
- A correction, or a link or a merge of two logged delays, is refused just when it would break this
  rule. Then nothing changes.

**Suggested links count only after a controller accepts them.**

- Only **Accept**, the field that links an earlier delay, and **Accept ticked** can make a link. The
  last makes just those that are ticked on the page, and changes no delay's details. A merge only
  moves links.
- The sample and a backup come with their own links. The sample's delays are never saved into your
  daybook, and a backup is restored only after a yes.
- Undo brings back exactly the daybook from before the last step, if nothing else has changed it,
  and Redo likewise. Neither invents a link.
- What a save sets out to write loads back as exactly that daybook.
- Only a delay that meets the [rule for suggestions](#suggestions-and-links) is suggested, and each
  is offered once, as far as there's room. [To explain](#to-explain) lists the delays that its rule
  gives, in order.

**An import counts each row once, changes no logged delay, and skips repeats.**

- Each row that was read is new, repeated or refused. One that isn't refused is new unless it's a
  repeat, so importing the same rows straight afterward adds nothing.
- Each new row becomes one delay, with its time, minutes, fault and note, and no links. No other
  link changes.
- No delay is read from a row that runs beyond its headings.

**A merge takes just the copy's minutes out of the total, and changes no third delay's details.**

- Only the copy is removed, and every third delay keeps as many of its own minutes as before. The
  one that stays gets just the details and links that the [rules for merging](#merging) give it, and
  no other link changes.
- Only the "Logged twice" dialog can merge, and its offers follow those rules too.

**Everything else is only tested.** That includes:

- A fault's split into direct and knock-on minutes, its ▲ and its history, which faults are small
  and recurring, which days "30 days" and the like cover, and a chain's summary.
- The form's opening time, how it reads what's typed and which fields it saves, and which spellings
  count as one name.
- That the controls wait to be pressed, which suggestions are likeliest, how many stops apart two
  places are, finding a delay in the field, and To explain's ticks, pages and totals.
- That one action is one Undo step, that older steps are kept, and when the history ends.
- That each change is saved to its own daybook's place in the browser's storage and read back, the
  format of backups, and all that happens between tabs.
- How an import splits a file into cells, which other rows it refuses, what makes a repeat and which
  repeats differ, and which daybook gets it.
- Search, the CSV export, the page's speed, how it fits a screen, and where it scrolls to.

The page tests compare figures, lists and charts with answers that were worked out by hand. The
tracing is also compared with a slow model, a fault's history with the ranking's figures, and
corrections, Undo and Redo with a plain list of versions.

## The rules in detail

### How the minutes are passed back

A delay's origins are where its minutes end up. Each is the delay itself, or an earlier one from
which accepted links lead to it.

1. A delay with no causes keeps all its minutes. One with causes passes them all back, apart from
   its kept minutes, which a controller says it would have lost anyway. That setting starts at 0,
   stays while any cause remains, and goes with the last. Undo brings it back with its link.
2. Where causes meet, they divide the minutes in proportion to their own lengths. What a cause gets
   goes on to its origins, in the proportions that its own minutes did.
3. Minutes stay whole. At every step back, a spare one goes to the share that rounding cost most, or
   in a tie, to the one that began first. That holds among a delay's linked causes, and among a
   cause's origins, which include the cause itself if it keeps some minutes. If they began in the
   same minute, it goes to the one that's listed first under "Its minutes end up with", or for
   linked causes, under "Caused by".
4. Minutes that end at a delay with a fault belong to that fault. They're direct if that delay lost
   them itself, and otherwise knock-on. The rest are unexplained.

So if a 2-minute door and a 4-minute alarm both hold a train for 9 minutes, the door takes 3 and the
alarm 6. If that train has a fault of its own, it isn't ranked unless the delay keeps some minutes.

### Faults and Hotspots

- The ranking has one row for each fault, with just the minutes that were traced to it. The
  costliest comes first, and a row's number is one more than the number of rows that cost more.
- Hotspots count just the troubles that are within the chosen length, explained or not. Each counts
  at the place and hour where it began, with its knock-on minutes and the later delays that it
  reached. An average is the nearest whole minute, and the worst spot comes first.
- A minute counts on the day that its own delay began, even if its origin was the day before. That
  origin then counts as one of the period's faults or troubles, with no direct minutes.
- A fault is called small and recurring if it happened at least three times and averaged five
  minutes or less.

### Logging and correcting a delay

- The form for a new delay always opens on the present day and time, whichever day's page is
  showing, in the sample too. Left alone, the delay is logged at the minute when the form opened. To
  write up an earlier one, change the day in the form. **Correct** opens on the delay's own day and
  time. Saving turns to the page of the day on which the delay began.
- The form refuses a delay that begins in the future. The minute when the form opened never counts
  as that, even if the clocks have gone back since. Nor, in a correction, does the minute at which
  the delay is already logged.
- A delay lasts from 1 to 1,440 whole minutes. Anything else gets "Enter whole minutes, from 1 to
  1440.", and a blank field gets "Say how many minutes were lost." Digits may be in any script, and
  1,440 may have its comma.
- A correction that would move a delay past one that it's linked to is refused.
- A form that's refused shows its first problem, saves nothing, and keeps what was typed.
- A place, train or driver that's typed with other capitals, extra or unusual spaces, or accents
  that are encoded differently, takes the spelling that's already in use.
- The browser asks before leaving a page whose form has unsaved changes. Cancel and Escape drop
  them without a question.

### Suggestions and links

- An earlier delay is suggested if it had the same train and ended at most 45 minutes before, had
  the same driver and ended at most four hours before, or was at the same place or up to three stops
  away along one line and ended at most 10 minutes before. One that has been accepted or dismissed
  isn't suggested.
- The four likeliest are shown. Each has the earlier delay's minutes, and its own fault if it has
  one.
- The field that links an earlier delay finds it by its day, time, train, place or driver, and shows
  the latest eight matches. A delay whose day, time, train and place are all typed in full is always
  among them, unless eight others have the same four.
- Type a day like 2026-11-02, or as the field shows it, such as Nov 2, which means that day in any
  year. It matches just that day, or a name that has those very words, such as May 1 Square. Other
  words may match in part, so train 1 also finds train 12. Commas count as spaces.

### To explain

- It lists the open daybook's delays that have no fault, no linked cause and at least one
  suggestion, in the period that Faults and Hotspots share. They're earliest first, 25 to a page.
- Each has the same suggestions as in the daybook, even from before the period. You can dismiss any,
  or tick several. None begins ticked. **Tick the likeliest** ticks the first for each delay on the
  page.
- A tick goes for good once its suggestion is off the page, for whatever reason. Changing the period
  or the daybook, or leaving the screen, clears them all. They stay if "All" or "30 days" comes to
  cover other days by itself, as at midnight.

### Merging

If a delay was logged twice, select the copy and press **Logged twice**. Pick the one that stays,
and confirm. The page then shows that one, on its own day. Cancel changes nothing.

- The dialog offers the same train's other delays that began up to 30 minutes before or after, and
  compares trains' names as an import does. The nearest in time comes first, and in a tie, the
  earlier. A lone offer begins picked, and of several, none does.
- The one that stays keeps its own details and dismissals. If its fault, driver or note is blank, it
  takes the copy's. It keeps its own setting for kept minutes if it has a cause both before and
  after.
- It takes over the copy's causes and effects, and a link that both had counts once. A link between
  the two themselves goes, since a delay can't cause itself.
- The copy's kept minutes and dismissed suggestions are forgotten. A suggestion of the copy that a
  third delay had dismissed doesn't count against the one that stays.
- A merge is refused if one of the copy's causes didn't begin before the one that stays, or one of
  its effects didn't begin after, since dropping that link would move minutes between faults. The
  dialog names that delay. Remove its link, correct a time, or try the other way round.
- The offers follow what other tabs save, and one that has left them can't be merged into. If
  another tab has deleted either delay meanwhile, nothing is merged.

### Importing and exporting

Save a spreadsheet as CSV in UTF-8, with commas or semicolons.

    Day,Time,Place,Train,Minutes,Fault,Driver,Note
    2026-11-03,8:03,Quay,3,9,Sticking door,Ng,"Held, doors open"

- The first row has these headings, in any order and capitals. Fault, Driver and Note are optional.
  Other columns, up to the last heading, are ignored.
- A file is refused whole if it isn't UTF-8 or CSV, lacks a needed heading, or has one of the eight
  twice. So is one with an "Origin day" heading, since the page's export splits a delay over several
  rows.
- A row is ignored if it's blank in those eight columns and beyond the last heading, however many
  cells it has.
- A day is written 2026-11-03, and a time 08:05 or 8:05, with any seconds dropped. A fault is blank
  or one of the form's names, in any capitals, and "None seen" counts as blank. A row is in the
  future if it's after the minute when its file was chosen. A row that breaks these rules or the
  form's is refused, even if it's also a repeat.
- A comma that isn't in quotes shifts the cells after it. So a row is refused if it has something
  beyond the last heading that isn't blank, or more cells than the row of headings, even blank ones.
  A row may stop short.
- A name takes the spelling that's in use in your own daybook, or else that of the first new row
  that has it.
- A row is a repeat, and is skipped, if its day, time, place and train match a logged delay or an
  earlier new row.
- The preview counts the new, repeated and refused rows. It lists the refused ones, and the repeats
  whose minutes or fault differ, by their row numbers in the spreadsheet.
- Confirming logs the new rows in your own daybook, even if the sample was open, and opens it at the
  day of the latest one. Cancel saves nothing.
- In the export, a ' goes before a name or a note that a spreadsheet would run as a formula or
  change as a number, such as 007.

### Undo, tabs and backups

- Undo, or Ctrl+Z, takes back a change to the delays or their links. An import, a merge and
  **Accept ticked** are each one step.
- Each tab stays in its daybook, and a new tab opens in the one that was chosen last.
- If another tab saves a delay or a line while its form is open, Save changes just the fields that
  were changed in that form. Where both changed one field, the later save wins. A delay or a line
  that has been deleted meanwhile, or a line that has been renamed, is added again.
- A backup is of the daybook that's open. Restoring one replaces your own daybook, and never the
  sample.
- If two tabs at once, or an edited backup, leave a link with no earlier cause, it's left out. No
  later correction, Undo or restore makes it count, so it has to be accepted again.

### Small screens

The page fits any screen from 320 pixels wide, with touch or a mouse. It never scrolls sideways,
though a table or a chart may inside its panel, and a tall dialog scrolls inside itself. The links
to the six screens, Undo, Redo and the menu that names the open daybook are in view and uncovered
whenever a screen opens. With touch, the last three are at least 44 pixels each way. Where there's
no room, the page's name gives way to its icon.

On a narrow screen, the detail of a delay or a fault is below its list. It comes into view when you
tap a row, open a link to one delay, or save a correction. A screen or a day opens at its top, and
Back returns to the place that you left.

## Limits

### Work that can be lost

- **Undo goes back 100 steps,** and doesn't cover a restore or the lines. Its history ends at a
  reload, a switch of daybook, or another tab's change to the same daybook's delays. A deletion or a
  merge is then permanent, and Delete doesn't ask first.
- **A restore that's interrupted can be left half done,** with one daybook's delays and the other's
  lines, and the page doesn't say so afterward. Give it 15 seconds before you reload or close the
  browser, or else restore again.
- **Two tabs can clash.** A tab takes about a tenth of a second to hear of another's change, or a
  second or more after a large import. If it makes a change of its own in that time:
  - Where both changed one delay or its links, one of the changes may be lost.
  - If both confirm the same file, its rows are logged twice.
  - A merge goes ahead even if the other tab has removed one of the two. That can bring the removed
    delay back, or **lose both delays, with no Undo.**

### Damaged or edited data

- **A backup leaves out whatever couldn't be read.**
- **A restore leaves unreadable delays alone,** in case they can be mended. So their notice stays,
  and one that's mended comes back into the restored daybook.
- **An import doesn't recognize an unreadable delay,** and the preview says so. "Logged twice"
  doesn't offer one either, and it loses any link to the copy. Otherwise a link to an unreadable
  delay comes back if that's mended, unless its effect has been changed meanwhile.
- **The page can't tell who wrote a valid link** that it finds in storage or a backup, and counts
  it.

### Spreadsheets

- **Importing a file again can log a delay a second time.** A delay isn't recognized once its day,
  time, place or train has been corrected. Nothing remembers a merged copy either, so its row is a
  repeat only if the one that stays has the same four.
- **Some shifted cells can't be seen.** Under `Day,Time,Place,Train,Minutes,Note`, the row
  `2026-11-03,08:05,Quay, east,3,9` has just enough cells, and logs 3 minutes for train "east".
- **Two more slips are read with no remark.** A lone `"` that's meant as a ditto mark opens a quoted
  cell, which swallows the rows up to the next one. And `1,250` is 1,250 minutes even in a file with
  semicolons, where that comma may be a decimal point.
- **The export doesn't protect a name or a note that looks like a date,** such as MAR12 or 28 May,
  so a spreadsheet may change it.

### Times, links and names

- **Times are the wall clock's,** to the minute and with no zone, and "before" goes by logged times.
  So the hour that repeats when the clocks go back isn't told apart. In it, a delay at the second
  01:02 can be suggested and accepted as a cause of one at the first 01:59, the true link is
  refused, and a new delay at the first 01:58 counts as being in the future.
- **A cause needs an earlier minute.** To link two delays that began in the same minute, you have to
  move one of the times.
- **A merge can take a fault out of the ranking, and the dialog doesn't warn of that.** If the one
  that stays gains its first cause, it passes all its minutes back.
- **Two delays can't be merged either way round** if one led to the other through a third.
- **The list that "Unexplained" links to needn't add up to that figure.** It has the delays of every
  day that keep unexplained minutes of their own, and leaves out the knock-on that's traced to them.
- **A name's capitals can't be corrected once two delays have it,** since each takes the other's
  spelling. Undo can also bring back an old spelling beside a new one, and the ranking then has a
  row for each.
- **A circle line can't be closed,** since a line can't list a station twice.

### Browsers and screens

Stet's pages are experimental, and this one has only been tried in Chromium. **The touch screen was
emulated, and no real phone or tablet has been tried.** Another device's font may be wider, and its
on-screen keyboard wasn't emulated. The fit is tested at these sizes.

| What | With | Sizes, in pixels |
|-|-|-|
| All six screens, in both daybooks | Touch and a mouse | 320, 359, 360, 375, 412, 640, 641, 768, 769, 780, 1023, 1024, 1120, 1121 and 1280 by 740, 568 by 320, and 844 by 390 |
| The same | Touch | 390 by 740, 820 by 1180, and 1024 by 768 |
| The dialogs and the open menu | Touch and a mouse | 320 and 769 by 740, and 568 by 320 |

### Speed

With 20,000 delays and 12 lines, a change takes about 0.2 seconds, as measured by hand. Importing
that many takes about a second for the preview and another to confirm. On To explain, a tick or a
turn of the page takes under 0.05 seconds, and an Accept or a dismissal about 0.3, or up to 0.7 with
a delay in every minute. A merge takes about 0.7 in the tests' build. With 100,000 delays on 3,000
trains, By train and picking a row each take about 0.4 seconds.

A change to the lines makes no screen slower to open. With 100,000 delays, Faults opens in about 0.1
seconds either way. Saving a line takes under 0.1, or about 0.4 if it's the first thing to need the
delays since they were loaded or changed, as after a reload on Lines.

## The code

The program is in site/src.

- rules/ has the plain functions, each with its claims. log.stet has a daybook's types, and log/ has
  each way to load or change one. The claims about the whole page are in app.stet.
- book.stet has the open daybook. records.stet stores both daybooks, and picks between them.
- screens/ and parts/ have the views, and parts/opening.stet has every way to open a delay.
- wording.stet has the phrases that screens share, and sample/ makes up the sample.
- testing.tests has the page tests' small daybooks and helpers.

`stet test --scripts` runs the tests and the scripts in test/, which need Python and Chromium.
test/small_screens.py and frame.tests check the fit, and the script also tries very long names and
very large figures. test/large_daybook.py times the screens with 100,000 delays. It allows each step
two seconds, or on a slow machine, three times as long as By place takes. test/line_changes.py
counts the page's calls with that many, to check that a change to the lines slows no screen.

The page uses Stet's look, icons, data table, dialogs, toasts, menus, tooltips, combobox, shortcuts
and uploads. These parts might have fitted, but were left:

- extra/undo keeps a whole copy for each step. The log is large and is saved an entry at a time, so
  rules/changes.stet keeps only the entries that changed.
- extra/tree_view can't draw a chain, since a delay can have several causes.
- extra/data_table isn't used for the grid of places and hours, which is a chart. To explain uses
  only its page buttons, since that list has one order, and its ticks are on suggestions, not rows.
  Nor is it used for the offers in "Logged twice", which are one choice, and so radio buttons.
- Tabs aren't used, since each screen has an address. Panes and zoomable aren't, since the panels
  stack on a narrow screen and the charts fit or scroll.
