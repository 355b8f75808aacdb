# Subway Delay Daybook

A control room's log that traces knock-on delays back to their first causes, and shows which small,
recurring faults cost the most. It runs in the browser, with no server. It's written in Stet, whose
pages are experimental, and it has only been tried in Chromium.

    stet run --watch    # serves it at http://127.0.0.1:8080
    stet release        # writes the site to site/dist

A host has to serve the site at its top, and answer other paths, such as /faults, with index.html.

## Using it

It opens on four months of a made-up subway. **Open my daybook** switches to your own, which is
saved apart from that. Each tab stays in its daybook, and a new tab opens in the one that was chosen
last.

- **Daybook.** Press **Log a delay**, or N. Pick a delay to see its chain, where each block is a
  minute in its origin's color. Accept or dismiss the suggested causes, or link any earlier delay.
  Ctrl+Z undoes a change to the delays or their links.
  - A suggestion shows the earlier delay's minutes, and its own fault if it has one.
  - The field that links an earlier delay finds it by its day, time, train, place or driver, and
    shows the latest eight matches. Type a day as the field shows it, such as Feb 27, which means
    that day in any year, or like 2027-02-27.
  - The form for a new delay always opens on the present day and time, whichever day's page is
    showing, in the sample too. Left alone, the delay is logged at the minute when the form opened.
    To write up an earlier one, change the day in the form.
  - Saving turns to the page of the day on which the delay began. **Correct** opens on the delay's
    own day and time.
  - **Logged twice** merges the selected delay into another of the same train's.
- **To explain** lists the delays that have a suggested cause, so that many can be linked at once.
- **Faults** ranks the original faults by all their minutes, grouped by place, train or kind.
- **Hotspots** shows the places and hours where small troubles spread furthest.
- **Search** finds any delay, lists the unexplained ones, and imports and exports CSV.
- **Lines** takes your own stations, for the map and for suggestions from nearby stops.

The page fits any screen from 320 pixels wide, with touch or a mouse. It never scrolls sideways,
though a table or a chart may inside its panel, and a tall dialog scrolls inside itself. The links to
the six screens, Undo, Redo and the open daybook's name are in view whenever a screen opens. Where
there's no room, the page's name gives way to its icon. This is tested, at the sizes under
[Screen sizes](#screen-sizes), and isn't proved.

On a narrow screen, the detail of a delay or a fault is below its list. It comes into view when you
tap a row, open a link to one delay, or save a correction. A screen or a day opens at its top, and
Back returns to the place that you left.

A daybook is kept only in this browser. The menu at the top right downloads and restores backups.
A backup is of the daybook that's open, and leaves out whatever couldn't be read.

## Importing a spreadsheet

Save it as CSV in UTF-8, with commas or semicolons, and press **Import a CSV** in Search.

    Day,Time,Place,Train,Minutes,Fault,Driver,Note
    2027-02-28,8:03,Quay,3,9,Sticking door,Ng,"Held, doors open"

- The first row has the headings, in any order and capitals. Fault, Driver and Note are optional.
  Other columns, up to the last heading, are ignored, and so are blank rows.
- A day is written 2027-02-28, and a time 08:05 or 8:05, with any seconds dropped. A fault is blank
  or one of the form's names, in any capitals. A row that breaks these rules or the form's is
  refused.
- A comma that isn't in quotes shifts the cells after it. So a row is refused if it has something
  beyond the last heading that isn't blank, or more cells than the row of headings, even blank ones.
  A row may stop short.
- **Some shifts can't be seen.** Under `Day,Time,Place,Train,Minutes,Note`, the row
  `2027-02-28,08:05,Quay, east,3,9` has just enough cells, and logs 3 minutes for train "east".
- **Two more slips are read with no remark.** A lone `"` that's meant as a ditto mark opens a quoted
  cell, which swallows the rows up to the next one. And `1,250` is 1,250 minutes even in a file with
  semicolons, where that comma may be a decimal point.
- A name takes the spelling that's in use in your own daybook, or else that of the first new row
  that has it.
- A row is a repeat, and is skipped, if its day, time, place and train match a logged delay or an
  earlier new row. **A delay isn't recognized once any of those four has been corrected,** so
  importing its file again logs it a second time.
- The preview counts the new, repeated and refused rows. It lists the refused ones, and the repeats
  whose minutes or fault differ, by their row numbers in the spreadsheet.
- Confirming logs the new rows with no links, as one Undo step. They always go into your own
  daybook, which then opens. Cancel saves nothing.
- A file is refused whole if it isn't UTF-8 or CSV, or lacks a needed heading. So is one with an
  "Origin day" heading, since the page's export splits a delay over several rows.

## Working through the causes

**To explain** lists the open daybook's delays that have no fault, no linked cause and at least one
suggestion, in the period that Faults and Hotspots share. They're earliest first, 25 to a page.

- Each has the same suggestions as in the daybook, even from before the period. Dismiss any, or tick
  several. None begins ticked. **Tick the likeliest** ticks the first for each delay on the page.
- **Accept ticked** makes just the ticked links on the page, as one Undo step.
- A tick goes for good once its suggestion is off the page, for whatever reason. Changing the period
  or the daybook clears them all.

## Merging a delay that was logged twice

Select the copy, and press **Logged twice**. It offers the same train's other delays that began up
to 30 minutes before or after. The nearest in time comes first, and in a tie, the earlier. Pick the
one that stays, and confirm. Cancel changes nothing.

- The copy is removed. The one that stays keeps its own details, including the minutes that it would
  have lost anyway, if it has a cause both before and after. If its fault, driver or note is blank,
  it takes the copy's.
- It takes over the copy's causes and effects, and a link that both had counts once. The copy's
  dismissed suggestions are forgotten.
- The page then shows the one that stays, on its own day. The merge is one Undo step.
- If another tab has deleted either delay meanwhile, nothing is merged.
- **Importing a merged copy's row again logs it afresh,** since nothing remembers the copy. It's
  only a repeat if the one that stays has the same day, time, place and train.

A cause always begins before its effect, and links never form a loop, so some links can't be taken
over:

- **A merge is refused if one of the copy's causes didn't begin before the one that stays,** or one
  of its effects didn't begin after. The dialog names that delay. Remove its link, correct a time,
  or try the other way round. Both ways are refused if one of the two led to the other through a
  third delay. Dropping the link instead would move minutes between faults.
- **A link between the two themselves goes,** since a delay can't cause itself.

## How the minutes are passed back

1. A delay with no links keeps all its minutes. One with links passes them all back, apart from any
   that a controller says it would have lost anyway. That setting stays while any cause remains,
   and goes with the last, so a delay that gains its first cause starts at 0. Undo brings it back
   with its link.
2. Where causes meet, they divide the minutes in proportion to their own lengths. What a cause gets
   goes on to its origins, in the proportions that its own minutes did.
3. Minutes stay whole. At every step back, a spare one goes to the share that rounding cost most, or
   in a tie, to the one that began first. That holds among a delay's linked causes, and among a
   cause's origins, which include the cause itself if it keeps some minutes. If they began in the
   same minute, it goes to the one that's listed first under "Its minutes end up with", or for
   linked causes, under "Caused by".
4. Minutes that end at a delay with a fault belong to that fault. The rest are unexplained.

So if a 2-minute door and a 4-minute alarm both hold a train for 9 minutes, the door takes 3 and the
alarm 6.

## The rules, and what's proved

`stet prove` proves the points under these five rules for every input, apart from what's marked as
only tested. The proofs cover the sums and the changes to a daybook, within one tab. They don't
cover what a screen draws, which delay, period or setting it passes on, or that nothing crashes.
Those in app.stet rest on Stet's experimental model of pages. The other files are in rules/.

**Every delayed minute ends up with exactly one original cause, or in the unexplained total.**

- A delay's minutes end up with its origins, and add up to just what was logged. An origin is the
  delay itself, or an earlier one from which accepted links lead to it (trace.stet).
- Each origin gets exactly what steps 1 to 3 above give it, ties included. At each step, a share is
  less than a minute from its exact value (trace.stet, shares.stet, divide.stet, blame.stet).
- A delay that gains its first cause, by a link or a merge, passes all its minutes back. No daybook
  has a setting for a delay with no cause, even one from storage or a backup. Adding or removing a
  link leaves the setting alone while any cause remains (log.stet).
- A period's direct, knock-on and unexplained minutes add up to those logged in it. Direct minutes
  are those that a delay with a fault kept. Unexplained ones have an origin with no fault. The rest
  are knock-on (incidents.stet).
- The ranking has one row for each fault, by place, train or kind, with just the minutes that were
  traced to it. The costliest comes first, and a row's number is one more than the number of rows
  that cost more (ranking.stet). Its split into direct and knock-on minutes, and so its ▲, are only
  tested.
- Hotspots count just the troubles that are within the limit, each at the place and hour where it
  began, with its knock-on minutes and the later delays that it reached. An average is the nearest
  whole minute, and the worst spot comes first (hotspots.stet).

**A cause always begins before its effect, and links never form a loop.**

- That holds in every daybook, by its logged times, even one from storage or a backup. Loading
  leaves out just the links that have no earlier cause (log.stet).
- A correction, or a link between two logged delays, is refused just when it would break this rule.
  Then nothing changes (log.stet).

**Suggested links count only after a controller accepts them.**

- A change can make a link in only three places: **Accept**, the field that links an earlier delay,
  and **Accept ticked**. A merge only moves links (app.stet, log.stet). It's only tested that those
  controls wait to be pressed.
- The sample and a backup come with their own links. The sample is never saved into your daybook,
  and a backup is restored only after a yes (app.stet).
- **Accept ticked** makes just the links that are ticked on the page, and changes no delay's details
  (backlog.stet, log.stet). When a tick goes is only tested.
- Undo brings back exactly the daybook from before the last step, if nothing else has changed it,
  and Redo likewise. Neither invents a link (changes.stet). It's only tested that one action is one
  step, that older steps are kept, and when the history ends.
- What a save sets out to write loads back as exactly that daybook, so a link that was left out
  can't return through a save (changes.stet). It's only tested that each change is saved, and that
  it's written to the browser's storage and read back.
- A delay is suggested only if it's earlier, hasn't been accepted or dismissed, and meets the rule
  under Decisions. Each such delay is offered once, up to four in all (suggestions.stet). Which are
  the likeliest, and how many stops apart two places are, is only tested.
- To explain has just the period's delays with no fault, no linked cause and something to suggest,
  earliest first (backlog.stet). Its pages and totals are only tested.

**An import counts each row once, changes no logged delay, and skips repeats.**

- Each row that was read is new, repeated or refused. One that isn't refused is new unless it
  matches a logged delay or an earlier new row (intake.stet).
- Each new row becomes one delay, with its time, minutes, fault and note, and no links. No other
  delay or link changes (intake.stet, log.stet).
- Importing the same rows straight afterward adds nothing (intake.stet). After a correction or a
  merge it can, as the warnings above say.
- No delay is read from a row that has more cells than the row of headings, or something beyond the
  last heading (sheet.stet).
- What makes a match (the day, time, place and train) is only tested. So are splitting the file into
  cells, which other rows are refused, which repeats differ, and which daybook gets the import.

**A merge takes just the copy's minutes out of the total, and changes no third delay's details.**

- Only the copy is removed. Every third delay keeps as many of its own minutes as before (log.stet).
- The one that stays takes the copy's place in every link, and a link between the two goes. No other
  link changes (log.stet).
- The one that stays keeps its own details and dismissals, and takes only a fault, driver or note
  that it lacked (log.stet, delay.stet). It also keeps its setting for the minutes that it would
  have lost anyway, if it still has a cause. The copy's setting goes, so **if the one that stays
  gains its first cause, it passes all its minutes back,** and its own fault then isn't ranked. The
  dialog doesn't warn of that.
- A merge of two delays is refused just when one is missing or a cause wouldn't be earlier. Then
  nothing changes (log.stet). Undo works as it does for any step.
- Only the "Logged twice" dialog can merge (app.stet). It offers just the same train's other delays
  within 30 minutes, in the order given above (duplicates.stet).

### Where the proofs stop

The page can't tell who wrote a valid link that it finds in storage or a backup, and counts it.

A tab takes about a tenth of a second to hear of another's change, or a second or more after a large
import. If it makes a change of its own in that time:

- Where both changed one delay or its links, one of the changes may be lost.
- If both confirm the same file, its rows are logged twice.
- A merge goes ahead even if the other tab has removed one of the two. That can bring the removed
  delay back, or **lose both delays, with no Undo.**

These are only tested too:

- The form: the day and time that it opens on, how it reads what's typed, and which fields it saves.
- Which spellings count as one name, and which is kept.
- Which days "30 days" and the like cover, which faults are small and recurring, a fault's history,
  and a chain's summary.
- Finding an earlier delay in the field, and where the page scrolls to.
- Search, the CSV export, the format of backups, and all that happens between tabs.

The page tests read figures, lists and charts back, and compare them with answers that were worked
out by hand. The tracing is also compared with a slow model, a fault's history with the ranking's
figures, and corrections, Undo and Redo with a plain list of versions.

### Screen sizes

**The touch screen was emulated in Chromium, and no real phone or tablet has been tried.** Another
device's font may be wider, and its on-screen keyboard wasn't emulated.

The tests check that the page is no wider than the screen, that the six links, Undo, Redo and the
menu are in view and uncovered, and that with touch the last three are at least 44 pixels each way.

| What | With | Sizes, in pixels |
|-|-|-|
| All six screens, in both daybooks | Touch and a mouse | 320, 359, 360, 375, 412, 640, 641, 768, 769, 1023, 1024, 1120, 1121 and 1280 by 740, 568 by 320, and 844 by 390 |
| The same | Touch | 390 and 780 by 740, 820 by 1180, and 1024 by 768 |
| The dialogs and the open menu | Touch and a mouse | 320 and 769 by 740, and 568 by 320 |

test/small_screens.py has the first and last rows, and uses very long names and very large figures
too. site/src/frame.tests has the other.

### Speed

With 20,000 delays and 12 lines, a change took about 0.2 seconds when it was measured by hand.
Importing that many took about a second for the preview and another to confirm. On To explain, a
tick or a turn of the page took under 0.05 seconds, and an Accept or a dismissal about 0.3, or up to
0.7 with a delay in every minute. In the tests' build, with 20,000 delays, opening "Logged twice"
took about 0.2 seconds and a merge 0.7, where a deletion took 0.5.

With 100,000 delays on 3,000 trains, By train and picking a row each took about 0.4 seconds.
test/large_daybook.py times those and the other screens in Chromium. It allows each two seconds, or
on a slow machine, three times as long as By place takes.

## The owner's decisions, and their limits

- **Times are the wall clock's,** to the minute and with no zone, and "before" goes by logged times.
  So the hour that repeats when the clocks go back isn't told apart. In it, a delay at the second
  01:02 can be suggested and accepted as a cause of one at the first 01:59, the true link is
  refused, and a new delay at the first 01:58 counts as being in the future.
- **A cause needs an earlier minute.** To link two delays that began in the same minute, a
  controller has to move one of the times.
- **Delete relies on Undo,** and doesn't ask first. A reload, a switch of daybook or another tab's
  change makes a deletion or a merge permanent.
- **A restore leaves unreadable delays alone,** in case they can be mended. So their notice stays,
  and one that's mended comes back into the restored daybook.

## Other limits

- **A restore that's interrupted can be left half done,** with one daybook's delays and the other's
  lines, and the page doesn't say so afterward. Give it 15 seconds before you reload or close the
  browser, or else restore again.
- **The list that "Unexplained" links to needn't add up to that figure.** It has the delays of every
  day that keep unexplained minutes of their own, and leaves out the knock-on that's traced to them.
- **A name's capitals can't be corrected once two delays have it,** since each takes the other's
  spelling. Undo can also bring back an old spelling beside a new one, and the ranking then has a
  row for each.
- **A circle line can't be closed,** since a line can't list a station twice.

## Decisions where the brief is silent

- A delay lasts from 1 to 1,440 minutes, and the form refuses one that begins in the future. The
  minute when the form opened never counts as that, even if the clocks have gone back since. Nor,
  in a correction, does the minute at which the delay is already logged.
- Minutes that aren't a whole number in that range get "Enter whole minutes, from 1 to 1440.", and
  a blank field gets "Say how many minutes were lost." The form shows its first problem, saves
  nothing, and keeps what was typed. Digits may be in any script, and 1,440 may have its comma.
- The browser asks before leaving a page whose form has unsaved changes. Cancel and Escape drop
  them without a question.
- If another tab saves a delay or a line while its form is open, Save changes just the fields that
  were changed in that form. Where both changed one field, the later save wins. A delay or a line
  that has been deleted meanwhile, or a line that has been renamed, is added again.
- A linked delay's own fault isn't ranked unless the delay keeps some of its minutes.
- A minute counts on the day that its own delay began, even if its origin was the day before. That
  origin then counts as one of the period's faults or troubles, with no direct minutes.
- A correction that would move a delay past one that it's linked to is refused. If two tabs at once,
  or an edited backup, leave a link with no earlier cause, it's left out. No later correction, Undo
  or restore makes it count, so it has to be accepted again. A link to a saved delay that can't be
  read does come back if that delay is mended, unless its effect has been changed meanwhile.
- Suggestions are for the same train within 45 minutes of the earlier delay's end, the same driver
  within four hours, or a place up to three stops away along one line within 10 minutes. The four
  likeliest are shown.
- In the field that links a delay, a day matches just that day, or a name that has those very words,
  such as May 1 Square. Other words may match in part, so train 1 also finds train 12. A delay whose
  day, time, train and place are all typed in full is always among the eight, unless eight others
  have the same four. Commas count as spaces.
- The Faults screen calls a fault small and recurring if it happened at least three times and
  averaged five minutes or less. Hotspots count small delays whether or not they're explained.
- A place, train or driver that's typed with other capitals, extra or unusual spaces, or accents
  that are encoded differently, takes the spelling that's already in use.
- In the export, a ' goes before a name or a note that a spreadsheet would run as a formula or
  change as a number, such as 007. **One that looks like a date gets none,** such as MAR12 or
  28 May, so a spreadsheet may change it.
- An import refuses a file that has one of its eight headings twice. A row that's blank in those
  eight columns and beyond the last heading is blank, however many cells it has. "None seen" is a
  blank fault, as in the form.
- A row is in the future if it's after the minute when its file was chosen. A row that breaks a rule
  is refused even if it's also a repeat. A saved delay that can't be read isn't recognized, and the
  preview says so. Confirming turns to the day of the latest new row.
- Leaving To explain drops its ticks. They stay if "All" or "30 days" comes to cover other days by
  itself, as at midnight.
- "Logged twice" compares trains' names as an import does. A lone offer begins picked, and of
  several, none does. The offers follow what other tabs save, and one that has left them can't be
  merged into. A suggestion of the copy that a third delay had dismissed doesn't count against the
  one that stays. A saved delay that can't be read isn't offered, and loses any link to the copy.
- Restoring replaces your own daybook, and never the sample. Undo doesn't cover that or the lines.
  It goes back 100 steps, and its history ends at a reload, a switch of daybook, or another tab's
  change to the same daybook's delays.

## The code

In site/src, rules/ has the plain functions and their claims, book.stet has the open daybook and
each way to change it, records.stet loads and saves its delays, screens/ and parts/ have the views,
and sample/ makes up the sample. The scripts in test/ need Python and Chromium.

The page uses Stet's look, icons, data table, dialogs, toasts, menus, tooltips, combobox, shortcuts
and uploads. These parts might have fitted, but were left:

- extra/undo keeps a whole copy for each step. The log is large and is saved an entry at a time, so
  rules/changes.stet keeps only the entries that changed.
- extra/tree_view can't draw a chain, since a delay can have several causes.
- extra/data_table isn't used for the grid of places and hours, which is a chart. To explain uses
  only its page buttons, since that list has one order, and its ticks are on suggestions, not rows.
  Nor is it used for the offers in "Logged twice", which are one choice, and so radio buttons.
- Tabs aren't used, since each screen has an address. Panes and zoomable aren't, since the panels
  stack on a narrow screen and the charts fit or scroll.
