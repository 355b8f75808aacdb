# Subway Delay Daybook

A control room's log that traces knock-on delays back to their first causes, and shows which small,
recurring faults cost the most. It runs in the browser, with no server. It's written in Stet, whose
pages are experimental, and it has only been tried in Chromium.

    stet run --watch    # serves it at http://127.0.0.1:8080
    stet release        # writes the site to site/dist

A host has to serve the site at its top, and answer other paths, such as /faults, with index.html.

## Using it

It opens on four months of a made-up subway. **Open my daybook** switches to your own, which is
saved apart from that. Each tab stays in its daybook, and a new tab opens in the one that was chosen
last.

- **Daybook.** Press **Log a delay**, or N. Pick a delay to see its chain, where each block is a
  minute in its origin's color. Accept or dismiss the suggested causes, or link any earlier delay.
  Ctrl+Z undoes a change to the delays or their links.
  - A suggestion shows the earlier delay's minutes, and its own fault if it has one.
  - The form for a new delay always opens on the present day and time, whichever day's page is
    showing, in the sample too. Left alone, the delay is logged at the minute when the form opened.
    To write up an earlier one, change the day in the form.
  - Saving turns to the page of the day on which the delay began. **Correct** opens on the delay's
    own day and time.
  - **Logged twice** merges the selected delay into another of the same train's.
- **To explain** lists the delays that have a suggested cause, so that many can be linked at once.
- **Faults** ranks the original faults by all their minutes, grouped by place, train or kind.
- **Hotspots** shows the places and hours where small troubles spread furthest.
- **Search** finds any delay, lists the unexplained ones, and imports and exports CSV.
- **Lines** takes your own stations, for the map and for suggestions from nearby stops.

A daybook is kept only in this browser. The menu at the top right downloads and restores backups.
A backup is of the daybook that's open, and leaves out whatever couldn't be read.

## Importing a spreadsheet

Save it as CSV in UTF-8, with commas or semicolons, and press **Import a CSV** in Search.

    Day,Time,Place,Train,Minutes,Fault,Driver,Note
    2027-02-28,8:03,Quay,3,9,Sticking door,Ng,"Held, doors open"

- The first row has the headings, in any order and capitals. Fault, Driver and Note are optional.
  Other columns and blank rows are ignored.
- A day is written 2027-02-28, and a time 08:05 or 8:05, with any seconds dropped. A fault is blank
  or one of the form's names, in any capitals. A row that breaks these rules or the form's is
  refused.
- A name takes the spelling that's in use in your own daybook, or else that of the first new row
  that has it.
- A row is a repeat, and is skipped, if its day, time, place and train match a logged delay or an
  earlier new row. **A delay isn't recognized once any of those four has been corrected,** so
  importing its file again logs it a second time.
- The preview counts the new, repeated and refused rows. It lists the refused ones, and the repeats
  whose minutes or fault differ, by their row numbers in the spreadsheet.
- Confirming logs the new rows with no links, as one Undo step. They always go into your own
  daybook, which then opens. Cancel saves nothing.
- A file is refused whole if it isn't UTF-8 or CSV, or lacks a needed heading. So is one with an
  "Origin day" heading, since the page's export splits a delay over several rows.

## Working through the causes

**To explain** lists the open daybook's delays that have no fault, no linked cause and at least one
suggestion, in the period that Faults and Hotspots share. They're earliest first, 25 to a page.

- Each has the same suggestions as in the daybook, even from before the period. Dismiss any, or tick
  several. None begins ticked. **Tick the likeliest** ticks the first for each delay on the page.
- **Accept ticked** makes just the ticked links on the page, as one Undo step.
- A tick goes for good once its suggestion is off the page, for whatever reason. Changing the period
  or the daybook clears them all.

## Merging a delay that was logged twice

Select the copy, and press **Logged twice**. It offers the same train's other delays that began up
to 30 minutes before or after. The nearest in time comes first, and in a tie, the earlier. Pick the
one that stays, and confirm. Cancel changes nothing.

- The copy is removed. The one that stays keeps its own details, including the minutes that it would
  have lost anyway. If its fault, driver or note is blank, it takes the copy's.
- It takes over the copy's causes and effects, and a link that both had counts once. The copy's
  dismissed suggestions are forgotten.
- The page then shows the one that stays, on its own day. The merge is one Undo step.
- If another tab has deleted either delay meanwhile, nothing is merged.
- **Importing a merged copy's row again logs it afresh,** since nothing remembers the copy. It's
  only a repeat if the one that stays has the same day, time, place and train.

A cause always begins before its effect, and links never form a loop, so some links can't be taken
over. The ticket doesn't cover them, and the owner may want to decide otherwise:

- **A merge is refused if one of the copy's causes didn't begin before the one that stays,** or one
  of its effects didn't begin after. The dialog names that delay. Remove its link, correct a time,
  or merge the other way round. Dropping the link instead would move minutes between faults.
- **A link between the two themselves goes,** since a delay can't cause itself.

## How the minutes are passed back

1. A delay with no links keeps all its minutes. One with links passes them all back, apart from any
   that a controller says it would have lost anyway.
2. Where causes meet, they divide the minutes in proportion to their own lengths. What a cause gets
   goes on to its origins, in the proportions that its own minutes did.
3. Minutes stay whole. At every step back, a spare one goes to the share that rounding cost most, or
   in a tie, to the one that began first. That holds among a delay's linked causes, and among a
   cause's origins, which include the cause itself if it keeps some minutes. If they began in the
   same minute, it goes to the one that's listed first under "Its minutes end up with", or for
   linked causes, under "Caused by".
4. Minutes that end at a delay with a fault belong to that fault. The rest are unexplained.

So if a 2-minute door and a 4-minute alarm both hold a train for 9 minutes, the door takes 3 and the
alarm 6.

## The rules, and what's proved

`stet prove` proves these for every input, for calls that return. The claims about the page's
handlers rest on Stet's experimental model of pages. No claim says what a screen draws, or which
period and settings it passes to these rules.

**Every delayed minute ends up with exactly one original cause, or in the unexplained total.**

- A delay's minutes, origin by origin, add up to just what was logged for it. Each origin is the
  delay itself, or one from which accepted links lead to it (rules/trace.stet).
- Each origin gets just the minutes that steps 1 to 3 above give it, with those weights and those
  ties (rules/trace.stet, rules/shares.stet). Causes and origins are listed in the order that
  settles a tie (rules/trace.stet, rules/blame.stet).
- Dividing minutes loses none, and leaves each part less than a minute from its exact share
  (rules/divide.stet).
- In any period, each origin is charged once, with just the minutes that were traced to it. The
  direct minutes are those that the period's delays with a fault kept for themselves, and the
  unexplained are those whose origin has no fault. The knock-on minutes are all the rest of those
  that were logged (rules/incidents.stet).
- The ranking has one row for each fault at each place, on each train or of each kind. It's in order
  of total minutes, and with the unexplained total it holds every minute (rules/ranking.stet).
- The hotspots count just the troubles that are within the limit. Each place, hour and pair of them
  has the number, the knock-on minutes and the later delays of the troubles that began there. An
  average is the nearest whole minute, and the worst spot comes first (rules/hotspots.stet).

**A cause always begins before its effect, and links never form a loop.** Going by the logged times,
that holds for every log, including one that's loaded from storage or a backup. The log refuses a
link between two logged delays, or a correction, only if a cause wouldn't be earlier, and then
nothing changes. Loading keeps every link whose cause is earlier (rules/log.stet).

**Suggested links count only after a controller accepts them.**

- Logging, importing, correcting, dismissing, deleting and loading never add a link to the log
  (rules/log.stet).
- Every log that the page saves is one of four things (app.stet). It's that daybook's log after one
  change, whose only new links were made by `book.accept` or `book.accept_all`, or were a merged
  copy's and have moved to the one that stays. Or it's what Undo or Redo made of that log. Or it's
  the made-up sample, in the sample's daybook. Or it's a backup, in your own, after a yes to a
  question. Those last two come with their links.
- Only the list of suggestions and the field that links an earlier delay can call `book.accept`,
  and only **Accept ticked** can call `book.accept_all`. It's only tested that they do so when
  they're pressed, and for the right delays.
- The ticked links are just those that have a tick and are among the page's suggestions
  (rules/backlog.stet). Linking them adds those and no others, and changes no delay
  (rules/log.stet). When a tick goes is only tested.
- To explain has just the period's delays that have no fault, no linked cause and something to
  suggest, in the order that they began (rules/backlog.stet). Its pages and totals are only tested.
- Undo and Redo add no link but those that the log had just before or after that step. If the log is
  as the step left it, Undo brings back exactly the one before, and Redo likewise
  (rules/changes.stet). It's only tested that the history ends when another tab changes the log, or
  the daybook is switched.
- Whatever is in storage, the writes that a save works out make it load as exactly the log that was
  meant. So a link that was left out can't come to count through a save (rules/changes.stet). The
  compiler lets only records.stet write the saved delays. It's only tested that this short file
  loads them, and makes those writes and no others.
- The suggestions are earlier delays that haven't been accepted or dismissed, and that meet the rule
  under Decisions. Each such delay is offered once, up to four in all (rules/suggestions.stet).
  Their order, and the count of stops between two places, are only tested.

**An import counts each row once, changes no logged delay, and adds none twice.**

- Each row that was read gets one verdict, and the three counts add up to the number of rows. A row
  that passed the rules is new just if no logged delay and no earlier new row has its day, time,
  place and train. It keeps its time, minutes, fault and note (rules/intake.stet).
- Logging the new rows adds one delay for each, with no links, and leaves every other delay and its
  links exactly as they were (rules/log.stet).
- Straight after that, none of the same rows is new (rules/intake.stet).
- Reading the file into rows is only tested, and so are which rows are refused, which spellings
  count as one name and which is kept, which repeats differ, and which daybook gets the import.

**A merge takes just the copy's minutes out of the total, and changes no third delay's details.**

- Only the copy is removed. A third delay changes only in its causes, and keeps as many of its own
  minutes as before (rules/log.stet).
- The links afterward are just those from before, with the one that stays in the copy's place,
  apart from any between those two. The one that stays keeps its own details, kept minutes and
  dismissals, and takes only a fault, driver or note that it lacked (rules/log.stet,
  rules/delay.stet).
- The log refuses to merge two delays only if one is missing or a cause wouldn't be earlier, and
  then nothing changes (rules/log.stet). What's proved of Undo above holds for a merge too.
- The offers are just the same train's other delays within 30 minutes, in the order given above
  (rules/duplicates.stet). Which spellings count as one train is only tested.
- Only the "Logged twice" dialog can merge (app.stet). It's only tested that it merges the selected
  delay into the picked offer, when **Merge** is pressed, and then shows that one.

These proofs are about one tab's saves. The page can't tell who wrote a valid link that it finds in
storage or a backup, and counts it. If two tabs change one delay or its links within about a tenth
of a second, only the later change may be kept. A preview follows what other tabs save, but two tabs
that confirm the same file before either has heard from the other both log its rows. Likewise, a
merge goes ahead if its tab hasn't yet heard of a deletion, and can save the deleted delay again.

**Only tested:** that nothing panics, the day and time that the form opens on, how it reads what's
typed and which fields it saves, which days "30 days" and the like cover, which faults are small and
recurring, a fault's places in the ranking and its history, a chain's summary, two tabs, the format
of backups, CSV, and all that's drawn. The page tests read figures, lists and charts back, and
compare them with answers that were worked out by hand. The tracing is also compared with a slow
model, a fault's history with the ranking's figures, and corrections, Undo and Redo with a plain
list of versions. With 20,000 delays and 12 lines, a change took about 0.2 seconds when it was
measured by hand. Importing that many took about a second for the preview and another to confirm. On
To explain, a tick or a turn of the page took under 0.05 seconds, and an Accept or a dismissal about
0.3, or up to 0.7 with a delay in every minute. In the tests' build, with 20,000 delays, opening
"Logged twice" took about 0.2 seconds and a merge 0.7, where a deletion took 0.5.

## The owner's decisions, and their limits

- **Times are the wall clock's,** to the minute and with no zone, and "before" goes by logged times.
  So the hour that repeats when the clocks go back isn't told apart. In it, a delay at the second
  01:02 can be accepted as a cause of one at the first 01:59, the true link is refused, and a new
  delay at the first 01:58 counts as being in the future.
- **A cause needs an earlier minute.** To link two delays that began in the same minute, a
  controller has to move one of the times.
- **Delete relies on Undo,** and doesn't ask first. A reload, a switch of daybook or another tab's
  change makes a deletion permanent.
- **A restore leaves unreadable delays alone,** in case they can be mended. So their notice stays,
  and one that's mended comes back into the restored daybook.

## Decisions where the brief is silent

- A delay lasts from 1 to 1,440 minutes, and the form refuses one that begins in the future. The
  minute when the form opened never counts as that, even if the clocks have gone back since. Nor,
  in a correction, does the minute at which the delay is already logged.
- Minutes that aren't a whole number in that range get "Enter whole minutes, from 1 to 1440.", and
  a blank field gets "Say how many minutes were lost." The form shows its first problem, saves
  nothing, and keeps what was typed. Digits may be in any script, and 1,440 may have its comma.
- The browser asks before leaving a page whose form has unsaved changes. Cancel and Escape drop
  them without a question.
- If another tab saves a delay or a line while its form is open, Save changes just the fields that
  were changed in that form. Where both changed one field, the later save wins. A delay or a line
  that has been deleted meanwhile, or a line that has been renamed, is added again.
- A linked delay's own fault isn't ranked unless the delay keeps some of its minutes.
- A minute counts on the day that its own delay began, even if its origin was the day before. That
  origin then counts as one of the period's faults or troubles, with no direct minutes.
- A correction that would move a delay past one that it's linked to is refused. If two tabs at once,
  or an edited backup, leave a link with no earlier cause, it's left out. No later correction, Undo
  or restore makes it count, so it has to be accepted again. A link to a saved delay that can't be
  read does come back if that delay is mended, unless its effect has been changed meanwhile.
- Suggestions are for the same train within 45 minutes of the earlier delay's end, the same driver
  within four hours, or a place up to three stops away along one line within 10 minutes. The four
  likeliest are shown.
- The Faults screen calls a fault small and recurring if it happened at least three times and
  averaged five minutes or less. Hotspots count small delays whether or not they're explained.
- A place, train or driver that's typed with other capitals, extra or unusual spaces, or accents
  that are encoded differently, takes the spelling that's already in use.
- In the CSV, a ' goes before a name or a note that a spreadsheet would change or run, such as 007.
- An import refuses a file that has one of its eight headings twice, and a row with something in a
  cell beyond the last heading, since an unquoted comma may have shifted its cells. A row that's
  blank in those eight columns is blank, and "None seen" is a blank fault, as in the form.
- A row is in the future if it's after the minute when its file was chosen. A row that breaks a rule
  is refused even if it's also a repeat. A saved delay that can't be read isn't recognized, and the
  preview says so. Confirming turns to the day of the latest new row.
- Leaving To explain drops its ticks. They stay if "All" or "30 days" comes to cover other days by
  itself, as at midnight.
- "Logged twice" compares trains' names as an import does. A lone offer begins picked, and of
  several, none does. The offers follow what other tabs save, and one that has left them can't be
  merged into. A suggestion of the copy that a third delay had dismissed doesn't count against the
  one that stays. A saved delay that can't be read isn't offered, and loses any link to the copy.
- Restoring replaces your own daybook, and never the sample. Undo doesn't cover that or the lines.
  It goes back 100 steps, and its history ends at a reload, a switch of daybook, or another tab's
  change to the same daybook's delays.

## The code

In site/src, rules/ has the plain functions and their claims, book.stet has the open daybook and
each way to change it, records.stet loads and saves its delays, screens/ and parts/ have the views,
and sample/ makes up the sample.

The page uses Stet's look, icons, data table, dialogs, toasts, menus, tooltips, combobox, shortcuts
and uploads. These parts might have fitted, but were left:

- extra/undo keeps a whole copy for each step. The log is large and is saved an entry at a time, so
  rules/changes.stet keeps only the entries that changed.
- extra/tree_view can't draw a chain, since a delay can have several causes.
- extra/data_table isn't used for the grid of places and hours, which is a chart. To explain uses
  only its page buttons, since that list has one order, and its ticks are on suggestions, not rows.
  Nor is it used for the offers in "Logged twice", which are one choice, and so radio buttons.
- Tabs aren't used, since each screen has an address. Panes and zoomable aren't, since the panels
  stack on a narrow screen and the charts fit or scroll.
