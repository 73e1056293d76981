# The Rider's Staircase

A web page that sorts a cycling log into a staircase, and grows the largest square beneath it. The square's side is your Eddington number: the largest N for which you've ridden at least N miles on N days.

It's written in Stet, whose pages are experimental. It has only been tried in Chromium.

    stet run --watch    # serves the page
    stet test           # needs Node 22.15 or later, and Chromium
    stet prove
    stet release        # writes the site to site/dist

## Using it

The page opens on a made-up rider's log.

- **Paste your log,** or open a file. It takes lines such as `2026-05-16 62.5`, a spreadsheet with date and distance columns, or a CSV export from Strava or Garmin. It's kept in your browser, and sent nowhere.
- **Log a ride** that you've just done, or **add rides** from a newer export. Those that your log already has are left out.
- **Untick Count indoor rides** to count only the road.
- **Watch the days march** from the calendar into order. Point at a bar to see its day, or step along the bars with the arrow keys, Home and End.
- **Replay the years,** or drag along the timeline. The square has a ring for each year's growth. Meanwhile the panel beside the chart says that its target is today's.
- **Choose a target** to see how many days it needs, and which days came closest. The table of targets scrolls to it.
- **Imagine rides** to see which targets each would help, and how large the square would be.

## The rules

1. Rides on the same date are added before ranking.
2. A distance is never rounded up to qualify.
3. The square is the largest that the log supports.
4. Each target lists the exact number of additional qualifying days needed.
5. A Strava ride counts on the date that the clocks in the log's zone showed when it began.
6. A saved log that has a zone gives the same square wherever the browser is.
7. No imagined ride, nor its removal or Undo, changes the log.
8. Adding keeps every logged ride as it was, and the log gains exactly the rides that the preview promised.
9. With the ticks left alone, adding the same text twice gives the same log as adding it once.
10. With Count indoor rides unticked, the square and the targets are just those of the outdoor rides.
11. Ticking or unticking it never changes the saved log or the imagined rides.
12. The page never shows an unsaved log without saying so.
13. An Undo that's offered does what it says.
14. Rides on different dates are never added into one day because their sheet has another column of dates.

### Indoor rides

**Count indoor rides** is shown only when the log has one. It starts ticked, and the choice is remembered. While it's unticked:

- Every drawing, figure, list, preview and notice is as though the indoor rides weren't in the log. So logging one doesn't remove that date's imagined rides. Only the editor still shows and previews the whole log.
- The headline says how many are left out of the whole log, during a replay too. If that's all of them, the square is 0.
- Add rides still takes indoor rides, and counts them among those that it found and will add, but not toward the square.
- Add rides still recognizes the indoor rides that are left out, by their IDs or by pairing, so adding an export again doesn't log them twice (rule 9). An outdoor ride may pair with one too. A ride that pairs with one is listed, even if its date has no other riding. The list says "indoors" of a ride that doesn't count.

A ride is indoor if a column that gives its sport contains `indoor` or `virtual`, in any case (see "Which sport a row is"). Every other ride is outdoor, and these are the limits of that:

- Names, notes and other columns aren't looked at, so a trainer ride that was recorded as a plain `Ride` is outdoor. So is `Cycling` under `Sport`, even with `Indoor` beside it under `Type`.
- No other word counts, such as `Turbo`, `Zwift` or `Spinning`, nor one in another language. E-bike rides are outdoor.
- A ride with no such column is outdoor, as `2024-05-18, 30 mi, indoor` and those from Log a ride are.
- Add rides used not to keep the sport, so what it added then is outdoor. Adding those rides again doesn't change them, so they have to be mended in the editor.
- The row still has to be a ride. `Virtual Run` is another sport, as a bare `Indoor` is under `Sport`. A line of no distance isn't counted among those left out, and one that can't be read is still warned of.

### Adding to the log

**Log a ride** takes a distance, in the page's unit unless it names one, and a date that starts as today. It refuses 0, a future date and any distance that a log would. It never looks for a duplicate.

**Add rides** takes text or a file in any form that a log can have, with its own unit and date order. Its Strava rows use the log's zone. If the log has none, she chooses one, and it's saved. A zone that would move the log's own Strava rides is refused, and she's told to choose it in the editor first. Unreadable lines, other sports and zeros are reported, and aren't added. The rides are sorted in this order:

1. A Strava row is already logged if a logged ride or an earlier ride in the text has its Activity ID. It isn't added.
2. Any other is probably logged if it pairs with a logged ride on its date, whose distance differs by at most 5% of the longer. No ride pairs twice. Two Strava rides never pair, nor does a logged ride that rule 1 matched. The closest distances pair first, then the pair with the shortest ride, then the earlier lines.
3. The rest are new.

Rides under 2 and 3 whose date has logged riding are listed, newest first, with a checkbox. New ones start ticked, and probable ones don't. A tick stays with its ride if the text or the log changes. The counts, the square before and after, and the buttons stay in view while she ticks. Nothing is saved until she confirms.

Pairing is a guess, and these are its limits:

- A second ride of about the same length, such as the way home, looks like the first. It has to be ticked.
- A ride is counted twice if its two records differ by over 5%, or have different dates, as a wrong zone or date order can cause. On a free date it isn't even listed.
- Rides pair one to one, so a day that's logged as one total doesn't match its separate rides.
- The closest pair goes first even if another choice would have made more pairs. Times, names and sports aren't compared, so an indoor ride may pair with an outdoor one.
- A ride that was uploaded to Strava twice has two IDs, and counts twice. One that was corrected there keeps its logged date and distance.
- IDs are compared as they're written, so if a spreadsheet has rounded them to `1.2E+10`, different rides look already logged.
- Rides in the added text don't pair with each other, so a repeated line without an ID is a second ride.
- A Strava row with a blank ID pairs as any other ride does, or rule 9 wouldn't hold.
- Its time grows with the square of the rides on one date. 3,000 against 3,000 take a second or two.

After either kind of adding:

- A notice says how many rides were added, and gives the old and new squares if they differ.
- The rides are at the end of the editor's text, under a new heading if they need one. Each has its date, exact distance and unit, and Strava's have their IDs and times, so they move with the zone. If any is indoor, each has `Indoor Ride` or `Ride` as its sport. Names, notes and other columns aren't kept.
- On the made-up log, her own begins with just these rides, from a square of 0. The page's unit stays as it is.
- The rides go below the newest saved log, so another tab's changes are kept. But a browser has no lock on its storage, so one of two saves within a few milliseconds may be lost.

### When the log can't be saved

If the browser's storage is full or refused, what she builds or adds still counts on the page. The headline then says that the log isn't saved, and that she can copy its text from the editor. That can't be dismissed, and goes once the log is saved.

- Saving is tried again each time that she builds or adds, even if she builds with no change.
- Meanwhile the page doesn't follow other tabs. If one of them saves, adding goes on failing so as not to erase that, while building replaces it.
- If Forget my log can't be saved, the headline says that the log will be back after a reload.
- Imagined rides, the unit and Count indoor rides only get a notice if they can't be saved.

### Which sport a row is

Rows for other sports are left out and counted. Indoor and e-bike rides are kept.

The sport is in the first column named `Activity Type`, `Sport` or `Sport Type` that isn't blank, and any name there that isn't known as cycling is another sport. Where none of those gives it, both `Activity` and `Type` count. A row is left out if either is known as another sport, and a ride is indoor if either says so. These are the limits:

- Under `Activity` and `Type`, only some English names are known as other sports, such as `Run`, `Running`, `Walk`, `Swim` and `Workout`. `Outdoor Run` and `Treadmill` aren't, so they count as rides, as `School run` does.
- Cycling in one of the two doesn't outweigh another sport in the other, so `Cycling,Workout` is left out.
- A title under `Activity` is read as a sport. So `Sunday walk` is left out, and `To the indoor market` is indoor.
- No other column is looked at, such as `Workout Type`, nor one that's headed in another language.

### Which day a ride is on

- Strava's times are in UTC, so each is moved to the log's zone, with daylight saving as it was then. Its rows are those under a heading with `Activity ID` and `Activity Date`. One with no time keeps its date, one with an offset of its own is moved from that, and one whose time can't be read is reported.
- For a log with Strava rows, the editor shows the zone. It starts as the browser's, the rider can choose another by name, and it's saved when the log is built. A name that isn't a zone can't be used. A log that was saved without one uses the browser's, and if that isn't known, its timed Strava rows are reported.
- One zone serves the whole log, so a ride abroad may fall a day away from its local date.
- The zones' rules come with the page (tz database 2026f), so they're the same in every browser. If a country changes its clocks, the page has to be built again with a newer Stet.
- All other dates count as written, even with a time or a `Z`.

### Which column is the date

Where a heading has several dates, and just one has a plain name, that's the ride's. The plain names are `Date`, `Ride Date`, `Activity Date`, `Start Date`, `Workout Date` and `Date Ridden`, in any case. Otherwise the rows are reported, with advice to head just the right column `Date`. Strava's export always goes by `Activity Date`. These are the limits:

- A heading's dates are the names with the word `date` in them, apart from totals such as `Year to date`. With none, the date is the first `Day`, `When` or `Start Time`.
- A plain name is trusted. Under `Date,Ridden on`, the first is the ride's, whatever it holds. A ride under `Start Date,End Date` counts wholly on its first day.
- Two plain names are reported even if their dates agree, and so are two years side by side that each have a `Date`.
- If the date's name isn't plain, or the heading isn't understood, a row is also reported when another cell has nothing but a different date. So `Start Time,End Time` reports just the rides that pass midnight. A date that can't be read, such as `Sat 18 May`, isn't noticed.
- A heading further down isn't seen if one of its names begins with a digit, as `2024 total` does, so its rows are read by the one above.
- With no heading at all, a line's first date is the ride's, and all that follows its distance is notes.
- A saved log is read afresh, so one with several dates may now have other days, or reported rows.

### Day and month

A date such as 03/04/2024 is read in whichever order fits more of the text. Where both fit, the editor and Add rides start with the saved log's order if any of its own dates depend on it, and otherwise with the browser's, whatever its language. The rider can overrule that. A saved log is always read in the order that it was saved with. These are the limits:

- The browser's order comes from its first language, and not from where it is, so a German who browses in `en-US` starts with the month. If that language puts the year first, the order is that of a date with no year, so Swedish has the day first and Japanese the month.
- Any cell of the saved log that begins with such a date counts as one of its own, even a rest day's, one in another column or one on a line that isn't read. `05/05/2024` and `1 April 2024` depend on no order.
- Only the dates of rides and of zeros decide which order fits more. Those of other sports and of blank distances don't.
- A whole text has one order. So a line that only fits the other can turn every date in the editor around, and Add rides is the place for it.
- Rides that were saved in the wrong order stay as they are. If they were built, she can choose the other order in the editor. If they were added, their dates were written out in full, and have to be mended by hand.

### Imagined rides

- An imagined ride is added to whatever else is on its date. If several share a date, a target is credited to the one that carries the day past it.
- When building the log, or adding to it, gives a date more rides than it had, whatever their lengths, that date's imagined rides are removed. A notice says how many for ten seconds, and its Undo brings back just those. A plan that was ridden on another day has to be removed by hand.
- Other imagined rides are saved, and outlast an edit of the log. They all go when the made-up log is swapped for your own, or back. A replay leaves them out.

### What counts as a ride's distance

- A line with no digits and several cells that aren't empty counts as a heading, even in the middle of a table. If it isn't understood, each row below it with more than one cell that's just a number, or with a second date, is reported, until the next heading that is. The reason gives that line's number, and says to remove it if it isn't a heading, as `rest day,,,rain` isn't. Other rows are read as if it weren't there, so under `Datum;Minuten;Strecke (km)`, `2024-05-18;95;40 km` is still a bare 95.
- If the distance's heading has brackets with no known unit in them, as `Distance (ft)` and `Miles (GPS)` do, each row that doesn't give its own unit is reported. That needs a heading that's understood, so under `Datum;Strecke (ft)` a bare number is still in the log's unit.
- A unit follows the distance, or has the next cell to itself. Where no heading or unit column gives the unit, notes there that begin with another unit than the log's are reported, as `100, km to the coast` is in a log of miles. In a heading, a bare `m` as in `Distance (m)` means meters.
- A comma between two digits is part of the distance, unless bare commas separate the cells and it's outside quotes. So `2024-05-18, 42,5` is 42.5, and `2024-05-18,42,5` is 42 and another column. Under an understood heading that has commas, every comma outside quotes ends a cell, so under `Date,Distance,Notes`, `2024-05-18, 42,5` is 42. Where no heading or unit column gives the unit, `2024-05-18,42,5 km` is reported.
- A distance that's read as 0 isn't a ride, and is in no count or drawing. The preview says how many such lines were left out, and the headline doesn't warn of them. A blank distance is reported.
- A saved log is read afresh on each visit. If that leaves no rides, the page says so, and the log can still be edited.

### The rest

- The page counts in miles or kilometers, and converts exactly. Digits past the sixth decimal are dropped from each ride, so 33.3333333 and 66.6666667 on one date fall just short of 100.
- Distances are shown rounded down to a hundredth, and shortfalls rounded up.
- A line that can't be read is left out, and the first 50 are listed with reasons before the log is used. That includes `1,200` and `45m`, which could each mean two things, a ride of over 5,000 miles, and a date with no year. The headline says how many there are.
- Up to four lines with no date above the first heading are taken for a title, and aren't reported.
- Quoted notes in a table may run over several lines. If one of those looks like a ride, as it does between two ditto marks, they're all reported.
- A heading further down, with a plain name for the date or with several dates, starts a new table with its own columns and unit.
- The distance is a column that's headed plainly, as `Distance (km)` and `Miles ridden` are. One such as `Total distance` only counts if it has no rival, and otherwise the rows are reported.
- A year of two digits has to be joined to its date, as in `18-May-24`, if a comma follows it. `18 May 24, 62` is reported, since it could be a ride of 24 with no year.
- In the editor a repeated line is a second ride, even with the same Activity ID.
- An edit isn't saved until it's built. The browser asks before the page is left with one.
- Opening a file over her text can be undone for ten seconds, in the editor and in Add rides, whether the dialog is open, closed or reopened. Building, adding or canceling in that dialog withdraws the offer, and so does undoing an earlier file.
- If another tab changes the log, or rides are added to it, while an edit is unbuilt, the rider has to choose between the two versions.
- The targets run up to the longest day or 5,000 miles, whichever is less, and at least 25 past the square.

## What's proved, and what's tested

### Proved

The proofs cover the sums and choices in the middle. Reading a log's lines comes before them, and saving and drawing come after, and those are only tested. So a misread line gives a wrong square, with every proof still true.

Distances, once the figure and its unit have been found in a line:

- A distance is read as the number that's written, to six decimals, and never as more. It's refused only if the figure is unclear, its unit is unknown or it's over 5,000 miles, and always then.
- No ride that's read from a log has a distance of 0. That all the others are kept is only tested.
- A mile is exactly 1,609.344 meters and a kilometer is 1,000, both in a log and in the square.
- A distance is shown rounded down to a hundredth, or as "under 0.01".

Day and month:

- The order that's chosen to start with gives the saved log the same rides as its saved order does, with Strava's times left in UTC. That it's the browser's when it should be, and that the dialogs use it, are only tested.

Time zones, once a Strava ride's start has been read:

- Its date is the one on the zone's clocks at that moment, for any date in the years 0 to 9999.
- The browser's zone only stands in for a log that has none.

The square and the targets:

- Each date with a ride becomes just one day, whose distance is the sum of its rides.
- With Count indoor rides ticked, every ride counts. Unticked, just the outdoor ones do, even on a date that has both, and the number left out is the number of indoor rides.
- A day qualifies only if it covers the whole distance, and always does if so.
- The staircase has the same days, longest first.
- The log supports the square, and supports no larger one.
- Adding the days that a target is said to need reaches it, and adding fewer doesn't.
- The last target is 25 past the square, or as far as the longest day goes (up to 5,000 miles) if that's further.
- The days that came closest all fall short of the target, and are in order. The list is as full as the log allows, and no day that's left out came closer.

Imagined rides:

- "Imagine those days" makes one ride for each day that's needed, on different future Saturdays that are free. They reach the target, and no fewer rides would, whatever their lengths and dates.
- A top-up makes its day qualify, and adds less than a hundredth more than it has to.
- Each imagined ride helps just those targets above the square that it carries its date past, counting the log and the rides imagined before it. A target gains as many days as there are rides that help it.
- An imagined ride counts as ridden when a change to the log gives its date more rides that count, and not otherwise.

The years:

- The timeline has one step for each side up to the square's. Each has the date on which that side was first reached, and the days and distance since the step before.
- Each year with a ride is listed once, with its days, its distance, its last square and how much that grew.
- A replayed date has just the days up to that evening, and its square is the one that the timeline's latest step names.

Adding rides:

- Log a ride takes any readable distance above 0 on a date up to today, and nothing else. It gives that very ride.
- A ride is "already logged" when a logged ride or an earlier added one has its Strava ID, and not otherwise. Whatever is ticked, no ride is added whose ID is in the log.
- A ride is "probably logged" only if it pairs with a logged one on its date, within 5% of the longer. Two rides with IDs never pair, nor does one that was matched by its ID, and no ride pairs twice. Two rides that could pair do, unless a closer pair, or one that wins the tie, took either.
- A ride that isn't already logged is listed if it pairs, or if its date has logged riding that counts, and not otherwise. It's given the count and total of that riding. The list is newest first.
- With the ticks left alone, just the rides that are neither already nor probably logged are added, whether or not indoor rides count.
- Whatever is ticked, a new ride is added if its date has no logged ride, indoor or outdoor.

### Where the proofs stop

- **Reading is only tested.** That's finding a line's date, time, distance, unit and ID, and telling whether it's cycling and whether it's indoor. So are finding a zone by its name, its offsets, and that every Strava row is moved to it.
- **The page is only tested.** That's giving each rule the right rides, square, unit, zone, date for today and choice about indoor rides, and showing its answer. So are the sums in the headline and the timeline's story, and the commas and unit in a figure.
- **Rule 12 is only tested.** One test changes the log in every way, with storage full or not, and compares the warning with what's stored.
- **Rule 13 is only tested.** One test types, opens files, and closes and reopens the dialogs at random, and checks which Undos are offered and what each brings back.
- **Rule 14 is only tested,** on generated sheets with up to four columns of dates. Its limits are under "Which column is the date".
- **Rule 8 is checked on every call.** The longer log is read back before it's saved. Nothing is added unless it has the old rides and exactly the new ones, each still indoor or outdoor. It's proved that this check is never skipped, and that the old text, unit, date order and zone are kept. That good rides are never refused is only tested.
- **Rule 9 is only tested.** So is that a ride she ticks is added and one she unticks isn't, and that a probable ride is shown the right partner.
- The table of years needs the days in calendar order. Adding up rides is proved to give that, and that the page passes it on is checked on every call.
- No proof says that the code can't panic or hang.

### Checked by the compiler

- **The log is sent nowhere.** package.stet forbids requests, navigation, links and loading from an address, and `Page` lists the only effects that the page may have. That doesn't cover index.html, the style sheets or Stet's own runtime.
- **Only the editor may replace the log, and only Log a ride and Add rides may add to it.** Only those three and the list of imagined rides may remove an imagined ride.
- **Count indoor rides may only reach storage through the function that saves that choice.**

The last two say who may call the functions that save, and not what those functions write. They're in rider.stet and plan.stet, the only files that may use storage. So the rest of rules 7 and 11 is only tested: one test imagines and removes rides in each way, another ticks the box in two tabs, and both compare what's saved.

### Only tested

Reading a log is tested on generated ones, with and without a heading. They mix date styles, separators, quotes, decimal marks, units, notes and line endings, and each line has to come back as the ride that was written. Others add more columns, more sheets, stray quotes or dates with no year. The Strava and Garmin tests use hand-written rows in those layouts, and not real exports. Strava's times are drawn at all hours in five zones, and compared with a model of their clocks that shares nothing with the tz database. Rows under an unknown heading, or one with no unit, are compared with how they read under none.

Sorting added rides is also compared with a plain model that ranks every pair, on crowded days with many ties. Those are then added twice, for rule 9, with indoor rides counted or not. Writing is tried below generated jumbles of headings, rows and stray quotes, and read back in two zones.

Saving, and all that's drawn, are only tested too. The page tests read the figures and the drawings back, and compare them with answers that were worked out by hand. One plans at random and compares the page with a plain count of the days, one edits the log at random under a plan, one does so in two tabs, one adds rides from two tabs, and one compares the unticked page with that of a log whose indoor rides were deleted. Another clicks and types at random, in a window too tall to scroll, and only looks for a panic, a hang or a control that moves under a click.

## The code

In site/src, reading/ turns text into rides and back, rules/ ranks them and finds duplicates, chart/ lays them out, state/ holds what changes, and views/ draws it.

The page uses Stet's look, combobox, data_table, dialog, tabs, toasts, uploads and icons. It leaves three parts that might have fit:

- tooltips needs an element for each tip, and the bars are a few long paths, so that thousands move smoothly.
- zoomable would scale the labels along with the bars, and the chart has to set each axis's scale itself.
- shortcuts has no commands to serve, since the chart's keys only work while it has the focus, and every other control is a button, a field or a slider.

The checklist in Add rides is a long list and not a data_table. Its ticks start from a guess and outlast changes to the rows, while a table keeps a selection of its own.
