# The Rider's Staircase

This web page finds a cyclist's Eddington number, which is the largest N for which you've ridden at least N miles on N days. It sorts the days of your log into a staircase, and grows the largest square that fits beneath it. It then tells you exactly which rides would make the square bigger. Your log is kept in your browser, and is sent nowhere.

## Find your square

You need Stet, and Node 22.15 or later. Stet's pages are experimental, and this one has only been tried in Chromium.

1. Run `stet run --watch` in this folder, and open the address that it prints. The page starts on a made-up rider's log.
2. Press **Paste your log**, and paste these lines:

       2026-05-02 12
       2026-05-09 2.5
       2026-05-09 2
       2026-05-16 3.99
       2026-05-23 10 km

3. Press **Build my staircase**.

The page shows a square of **3**, and says:

> 3 days of at least 3 miles\
> 26.7 mi in 4 days of riding

Beside the chart is the next target:

> To make it 4\
> 1 more day of at least 4 miles\
> Your log has 3 of the 4.

The two rides on 9 May make one day of 4.5 miles, and 10 km is over 6 miles. The 3.99 miles on 16 May aren't rounded up, so only three days reach 4.

To find your own square, press **Edit your log** and put your rides in place of these. You can paste lines like those, a spreadsheet with columns for the date and the distance, or a CSV export from Strava or Garmin, or you can open a file. Check the preview before you build, since it says what was found and what was left out. From there:

- **Log a ride** that you've just done, or **Add rides** from a newer export.
- Choose a target to see how many days it needs, and which days came closest. The table of targets scrolls to it.
- Imagine rides to see which targets each would help, and how large the square would be.
- Point at a bar to see its day, or step along the bars with the arrow keys, Home and End.
- **Replay the years**, or drag along the timeline. The square has a ring for each year's growth.

## What's proved, and what's only tested

The arithmetic in the middle is proved for every input. Reading your log comes before it, and saving and drawing come after, and those are only tested. So a misread line can give a wrong square while every proof stays true. No proof says that the code can't panic or hang.

### Proved

- **Distances.** Once its figure and unit have been found, a distance is read as the number that's written, to six decimals, and never as more. It's refused just when the figure is unclear, the unit is unknown or it's over 5,000 miles. No ride in a log has a distance of 0. Miles and kilometers convert exactly, and a distance is shown rounded down.
- **Dates.** Once a Strava ride's start has been read, its date is the one on the zone's clocks at that moment. The browser's zone only stands in for a log that has none. The order of day and month that's chosen to start with changes none of the saved log's rides, with Strava's times left in UTC.
- **The square.** Each date with a ride becomes one day, which is the sum of its rides. A day qualifies just when it covers the whole distance. The staircase has those days, longest first, and they support the square and no larger one.
- **Indoor rides.** With the box ticked every ride counts, and otherwise just the outdoor ones do. The number left out is the number of indoor rides.
- **Targets.** The days that a target is said to need reach it, and fewer don't. The targets run as far as the rule below says. The days that came closest are the nearest that fall short, in order, and the list is as full as the log allows.
- **Imagined rides.** "Imagine those days" reaches the target with the fewest rides that could, each on a free future Saturday. A top-up makes its day qualify, with less than a hundredth to spare. A ride helps just the targets above the square that it carries its date past, and a target gains a day for each ride that helps it. A ride counts as ridden just when its date gains a ride that counts.
- **The years.** The timeline has each side of the square, with the date on which it was first reached and the riding that it took. Each year with a ride is listed once, with its days, its distance, its last square and its growth. A replayed date has just the days up to that evening, and the square that the timeline gives it.
- **Adding.** Log a ride takes just a readable distance above 0 on a date up to today, and gives that very ride. Add rides sorts rides by the three steps under "Adding rides". It lists the right ones, newest first, with their date's riding. With the ticks left alone, it adds just the new ones. Whatever is ticked, it adds no Strava ID that the log has, and leaves out no new ride on a date that the log lacks.

### Checked, but not proved

- Rule 8 is checked on every call. The longer log is read back before it's saved, and nothing is added unless it has the old rides and exactly the new ones. It's proved that this check is never skipped, and that the old text, unit, date order and zone are kept.
- That the table of years is given its days in calendar order is checked on every call.
- The compiler checks that the page makes no request, follows no link and loads nothing from an address. That doesn't cover index.html, the style sheets or Stet's own runtime.
- The compiler checks who may call the functions that save. Only the editor may replace the log, and only Log a ride and Add rides may add to it. Only those three and the list of imagined rides may remove an imagined ride. Count indoor rides may only save that choice. What those functions write is only tested.

### Only tested

- **Reading a log** is only tested, and so is rule 14. That means finding each line's date, time, distance, unit, ID and sport, keeping every ride, and finding a zone and moving Strava's rows to it. Generated logs mix styles of date, separators, quotes, units and headings, and each line has to come back as it was written. Strava's times are compared with a model of the clocks in five zones. The Strava and Garmin rows are written by hand, and no real export has been tried.
- **The page** is only tested. That means giving each rule the right rides, unit, zone, order of dates and date for today, and showing its answer, including the headline's sums and the timeline's story. The tests read figures and drawings back, and compare them with answers that were worked out by hand or by a plain count.
- **Saving** is only tested, and so are rules 12 and 13, and the rest of 7 and 11. The tests change the log in every way, from two tabs and with storage full, and compare the page with what's stored.
- **Adding** has parts that are only tested. They are rule 9, that good rides are never refused, that your ticks are followed, and that a probable ride is shown the right partner.

## The rules

These must always hold.

1. Rides on the same date are added before ranking.
2. A distance is never rounded up to qualify.
3. The square is the largest that the log supports.
4. Each target lists the exact number of additional qualifying days needed.
5. A Strava ride counts on the date that the clocks in the log's zone showed when it began.
6. A saved log that has a zone gives the same square wherever the browser is.
7. No imagined ride, nor its removal or Undo, changes the log.
8. Adding keeps every logged ride as it was, and the log gains exactly the rides that the preview promised.
9. With the ticks left alone, adding the same text twice gives the same log as adding it once.
10. With Count indoor rides unticked, the square and the targets are just those of the outdoor rides.
11. Ticking or unticking it never changes the saved log or the imagined rides.
12. The page never shows an unsaved log without saying so.
13. An Undo that's offered does what it says.
14. Rides on different dates are never added into one day because their sheet has another column of dates.

They speak of the rides as the page reads them, and "Logs that are misread" lists where that goes wrong. The rest of this section has the other rules, and their limits.

### The square and the targets

- The page counts in miles or kilometers. Digits past the sixth decimal are dropped from each ride, so 33.3333333 and 66.6666667 on one date fall just short of 100.
- Distances are shown rounded down to a hundredth, or as "under 0.01". Shortfalls are rounded up.
- The targets run up to the longest day or 5,000 miles, whichever is less, and at least 25 past the square.
- Building a log, forgetting it or adding your first rides goes back to the next target, and starts the chart's march again. Adding to your own log does neither.
- A replay leaves out imagined rides, and the panel beside it says that its target is today's.

### Lines and distances

- A line that the page can't read is left out. The preview lists the first 50 with reasons, and the headline counts them. They include a blank distance, one of over 5,000 miles, most dates with no year, and `1,200` and `45m`, which could each mean two things.
- A distance of 0 isn't a ride. The preview counts such lines, and the headline doesn't warn of them.
- With no heading, a line's first date is the ride's, and all that follows its distance is notes. So `2024-05-18 20 mi + 15 mi` is one ride of 20, and a second ride on the line is lost.
- In the editor a repeated line is a second ride, even with the same Activity ID.
- A unit follows the distance, or has the next cell to itself. Where no heading or unit column gives the unit, notes that begin with another unit than the log's are reported, as `100, km to the coast` is in a log of miles.
- A comma between two digits is part of the distance, unless bare commas separate the cells and it's outside quotes. So `2024-05-18, 42,5` is 42.5, and `2024-05-18,42,5` is 42. Under an understood heading that has commas, every comma outside quotes ends a cell. Where no heading or unit column gives the unit, `2024-05-18,42,5 km` is reported.
- Quoted notes in a table may run over several lines. If one of those looks like a ride, as it does between two ditto marks, they're all reported.

### Headings and columns

- Up to four lines with no date above the first heading are a title, and aren't reported. A unit in a title is ignored, and one in a row below the heading only gets that row reported.
- A heading further down starts a new table, with its own columns and unit, if it has a plain name for the date or several dates. It isn't seen if one of its names begins with a digit, as `2024 total` does. That line is then reported, but its rows are read by the heading above, perhaps in the wrong unit or column.
- Any other line with no digits and several filled cells is an unknown heading, even in the middle of a table. Until the next heading that's understood, a row with more than one bare number, or with a second date, is reported. The reason names the heading's line, and says to remove it if it isn't one, as `rest day,,,rain` isn't. Other rows are read as if it weren't there, so under `Datum;Minuten;Strecke (km)`, `2024-05-18;95;40 km` is a bare 95.
- **The date** is the one column that's named `Date`, `Ride Date`, `Activity Date`, `Start Date`, `Workout Date` or `Date Ridden`, in any case. Those plain names are trusted, so a ride under `Start Date,End Date` counts wholly on its first day. With none of them, it's the one name with the word `date`, apart from totals such as `Year to date`, or else the first `Day`, `When` or `Start Time`. Strava's export always goes by `Activity Date`.
- If two columns have an equal claim to be the date, the rows are reported even if their dates agree, with advice to head just one `Date`. That includes two years side by side.
- If the date's name isn't plain, a row is reported when another cell has nothing but a different date. So `Start Time,End Time` reports the rides that pass midnight. A date that can't be read, such as `Sat 18 May`, isn't noticed.
- **The distance** is a column that's headed plainly, as `Distance (km)` and `Miles ridden` are. One such as `Total distance` only counts if it has no rival, and otherwise the rows are reported.
- In a heading, a bare `m` means meters. If an understood heading has brackets with no known unit, as `Distance (ft)` and `Miles (GPS)` do, each row that doesn't give its own unit is reported.

### Logs that are misread

These give a wrong answer, and nothing is reported.

- Two days in one date are taken for a day and a year. `May 18-19, 2024, 186 mi` is read as 2,024 miles on 18 May 2019, and so is the same with `18/19`. In a tabbed sheet the distance is right, but the year is still 2019.
- A distance can be taken for a missing year, so `18 May 42 15.2` is 15.2 miles in 2042.
- One typed line with a comma, such as `May 21, 2024 30`, near the top of a tabbed sheet can hide its heading. Its runs then count as rides, and its indoor rides as outdoor.
- Under `Date,Length,Cumulative distance`, the running total is taken for each day's distance.

### Day, month and year

- A date such as 03/04/2024 is read in whichever order fits more of the text's rides and zeros. The dates of other sports and of blank distances have no say. You can overrule the order, and a saved log keeps the one that it was saved with.
- Where both orders fit, the editor and Add rides start with the saved log's if any of its cells begins with a date that depends on it, even on a line that isn't a ride. Otherwise they start with the browser's.
- The browser's order comes from its first language, so a German who browses in `en-US` starts with the month. If the language puts the year first, its dates with no year decide, so Swedish has the day first and Japanese the month.
- A whole text has one order. A line that only fits the other can turn every date in the editor around, so give it to Add rides instead.
- If you built rides in the wrong order, choose the other in the editor. Added rides have their dates written in full, and have to be mended by hand.
- A year of two digits has to be joined to its date, as in `18-May-24`, if a comma follows it. `18 May 24, 62` is reported, since it could be a ride of 24 with no year.
- Two digits mean a year from 1970 to 2069. A ride in the future counts with no warning, unless it's given to Log a ride.

### Time zones

- Strava's rows are those under a heading with `Activity ID` and `Activity Date`. Their times are in UTC, so each is moved to the log's zone, with daylight saving as it was then. One with no time keeps its date, one with its own offset is moved from that, and one whose time can't be read is reported. All other dates count as written, even with a time or a `Z`.
- For a log with Strava rows, the editor shows the zone, and building saves it. It starts as the browser's, and you can choose any other real zone by name.
- A log that was saved without a zone uses the browser's. If that isn't known, its timed Strava rows are reported.
- One zone serves the whole log, so a ride abroad may fall a day away from its local date.
- The zones' rules come with the page (tz database 2026f). If a country changes its clocks, the page has to be built again with a newer Stet.

### Sports and indoor rides

Rows that are recognized as other sports are left out and counted. Indoor and e-bike rides are kept.

- A row's sport is in the first column named `Activity Type`, `Sport` or `Sport Type` that isn't blank. Any name there that isn't known as cycling is another sport, as a bare `Indoor` is.
- Where none of those gives it, both `Activity` and `Type` count, even if they hold a title. The row is left out if either is known as another sport, as in `Cycling,Workout` or `Sunday walk`. Only some English names are known, such as `Run`, `Running`, `Walk` and `Swim`. So `Outdoor Run`, `Indoor Run` and `Treadmill` count as rides there, as `School run` does.
- A ride is indoor if a cell that gives its sport contains `indoor` or `virtual`, in any case. No other word counts, such as `Turbo` or `Zwift`. Every other ride is outdoor, including those from Log a ride. If the log's text lacks a ride's sport, adding the ride again won't supply it, so mend it in the editor.
- Names, notes and other columns aren't looked at, such as `Workout Type` or one that's headed in another language. So an export in French counts every sport, and a swim of 750 meters as 750 miles.

**Count indoor rides** is shown only when the log has one. It starts ticked, and the choice is remembered. While it's unticked, the drawings, figures, lists and notices are as though the indoor rides weren't in the log, with these exceptions:

- The headline says how many are left out of the whole log, during a replay too. If that's all of them, the square is 0.
- The editor shows and previews the whole log, and the headline still warns of an indoor row that can't be read.
- Add rides still takes indoor rides, and counts them among those that it found and will add, but not toward the square. Its preview may give one as the longest day.
- Add rides still matches added rides with the indoor ones, so they aren't logged twice. Its list says "indoors" of a ride that doesn't count.

### Editing and saving

- An edit isn't saved until it's built, and the browser asks before you leave the page with one. In the editor and in Add rides, Escape keeps the draft and Cancel drops it.
- In both, opening a file over your text can be undone for ten seconds, even if the dialog has been closed or reopened. Building, adding or canceling there withdraws the offer, and so does undoing an earlier file.
- If another tab changes the log, or rides are added to it, while an edit is unbuilt, you have to choose between the two versions.
- A file has to be UTF-8. One in Windows-1252, as Excel often saves a CSV, is refused if it has an accent, with advice to save it as CSV. Of several files that are dropped at once, only the first is read, and nothing says so.
- The editor is slow on a full Strava export. Typing eight letters took 9 seconds with 2,000 rows, and from 25 seconds to over a minute with 5,000.
- A saved log is read afresh on each visit. If that leaves no rides, the page says so, and the log can still be edited.
- If the browser's storage is full or refused, what you build or add still counts on the page. The headline says that it isn't saved, and that you can copy it from the editor. That can't be dismissed, and goes once the log is saved, which is tried each time that you build or add.
- While the log is unsaved, the page doesn't follow other tabs. If one of them saves, adding goes on failing so as not to erase that, while building replaces it.
- If Forget my log can't be saved, the headline says that the log will be back after a reload. Imagined rides, the unit and Count indoor rides only get a notice if they can't be saved.

### Adding rides

**Log a ride** takes a distance, in the page's unit unless it names one, and a date that starts as today. It refuses 0, a future date and any distance that a log would. It never looks for a duplicate.

**Add rides** takes text or a file in any form that a log can have, with its own unit and order of dates. Its bare numbers start in the log's unit, which may not be the page's. Unreadable lines, other sports and zeros are reported, and aren't added. Its Strava rows use the log's zone. If the log has none, you choose one, and it's saved. A zone that would move the log's own Strava rides is refused, and has to be chosen in the editor first. The rides are sorted in three steps:

1. A Strava row is already logged if a logged ride, or an earlier one in the text, has its Activity ID. It isn't added.
2. Any other ride is probably logged if it pairs with a logged ride on its date, whose distance differs by at most 5% of the longer. No ride pairs twice. Two rides with IDs never pair, nor does a logged ride that step 1 matched. The closest distances pair first, then the pair with the shortest ride, and then the earlier lines.
3. The rest are new.

Probable rides, and new ones whose date has logged riding that counts, are listed newest first with a checkbox. New ones start ticked, and probable ones don't. A tick stays with its ride if the text or the log changes, so long as the ride is listed. Unticking Count indoor rides can take a new ride off the list, and it's then added even if you had unticked it. The counts, the square before and after, and the buttons stay in view as you tick, and nothing is saved until you confirm.

Matching is a guess, and these are its limits:

- Times, names and sports aren't compared. So a second ride of about the same length, such as the way home, looks like the first and has to be ticked. A road ride may likewise be taken for a logged indoor one, while the real match is added again.
- A ride counts twice if its two records differ by over 5%, or have different dates, as a wrong zone or order of dates can cause. On a free date it isn't even listed.
- Rides pair one to one, so a day that's logged as one total doesn't match its separate rides, and they start ticked. The closest pair goes first even if another choice would have made more pairs.
- Rides in the added text don't pair with each other, so a repeated line without an ID is a second ride. A Strava row with a blank ID pairs as any other ride does.
- A ride that was uploaded to Strava twice has two IDs, and counts twice. One that was corrected there keeps its logged date and distance.
- IDs are compared as they're written, so if a spreadsheet has rounded them to `1.2E+10`, different rides look already logged, with no checkbox to overrule that.
- Pairing 3,000 rides with 3,000 on one date takes a second or two, and that grows with the square of their number.

After either kind of adding:

- A notice says how many rides were added, and gives the old and new squares if they differ.
- The rides are at the end of the editor's text, under a new heading if they need one. Each has its date, exact distance and unit. Strava's keep their IDs and times, so they move with the zone. If any is indoor, each has `Indoor Ride` or `Ride` as its sport. Names, notes and other columns aren't kept.
- Rows that you then type at the end are read by that new heading. So below `Date,Minutes,Km` and a logged ride, `2024-05-20,100,45` is a bare 100.
- On the made-up log, your own begins with just these rides, from a square of 0. The page's unit stays as it is.
- The rides go below the newest saved log, so another tab's changes are kept. But one of two saves within a few milliseconds may be lost, since a browser has no lock on its storage.

### Imagined rides

- An imagined ride is added to whatever else is on its date. If several share a date, a target is credited to the one that carries the day past it.
- When building or adding gives a date more rides that count, whatever their lengths, that date's imagined rides are removed. A notice says how many for ten seconds, and its Undo brings back just those. A plan that was ridden on another day has to be removed by hand. So does one that was ridden indoors while Count indoor rides was unticked, or the day has both once it's ticked.
- Other imagined rides are saved, and outlast an edit of the log. They all go when the made-up log is swapped for your own, or back.

## The code

    stet test       # runs the tests, most of them in Chromium
    stet prove      # proves the claims
    stet release    # writes the site to site/dist

In site/src, reading/ turns text into rides and back, starting from log.stet. rules/ ranks the rides and finds duplicates, chart/ lays them out, and views/ draws them. state/ holds what changes, with both dialogs' drafts in draft.stet and every change to the log in changes.stet. The claims about who may make those changes are in app.stet.

Tests are beside the code that they check, and share the files named helpers.tests. A spec function or a test's plain model repeats the code on purpose. Keep the two apart, or one slip would change both.

The page uses Stet's look, combobox, data_table, dialog, tabs, toasts, uploads and icons. It leaves these parts that might have fit:

- tooltips needs an element for each tip, and the bars are a few long paths, so that thousands move smoothly.
- zoomable would scale the labels along with the bars, and the chart has to set each axis's scale itself.
- shortcuts has no commands to serve, since the chart's keys only work while it has the focus, and every other control is a button, a field or a slider.
- data_table isn't used for the checklist in Add rides. Its ticks start from a guess and outlast changes to the rows, while a table keeps a selection of its own.
