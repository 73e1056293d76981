# Reviews

## 8 January 2027, at 53ece9c

### What was tried

- Some 80 unusual logs through the reader, and the suspect ones through the page, in Chromium.
- 40 random logs against a separate count of the square, targets and years, with Count indoor rides ticked and unticked. Also the edges of a whole mile and of the 5% for pairing. All agreed.
- A made-up Strava export of 5,000 rows and 87 columns, with one of 6,000 added to it twice. The square, days and distance agreed with a separate count, with the box either way.
- A tab that was frozen or left while another saved, Undo of an opened file, and the list in Add rides in small windows. All were right. Imagining nearly 5,000 rides took 4 s.
- Full storage, which gave bug 1. No real export was at hand.

### Bugs, worst first

In the inputs, `→` stands for a tab.

**1. Once the warning of a failed save is dismissed, later rides are lost without one.**

- Input: build `2024-05-18 10`, and fill the storage with `tab.set_storage_full(true)`. Log 20 miles on 19 May, and dismiss "Your changes couldn't be saved on this device". Log 30 miles on 20 May, and reload. A Strava export of 9,000 rows (6.9 MB) fills Chromium's real storage, with the same result.
- Right: she's told that the 30 miles weren't saved. Log a ride promises "It's saved in your log".
- Seen: only "Added 1 ride. Your square goes from 2 to 3.", with 60 mi in 3 days. After the reload there's 10 mi in 1 day. The first ride was also announced as added, beside the warning.

**2. One typed line in a pasted spreadsheet makes runs count as rides, and indoor rides as outdoor.**

- Input: this newest-first sheet, whose second line she typed with a space. `May 21, 2024, 30` there does the same.

      Date→Miles→Sport
      May 21, 2024 30
      May 20, 2024→20→Indoor Cycling
      May 19, 2024→10→Running
      May 18, 2024→42→Cycling

- Right: the run is left out and 20 May is indoor, as README.md says and as happens without that line. The typed line is read or reported.
- Seen: "Found 4 rides on 4 days", a square of 4 with 102 mi, and no Count indoor rides. Nothing is reported or left out.

**3. A sport under `Activity` is ignored if there's also a `Type` column, even a blank one.**

- Input:

      Date,Activity,Type,Miles
      2024-05-17,Cycling,Endurance,30
      2024-05-18,Running,Race,13.1
      2024-05-19,Indoor Cycling,Intervals,20

- Right: a square of 2 with 50 mi, one other sport left out, and one indoor ride. README.md leaves out what's known as another sport "under `Type` or `Activity`", and the ticket goes by the column that gives the sport.
- Seen: a square of 3 with 63.1 mi, no Count indoor rides, and no warning. It's the same with every `Type` cell empty.

**4. An overnight ride's two dates are read as a day and a year, and the year as its distance.**

- Input: `May 18-19, 2024, 186 mi`, or the same with `18/19`.
- Right: the line is reported, or else is 186 mi in May 2024. README.md says that a line that can't be read is left out and listed.
- Seen: a ride of 2,024 mi on 18 May 2019, which counts toward every target, with nothing reported. Under `Date→Miles`, both `May 18-19, 2024→186` and `5/18-19/2024→186` are 186 mi in 2019, so the years and the replay are wrong.

### For the owner to decide

Each of these was seen. README.md allows them or is silent, but they could hurt a rider.

- **A road ride can be taken for an indoor one** (README.md's open question). On the usual log (`indoor_log` in helpers.tests), unticked, an added `Road Cycling,2025-01-04,Out,10.2` starts unticked as "Probably the logged 10 mi indoors", though both rows name their sport. With 20 indoors logged, adding 20.4 indoors and 20.1 on the road that day takes the indoor ride again and drops the road one.
- **Unticked, indoor rides still show in two places,** though the ticket excepts only the editor. An indoor row with `--` for its distance is warned of in the headline. Add rides gives an added indoor ride as its "longest day".
- **Unticking the box can undo her choice in Add rides.** On the usual log, paste `2025-01-04 12` and untick that ride. Press Escape, untick Count indoor rides, and reopen. The ride is no longer listed, and will be added.
- **A plan can count twice.** An indoor ride that's added while unticked leaves that date's imagined ride, so once she ticks the box the day has both.
- **Adding changes the heading for rows that she types below.** Under `Date,Minutes,Km`, log a ride, and then type `2024-05-20,100,45` at the end of the editor. It counts as 100 miles.
- **Some runs count as rides:** `Outdoor Run`, `Indoor Run` and `Treadmill` under `Type`, and `Running` under `Workout Type`.
- **Some sheets are misread with no warning.** With years side by side, as in `Date→Miles→→Date→Miles`, the second year is dropped. Under `Date,Length,Cumulative distance`, the running total is each day's distance. `18 May 42 15.2`, which has no year, is 15.2 mi in 2042.
- **Two limits of matching give a wrong total by default.** A day that's logged as 30 gains two added rides of 15. If IDs were rounded to `1.2E+10`, a different ride in another month is "already logged", with no checkbox to overrule that.
- **The editor is slow on a full Strava export,** and README.md sends her there to mend a sport. Typing `Virtual ` took 9 s with 2,000 rows (1.5 MB) and 25 s with 5,000, or 68 s when nearly half of those had "date" in a name or note. A bare text box kept up with the same typing.

## 8 January 2027, at 9817146

The code hasn't changed since the review above, so its bugs are still open. This one looked elsewhere.

### What was tried

All of it was on the release build, in Chromium.

- 25 random sessions of imagining, logging, replaying, and switching the unit or Count indoor rides, in three zones. The square, the days needed, the chart's gaps, the rides that help a target and the replay's figures all agreed with a separate count.
- Double clicks, typing into the date fields, the sliders, sorting the tables, ticking 100 rides by keyboard, and 20,000 days that add up to 1.3 million miles. Nothing was miscounted.
- Opening files in several encodings, and taking that back after each way of closing the dialog, which gave bug 1.
- Browsers in a dozen locales, which gave bug 3, and in zones with old names such as Asia/Calcutta, which were right.
- Some 70 more logs, mostly with other headings or a second sheet, which gave bugs 2, 4 and 5. There's still no real export to try.

### Bugs, worst first

**1. Once the dialog has closed, the Undo for an opened file does nothing, and her text is lost.**

- Input: build `2024-05-01 7`. In the editor, add the line `2024-05-18 40`, and then open a file that has `2020-01-01 9`. Press Escape or click outside the dialog. Press Undo on "The file replaced your text.", and open the editor again.
- Right: her two lines are back, as they are if the dialog stays open. README.md says that opening a file over an edit can be undone, and Escape keeps the draft.
- Seen: the notice goes as if it had worked, but the editor still has the file, and the typed ride is gone. It's the same if she reopens the editor before Undo, and in Add rides. Undo is also still offered after Build my staircase, and does nothing there either. By then the file has replaced her whole saved log, along with any rides from Log a ride, and there's no other way back.

**2. With two columns of dates, the first is taken without a word, even if the other is the ride's.**

- Input, with headings like those of MapMyRide's export, from memory:

      Date Submitted,Workout Date,Activity Type,Distance (mi)
      2024-06-01,2024-05-18,Road Cycling,30
      2024-06-01,2024-05-19,Road Cycling,30
      2024-06-01,2024-05-20,Road Cycling,30

- Right: a square of 3, with 90 mi in 3 days. Or else the rows are reported, as they are when two columns might be the distance. Rides on different dates mustn't be added together.
- Seen: a square of 1, with 90 mi in 1 day, and nothing reported. That day counts toward every target up to 90. `Date added,Date ridden,Miles` does the same.

**3. A German, French, Spanish or Italian browser gets month-first dates, so added rides can count twice.**

- Input: in a browser whose language is `de-DE`, as `tab.set_language` can make it, build `2024-04-01 30`, `2024-04-02 30` and `2024-04-03 30`. Give Add rides the same three as `01.04.2024 30`, `02.04.2024 30` and `03.04.2024 30`.
- Right: all three are probably logged, and the square stays at 3. README.md says that where both orders fit, a date is read in the browser's, and this browser writes 3 April as `3.4.2024`.
- Seen: "Dates are written" starts as "Month, then day". There are 3 rides to add, none is listed, and the square goes from 3 to 6. They're saved as 4 January, 4 February and 4 March, so choosing the other order later can't mend them. The editor also reads `03.04.2024` as 4 March, in `fr-FR`, `es-ES` and `it-IT` too. It was right in `en-GB` and `en-AU`.

**4. A second sheet is read by the first one's heading, if any name in its own begins with a digit.**

- Input:

      Date,Miles,2023 total
      2023-05-18,50,50
      Date,Km,2024 total
      2024-05-18,100,100

- Right: the second ride is 100 km, or 62.13 mi, as it is when that sheet is pasted alone or its column is named `Total 2024`. README.md says that a heading further down with a column named `Date` starts a new table, with its own columns and unit.
- Seen: it counts as 100 mi. Only the heading is reported, with the advice "Give a real date". Likewise, `Date,20-min power,Miles` below `Date,Miles,Minutes` makes 210 watts a ride of 210 mi.

**5. The dates of other sports, and of rows with a blank distance, don't settle the order of day and month.**

- Input, in an `en-US` browser:

      Date,Sport,Miles
      11/04/2024,Ride,30
      13/04/2024,Run,5

- Right: the ride is on 11 April. README.md reads dates "in whichever order fits more of the log", and only one fits `13/04/2024`. It's right if that row is `13/04/2024,Ride,0`.
- Seen: the ride is on 4 November. It's the same if the later rows are rest days with a blank distance. This needs every ride to be on the 12th or earlier, as in a week that's pasted into Add rides.

### For the owner to decide

Each of these was seen. README.md allows them or is silent, but they could hurt a rider.

- **An export in French counts every sport.** Under `Type d'activité,Date,Titre,Distance`, a run counts as a ride, and a swim of 750 meters as 750 mi. Nothing is reported.
- **A CSV in Windows-1252, as Excel often saves one, is refused if a note says "Café".** The advice is "Try saving it as CSV", which she just did.
- **Of two files that are dropped on Add rides, only the first is read,** and nothing says so.
- **A ride in the future counts,** though Log a ride refuses one. `2042-05-19 30` adds to the square with no warning, and `18/05/68` is in 2068.
- **The rest of a line can hide a ride.** `2024-05-18 20 mi + 15 mi` and `2024-05-18 20 mi, 2024-05-19 30 mi` are each one ride of 20, with nothing reported.
- **A unit above or below the heading is ignored.** With the title `All distances in km`, a bare 100 is 100 mi and nothing is reported. With a row of units under the heading, only that row is.
- **The two ways of adding can start in different units.** With a log in miles and the page in km, a bare 100 is kilometers in Log a ride, and miles in Add rides.
