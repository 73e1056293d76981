# Reviews

## 8 January 2027, at 53ece9c

### What was tried

- Some 80 unusual logs through the reader, and the suspect ones through the page, in Chromium.
- 40 random logs against a separate count of the square, targets and years, with Count indoor rides ticked and unticked. Also the edges of a whole mile and of the 5% for pairing. All agreed.
- A made-up Strava export of 5,000 rows and 87 columns, with one of 6,000 added to it twice. The square, days and distance agreed with a separate count, with the box either way.
- A tab that was frozen or left while another saved, Undo of an opened file, and the list in Add rides in small windows. All were right. Imagining nearly 5,000 rides took 4 s.
- Full storage, which gave bug 1. No real export was at hand.

### Bugs, worst first

In the inputs, `→` stands for a tab.

**1. Once the warning of a failed save is dismissed, later rides are lost without one.**

- Input: build `2024-05-18 10`, and fill the storage with `tab.set_storage_full(true)`. Log 20 miles on 19 May, and dismiss "Your changes couldn't be saved on this device". Log 30 miles on 20 May, and reload. A Strava export of 9,000 rows (6.9 MB) fills Chromium's real storage, with the same result.
- Right: she's told that the 30 miles weren't saved. Log a ride promises "It's saved in your log".
- Seen: only "Added 1 ride. Your square goes from 2 to 3.", with 60 mi in 3 days. After the reload there's 10 mi in 1 day. The first ride was also announced as added, beside the warning.

**2. One typed line in a pasted spreadsheet makes runs count as rides, and indoor rides as outdoor.**

- Input: this newest-first sheet, whose second line she typed with a space. `May 21, 2024, 30` there does the same.

      Date→Miles→Sport
      May 21, 2024 30
      May 20, 2024→20→Indoor Cycling
      May 19, 2024→10→Running
      May 18, 2024→42→Cycling

- Right: the run is left out and 20 May is indoor, as README.md says and as happens without that line. The typed line is read or reported.
- Seen: "Found 4 rides on 4 days", a square of 4 with 102 mi, and no Count indoor rides. Nothing is reported or left out.

**3. A sport under `Activity` is ignored if there's also a `Type` column, even a blank one.**

- Input:

      Date,Activity,Type,Miles
      2024-05-17,Cycling,Endurance,30
      2024-05-18,Running,Race,13.1
      2024-05-19,Indoor Cycling,Intervals,20

- Right: a square of 2 with 50 mi, one other sport left out, and one indoor ride. README.md leaves out what's known as another sport "under `Type` or `Activity`", and the ticket goes by the column that gives the sport.
- Seen: a square of 3 with 63.1 mi, no Count indoor rides, and no warning. It's the same with every `Type` cell empty.

**4. An overnight ride's two dates are read as a day and a year, and the year as its distance.**

- Input: `May 18-19, 2024, 186 mi`, or the same with `18/19`.
- Right: the line is reported, or else is 186 mi in May 2024. README.md says that a line that can't be read is left out and listed.
- Seen: a ride of 2,024 mi on 18 May 2019, which counts toward every target, with nothing reported. Under `Date→Miles`, both `May 18-19, 2024→186` and `5/18-19/2024→186` are 186 mi in 2019, so the years and the replay are wrong.

### For the owner to decide

Each of these was seen. README.md allows them or is silent, but they could hurt a rider.

- **A road ride can be taken for an indoor one** (README.md's open question). On the usual log (`indoor_log` in helpers.tests), unticked, an added `Road Cycling,2025-01-04,Out,10.2` starts unticked as "Probably the logged 10 mi indoors", though both rows name their sport. With 20 indoors logged, adding 20.4 indoors and 20.1 on the road that day takes the indoor ride again and drops the road one.
- **Unticked, indoor rides still show in two places,** though the ticket excepts only the editor. An indoor row with `--` for its distance is warned of in the headline. Add rides gives an added indoor ride as its "longest day".
- **Unticking the box can undo her choice in Add rides.** On the usual log, paste `2025-01-04 12` and untick that ride. Press Escape, untick Count indoor rides, and reopen. The ride is no longer listed, and will be added.
- **A plan can count twice.** An indoor ride that's added while unticked leaves that date's imagined ride, so once she ticks the box the day has both.
- **Adding changes the heading for rows that she types below.** Under `Date,Minutes,Km`, log a ride, and then type `2024-05-20,100,45` at the end of the editor. It counts as 100 miles.
- **Some runs count as rides:** `Outdoor Run`, `Indoor Run` and `Treadmill` under `Type`, and `Running` under `Workout Type`.
- **Some sheets are misread with no warning.** With years side by side, as in `Date→Miles→→Date→Miles`, the second year is dropped. Under `Date,Length,Cumulative distance`, the running total is each day's distance. `18 May 42 15.2`, which has no year, is 15.2 mi in 2042.
- **Two limits of matching give a wrong total by default.** A day that's logged as 30 gains two added rides of 15. If IDs were rounded to `1.2E+10`, a different ride in another month is "already logged", with no checkbox to overrule that.
- **The editor is slow on a full Strava export,** and README.md sends her there to mend a sport. Typing `Virtual ` took 9 s with 2,000 rows (1.5 MB) and 25 s with 5,000, or 68 s when nearly half of those had "date" in a name or note. A bare text box kept up with the same typing.
