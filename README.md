# The Rider's Staircase

A web page that sorts a cycling log into a staircase, and grows the largest square beneath it. The square's side is your Eddington number: the largest N for which you've ridden at least N miles on N days.

It's written in Stet, whose pages are experimental. It has only been tried in Chromium.

    stet run --watch    # serves the page
    stet test           # needs Node 22.15 or later, and Chromium
    stet prove
    stet release        # writes the site to site/dist

## Using it

The page opens on a made-up rider's log.

- **Paste your log,** or open a file. It takes lines such as `2026-05-16 62.5`, a spreadsheet with date and distance columns, or a CSV export from Strava or Garmin. It's kept in your browser, and sent nowhere.
- **Watch the days march** from the calendar into order. Point at a bar to see its day.
- **Replay the years,** or drag along the timeline. The square has a ring for each year's growth.
- **Choose a target** to see how many days it needs, and which days came closest.
- **Imagine rides** to see which targets each would help, and how large the square would be.

## The rules

1. Rides on the same date are added before ranking.
2. A distance is never rounded up to qualify.
3. The square is the largest that the log supports.
4. Each target lists the exact number of additional qualifying days needed.

Where the brief is silent, the page does this:

- It counts in miles or kilometers, and converts exactly. Digits past the sixth decimal are dropped.
- Distances are shown rounded down to a hundredth, and shortfalls rounded up.
- A ride belongs to the date that's written, whatever its time or zone. Strava's export is in UTC, so a ride there may fall a day away from the rider's own date.
- A line that can't be read is left out, and the first 50 are listed with reasons before the log is used. That includes `1,200` and `45m`, which could each mean two things, and a ride of over 5,000 miles.
- A date such as 03/04/2024 is read in whichever order fits more of the log, or else the browser's. The rider can overrule that.
- Rows for other sports are left out and counted. Indoor and e-bike rides are kept, and a repeated line is a second ride.
- An imagined ride is added to whatever else is on its date. If several share a date, a target is credited to the one that carries the day past it.
- Imagined rides are saved, and outlast an edit of the log. They go when the made-up log is swapped for your own, or back. A replay leaves them out.
- The targets run up to the longest day, and at least 25 past the square.

## What's proved, and what's tested

These are proved for every list of rides, in site/src/rules:

- Each date with a ride becomes just one day, whose distance is the sum of its rides.
- A day qualifies only if it covers the whole distance, and always does if so.
- The staircase has the same days, longest first.
- The log supports the square, and supports no larger one.
- Adding the days that a target is said to need reaches it, and adding fewer doesn't.
- Given the rides before it, an imagined ride is credited with just those targets above the square that it carries its date past.
- A top-up makes its day qualify, and adds less than a hundredth more than it has to.

The rest is only tested: reading a log's text, writing figures out, dating each step and summing up each year, picking the days for a replayed date, finding near misses and free Saturdays, deciding which rides come before an imagined one, saving, and all that's drawn. The page tests read the figures and the drawings back, and compare them with answers that were worked out by hand. The Strava and Garmin tests use hand-written rows in those layouts, and not real exports.

## The code

In site/src, reading/ turns text into rides, rules/ ranks them, chart/ lays them out, state/ holds what changes, and views/ draws it.

The page uses Stet's look, data_table, dialog, tabs, toasts, uploads and icons. It leaves three parts that might have fit:

- tooltips needs an element for each tip, and the bars are a few long paths, so that thousands move smoothly.
- zoomable would scale the labels along with the bars, and the chart has to set each axis's scale itself.
- shortcuts has no commands to serve, since every control is a button, a field or a slider.
