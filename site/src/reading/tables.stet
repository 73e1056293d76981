// Reads a log that has a heading, such as a spreadsheet or an export from Strava or Garmin.
import csv
import time { Date }
import zone { Zone }
import ../rules/days { Ride }
import ../rules/distance { Distance }
import ../rules/recorded { Activity, Recorded }
import ./cells { cell_at, contents_of, has_digit, has_rival_date }
import ./columns { Columns }
import ./dates { DateOrder, read_date }
import ./distance_cells { distance_before_notes, may_split_a_figure }
import ./figures { Measure, lone_unit, named_measure, read_distance }
import ./headings { UnknownHeading, find_heading }
import ./problem { Problem }
import ./reading { Reading }
import ./strava { read_strava_start }

// All that it takes to read the rows under one heading. `usual` is the log's own unit.
type Table {
  columns: Columns,
  separator: csv.Separator,
  usual: Measure,
  order: DateOrder,
  home: read Zone?,
}

// Returns none if the text has no heading.
pub fn read_table(text: Str, usual: Measure, order: DateOrder, home: read Zone?) -> Reading? {
  // The rows and the lines have to be numbered alike.
  require not text.has('\r')

  separator = csv.guess_separator(text)
  repaired = csv.repair(text, separator, csv.Leniency { quotes: :allow_stray })
  var rows = csv.reader(repaired, separator)
  columns = try find_heading(edit rows, order)
  table = Table { columns, separator, usual, order, home }

  lines = text.lines()
  var found = Reading {}, unknown_heading = UnknownHeading()
  while next_row(edit rows, lines, edit found) {
    if rows.row.all(cell => cell.is_blank()) { continue }
    found.has_strava_rows = columns.activity_id is not none
    written = lines[rows.line - 1..last_line(rows)]
    if table.joins_rows(written) {
      skip_joined(edit found, written, rows.line)
      continue
    }

    {
      unknown_heading.check_row(rows.line, rows.row, columns, order)
      table.count_row(edit found, rows.row, written)
    } catch problem {
      found.skip(rows.line, problem)
    }
  }

  found
}

// Returns false at the end, or once it has reported a broken quote.
fn next_row(edit rows: csv.Reader, lines: [Str], edit found: Reading) -> Bool {
  done = last_line(rows)
  rows.next() catch _ {
    // The error names the line where the reader gave up, which may be far below the quote.
    blanks = lines[done..].find_where(line => not line.is_empty()) else panic("a row failed")
    found.skip(done + blanks + 1, :broken_quote)
    false
  }
}

// The number of the line on which the reader's current row ends.
fn last_line(rows: csv.Reader) -> Int {
  rows.line + rows.row.sum(cell => cell.bytes.count(byte => byte == '\n'))
}

// Notes may run over several lines, but two ditto marks also make one cell of the rows between.
// Here and below, `written` has the lines that a row was read from.
fn Table.joins_rows(self, written: [Str]) -> Bool {
  written[1..].any(line => {
    cells = line.split(@separator).list().map(cell => cell.replace("\"", ""))
    read_date(cell_at(cells, @columns.date), @order) is not none
      and has_digit(cell_at(cells, @columns.distance))
  })
}

fn skip_joined(edit found: Reading, written: [Str], first_line: Int) {
  for at, line in written {
    if not line.is_blank() { found.skip(first_line + at, :joined_rows) }
  }
}

fn Table.count_row(self, edit found: Reading, row: [Text], written: [Str]) fails Problem {
  if @columns.is_ride(row) {
    found.recorded.push(@read_ride(row, written))
  } else {
    found.other_sports += 1
  }
}

fn Table.read_ride(self, row: [Text], written: [Str]) -> Recorded fails Problem {
  when = cell_at(row, @columns.date else fail Problem.unclear_date)
  if not @columns.is_date_plain and has_rival_date(contents_of(row, @order), when, @order) {
    fail Problem.unclear_date
  }

  at = @columns.distance else fail Problem.unclear_column

  // A separator inside a cell shifts the rest along, so the distance might be some other number.
  if row.size > @columns.count and row[@columns.count..].any(cell => not cell.is_blank()) {
    fail Problem.extra_cells
  }

  (date, activity): (Date, Activity?) = if @columns.activity_id is none {
    ((read_date(when, @order) else fail Problem.no_date).0, none)
  } else {
    (own_date, start) = read_strava_start(when, @order, @home)
    (own_date, Activity { id: cell_at(row, @columns.activity_id).replace("\n", " "), start })
  }

  Recorded {
    ride: Ride { date, distance: @distance_at(at, row, written) },
    activity,
    is_indoor: @columns.is_indoor(row),
  }
}

fn Table.distance_at(self, at: Int, row: [Text], written: [Str]) -> Distance fails Problem {
  figure = cell_at(row, at)
  if measure_for(row, @columns) is some(measure) { return read_distance(figure, measure) }

  // The cells no longer show whether a bare comma came between them, so the lines are asked.
  var cells: List<Str> = [figure]
  for later in at + 1..row.size { cells.push(row[later]) }
  if may_split_a_figure(cells) and written.any(line => line.contains("{figure},{cells[1]}")) {
    fail Problem.split_figure
  }

  distance_before_notes(cells, if @columns.is_unit_unknown { none } else { @usual })
}

// If the heading gives no known unit, one may still have the cell after the distance to itself.
fn measure_for(row: [Text], columns: Columns) -> Measure? fails Problem {
  word = if not cell_at(row, columns.unit).is_empty() {
    lone_unit(cell_at(row, columns.unit)) else fail Problem.unknown_unit
  } else if not columns.is_unit_unknown and columns.measure is some(named) {
    return named
  } else {
    try lone_unit(cell_at(row, columns.distance.map(at => at + 1)))
  }

  named_measure(word) else fail Problem.unknown_unit
}
