// Lays entries out as lines and as sheets, and says what reading them has to give.
import ../rules/distance { Unit }
import ../rules/recorded { Recorded }
import ./dates { DateOrder }
import ./entries { Entry, quoted }
import ./reading { Reading, Skipped }

// What comes after the date, and then between any later cells.
pub table Layout | first: Str | later: Str {
  spaces         | " "        | ", "
  colon          | ": "       | ", "
  dash           | " - "      | ", "
  commas         | ","        | ","
  loose          | ", "       | ", "
  semicolons     | ";"        | ";"
  tabs           | "\t"       | "\t"
  bars           | " | "      | " | "
}

pub type UnitPlace = joined | spaced | own_cell
pub type Quoting = where_needed | distance | every_cell

pub table Ending | written: Str {
  unix           | "\n"
  windows        | "\r\n"
  old_mac        | "\r"
}

pub data Line { entry: Entry, layout: Layout, place: UnitPlace, quoting: Quoting, ending: Ending }

pub fn figure_cells(entry: Entry, place: UnitPlace) -> List<Text> {
  match place {
    :joined => ["{entry.figure()}{entry.unit.written}"]
    :spaced => ["{entry.figure()} {entry.unit.written}"]
    :own_cell => [entry.figure(), entry.unit.written]
  }
}

// `before` has any cells that go between the date and the distance.
pub fn Line.write(self, order: DateOrder, before: [Text] = []) -> Text {
  date = @entry.date_text(order)
  var cells = before + figure_cells(@entry, @place) + [Text(@entry.notes.written)]
  for at, edit cell in cells {
    is_needed = @layout == :commas and cell.has(',')
    if is_needed or @quoting == :every_cell or (@quoting == :distance and at == 0) {
      cell = quoted(cell)
    }
  }

  if @entry.notes == :no_notes { _ = cells.pop() }
  start = if @quoting == :every_cell { quoted(date) } else { date }
  "{start}{@layout.first}{cells.join(@layout.later)}{@ending.written}"
}

// `first_line` is the number of the line that has the first entry.
pub fn meaning_of(entries: [Entry], unit: Unit, first_line: Int) -> Reading {
  var meant = Reading {}
  for at, entry in entries {
    if entry.is_unclear() {
      meant.skipped.push(Skipped { line: first_line + at, problem: :unclear_comma })
    } else if entry.ride(unit).distance == 0 {
      meant.zero_lines += 1
    } else {
      meant.recorded.push(Recorded { ride: entry.ride(unit) })
    }
  }

  meant
}

pub table Separator | written: Str {
  comma             | ","
  semicolon         | ";"
  tab               | "\t"
  bar               | "|"
}

// The notes come last, unless `is_backward`. The unit in a heading is only for bare numbers.
pub data Sheet { separator: Separator, is_backward: Bool, heading_unit: Unit?, ending: Ending }

pub fn Sheet.row(self, cells: [Text], quotes_all: Bool = false) -> Text {
  separator = @separator.written
  var row =
    cells.map(cell => if quotes_all or cell.contains(separator) { quoted(cell) } else { cell })
  if @is_backward { row.reverse() }
  "{row.join(separator)}{@ending.written}"
}

pub fn Sheet.write(self, rows: [(Entry, UnitPlace, Bool)], order: DateOrder) -> Text {
  distance = if @heading_unit is some(named) { "Distance ({named.symbol})" } else { "Distance" }
  var text = @row(["Date", distance, "Unit", "Notes"])
  for (entry, place, quotes_all) in rows {
    cells = figure_cells(entry, place)
    unit_cell = cells.get(1) else ""
    text.add(@row([entry.date_text(order), cells[0], unit_cell, entry.notes.written], quotes_all))
  }

  text
}

pub type TwoDigits = Int where 10 <= it <= 99
