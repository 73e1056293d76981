// Reads a log that isn't a table, in which each line is a date and then a distance.
import csv
import ../rules/days { Ride }
import ../rules/distance { Distance }
import ../rules/recorded { Recorded }
import ./columns { has_digit, is_number, lone_date, may_be_heading, needs_heading, spaced_heading }
import ./dates { DateOrder, read_date }
import ./distance_cells { distance_before_notes, may_split_a_figure, next_cell }
import ./figures { Measure, lone_unit, read_distance }
import ./names { has_unknown_unit, measure_in }
import ./problem { Problem }
import ./reading { Reading }

const spaces = ascii_set(" ")

pub fn read_lines(text: Str, usual: Measure, order: DateOrder) -> Reading {
  var found = Reading {}, measure: Measure? = usual, unknown_heading: Int? = none
  for at, line in text.lines() {
    if line.is_blank() { continue }
    if spaced_heading(line) is some(name) {
      measure = if has_unknown_unit(name) { none } else { measure_in(name) else usual }
      continue
    }

    if not has_digit(line) and may_be_heading(outline(line, order)) { unknown_heading = at + 1 }

    // With spaces for its quotes, a cell such as "42,5" stays in one piece.
    unquoted = line.replace("\"", " ")
    if unknown_heading is some(heading) and needs_heading(outline(line, order), unquoted, order) {
      found.skip(at + 1, :unknown_heading(heading))
      continue
    }

    ride = read_line(unquoted, measure, order) catch problem {
      found.skip(at + 1, problem)
      continue
    }

    found.recorded.push(Recorded { ride })
  }

  found
}

// The cells of a line, after any date that it starts with. One in quotes is only given as a number,
// a date or a word, so that the commas in it don't split it.
fn outline(line: Str, order: DateOrder) -> List<Text> {
  pieces = line.split('"').list()
  var plain = ""
  for at, piece in pieces {
    is_quoted = at % 2 == 1 and at < pieces.size - 1 and not piece.is_blank()
    plain.add(
      if not is_quoted or (plain.is_blank() and read_date(piece, order) is not none) {
        piece
      } else if is_number(piece) {
        "0"
      } else if lone_date(piece, order) is some(date) {
        "{date}"
      } else {
        "word"
      }
    )
  }

  cells = match read_date(plain, order) {
    some((_, rest)) => cells_in(rest[rest.skip(0, spaces)..])
    none => plain.split(csv.guess_separator(plain)).list()
  }

  cells.map(cell => Text(cell))
}

fn read_line(line: Str, usual: Measure?, order: DateOrder) -> Ride fails Problem {
  (date, rest) = read_date(line, order) else fail Problem.no_date
  after_date = rest[rest.skip(0, spaces)..]
  cells = cells_in(after_date)
  has_bare_commas = after_date.starts_with(",") and not after_date.starts_with(", ")
  if has_bare_commas and may_split_a_figure(cells) { fail Problem.split_figure }
  Ride { date, distance: distance_in(cells, usual) }
}

fn distance_in(cells: [Str], usual: Measure?) -> Distance fails Problem {
  if lone_unit(next_cell(cells)) is some(unit) { return read_distance("{cells[0]} {unit}", usual) }
  distance_before_notes(cells, usual)
}

// Whatever follows the date separates the cells, so "2024-05-18 42,5" has a decimal comma.
fn cells_in(after_date: Str) -> List<Str> {
  if after_date.starts_with(", ") { return loose_cells(after_date[1..]) }
  if after_date.bytes.first() is some(separator) and separator is ',' | ';' | '\t' | '|' {
    return after_date[1..].split(separator).list()
  }

  loose_cells(after_date.strip_prefix(":") else after_date.strip_prefix("- ") else after_date)
}

// Splits at each comma that isn't between two digits.
fn loose_cells(text: Str) -> List<Str> {
  var cells = List<Str>(), start = 0
  for at, byte in text.bytes {
    if byte != ',' { continue }
    if 0 < at < text.size - 1 and text[at - 1].is_digit() and text[at + 1].is_digit() { continue }
    cells.push(text[start..at])
    start = at + 1
  }

  cells.push(text[start..])
  cells
}
