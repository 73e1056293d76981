// Reads a log that has no heading, in which each line is a date and then a distance.
import ../rules/days { Ride }
import ./dates { DateOrder, read_date }
import ./figures { Measure, named_measure, read_distance }
import ./problem { Problem }
import ./reading { Reading }

pub fn read_lines(text: Str, usual: Measure, order: DateOrder) -> Reading {
  var found = Reading {}
  for at, line in text.lines() {
    if line.is_blank() { continue }
    ride = read_line(line.replace("\"", ""), usual, order) catch problem {
      found.skip(at + 1, problem)
      continue
    }

    found.rides.push(ride)
  }

  found
}

// Whatever follows the date separates the cells, so "2024-05-18 42,5" has a decimal comma.
fn read_line(line: Str, usual: Measure, order: DateOrder) -> Ride fails Problem {
  (date, rest) = read_date(line, order) else fail Problem.no_date
  after = if rest.starts_with("\t") { rest } else { rest.trim() }
  if after.bytes.first() is some(separator) and separator is ',' | ';' | '\t' | '|' {
    cells = after.split(separator).list()
    measure = named_measure((cells.get(2) else "").trim()) else usual
    return Ride { date, distance: read_distance(cells[1], measure) }
  }

  figure_and_notes = after.strip_prefix(": ") else after.strip_prefix("- ") else after
  (figure, _) = figure_and_notes.cut_text(", ")
  Ride { date, distance: read_distance(figure, usual) }
}
