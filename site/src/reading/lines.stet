// Reads a log that isn't a table, in which each line is a date and then a distance.
import ../rules/days { Ride }
import ../rules/distance { Distance }
import ../rules/recorded { Recorded }
import ./cells { cells_in, cut_date, without_quotes }
import ./dates { DateOrder }
import ./distance_cells { distance_before_notes, may_split_a_figure, next_cell }
import ./figures { Measure, lone_unit, read_distance }
import ./headings { UnknownHeading, spaced_distance_name }
import ./names { has_unknown_unit, measure_in }
import ./problem { Problem }
import ./reading { Reading }

pub fn read_lines(text: Str, usual: Measure, order: DateOrder) -> Reading {
  var found = Reading {}, measure: Measure? = usual, unknown_heading = UnknownHeading()
  for at, line in text.lines() {
    if line.is_blank() { continue }
    if spaced_distance_name(line) is some(name) {
      measure = if has_unknown_unit(name) { none } else { measure_in(name) else usual }
      continue
    }

    {
      unknown_heading.check_line(at + 1, line, order)
      found.recorded.push(Recorded { ride: read_line(line, measure, order) })
    } catch problem {
      found.skip(at + 1, problem)
    }
  }

  found
}

fn read_line(line: Str, usual: Measure?, order: DateOrder) -> Ride fails Problem {
  unquoted = without_quotes(line)
  (date, after_date) = cut_date(unquoted, order) else fail Problem.no_date
  cells = cells_in(after_date)
  has_bare_commas = after_date.starts_with(",") and not after_date.starts_with(", ")
  if has_bare_commas and may_split_a_figure(cells) { fail Problem.split_figure }
  Ride { date, distance: distance_in(cells, usual) }
}

fn distance_in(cells: [Str], usual: Measure?) -> Distance fails Problem {
  if lone_unit(next_cell(cells)) is some(unit) { return read_distance("{cells[0]} {unit}", usual) }
  distance_before_notes(cells, usual)
}
