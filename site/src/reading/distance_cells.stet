// What the cells after a distance say about it, in a line or in a table's row.
import ../rules/distance { Distance }
import ./figures { Measure, named_measure, read_distance }
import ./problem { Problem }
import ./words { words_in }

const in_figure = ascii_set("0123456789.")

// Reads the first cell, unless the notes after it put its unit in doubt.
pub fn distance_before_notes(cells: [Str], usual: Measure?) -> Distance fails Problem {
  distance = read_distance(cells[0], usual)

  // "km to the coast" may begin with the unit, but "Mile End loop" doesn't.
  hinted = named_measure(words_in(next_cell(cells)).first() else "") else return distance
  if read_distance(cells[0], hinted) != distance { fail Problem.unknown_unit }
  distance
}

pub fn next_cell(cells: [Str]) -> Str {
  cells[1..].first_where(cell => not cell.is_blank()) else ""
}

// To take "42,5 km" or "42,5,km" for a bare 42 might count its kilometers as miles.
pub fn may_split_a_figure(cells: [Str]) -> Bool {
  [whole, next, ..] = cells else return false
  end = next.skip(0, in_figure)
  if whole.bytes.parse_digits(10) is none or end == 0 { return false }
  unit = if next[end..].is_blank() { cells.get(2) else "" } else { next[end..] }
  named_measure(words_in(unit.trim().cut(' ').0).join(" ")) is not none
}
