// What makes a line a heading. There are three kinds:
// - A table's heading names its columns, which `columns_in` finds.
// - A spaced heading, such as "Date Km", only gives the unit of the plain lines below it.
// - An unknown heading has just the look of one, and puts the rows below it in doubt.
import csv
import ./cells {
  Content, cell_at, contents_of, contents_of_line, has_digit, has_rival_date, without_quotes,
}
import ./columns { Columns, columns_in }
import ./dates { DateOrder, read_date }
import ./names { first_brackets, is_plain_word, may_be_distance }
import ./problem { Problem }
import ./reading { Reading }
import ./words { words_in }

// Whether a line is so plainly a heading that it starts a new part, even in the middle of a log. A
// ride's line has a cell that starts with a digit, whatever its notes say.
pub fn starts_a_part(line: Str) -> Bool {
  if not line.lower_ascii().contains("date") { return false }
  cells = line.split(csv.guess_separator(line)).list().map(cell => words_in(cell).join(" "))
  if cells.any(cell => cell.bytes.first() is some('0'..='9')) { return false }
  spaced_distance_name(line) is not none
    or (columns_in(cells) is some(columns) and (columns.is_date_plain or columns.date is none))
}

// The distance's name, if the line is a spaced heading. It includes any brackets that come straight
// after it.
pub fn spaced_distance_name(line: Str) -> Text? {
  words = words_in(line)
  if words.first() != "date" or has_digit(line) { return none }
  end = words[1..].find_where(word => not is_plain_word(word)) else words.size - 1
  name = words[1..end + 1].join(" ")
  if not may_be_distance(name) { return none }
  (before, inside) = first_brackets(line) else return name
  if words_in(before).size <= end + 1 { "{name} ({inside})" } else { name }
}

// A spreadsheet often has a title and a note or two above its heading, and those aren't reported.
// If the heading starts a part, the title is the part above, and `is_title` knows it. Otherwise
// it's in the table's own part, and `find_heading` passes over it.
const most_title_lines = 4

pub fn is_title(first_part: Reading) -> Bool {
  first_part.recorded.is_empty()
    and first_part.other_sports == 0
    and first_part.skipped.size <= most_title_lines
    and first_part.skipped.all(skipped => skipped.problem == :no_date)
}

// Leaves the reader on the table's heading, if there is one.
pub fn find_heading(edit rows: csv.Reader, order: DateOrder) -> Columns? {
  for _ in 0..=most_title_lines {
    if not (rows.next() catch _ { false }) { return none }

    // The rides have begun, so a later row that looks like a heading is only a ride's notes.
    if read_date(cell_at(rows.row, 0), order) is not none { return none }
    if columns_in(rows.row) is some(columns) { return columns }
  }

  none
}

// The latest unknown heading in a part. Each of the part's lines or rows is checked in turn, and
// fails if only that heading could say how to read it.
pub type UnknownHeading { line: Int? = none }

pub fn UnknownHeading.new() -> UnknownHeading { UnknownHeading {} }

pub fn UnknownHeading.check_line(edit self, number: Int, line: Str, order: DateOrder)
    fails Problem {
  if not has_digit(line) {
    if has_several_cells(contents_of_line(line, order)) { @line = number }
  } else if @line is some(heading) {
    check_below(heading, contents_of_line(line, order), without_quotes(line), order)
  }
}

pub fn UnknownHeading.check_row(
  edit self,
  number: Int,
  row: [Text],
  columns: Columns,
  order: DateOrder,
) fails Problem {
  if not row.any(cell => has_digit(cell)) {
    if not has_several_cells(contents_of(row, order)) { return }

    // A long table may repeat its own heading.
    @line = if columns_in(row) == columns { none } else { number }
  } else if @line is some(heading) {
    check_below(heading, contents_of(row, order), cell_at(row, columns.date), order)
  }
}

// Empty cells don't count, since a spreadsheet pads a title or a month's name with them.
fn has_several_cells(row: [Content]) -> Bool { row.count(cell => cell != :blank) > 1 }

// It takes a heading to say which of several numbers is the distance, or which of several dates is
// the ride's. `when` begins with the date that would be taken.
fn check_below(heading: Int, row: [Content], when: Str, order: DateOrder) fails Problem {
  if row.count(cell => cell == :number) > 1 or has_rival_date(row, when, order) {
    fail Problem.unknown_heading(heading)
  }
}
