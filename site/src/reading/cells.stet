// Splits a line into cells, and tells what kind of thing a cell holds.
import csv
import time { Date }
import unicode
import ./dates { DateOrder, read_date, read_date_either_way }

const spaces = ascii_set(" ")

// A `number` or a `date` has its cell to itself.
pub type Content = blank | number | date(Date) | other

pub fn content_of(cell: Str, order: DateOrder) -> Content {
  if not has_digit(cell) {
    return if cell.is_blank() { :blank } else { :other }
  }

  // This comes first, since a figure such as 1,002.20 would pass for a date.
  if is_number(cell) { return :number }
  (date, rest) = read_date_either_way(cell, order) else return :other
  if rest.is_blank() { :date(date) } else { :other }
}

pub fn contents_of(row: [Text], order: DateOrder) -> List<Content> {
  row.map(cell => content_of(cell, order))
}

// `cell` has a digit. A date such as 18.05.2024 has two points.
fn is_number(cell: Str) -> Bool {
  trimmed = unicode.trim(cell)
  figure = trimmed.strip_prefix("-") else trimmed.strip_prefix("+") else trimmed
  figure.bytes.all(byte => byte is '0'..='9' | '.' | ',')
    and figure.bytes.count(byte => byte == '.') <= 1
}

pub fn has_digit(text: Str) -> Bool { text.bytes.any(byte => byte.is_digit()) }

// Whether a row has a date that isn't the one that `when` begins with.
pub fn has_rival_date(row: [Content], when: Str, order: DateOrder) -> Bool {
  (date, _) = read_date_either_way(when, order) else return false
  row.any(cell => cell is :date(other) and other != date)
}

// A row may leave off its last cells, which then count as empty.
pub fn cell_at(row: [Text], column: Int?) -> Str {
  if column is some(at) and row.get(at) is some(cell) { cell.trim() } else { "" }
}

// With spaces for its quotes, a cell such as "42,5" stays in one piece.
pub fn without_quotes(line: Str) -> Text { line.replace("\"", " ") }

// The date that a line starts with, and the rest of it from the first thing that isn't a space.
pub fn cut_date(line: Str, order: DateOrder) -> (Date, Str)? {
  (date, rest) = try read_date(line, order)
  (date, rest[rest.skip(0, spaces)..])
}

// Whatever follows the date separates the cells, so "2024-05-18 42,5" has a decimal comma.
pub fn cells_in(after_date: Str) -> List<Str> {
  if after_date.starts_with(", ") { return loose_cells(after_date[1..]) }
  if after_date.bytes.first() is some(separator) and separator is ',' | ';' | '\t' | '|' {
    return after_date[1..].split(separator).list()
  }

  loose_cells(after_date.strip_prefix(":") else after_date.strip_prefix("- ") else after_date)
}

// Splits at each comma that isn't between two digits.
fn loose_cells(text: Str) -> List<Str> {
  var cells = List<Str>(), start = 0
  for at, byte in text.bytes {
    if byte != ',' { continue }
    if 0 < at < text.size - 1 and text[at - 1].is_digit() and text[at + 1].is_digit() { continue }
    cells.push(text[start..at])
    start = at + 1
  }

  cells.push(text[start..])
  cells
}

// What each cell of a line holds, after any date that it starts with.
pub fn contents_of_line(line: Str, order: DateOrder) -> List<Content> {
  masked = mask_quotes(line, order)
  cells = match cut_date(masked, order) {
    some((_, after_date)) => cells_in(after_date)
    none => masked.split(csv.guess_separator(masked)).list()
  }

  cells.map(cell => content_of(cell, order))
}

// Hides the separators inside quotes, apart from those in a date that starts the line.
fn mask_quotes(line: Str, order: DateOrder) -> Text {
  pieces = line.split('"').list()
  var masked = ""
  for at, piece in pieces {
    is_quoted = at % 2 == 1 and at < pieces.size - 1
    is_kept = not is_quoted or (masked.is_blank() and read_date(piece, order) is not none)
    masked.add(if is_kept { piece } else { mask(piece, order) })
  }

  masked
}

// A mask has the same content as its piece, since that also decides where the line splits. A comma
// between two digits doesn't, so `"42","5"` after a space is one number, as `42,5` is.
fn mask(piece: Str, order: DateOrder) -> Text {
  match content_of(piece, order) {
    :blank => piece
    :number => "0"
    :date(date) => "{date}"
    :other => "x"
  }
}
