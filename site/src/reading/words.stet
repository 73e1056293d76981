import unicode

// The words and numbers in a cell, in lower case. "Distance (km)", "distance_km" and "DistanceKm"
// all have the same two.
pub fn words_in(cell: Str) -> List<Text> {
  var spaced = "", follows_lower = false
  for c in cell.chars {
    if follows_lower and unicode.is_upper(c) { spaced.push(' ') }
    spaced.push_char(if unicode.is_letter(c) or c.is_digit() { c } else { ' ' })
    follows_lower = unicode.is_lower(c)
  }

  unicode.words(spaced).map(word => word.lower_ascii())
}
