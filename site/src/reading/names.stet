// What a name in a heading says that its column holds.
import ./figures { Measure, named_measure }
import ./words { words_in }

const opening_brackets = ascii_set(`([{`)
const closing_brackets = ascii_set(`)]}`)

pub fn is_plainly_date(name: Str) -> Bool {
  name is "date" | "ride date" | "activity date" | "start date" | "workout date" | "date ridden"
}

// "Year to date" is a running total.
pub fn is_named_as_date(name: Str) -> Bool {
  words_in(name).has("date") and not may_be_distance(name) and not name.ends_with(" to date")
}

pub fn is_unit_column(name: Str) -> Bool {
  name is "unit" | "units" | "distance unit" | "distance units"
}

// Meters alone are more likely to be the climbing, and miles per hour are a speed.
pub fn may_be_distance(name: Str) -> Bool {
  words = words_in(name)
  if is_unit_column(name) or words.any(word => word is "h" | "hr" | "hour" | "speed") {
    return false
  }

  name.contains("dist")
    or words.any(word => word == "mileage" or named_measure(word) is some(:miles | :kilometers))
}

// Whether the name says nothing but that, as "Distance (km)" and "Miles ridden" do.
pub fn is_plainly_distance(name: Str) -> Bool {
  may_be_distance(name) and words_in(name).all(word => is_plain_word(word))
}

pub fn is_plain_word(word: Str) -> Bool {
  named_measure(word) is not none
    or word is "distance" | "dist" | "mileage" | "length" | "ride" | "ridden" | "in" | "m"
}

pub fn measure_in(name: Str) -> Measure? {
  words = words_in(name)
  if words.filter_map(word => named_measure(word)).first() is some(named) { return named }
  if words.has("m") { :meters } else { none }
}

// What comes before the first brackets, and what's in them.
pub fn first_brackets(text: Str) -> (Str, Str)? {
  start = try text.bytes.find_in(opening_brackets)
  rest = text[start + 1..]
  (text[..start], rest[..rest.bytes.find_in(closing_brackets) else rest.size])
}

pub fn has_unknown_unit(name: Str) -> Bool {
  first_brackets(name) is some((_, inside)) and measure_in(inside) is none
}
