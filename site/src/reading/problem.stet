// Why a line of a log couldn't be read.
pub type Problem =
  | no_date
  | unclear_time
  | no_zone
  | no_distance
  | unknown_unit
  | heading_unit
  | unclear_comma
  | split_figure
  | too_long
  | extra_cells
  | unclear_date
  | unclear_column
  | unknown_heading(line: Int)
  | joined_rows
  | broken_quote

pub fn Problem.advice(self) -> Text {
  match self {
    :no_date => "Give a real date with its year in full, such as 2024-05-18."
    :unclear_time => "Write the time as Strava does, such as 7:30:00 PM or 19:30:00."
    :no_zone => "Choose a time zone, since Strava’s times are in UTC."
    :no_distance => "Give a distance, such as 42.5 or 68 km."
    :unknown_unit => "Write mi or km after the distance."
    :heading_unit =>
      "The heading’s brackets have no known unit. Put mi or km in them, or after the distance."
    :unclear_comma => "That comma could mean thousands or decimals. Use a point, or leave it out."
    :split_figure =>
      "The comma after the distance might be part of it. Use a point, or put a space after it."
    :too_long => "That's over 5,000 miles. Is it in the right unit?"
    :extra_cells => "This row has more cells than the heading has."
    :unclear_date => "It isn’t clear which column is the ride’s date. Head just that one Date."
    :unclear_column =>
      "It isn't clear which column is the distance. Head that one just Miles or Km."
    :unknown_heading(line) => "Line {line} was taken for a heading. "
      + "Remove it if it isn’t one, or else head the columns Date and Miles or Km."
    :joined_rows => "Stray quotes join these lines into one row. Remove the quotes."
    :broken_quote =>
      "A stray quote or line break stopped the reading here, so the rest is left out too."
  }
}
