import zone { Zone }
import ../rules/days { Ride }
import ../rules/recorded { Recorded }
import ./log { RideLog }
import ./reading { Reading }
import ./tables { read_table }

pub fn rides_in(text: Str) -> List<Recorded> {
  RideLog { text, zone: "Australia/Sydney" }.read().recorded
}

// Rides as a log has them if it says no more than their dates and distances.
pub fn outdoor(rides: [Ride]) -> List<Recorded> { rides.map(ride => Recorded { ride }) }

pub fn indoor(rides: [Ride]) -> List<Recorded> {
  rides.map(ride => Recorded { ride, is_indoor: true })
}

// Reads a table in miles, with the day first.
pub fn read_rows(lines: [Text]) -> Reading? {
  read_table(lines.join("\n"), :miles, :day_first, Zone.new_utc())
}
