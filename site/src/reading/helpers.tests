import ../rules/days { Ride }
import ../rules/recorded { Recorded }

// Rides as a log has them if it says no more than their dates and distances.
pub fn outdoor(rides: [Ride]) -> List<Recorded> { rides.map(ride => Recorded { ride }) }

pub fn indoor(rides: [Ride]) -> List<Recorded> {
  rides.map(ride => Recorded { ride, is_indoor: true })
}
