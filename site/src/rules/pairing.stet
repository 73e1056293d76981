// Guesses which added rides are logged ones, by their dates and distances.
import time { Date }
import ./days { Ride }

// A ride that's been matched by its ID is out of the running.
pub data Candidate { ride: Ride, is_strava: Bool, is_matched: Bool }

fn can_pair(one: Candidate, other: Candidate) -> Bool {
  longer = max(one.ride.distance, other.ride.distance)
  one.ride.date == other.ride.date
    and gap(one, other) <= longer / 20
    and not (one.is_strava and other.is_strava)
    and not one.is_matched
    and not other.is_matched
}

fn gap(one: Candidate, other: Candidate) -> Int { (one.ride.distance - other.ride.distance).abs() }

// The added rides or the logged ones, with each one's partner among the others.
type Side { rides: [Candidate], by_date: Map<Date, List<Size>>, partners: List<Size?> }

fn Side.new(rides: [Candidate]) -> Side {
  var by_date = Map<Date, List<Size>>()
  for at, candidate in rides { by_date.get_or_insert(candidate.ride.date, []).push(at) }

  Side { rides, by_date, partners: List.filled(rides.size, none) }
}

// The ride on this side that `other` would pair with first, among those that are still free.
fn Side.closest_to(self, other: Candidate) -> Size? {
  on_date = try @by_date.get(other.ride.date)
  free = on_date.filter(at => @partners[at] is none and can_pair(@rides[at], other))
  free.min_by(
    at => (gap(@rides[at], other), min(@rides[at].ride.distance, other.ride.distance), at)
  )
}

// For each added ride, the position of the logged one that it pairs with.
pub fn pair_up(added: [Candidate], logged: [Candidate]) -> List<Size?> {
  var ours = Side(added), theirs = Side(logged)

  // Two rides that are each other's first choice would pair whatever the others did. So there's no
  // need to rank all the pairs, of which a date with thousands of rides has millions.
  var waiting = List.filled_by(added.size, at => Size(added.size - 1 - at))
  while waiting.last() is some(at) {
    if ours.partners[at] is none and theirs.closest_to(added[at]) is some(choice) {
      rival = ours.closest_to(logged[choice]) else panic("it can pair with this one, at least")
      if rival == at {
        ours.partners[at] = choice
        theirs.partners[choice] = at
      } else {
        waiting.push(rival)
      }
    } else {
      _ = waiting.pop()
    }
  }

  ours.partners
}
