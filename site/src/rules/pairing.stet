// Guesses which added rides are logged ones, by their dates and distances.
import time { Date }
import ./days { Ride }

// `has_id` is for Strava's Activity ID. A ride that's been matched by its ID is out of the running.
pub data Candidate { ride: Ride, has_id: Bool, is_matched: Bool }

pub spec fn are_alike(one: Ride, other: Ride) -> Bool {
  one.date == other.date
    and min(one.distance, other.distance) * 100 >= max(one.distance, other.distance) * 95
}

spec fn may_pair(one: Candidate, other: Candidate) -> Bool {
  are_alike(one.ride, other.ride)
    and not (one.has_id and other.has_id)
    and not (one.is_matched or other.is_matched)
}

// Whether `own` pairs with `first` no later than with `second`. That goes by the closer distance,
// then the shorter ride, and then the earlier line.
pub spec fn prefers(
  own: Ride,
  first: Ride,
  first_line: Int,
  second: Ride,
  second_line: Int,
) -> Bool {
  (near, far) = ((first.distance - own.distance).abs(), (second.distance - own.distance).abs())
  near < far
    or (near == far and first.distance < second.distance)
    or (first.distance == second.distance and first_line <= second_line)
}

spec fn prefers_among(own: Candidate, others: [Candidate], first: Int, second: Int) -> Bool {
  prefers(own.ride, others[first].ride, first, others[second].ride, second)
}

fn can_pair(one: Candidate, other: Candidate) -> Bool {
  claim result == may_pair(one, other)

  longer = max(one.ride.distance, other.ride.distance)
  one.ride.date == other.ride.date
    and gap(one, other) <= longer / 20
    and not (one.has_id and other.has_id)
    and not one.is_matched
    and not other.is_matched
}

fn gap(one: Candidate, other: Candidate) -> Int { (one.ride.distance - other.ride.distance).abs() }

// The added rides or the logged ones, with each one's partner among the others.
type Side { rides: [Candidate], by_date: Map<Date, List<Size>>, partners: List<Size?> }
  claim @partners.size == @rides.size
  claim every _, on_date in @by_date {
    every at in on_date { at < @rides.size }
  }
  claim every at, candidate in @rides {
    @by_date.get(candidate.ride.date) is some(on_date) and on_date.has(at)
  }

fn Side.new(rides: [Candidate]) -> Side {
  claim identical(result.rides, rides) and every partner in result.partners { partner is none }

  var by_date = Map<Date, List<Size>>()
  for at, candidate in rides { by_date.get_or_insert(candidate.ride.date, []).push(at) }

  Side { rides, by_date, partners: List.filled(rides.size, none) }
}

// The ride on this side that `other` would pair with first, among those that are still free.
fn Side.closest_to(self, other: Candidate) -> Size? {
  claim if result is some(best) {
    best < @rides.size and @partners[best] is none and may_pair(@rides[best], other)
  }

  claim every at in 0..@rides.size {
    if @partners[at] is none and may_pair(@rides[at], other) {
      result is some(best) and prefers_among(other, @rides, best, at)
    }
  }

  on_date = try @by_date.get(other.ride.date)
  free = on_date.filter(at => @partners[at] is none and can_pair(@rides[at], other))
  free.min_by(
    at => (gap(@rides[at], other), min(@rides[at].ride.distance, other.ride.distance), at)
  )
}

// For each added ride, the position of the logged one that it pairs with.
pub fn pair_up(added: [Candidate], logged: [Candidate]) -> List<Size?> {
  claim result.size == added.size
  claim every at, partner in result {
    if partner is some(other) { other < logged.size and may_pair(added[at], logged[other]) }
  }

  // No ride pairs twice.
  claim every at, partner in result {
    every earlier in 0..at { partner is none or result[earlier] != partner }
  }

  // Two rides that may pair do, unless one of them is in a pair that comes first.
  claim every at in 0..added.size {
    every other in 0..logged.size {
      if may_pair(added[at], logged[other]) {
        (result[at] is some(partner) and prefers_among(added[at], logged, partner, other))
          or any rival in 0..added.size {
            result[rival] == other and prefers_among(logged[other], added, rival, at)
          }
      }
    }
  }

  var ours = Side(added), theirs = Side(logged)

  // Two rides that are each other's first choice would pair whatever the others did. So there's no
  // need to rank all the pairs, of which a date with thousands of rides has millions.
  var waiting = List.filled_by(added.size, at => Size(added.size - 1 - at))
  prove every a in 0..added.size { waiting[added.size - 1 - a] == a and waiting.has(a) }
  while waiting.last() is some(at) {
    invariant every a in 0..added.size {
      if ours.partners[a] is some(b) {
        b < logged.size and theirs.partners[b] == a and may_pair(added[a], logged[b])
      }
    }

    invariant every b in 0..logged.size {
      if theirs.partners[b] is some(a) { a < added.size and ours.partners[a] == b }
    }

    // Each possible pair has been made, has lost to one that comes first, or is still to be tried.
    invariant every a in 0..added.size {
      every b in 0..logged.size {
        if may_pair(added[a], logged[b]) {
          (ours.partners[a] is some(partner) and prefers_among(added[a], logged, partner, b))
            or (theirs.partners[b] is some(other) and prefers_among(logged[b], added, other, a))
            or (ours.partners[a] is none and theirs.partners[b] is none and waiting.has(a))
        }
      }
    }

    if ours.partners[at] is none and theirs.closest_to(added[at]) is some(choice) {
      rival = ours.closest_to(logged[choice]) else panic("it can pair with this one, at least")
      if rival == at {
        ours.partners[at] = choice
        theirs.partners[choice] = at
      } else {
        waiting.push(rival)
      }
    } else {
      spec before = waiting
      _ = waiting.pop()
      prove every a in 0..added.size {
        if before.has(a) and a != at { waiting.has(a) }
      }
    }
  }

  ours.partners
}
