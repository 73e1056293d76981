// Which of the added rides go into the log. Pairing is a guess, so the rider has the last word.
import time { Date }
import ./days { Ride }
import ./distance { Distance }
import ./duplicates { is_known, shares_id, verdicts }
import ./recorded { Recorded }

// Names a checkbox by its ride, and by how many just like it came before. So a tick doesn't move to
// another ride when a line is added or mended above it.
pub data Checkbox { ride: Ride, repeats: Int }

// The checkboxes that the rider has changed.
pub type Ticks = Map<Checkbox, Bool>

// The logged riding on one date.
pub data Riding { rides: Int = 0, distance: Distance = 0 }

// An added ride that isn't known by its ID. `partner` is the length of the logged ride that it
// probably is. `that_day` is none on a free date, where there's nothing to ask about.
pub data Offer { found: Recorded, checkbox: Checkbox, partner: Distance?, that_day: Riding? }

spec fn is_riding_on(day: Riding, logged: [Recorded], date: Date) -> Bool {
  day.rides == logged.count(found => found.ride.date == date)
    and day.distance
      == logged.sum(found => if found.ride.date == date { found.ride.distance } else { 0 })
}

pub fn offers(added: [Recorded], logged: [Recorded]) -> List<Offer> {
  // Just the rides that aren't known by their IDs are offered.
  claim result.map(offer => offer.found)
    == range_list(0, added.size).filter(at => not is_known(at, added, logged)).map(at => added[at])

  // A ride is asked about just if its date has logged riding, and is shown all of it.
  claim every offer in result {
    match offer.that_day {
      some(day) => is_riding_on(day, logged, offer.found.ride.date) and day.rides > 0
      none => offer.partner is none
        and every found in logged { found.ride.date != offer.found.ride.date }
    }
  }

  riding = riding_by_date(logged)
  var seen = Map<Ride, Int>(), offered = List<Offer>()
  for at, verdict in verdicts(added, logged) {
    found = added[at]
    checkbox = Checkbox { ride: found.ride, repeats: seen.get(found.ride) else 0 }
    seen[found.ride] = checkbox.repeats + 1
    partner: Distance? = match verdict {
      :already_logged => continue
      :probably_logged(other) => logged[other].ride.distance
      :new_ride => none
    }

    offered.push(Offer { found, checkbox, partner, that_day: riding.get(found.ride.date) })
  }

  offered
}

fn riding_by_date(logged: [Recorded]) -> Map<Date, Riding> {
  claim every date, day in result { is_riding_on(day, logged, date) and day.rides > 0 }
  claim every found in logged { result.has(found.ride.date) }

  var riding = Map<Date, Riding>()
  for at, found in logged {
    invariant every date: Date {
      is_riding_on(riding.get(date) else Riding {}, logged[..at], date)
    }

    invariant every _, day in riding { day.rides > 0 }
    invariant every done in logged[..at] { riding.has(done.ride.date) }

    edit day = riding.get_or_insert(found.ride.date, Riding {})
    day.rides += 1
    day.distance += found.ride.distance
  }

  riding
}

// Those that have a checkbox, newest first.
pub fn listed(offered: [Offer]) -> List<Offer> {
  claim is_permutation(result, offered.filter(offer => offer.that_day is not none))
  claim every at in 1..result.size { result[at - 1].found.ride.date >= result[at].found.ride.date }

  offered
    .filter(offer => offer.that_day is not none)
    .sorted_by(offer => -offer.found.ride.date.day_number())
}

pub fn Offer.is_taken(self, ticks: Ticks) -> Bool {
  @that_day is none or (ticks.get(@checkbox) else (@partner is none))
}

pub fn rides_to_add(offered: [Offer], ticks: Ticks) -> List<Recorded> {
  offered.filter(offer => offer.is_taken(ticks)).map(offer => offer.found)
}

// Whatever she ticks, no Strava ride gets into the log a second time.
pub proof fn no_id_is_added_again(added: [Recorded], logged: [Recorded], ticks: Ticks) {
  claim every found in rides_to_add(offers(added, logged), ticks) { not shares_id(found, logged) }
}

// Whatever she ticks, a ride that can't be a logged one isn't left out.
pub proof fn a_new_day_is_added(added: [Recorded], logged: [Recorded], ticks: Ticks, at: Size) {
  require at < added.size and not is_known(at, added, logged)
  require every found in logged { found.ride.date != added[at].ride.date }
  claim if offers(added, logged) returns offered { rides_to_add(offered, ticks).has(added[at]) }

  prove range_list(0, added.size).filter(other => not is_known(other, added, logged)).has(at)
  prove if offers(added, logged) returns offered {
    offered.map(offer => offer.found).has(added[at])
  }
}
