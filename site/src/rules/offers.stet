// Which of the added rides go into the log. Pairing is a guess, so the rider has the last word.
import time { Date }
import ./days { Ride, total_on }
import ./distance { Distance }
import ./duplicates { is_known, shares_id, verdicts }
import ./indoor { counted_rides }
import ./recorded { Recorded }

// Names a checkbox by its ride, and by how many just like it came before. So a tick doesn't move to
// another ride when a line is added or mended above it.
pub data Checkbox { ride: Ride, is_indoor: Bool, repeats: Int }

// The checkboxes that the rider has changed.
pub type Ticks = Map<Checkbox, Bool>

// The logged riding on one date, without any that's left out.
pub data Riding { rides: Int = 0, distance: Distance = 0 }

// An added ride that isn't known by its ID. `partner` is the logged ride that it probably is.
// `that_day` is none if its date has no riding that counts.
pub data Offer { found: Recorded, checkbox: Checkbox, partner: Recorded?, that_day: Riding? }

spec fn is_riding_on(day: Riding, rides: [Ride], date: Date) -> Bool {
  day.rides == rides.count(ride => ride.date == date) and day.distance == total_on(rides, date)
}

// Rides are matched with the whole log, even if its indoor rides don't count. Otherwise adding a
// text again would log those twice.
pub fn offers(added: [Recorded], logged: [Recorded], counts_indoor: Bool) -> List<Offer> {
  // Just the rides that aren't known by their IDs are offered.
  claim result.map(offer => offer.found)
    == range_list(0, added.size).filter(at => not is_known(at, added, logged)).map(at => added[at])

  // A ride is shown all the riding that counts on its date, and no other.
  claim every offer in result {
    date = offer.found.ride.date
    match offer.that_day {
      some(day) => is_riding_on(day, counted_rides(logged, counts_indoor), date) and day.rides > 0
      none => every found in logged { found.ride.date != date or not found.counts(counts_indoor) }
    }
  }

  // Its partner may be any logged ride on that date, even one that doesn't count.
  claim every offer in result {
    if offer.partner is some(partner) {
      logged.has(partner) and partner.ride.date == offer.found.ride.date
    }
  }

  // With the ticks left alone, just the new rides are added, whether or not indoor ones count.
  claim if verdicts(added, logged) returns sorted {
    rides_to_add(result, Ticks())
      == range_list(0, added.size).filter(at => sorted[at] is :new_ride).map(at => added[at])
  }

  riding = riding_by_date(counted_rides(logged, counts_indoor))
  var seen = Map<(Ride, Bool), Int>(), offered = List<Offer>()
  for at, verdict in verdicts(added, logged) {
    found = added[at]
    (ride, is_indoor) = (found.ride, found.is_indoor)
    checkbox = Checkbox { ride, is_indoor, repeats: seen.get((ride, is_indoor)) else 0 }
    seen[(ride, is_indoor)] = checkbox.repeats + 1
    partner: Recorded? = match verdict {
      :already_logged => continue
      :probably_logged(other) => logged[other]
      :new_ride => none
    }

    offered.push(Offer { found, checkbox, partner, that_day: riding.get(ride.date) })
  }

  offered
}

fn riding_by_date(rides: [Ride]) -> Map<Date, Riding> {
  claim every date, day in result { is_riding_on(day, rides, date) and day.rides > 0 }
  claim every ride in rides { result.has(ride.date) }

  var riding = Map<Date, Riding>()
  for at, ride in rides {
    invariant every date: Date {
      is_riding_on(riding.get(date) else Riding {}, rides[..at], date)
    }

    invariant every _, day in riding { day.rides > 0 }
    invariant every done in rides[..at] { riding.has(done.date) }

    edit day = riding.get_or_insert(ride.date, Riding {})
    day.rides += 1
    day.distance += ride.distance
  }

  riding
}

// A partner may be a ride that doesn't count, and she still has the last word on that.
fn Offer.is_listed(self) -> Bool { @that_day is not none or @partner is not none }

// Those that have a checkbox, newest first.
pub fn listed(offered: [Offer]) -> List<Offer> {
  claim is_permutation(
    result,
    offered.filter(offer => offer.that_day is not none or offer.partner is not none),
  )
  claim every at in 1..result.size { result[at - 1].found.ride.date >= result[at].found.ride.date }

  offered.filter(offer => offer.is_listed()).sorted_by(offer => -offer.found.ride.date.day_number())
}

pub fn Offer.is_taken(self, ticks: Ticks) -> Bool {
  not @is_listed() or (ticks.get(@checkbox) else (@partner is none))
}

pub fn rides_to_add(offered: [Offer], ticks: Ticks) -> List<Recorded> {
  offered.filter(offer => offer.is_taken(ticks)).map(offer => offer.found)
}

// Whatever she ticks, no Strava ride gets into the log a second time.
pub proof fn no_id_is_added_again(
  added: [Recorded],
  logged: [Recorded],
  counts_indoor: Bool,
  ticks: Ticks,
) {
  claim every found in rides_to_add(offers(added, logged, counts_indoor), ticks) {
    not shares_id(found, logged)
  }
}

// Whatever she ticks, a ride that can't be a logged one isn't left out.
pub proof fn a_new_day_is_added(
  added: [Recorded],
  logged: [Recorded],
  counts_indoor: Bool,
  ticks: Ticks,
  at: Size,
) {
  require at < added.size and not is_known(at, added, logged)
  require every found in logged { found.ride.date != added[at].ride.date }
  claim if offers(added, logged, counts_indoor) returns offered {
    rides_to_add(offered, ticks).has(added[at])
  }

  prove range_list(0, added.size).filter(other => not is_known(other, added, logged)).has(at)
  prove if offers(added, logged, counts_indoor) returns offered {
    offered.map(offer => offer.found).has(added[at])
  }

  // On a free date it has no checkbox, so no tick applies to it.
  prove if offers(added, logged, counts_indoor) returns offered {
    every offer in offered {
      if offer.found == added[at] { offer.partner is none and offer.that_day is none }
    }
  }
}
