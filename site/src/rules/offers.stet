// Which of the added rides go into the log. Pairing is a guess, so the rider has the last word.
import time { Date }
import ./days { Ride }
import ./distance { Distance }
import ./duplicates { verdicts }
import ./recorded { Recorded }

// Names a checkbox by its ride, and by how many just like it came before. So a tick doesn't move to
// another ride when a line is added or mended above it.
pub data Checkbox { ride: Ride, repeats: Int }

// The checkboxes that the rider has changed.
pub type Ticks = Map<Checkbox, Bool>

// The logged riding on one date.
pub data Riding { rides: Int = 0, distance: Distance = 0 }

// An added ride that isn't known by its ID. `partner` is the length of the logged ride that it
// probably is. `that_day` is none on a free date, where there's nothing to ask about.
pub data Offer { found: Recorded, checkbox: Checkbox, partner: Distance?, that_day: Riding? }

pub fn offers(added: [Recorded], logged: [Recorded]) -> List<Offer> {
  riding = riding_by_date(logged)
  var seen = Map<Ride, Int>(), offered = List<Offer>()
  for at, verdict in verdicts(added, logged) {
    found = added[at]
    checkbox = Checkbox { ride: found.ride, repeats: seen.get(found.ride) else 0 }
    seen[found.ride] = checkbox.repeats + 1
    partner: Distance? = match verdict {
      :already_logged => continue
      :probably_logged(other) => logged[other].ride.distance
      :new_ride => none
    }

    offered.push(Offer { found, checkbox, partner, that_day: riding.get(found.ride.date) })
  }

  offered
}

fn riding_by_date(logged: [Recorded]) -> Map<Date, Riding> {
  var riding = Map<Date, Riding>()
  for found in logged {
    edit day = riding.get_or_insert(found.ride.date, Riding {})
    day.rides += 1
    day.distance += found.ride.distance
  }

  riding
}

// Those that have a checkbox, newest first.
pub fn listed(offered: [Offer]) -> List<Offer> {
  offered
    .filter(offer => offer.that_day is not none)
    .sorted_by(offer => -offer.found.ride.date.day_number())
}

pub fn Offer.is_taken(self, ticks: Ticks) -> Bool {
  @that_day is none or (ticks.get(@checkbox) else (@partner is none))
}

pub fn rides_to_add(offered: [Offer], ticks: Ticks) -> List<Recorded> {
  offered.filter(offer => offer.is_taken(ticks)).map(offer => offer.found)
}
