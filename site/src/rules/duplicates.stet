// Tells the added rides that a log already has from those that are new.
import ./pairing { Candidate, are_alike, pair_up, prefers }
import ./recorded { Recorded }

// `partner` is a position among the logged rides.
pub type Verdict = already_logged | probably_logged(partner: Size) | new_ride

pub spec fn shares_id(found: Recorded, others: [Recorded]) -> Bool {
  found.strava_id() is not none and any other in others { other.strava_id() == found.strava_id() }
}

pub spec fn is_known(at: Int, added: [Recorded], logged: [Recorded]) -> Bool {
  shares_id(added[at], logged) or shares_id(added[at], added[..at])
}

spec fn may_be_same(at: Int, other: Int, added: [Recorded], logged: [Recorded]) -> Bool {
  (ours, theirs) = (added[at], logged[other])
  are_alike(ours.ride, theirs.ride)
    and (ours.strava_id() is none or theirs.strava_id() is none)
    and not is_known(at, added, logged)
    and not shares_id(theirs, added)
}

// Gives a verdict for each added ride.
pub fn verdicts(added: [Recorded], logged: [Recorded]) -> List<Verdict> {
  claim result.size == added.size
  claim every at, verdict in result { (verdict == :already_logged) == is_known(at, added, logged) }
  claim every at, verdict in result {
    if verdict is :probably_logged(other) {
      other < logged.size
        and may_be_same(at, other, added, logged)
        and every earlier in 0..at { result[earlier] != verdict }
    }
  }

  // Two rides that may pair do, unless one of them is in a pair that comes first.
  claim every at in 0..added.size {
    every other in 0..logged.size {
      if may_be_same(at, other, added, logged) {
        (result[at] is :probably_logged(partner)
            and prefers(added[at].ride, logged[partner].ride, partner, logged[other].ride, other))
          or any rival in 0..added.size {
            result[rival] is :probably_logged(partner)
              and partner == other
              and prefers(logged[other].ride, added[rival].ride, rival, added[at].ride, at)
          }
      }
    }
  }

  ours = added_candidates(added, logged)
  partners = pair_up(ours, logged_candidates(added, logged))
  List.filled_by(added.size, at => match partners[at] {
    some(partner) => Verdict.probably_logged(partner)
    none => if ours[at].is_matched { Verdict.already_logged } else { Verdict.new_ride }
  })
}

spec fn stands_for(made: Candidate, found: Recorded, is_matched: Bool) -> Bool {
  made.ride == found.ride
    and made.has_id == (found.strava_id() is not none)
    and made.is_matched == is_matched
}

fn added_candidates(added: [Recorded], logged: [Recorded]) -> List<Candidate> {
  claim result.size == added.size
  claim every at, made in result { stands_for(made, added[at], is_known(at, added, logged)) }

  var seen = ids_in(logged), candidates = List<Candidate>()
  for at, found in added {
    invariant candidates.size == at
    invariant every id: Text {
      seen.has(id)
        == (logged.any(other => other.strava_id() == id)
          or added[..at].any(other => other.strava_id() == id))
    }

    candidates.push(candidate(found, seen))
    if found.strava_id() is some(id) { seen.add(id) }
  }

  candidates
}

fn logged_candidates(added: [Recorded], logged: [Recorded]) -> List<Candidate> {
  claim result.size == logged.size
  claim every at, made in result { stands_for(made, logged[at], shares_id(logged[at], added)) }

  ids = ids_in(added)
  logged.map(found => candidate(found, ids))
}

fn ids_in(rides: [Recorded]) -> Set<Text> { Set.of(rides.filter_map(found => found.strava_id())) }

fn candidate(found: Recorded, ids: Set<Text>) -> Candidate {
  id = found.strava_id()
  Candidate {
    ride: found.ride,
    has_id: id is not none,
    is_matched: id is some(known) and ids.has(known),
  }
}
