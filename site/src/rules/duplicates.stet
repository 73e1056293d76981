// Tells the added rides that a log already has from those that are new.
import ./pairing { Candidate, pair_up }
import ./recorded { Recorded }

// `partner` is a position among the logged rides.
pub type Verdict = already_logged | probably_logged(partner: Size) | new_ride

// Gives a verdict for each added ride.
pub fn verdicts(added: [Recorded], logged: [Recorded]) -> List<Verdict> {
  ours = added_candidates(added, logged)
  partners = pair_up(ours, logged_candidates(added, logged))
  List.filled_by(added.size, at => match partners[at] {
    some(partner) => Verdict.probably_logged(partner)
    none => if ours[at].is_matched { Verdict.already_logged } else { Verdict.new_ride }
  })
}

fn added_candidates(added: [Recorded], logged: [Recorded]) -> List<Candidate> {
  var seen = ids_in(logged), candidates = List<Candidate>()
  for found in added {
    candidates.push(candidate(found, seen))
    if found.strava_id() is some(id) { seen.add(id) }
  }

  candidates
}

fn logged_candidates(added: [Recorded], logged: [Recorded]) -> List<Candidate> {
  ids = ids_in(added)
  logged.map(found => candidate(found, ids))
}

fn ids_in(rides: [Recorded]) -> Set<Text> { Set.of(rides.filter_map(found => found.strava_id())) }

fn candidate(found: Recorded, ids: Set<Text>) -> Candidate {
  id = found.strava_id()
  Candidate {
    ride: found.ride,
    is_strava: id is not none,
    is_matched: id is some(known) and ids.has(known),
  }
}
