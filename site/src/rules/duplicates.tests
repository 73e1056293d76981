import random
import ./days { Ride }
import ./helpers { ride }
import ./recorded { Activity }

fn plain(miles: F64, day: Int = 18) -> Recorded { Recorded { ride: ride("2024-05-{day}", miles) } }

fn strava(id: Str, miles: F64, day: Int = 18) -> Recorded {
  Recorded { ..plain(miles, day), activity: Activity { id, start: "2024-05-{day}" } }
}

test "an ID that's logged, or came earlier, is known whatever its date or distance" {
  added = [strava("1", 38.0, 25), strava("2", 60.0, 19), strava("2", 5.0, 20)]
  expect verdicts(added, [strava("1", 40.0)]) == [:already_logged, :new_ride, :already_logged]
}

test "two Strava rides never pair, nor does a logged ride that was matched by its ID" {
  logged = [strava("1", 40.0)]
  expect verdicts([strava("3", 40.0)], logged) == [:new_ride]
  expect verdicts([plain(40.0)], logged) == [:probably_logged(0)]
  expect verdicts([plain(40.0), strava("1", 9.0)], logged) == [:new_ride, :already_logged]
}

test "a blank ID matches no other, and its ride pairs as any would" {
  expect verdicts([strava("", 9.0), strava("", 40.0)], [strava("", 40.0)])
    == [:new_ride, :probably_logged(0)]
}

test "distances pair up to 5% of the longer apart, on the same date" {
  (longer, shorter) = (plain(100.0), plain(95.0))
  too_short = Recorded { ride: Ride { ..shorter.ride, distance: shorter.ride.distance - 1 } }
  expect verdicts([shorter], [longer]) == [:probably_logged(0)]
  expect verdicts([longer], [shorter]) == [:probably_logged(0)]
  expect verdicts([too_short, plain(100.0, 19)], [longer]) == [:new_ride, :new_ride]
}

test "the closest pair goes first, then the one with the shortest ride, then the earlier lines" {
  expect verdicts([plain(10.3), plain(10.1)], [plain(10.0)]) == [:new_ride, :probably_logged(0)]
  expect verdicts([plain(101.0), plain(99.0), plain(101.0)], [plain(100.0), plain(95.0)])
    == [:new_ride, :probably_logged(0), :new_ride]
  expect verdicts([plain(9.0), plain(9.0), plain(9.0)], [plain(9.1), plain(9.1)])
    == [:probably_logged(0), :probably_logged(1), :new_ride]
}

// The three steps under "Adding rides" in README.md, one by one. It ranks every pair, and shares no
// code with `verdicts`.
fn model(added: [Recorded], logged: [Recorded]) -> List<Verdict> {
  added_ids = added.map(found => Text(found.activity?.id else ""))
  logged_ids = logged.map(found => Text(found.activity?.id else ""))
  var found = List.filled(added.size, Verdict.new_ride), pairs = List<(Int, Int, Size, Size)>()
  for at, id in added_ids {
    if id != "" and (logged_ids.has(id) or added_ids[..at].has(id)) {
      found[at] = :already_logged
      continue
    }

    for other, other_id in logged_ids {
      if other_id != "" and (id != "" or added_ids.has(other_id)) { continue }
      if added[at].ride.date != logged[other].ride.date { continue }
      lengths = [added[at].ride.distance, logged[other].ride.distance].sorted()
      apart = lengths[1] - lengths[0]
      if apart * 100 <= lengths[1] * 5 { pairs.push((apart, lengths[0], other, at)) }
    }
  }

  for (_, _, other, at) in pairs.sorted() {
    if found[at] == :new_ride and not found.has(:probably_logged(other)) {
      found[at] = :probably_logged(other)
    }
  }

  found
}

// There are few dates, lengths and IDs, so that most rides have rivals and ties.
fn crowd(edit rng: random.Rng, lengths: Int) -> List<Recorded> {
  List.filled_by(rng.below(10), _ => {
    (miles, day) = (100.0 - F64(rng.below(lengths)), 18 + rng.below(5) / 4)
    match rng.below(8) {
      0 => strava("", miles, day)
      1..=3 => strava("{rng.below(12)}", miles, day)
      else => plain(miles, day)
    }
  })
}

test "crowded days are sorted as the plain model sorts them" (seed: u32) {
  var rng = random.new(seed)
  for lengths in 1..=20 {
    (added, logged) = (crowd(edit rng, lengths), crowd(edit rng, lengths))
    expect verdicts(added, logged) == model(added, logged)
  }
}

test "once the new rides are in the log, none of the same rides is new" (seed: u32) {
  var rng = random.new(seed)
  for lengths in 1..=20 {
    added = crowd(edit rng, lengths)
    var logged = crowd(edit rng, lengths)
    for at, verdict in verdicts(added, copy logged) {
      if verdict == :new_ride { logged.push(added[at]) }
    }

    expect not verdicts(added, logged).has(:new_ride)
  }
}

test "a thousand rides on one date are paired, whether they're alike or all different" {
  set_time_limit(120s)
  step = each(0.0, 0.002)
  logged = List.filled_by(1000, at => plain(100.0 + step * F64(at)))
  added = List.filled_by(1001, at => plain(100.001 + step * F64(1000 - at)))
  expect verdicts(added, logged).count(verdict => verdict == :new_ride) == 1
}
