import random
import ../reading/helpers as reading_helpers { rides_in }
import ../reading/log { RideLog }
import ../reading/writing { with_rides }
import ./helpers { miles, ride }

test "rides on logged dates are listed newest first, with their partners and that day's riding" {
  logged = rides_in("2024-05-18 10\n2024-05-18 30\n2024-05-20 5")
  added = rides_in("2024-05-18 29\n2024-05-21 7\n2024-05-20 6\n2024-05-18 2")
  expect listed(offers(added, logged, true))
      .map(offer => (offer.found, offer.partner, offer.that_day))
    == [
      (added[2], none, Riding { rides: 1, distance: miles(5.0) }),
      (added[0], logged[1], Riding { rides: 2, distance: miles(40.0) }),
      (added[3], none, Riding { rides: 2, distance: miles(40.0) }),
    ]
}

test "a tick overrules the guess for just its own ride, and never on a free date" {
  added = rides_in("2024-05-18 10\n2024-05-18 10\n2024-05-18 10\n2024-05-19 10")
  offered = offers(added, rides_in("2024-05-18 10"), true)
  expect offered.map(offer => offer.is_taken(Ticks())) == [false, true, true, true]

  var ticks = Ticks()
  for (at, is_ticked) in [(0, true), (2, false), (3, false)] {
    ticks[offered[at].checkbox] = is_ticked
  }

  expect offered.map(offer => offer.is_taken(ticks)) == [true, true, false, true]
  expect rides_to_add(offered, ticks).map(found => found.ride)
    == [ride("2024-05-18", 10.0), ride("2024-05-18", 10.0), ride("2024-05-19", 10.0)]
}

test "a ride that's left out isn't in its day's riding, and only gets its own partner listed" {
  logged = rides_in("Date,Miles,Type\n2024-05-18,2\n2024-05-18,8,Indoor\n2024-05-20,10,Indoor")
  added = rides_in("2024-05-18 5\n2024-05-20 10\n2024-05-20 20")
  offered = offers(added, logged, false)
  expect listed(offered).map(offer => (offer.found, offer.partner, offer.that_day))
    == [(added[1], logged[2], none), (added[0], none, Riding { rides: 1, distance: miles(2.0) })]

  expect rides_to_add(offered, Ticks()) == [added[0], added[2]]
  expect rides_to_add(offered, Map.of(offered, offer => (offer.checkbox, true))) == added
}

test "a tick doesn't move to an indoor ride of the same length that's put above its own" {
  (heading, logged) = ("Date,Miles,Type", rides_in("2024-05-18 2"))
  road = rides_in("{heading}\n2024-05-18,10")
  ticks = Map.of(offers(road, logged, false), offer => (offer.checkbox, false))
  turbo = rides_in("{heading}\n2024-05-18,10,Indoor")
  expect rides_to_add(offers(turbo + road, logged, false), ticks) == turbo
}

// Sheets of all kinds, whose rides crowd a few dates and lengths. 160.9344 km is 100 miles.
fn crowded_text(edit rng: random.Rng) -> Text {
  lines = List.filled_by(rng.below(8), _ => {
    (day, length) = (3 + rng.below(2), 97 + rng.below(8))
    id = if rng.chance(0.2) { "" } else { "{rng.below(8)}" }
    sport = if rng.chance(0.3) { "Virtual Ride" } else { "Ride" }
    match rng.below(4) {
      0 => "Date,Distance,Sport\n05/0{day}/2024,{length},{sport}"
      1 => "Date;Km\n2024-05-0{day};{length + 60},9344"
      else => "Activity ID,Activity Date,Distance,Distance,Activity Type\n"
        + "{id},2024-05-0{day} {rng.below(24)}:00,0,{length + 60}934.{rng.below(1_000_000)},{sport}"
    }
  })

  lines.join("\n")
}

test "with the ticks left alone, a text that's been added has nothing more to add" (seed: u32) {
  var rng = random.new(seed)
  var log = RideLog { text: crowded_text(edit rng), zone: "Australia/Sydney" }
  for _ in 0..3 {
    added =
      RideLog { text: crowded_text(edit rng), order: :month_first, zone: log.zone }.read().recorded
    before = log.read().recorded
    promised = rides_to_add(offers(added, before, rng.chance(0.5)), Ticks())
    if promised.is_empty() { continue }

    log = with_rides(log, promised, none, none) else panic("they were refused")
    expect log.read().recorded == before + promised
    for counts_indoor in [true, false] {
      expect rides_to_add(offers(added, log.read().recorded, counts_indoor), Ticks()) == []
    }
  }
}
