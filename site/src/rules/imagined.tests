import ./days { add_up }
import ./helpers { date, miles, ride }
import ./staircase { Staircase }

test "a ride on a free date helps each target from the next one to its own length" {
  expect help_from(ride("2027-01-09", 12.9), [ride("2027-01-08", 50.0)], 4, :miles)
    == Help { already: 0, first: 5, last: 12 }
}

test "a second ride on a date only helps the targets that the day hadn't reached" {
  expect help_from(ride("2027-01-08", 2.5), [ride("2027-01-08", 50.5)], 4, :miles)
    == Help { already: miles(50.5), first: 51, last: 53 }
}

test "free Saturdays leave out today, and any that has a ride" {
  found = free_saturdays([ride("2027-01-23", 1.0)], date("2027-01-09"), 2)
  expect found == [date("2027-01-16"), date("2027-01-30")]
}

// These fall on only a few dates, so that they often share one.
fn crowded_ride(day: u8, tenths: u8) -> Ride { ride("2024-01-1{day % 8}", F64(tenths % 64) / 10.0) }

test "a ride helps just the future targets that it gives another day" (
  logged: List<(u8, u8)>,
  day: u8,
  tenths: u8,
  unit: Unit,
) {
  rides = logged.map(pair => crowded_ride(pair.0, pair.1))
  extra = crowded_ride(day, tenths)
  before = Staircase(add_up(rides), unit)
  after = Staircase(add_up(rides + [extra]), unit)
  help = help_from(extra, rides, before.side(), unit)
  for target in 0..40 {
    expect before.days_needed(target) - after.days_needed(target) == Int(help.covers(target))
  }
}

test "imagined rides on one date share out its targets, after the logged ones" {
  imagined = [ride("2027-01-08", 2.0), ride("2027-01-09", 6.0), ride("2027-01-08", 0.5)]
  expect help_from_each(imagined, [ride("2027-01-08", 4.5)], 1, :miles) == [
    Help { already: miles(4.5), first: 5, last: 6 },
    Help { already: 0, first: 2, last: 6 },
    Help { already: miles(6.5), first: 7, last: 7 },
  ]
}

test "the rides that a target needs go on Saturdays that have none, however short" {
  rides = [ride("2027-01-16", 0.0), ride("2027-01-02", 3.0), ride("2027-01-30", 2.5)]
  expect rides_needed(rides, 3, :miles, date("2027-01-08"))
    == [ride("2027-01-09", 3.0), ride("2027-01-23", 3.0)]
  expect rides_needed(rides, 2, :miles, date("2027-01-08")).is_empty()
}
