// Which of a log's rides count, since many riders only count the road.
import ./days { Ride, add_up }
import ./recorded { Recorded }

pub fn counted_rides(logged: [Recorded], counts_indoor: Bool) -> List<Ride> {
  claim if counts_indoor { result == logged.map(found => found.ride) }
  claim if not counts_indoor {
    result == logged.filter(found => not found.is_indoor).map(found => found.ride)
  }

  // The headline gives this difference as the number of indoor rides that are left out.
  claim logged.size - result.size
    == if counts_indoor { 0 } else { logged.count(found => found.is_indoor) }

  logged.filter(found => found.counts(counts_indoor)).map(found => found.ride)
}

// Unticked, the days that are ranked have none of the trainer's distance and all of the road's,
// even on a date that has both.
pub proof fn days_are_just_the_road(logged: [Recorded]) {
  claim if add_up(counted_rides(logged, false)) returns days {
    every day in days {
      day.distance == logged.sum(found => if found.ride.date == day.date and not found.is_indoor {
        found.ride.distance
      } else {
        0
      })
    }
      and every found in logged {
        found.is_indoor or any day in days { day.date == found.ride.date }
      }
  }
}
