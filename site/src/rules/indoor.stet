// Which of a log's rides count, since many riders only count the road.
import ./days { Ride }
import ./recorded { Recorded }

pub fn counted_rides(logged: [Recorded], counts_indoor: Bool) -> List<Ride> {
  logged.filter(found => found.counts(counts_indoor)).map(found => found.ride)
}
