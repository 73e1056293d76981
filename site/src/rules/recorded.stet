// A ride as a log has it, which may say more than its date and distance.
import ./days { Ride }

// What Strava's export says of a ride. `id` may be blank. `start` has the row's own date and any
// time, before they're moved to a zone, and reads the same in either order of day and month.
pub data Activity { id: Text, start: Text }

pub data Recorded { ride: Ride, activity: Activity? = none, is_indoor: Bool = false }

// Only an ID tells one Strava ride from another, so a row without one is like any other ride.
pub fn Recorded.strava_id(self) -> Text? {
  if @activity is some(activity) and not activity.id.is_empty() { activity.id } else { none }
}

pub fn Recorded.counts(self, counts_indoor: Bool) -> Bool { counts_indoor or not @is_indoor }
