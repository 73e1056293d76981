// A ride as a log has it, which may say more than its date and distance.
import ./days { Ride }

// What Strava's export says of a ride. `id` may be blank. `start` has the row's own date and any
// time, before they're moved to a zone, and reads the same in either order of day and month.
pub data Activity { id: Text, start: Text }

pub data Recorded { ride: Ride, activity: Activity? = none }
