// Rows as Strava and Garmin export them.
import time { Date }

pub const garmin_heading = "Activity Type,Date,Title,Distance"
pub const strava_heading = "Activity ID,Activity Date,Activity Name,Activity Type,Distance,Distance"

// In Sydney these are a Saturday afternoon and a Sunday morning.
pub const first_strava_row = `1,"May 18, 2024, 3:00:00 AM",Out,Ride,40.00,40000.0`
pub const second_strava_row = `2,"May 18, 2024, 9:00:00 PM",Out,Ride,60.00,60000.0`

// One Strava ride a day. `ride_on` gives each day's sport and meters.
pub fn export_of(days: Size, ride_on: fn(Int) -> (Text, Int)) -> Text {
  var text = "{strava_heading}\n"
  for day in 0..days {
    (sport, meters) = ride_on(day)
    text.add("{day},{Date.from_day_number(9000 + day)} 9:00:00,Out,{sport},0,{meters}\n")
  }

  text
}
