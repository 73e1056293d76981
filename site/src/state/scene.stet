// What the chart and its headline show. That's the present along with the rider's plans, or else
// just her log as it stood on the date that's being replayed.
import ./plan
import ./replay
import ./rider

pub live is_present = replay.date is none

pub live logged = match replay.date {
  some(date) => rider.stairs.as_of(date)
  none => rider.stairs
}

pub live logged_side = @logged.side()
pub live imagined_rides = if @is_present { plan.imagined_rides } else { [] }
pub live stairs = if @is_present { plan.stairs } else { @logged }
pub live side = @stairs.side()
pub live target = if @is_present { plan.target } else { @side + 1 }
