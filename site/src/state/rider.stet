// The rider's log, and all that follows from it alone.
import locale
import storage
import ../reading/log { RideLog }
import ../rules/days { add_up }
import ../rules/distance { Unit }
import ../rules/history
import ../rules/staircase { Staircase }
import ../sample { sample_log }

live saved_log = storage.slot<RideLog?>("log", none)
live saved_unit = storage.slot("unit", Unit.miles)

pub live own_log = @saved_log.value

// The unit that the square is counted in.
pub live unit = @saved_unit.value

pub live browser_zone = locale.zone_name()

live reading = (@own_log else sample_log).or_in_zone(@browser_zone).read()
pub live unread_lines = @reading.skipped.size
pub live rides = @reading.rides
pub live calendar = add_up(@rides)
pub live stairs = Staircase(@calendar, @unit)
pub live side = @stairs.side()
pub live steps = history.steps(@calendar, @unit)
pub live seasons = history.seasons(@calendar, @unit)

pub fn count_in(chosen: Unit) { @saved_unit.set(chosen) }

// With none, the page goes back to the sample.
pub fn use_log(log: RideLog?) {
  if @own_log is none and log is some(first) { count_in(first.unit) }
  @saved_log.set(log)
}
