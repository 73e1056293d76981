// The rider's log, and all that follows from it alone.
import ../rules/days { add_up }
import ../rules/distance { Unit }
import ../rules/staircase { Staircase }
import ../sample { sample_log }

// The unit that the square is counted in.
pub var unit = Unit.miles

pub live reading = sample_log.read()
pub live calendar = add_up(@reading.rides)
pub live stairs = Staircase(@calendar, @unit)
pub live side = @stairs.side()

pub fn count_in(chosen: Unit) { @unit = chosen }
