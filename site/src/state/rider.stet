// The rider's log, and all that follows from it alone.
import locale
import storage
import ../reading/dates { DateOrder }
import ../reading/log { RideLog }
import ../reading/writing { with_rides }
import ../rules/days { add_up }
import ../rules/distance { Unit }
import ../rules/history
import ../rules/indoor { counted_rides }
import ../rules/recorded { Recorded }
import ../rules/staircase { Staircase }
import ../sample { sample_log }
import ./language

live saved_log = storage.slot<RideLog?>("log", none)
live saved_unit = storage.slot("unit", Unit.miles)
live saved_counts_indoor = storage.slot("counts_indoor", true)

pub live own_log = @saved_log.value

// A change that couldn't be saved stays in `saved_log`, and its next save includes it. This slot
// is never written, so it has what a reload would show.
live stored_log = storage.slot<RideLog?>("log", none)
pub live is_unsaved = @saved_log.has_failed and @own_log != @stored_log.value

// The unit that the square is counted in.
pub live unit = @saved_unit.value

pub live counts_indoor = @saved_counts_indoor.value

pub live browser_zone = locale.zone_name()
pub var browser_order = language.date_order()

live reading = (@own_log else sample_log).or_in_zone(@browser_zone).read()
pub live unread_lines = @reading.skipped.size
pub live has_indoor_rides = @reading.recorded.any(found => found.is_indoor)

// Every drawing and figure starts from these, so none of them has a ride that's left out.
pub live rides = counted_rides(@reading.recorded, @counts_indoor)
pub live rides_left_out = @reading.recorded.size - @rides.size
pub live calendar = add_up(@rides)
pub live stairs = Staircase(@calendar, @unit)
pub live side = @stairs.side()
pub live steps = history.steps(@calendar, @unit)
pub live seasons = history.seasons(@calendar, @unit)

// The made-up rider's rides and square aren't hers. These are all of her own as the log has them,
// even those that are left out.
pub live all_own_recorded: List<Recorded> = if @own_log is none { [] } else { @reading.recorded }
pub live own_side = if @own_log is none { 0 } else { @side }

// The log as this tab's last adding left it.
var added_to: RideLog? = none
pub live was_added_to_here = @own_log is not none and @own_log == @added_to

pub fn count_in(chosen: Unit) { @saved_unit.set(chosen) }

pub fn count_indoor(is_wanted: Bool) { @saved_counts_indoor.set(is_wanted) }

// With none, the page goes back to the sample.
pub fn use_log(log: RideLog?) {
  if @own_log is none and log is some(first) { count_in(first.unit) }
  @saved_log.set(log)
}

// A tab that was frozen may have missed what another saved.
pub fn catch_up() { @saved_log.read_again() }

// If she has no log, it begins with `first_unit` and `first_order`. If it has no zone, it takes
// `new_zone`. Returns false if nothing was added.
pub fn add_rides(
  more: [Recorded],
  first_unit: Unit,
  first_order: DateOrder,
  new_zone: Text?,
) -> Bool {
  empty = RideLog { text: "", unit: first_unit, order: first_order }
  stand_in = @browser_zone
  is_added = @saved_log.change(log => {
    log = with_rides(log else empty, more, new_zone, stand_in) else return false
    true
  })

  if is_added { @added_to = @own_log }
  is_added
}
