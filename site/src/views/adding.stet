// What both ways of adding to the log do once the rider confirms.
import widgets/toasts
import ../reading/log { RideLog }
import ../rules/recorded { Recorded }
import ../state/march
import ../state/plan
import ../state/rider
import ./imagine { remove_ridden }

// `blank` is as for rider.add_rides. Returns false if nothing was added.
pub fn add_to_log(more: [Recorded], blank: RideLog) -> Bool {
  rider.catch_up()
  (is_first, before, old_side) = (rider.own_log is none, rider.rides, rider.own_side)
  if not rider.add_rides(more, blank) {
    say_log_changed()
    return false
  }

  growth = if rider.side == old_side {
    ""
  } else {
    " Your square goes from {old_side} to {rider.side}."
  }

  toasts.show("Added {more.size.with_noun("ride", "rides")}.{growth}", duration: 10s)
  if is_first {
    // What was imagined for the made-up rider isn't carried over to a real one.
    plan.forget(plan.imagined_rides)
    plan.aim_for_next()
    march.from_the_start()
  } else {
    remove_ridden(before)
  }

  true
}

pub fn say_log_changed() {
  toasts.show("Your log has just changed, so nothing was added. Check it again.", kind: :warning)
}
