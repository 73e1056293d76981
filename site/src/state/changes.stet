// Each way of changing the log, and what follows for the plans, the target and the chart.
import widgets/toasts
import ../reading/dates { DateOrder }
import ../reading/log { RideLog }
import ../rules/days { Ride }
import ../rules/distance { Unit }
import ../rules/imagined { ridden_plans }
import ../rules/recorded { Recorded }
import ./march
import ./plan
import ./rider

pub fn build_log(log: RideLog) {
  before = rider.rides
  replace_log(log)
  remove_ridden(before)
}

pub fn forget_log() { replace_log(none) }

// What was imagined for the made-up rider isn't carried over to a real one, or back.
fn replace_log(log: RideLog?) {
  if (log is none) != (rider.own_log is none) { plan.forget(plan.imagined_rides) }
  rider.use_log(log)
  start_afresh()
}

// The parameters are those of rider.add_rides. Returns false if nothing was added.
pub fn add_to_log(
  more: [Recorded],
  first_unit: Unit,
  first_order: DateOrder,
  new_zone: Text? = none,
) -> Bool {
  rider.catch_up()
  (is_first, before, old_side) = (rider.own_log is none, rider.rides, rider.own_side)
  if not rider.add_rides(more, first_unit, first_order, new_zone) {
    say_log_changed()
    return false
  }

  say_added(more.size, old_side)

  // Her first rides replace the made-up log.
  if is_first {
    plan.forget(plan.imagined_rides)
    start_afresh()
  } else {
    remove_ridden(before)
  }

  true
}

fn start_afresh() {
  plan.aim_for_next()
  march.from_the_start()
}

// Removes the plans for each date on which the log has more rides than it had `before`.
fn remove_ridden(before: [Ride]) {
  ridden = ridden_plans(plan.imagined_rides, before, rider.rides)
  [first, ..] = ridden else return
  days = if ridden.all(ride => ride.date == first.date) { "that day" } else { "those days" }
  plan.remove(ridden, reason: ", since you’ve logged {days}")
}

fn say_added(count: Int, old_side: Int) {
  growth = if rider.side == old_side {
    ""
  } else {
    " Your square goes from {old_side} to {rider.side}."
  }

  toasts.show("Added {count.with_noun("ride", "rides")}.{growth}", duration: 10s)
}

pub fn say_log_changed() {
  toasts.show("Your log has just changed, so nothing was added. Check it again.", kind: :warning)
}
