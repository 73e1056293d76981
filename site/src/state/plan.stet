// What the rider is aiming for, and the rides that she has imagined.
import locale
import storage
import time { Date }
import widgets/toasts
import ../rules/days { Ride, add_up }
import ../rules/distance { Unit }
import ../rules/imagined { free_saturdays, rides_needed }
import ../rules/staircase { Staircase }
import ./rider

live saved = storage.slot("imagined", List<Ride>())

// A number that suits miles doesn't suit kilometers, so each unit has its own.
var chosen = Map<Unit, Int>()

pub var today = date_now()

fn date_now() -> Date {
  locale.local_date(Clock.now()) else panic("the clock is far outside the calendar")
}

// A page may be left open for days. One long sleep until midnight would run late on a laptop.
task follow_the_calendar {
  loop {
    await sleep(5s)
    @today = date_now()
  }
}

pub live imagined_rides = @saved.value

// These count the imagined rides along with the logged ones.
pub live rides = rider.rides + @imagined_rides
pub live calendar = add_up(@rides)
pub live stairs = Staircase(@calendar, rider.unit)
pub live side = @stairs.side()

pub live first_target = rider.side + 1
pub live last_target = @stairs.last_target()
pub live target = (@chosen.get(rider.unit) else 0).clamp(@first_target, @last_target)

pub fn aim_for(wanted: Int) { @chosen[rider.unit] = wanted }

pub fn aim_for_next() { @chosen.clear() }

pub fn saturdays(count: Size) -> List<Date> { free_saturdays(@rides, @today, count) }

pub fn imagine(more: [Ride]) { @saved.change(all => all.extend(more)) }

// Imagines just the days that the target still needs.
pub fn imagine_needed() { imagine(rides_needed(@rides, @target, rider.unit, @today)) }

// Rides are found by value, since another tab may have moved them in the list.
pub fn forget(unwanted: [Ride]) {
  @saved.change(all => {
    for ride in unwanted {
      if all.find_last_where(other => other == ride) is some(at) { _ = all.remove(at) }
    }
  })
}

// Forgets the rides with a notice, whose Undo brings them back.
pub action remove(rides: List<Ride>, reason: Text = "") {
  overlap if running

  forget(rides)
  notice = "Removed {rides.size.with_noun("imagined ride", "imagined rides")}{reason}."
  if await toasts.show_with_button(notice, "Undo") { imagine(rides) }
}

live has_own_log = rider.own_log is not none

// What was imagined for the made-up rider isn't brought back for a real one, or the other way.
task withdraw_undo {
  restart on @has_own_log

  remove.stop()
}
