// The rides that the rider has imagined, and the targets that each would help.
import icons { Icon }
import ../rules/days { Ride }
import ../rules/imagined { Help, help_from_each }
import ../state/plan
import ../state/rider
import ./ride_form { RideForm }
import ./words { describe_help, show_date }

pub view Imagine() {
  live helps = help_from_each(plan.imagined_rides, rider.rides, rider.side, rider.unit)

  <section class="sheet stack" aria-label="Imagined rides">
    <header>
      <h2>"What if you rode…"</h2>
      if plan.imagined_rides.size > 1 {
        <button class="ghost small" on.click={plan.remove(plan.imagined_rides)}>"Clear all"</button>
      }
    </header>
    <RideForm/>
    if @helps.is_empty() {
      <p class="muted">
        "Imagined rides show in green, and never change your log. "
        "One with no date goes on your next free Saturday."
      </p>
    } else {
      <ul id="imagined">
        for at, help in reverse @helps key at {
          ride = plan.imagined_rides.get(at) else continue
          <ImaginedRide ride={ride} help={help}/>
        }
      </ul>
    }
  </section>
}

view ImaginedRide(ride: Ride, help: Help) {
  live name = "{rider.unit.show(ride.distance)} on {show_date(ride.date)}"

  <li class.helps={help.covers(plan.target)}>
    <div>
      <strong>{@name}</strong>
      <small>{describe_help(ride, help, rider.unit)}</small>
    </div>
    <button class="ghost icon small" aria-label="Remove {@name}" on.click={plan.remove([ride])}>
      <Icon name={icons.x}/>
    </button>
    <Reach help={help}/>
  </li>
}

// A strip of all the targets, on which those that a ride helps are filled in.
view Reach(help: Help) {
  live count = plan.last_target - rider.side
  live helped = max(help.last - help.first + 1, 0)

  <svg
    class="reach"
    viewBox="{plan.first_target} 0 {@count} 10"
    preserveAspectRatio="none"
    aria-hidden="true"
  >
    <rect class="all" x={plan.first_target} y="3" width={@count} height="4"/>
    <rect class="helped" x={help.first} y="2" width={@helped} height="6"/>
    <path d="M{plan.target}.5 0v10"/>
  </svg>
}
