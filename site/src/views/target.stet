// Chooses a target, and says what it would take.
import icons { Icon }
import ../rules/imagined { top_up }
import ../state/plan
import ../state/rider
import ../state/scene
import ./close_up { CloseUp }
import ./words { show_date }

pub view Target() {
  live needed = plan.stairs.days_needed(plan.target)
  live logged = rider.stairs.days_reaching(plan.target)
  live added = plan.stairs.days_reaching(plan.target) - @logged

  <section class="sheet stack" aria-label="Your target">
    <Chooser/>
    <p role="status">
      <span id="needed">
        if @needed == 0 {
          <strong class="reached">"Your imagined rides would do it."</strong>
        } else {
          <strong>{@needed.with_noun("more day", "more days")}</strong>
          " of at least {rider.unit.spell(plan.target)}"
        }
      </span>
      <span id="so-far" class="muted">
        "Your log has {@logged} of the {plan.target}"
        if @added > 0 { ", and imagined rides add {@added}." } else { "." }
      </span>
    </p>
    if close_up.is_useful { <CloseUp class="narrow-only"/> }
    if @needed > 0 {
      <button on.click={plan.imagine_needed()}>
        <Icon name={icons.sparkles}/>
        if @needed == 1 { "Imagine that day" } else { "Imagine those {@needed} days" }
      </button>
    }
    <NearMisses most={min(@needed, 4)}/>
  </section>
}

view Chooser() {
  // The note shares the heading's line, so that the slider doesn't jump as a replay ends.
  <header>
    <h2>"To make it {plan.target}"</h2>
    if not scene.is_present { <span id="todays" class="badge">"Today’s target"</span> }
  </header>
  <div class="chooser">
    <button
      class="icon small"
      aria-label="Smaller target"
      disabled={plan.target == plan.first_target}
      on.click={plan.aim_for(plan.target - 1)}
    >
      <Icon name={icons.minus}/>
    </button>
    <input
      type="range"
      aria-label="Target"
      min={plan.first_target}
      max={plan.last_target}
      value={plan.target}
      on.input={plan.aim_for(value)}
    />
    <button
      class="icon small"
      aria-label="Larger target"
      disabled={plan.target == plan.last_target}
      on.click={plan.aim_for(plan.target + 1)}
    >
      <Icon name={icons.plus}/>
    </button>
  </div>
}

view NearMisses(most: Size) {
  live misses = plan.stairs.near_misses(plan.target, most)

  if @misses.is_empty() { return }
  <div>
    <h3>"Days that came closest"</h3>
    <ul id="misses">
      for day in @misses key day.date {
        extra = top_up(day, plan.target, rider.unit)
        <li class.imagined={plan.imagined_rides.any(ride => ride.date == day.date)}>
          <span>{show_date(day.date)}</span>
          <span>{rider.unit.show(day.distance)}</span>
          <span class="short">"{rider.unit.show(extra.distance)} short"</span>
          <button
            class="link"
            aria-label="Top up {show_date(day.date)}"
            on.click={plan.imagine([extra])}
          >
            "Top up"
          </button>
        </li>
      }
    </ul>
  </div>
}
