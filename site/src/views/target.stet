// Chooses a target, and says what it would take.
import icons { Icon }
import ../rules/imagined { top_up }
import ../state/plan
import ../state/rider
import ./words { show_date }

pub view Target() {
  live needed = rider.stairs.days_needed(plan.target)

  <section class="sheet stack" aria-label="Your target">
    <Chooser/>
    <p>
      <span id="needed">
        <strong>{@needed.with_noun("more day", "more days")}</strong>
        " of at least {rider.unit.spell(plan.target)}"
      </span>
      <span id="so-far" class="muted">
        "Your log has {rider.stairs.days_reaching(plan.target)} of the {plan.target}."
      </span>
    </p>
    <NearMisses/>
  </section>
}

view Chooser() {
  <h2>"To make it {plan.target}"</h2>
  <div class="chooser">
    <button
      class="icon small"
      aria-label="Smaller target"
      disabled={plan.target == plan.first_target}
      on.click={plan.aim_for(plan.target - 1)}
    >
      <Icon name={icons.minus}/>
    </button>
    <input
      type="range"
      aria-label="Target"
      min={plan.first_target}
      max={plan.last_target}
      value={plan.target}
      on.input={plan.aim_for(value)}
    />
    <button
      class="icon small"
      aria-label="Larger target"
      disabled={plan.target == plan.last_target}
      on.click={plan.aim_for(plan.target + 1)}
    >
      <Icon name={icons.plus}/>
    </button>
  </div>
}

view NearMisses() {
  live misses = rider.stairs.near_misses(plan.target, min(rider.stairs.days_needed(plan.target), 4))

  if @misses.is_empty() { return }
  <div>
    <h3>"Days that came closest"</h3>
    <ul id="misses">
      for day in @misses key day.date {
        extra = top_up(day, plan.target, rider.unit)
        <li>
          <span>{show_date(day.date)}</span>
          <span>{rider.unit.show(day.distance)}</span>
          <span class="short">"{rider.unit.show(extra.distance)} short"</span>
        </li>
      }
    </ul>
  </div>
}
