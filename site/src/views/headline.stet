import ../state/plan
import ../state/rider
import ./words { count_days }

pub view Headline() {
  <div class="headline">
    <strong id="side">"{rider.side}"</strong>
    <div>
      <h2 id="meaning">"{count_days(rider.side)} of at least {rider.unit.spell(rider.side)}"</h2>
      <p id="totals" class="muted">
        if rider.own_log is none { "A made-up rider’s log: " }
        total = rider.calendar.sum(day => day.distance)
        "{rider.unit.show(total)} in {count_days(rider.calendar.size)} of riding"
      </p>
    </div>
    if plan.side > rider.side { <span id="could-be"><b>"{plan.side}"</b>" imagined"</span> }
  </div>
}
