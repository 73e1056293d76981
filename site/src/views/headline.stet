import ../state/rider

pub view Headline() {
  <div class="headline">
    <strong id="side">"{rider.side}"</strong>
    <div>
      <h2 id="meaning">
        "{rider.side.with_noun("day", "days")} of at least {rider.unit.spell(rider.side)}"
      </h2>
      <p id="totals" class="muted">
        total = rider.calendar.sum(day => day.distance)
        "{rider.unit.show(total)} in {rider.calendar.size.with_noun("day", "days")} of riding"
      </p>
    </div>
  </div>
}
