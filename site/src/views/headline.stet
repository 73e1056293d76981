import ../state/rider
import ../state/scene
import ./words { count_days }

pub view Headline() {
  <div class="headline">
    <strong id="side" class.long={scene.logged_side >= 100}>"{scene.logged_side}"</strong>
    <div>
      <h2 id="meaning">
        "{count_days(scene.logged_side)} of at least {rider.unit.spell(scene.logged_side)}"
      </h2>
      <p id="totals" class="muted">
        if rider.own_log is none { "A made-up rider’s log: " }
        total = scene.logged.days.sum(day => day.distance)
        "{rider.unit.show(total)} in {count_days(scene.logged.days.size)} of riding"
      </p>
      if rider.is_unsaved { <Unsaved/> }
      if rider.rides_left_out > 0 {
        <p id="left-out" class="muted">
          "{rider.rides_left_out.with_noun("indoor ride", "indoor rides")} left out"
        </p>
      } else if rider.rides.is_empty() {
        <p id="no-rides" class="danger">
          "No rides were found in your log. Edit it to mend or add some."
        </p>
      }
      if rider.unread_lines > 0 {
        <p id="unread" class="danger">
          "{rider.unread_lines.with_noun("line", "lines")} couldn’t be read. Edit your log to see why."
        </p>
      }
    </div>
    if scene.side > scene.logged_side {
      <span id="could-be"><b>"{scene.side}"</b>" imagined"</span>
    }
  </div>
}

view Unsaved() {
  <p id="unsaved" class="danger" role="alert">
    if rider.own_log is none {
      "Your log couldn’t be removed from this browser, and will be back after a reload."
    } else {
      "Your log isn’t saved, so its changes will be lost when you leave. "
      "You can copy its text from the editor."
    }
  </p>
}
