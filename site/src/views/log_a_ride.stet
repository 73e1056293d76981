// The dialog that puts one ride in the log.
import icons { Icon }
import time { Date }
import widgets/dialog { Dialog }
import ../reading/new_ride { Refusal, read_new_ride }
import ../rules/days { Ride }
import ../rules/recorded { Recorded }
import ../state/changes { add_to_log }
import ../state/plan
import ../state/rider
import ./words { show_date }

var is_open = false
var typed = ""
var date: Date? = none

type Entry = blank | refused(Refusal) | ready(Ride)

live entry = entry_of(@typed, @date)

fn entry_of(distance: Str, day: Date?) -> Entry {
  if distance.is_blank() { return :blank }
  :ready(read_new_ride(distance, rider.unit, day, plan.today) catch refusal {
    return :refused(refusal)
  })
}

fn open() { (@is_open, @typed, @date) = (true, "", plan.today) }

fn confirm() {
  :ready(ride) = @entry else return
  if add_to_log([Recorded { ride }], rider.unit, rider.browser_order) { @is_open = false }
}

pub view LogRideButton() {
  <button class.primary={rider.own_log is not none} on.click={open()}>
    <Icon name={icons.bike}/>"Log a ride"
  </button>
  if @is_open {
    <Dialog aria-label="Log a ride that you’ve done" on.close={@is_open = false}>
      <form on.submit={confirm()}>
        <hgroup>
          <h2>"Log a ride"</h2>
          <p class="muted">
            if rider.own_log is none {
              "A ride that you’ve really done. It starts your own log, in place of the made-up one."
            } else {
              "A ride that you’ve really done. It’s saved in your log, and counts toward your square."
            }
          </p>
        </hgroup>
        <div class="columns fields">
          <label>
            "Distance ridden"
            <input
              inputmode="decimal"
              autocomplete="off"
              autofocus
              placeholder={rider.unit.symbol}
              value={edit @typed}
            />
          </label>
          <label>"Date ridden" <input type="date" max="{plan.today}" value={edit @date}/></label>
        </div>
        <p id="to-log" role="status">
          match @entry {
            :blank => <span class="muted">"In {rider.unit.plural}, unless you name a unit."</span>
            :refused(refusal) => <span class="danger">{refusal.advice()}</span>
            :ready(ride) => "Adds {rider.unit.show(ride.distance)} on {show_date(ride.date)}."
          }
        </p>
        <footer>
          <button type="button" on.click={@is_open = false}>"Cancel"</button>
          <button class="primary" disabled={@entry is not :ready(_)}>"Save to my log"</button>
        </footer>
      </form>
    </Dialog>
  }
}
