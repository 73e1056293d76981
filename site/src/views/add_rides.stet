// The dialog that adds pasted rides to the log, without counting any twice.
import icons { Icon }
import widgets/dialog { Dialog }
import ../reading/log { RideLog }
import ../rules/days { add_up }
import ../rules/indoor { counted_rides }
import ../rules/offers { Ticks, offers, rides_to_add }
import ../rules/staircase { Staircase }
import ../state/changes { add_to_log, say_log_changed }
import ../state/draft { log_draft }
import ../state/rider
import ./checklist { Checklist }
import ./log_fields { LogOptions, LogSource }
import ./log_preview { LogPreview }

var is_open = false
var ticks = Ticks()

live draft = log_draft(:adding)

// A log from before there were zones may have Strava rows, which follow the browser's.
live zone_moves_log = @draft.asks_zone
  and not @draft.lacks_zone
  and rider.own_log is some(log)
  and RideLog { ..log, zone: @draft.zone }.read().recorded != rider.all_own_recorded

live offered = offers(@draft.reading.recorded, rider.all_own_recorded, rider.counts_indoor)
live to_add = rides_to_add(@offered, @ticks)

live new_rides = counted_rides(rider.all_own_recorded + @to_add, rider.counts_indoor)
live new_side = Staircase(add_up(@new_rides), rider.unit).side()

fn open() {
  @is_open = true
  if @draft.text.is_blank() { @draft.choose_unit(rider.own_log?.unit else rider.unit) }
}

fn close() {
  @is_open = false
  @ticks.clear()
  @draft.start_from(none)
  @draft.withdraw_undo()
}

fn confirm() {
  promised = copy @to_add
  rider.catch_up()
  if @to_add != promised { return say_log_changed() }
  if add_to_log(promised, @draft.unit, @draft.order, new_zone: @draft.zone_to_save) { close() }
}

pub view AddRidesButton() {
  <button on.click={open()}><Icon name={icons.list_plus}/>"Add rides"</button>
  if @is_open {
    <Dialog class="adder" aria-label="Add rides to your log" on.close={@is_open = false}>
      <form on.submit={confirm()}>
        <div class="stack fields">
          <h2>"Add rides"</h2>
          <LogSource draft={@draft}>
            "Paste rides in any form that a log can have, such as a newer export. "
            if rider.own_log is none {
              "They start your own log, in place of the made-up one."
            } else {
              "It can overlap your log."
            }
          </LogSource>
          <LogOptions draft={@draft}/>
          <ZoneNote/>
          if not @draft.text.is_blank() {
            <LogPreview text={@draft.text} reading={@draft.reading} unit={@draft.unit}/>
            <Checklist offered={@offered} ticks={edit @ticks}/>
          }
        </div>
        if not @draft.text.is_blank() { <Outcome/> }
        <footer>
          <button type="button" on.click={close()}>"Cancel"</button>
          <button
            class="primary"
            disabled={@to_add.is_empty() or @draft.lacks_zone or @zone_moves_log}
          >
            "Add to my log"
          </button>
        </footer>
      </form>
    </Dialog>
  }
}

view ZoneNote() {
  if @zone_moves_log {
    <p id="zone-note" class="danger" role="alert">
      "That zone would change the Strava rides that your log already has. "
      "To use it, choose it under Edit your log first."
    </p>
  } else if @draft.reading.has_strava_rows and rider.own_log?.zone is some(name) {
    <p id="zone-note" class="muted">"Strava’s times are moved to your log’s zone, {name}."</p>
  }
}

view Outcome() {
  <p id="outcome" role="status">
    <strong>"{@to_add.size.with_noun("ride", "rides")} to add"</strong>
    ", {(@draft.reading.recorded.size - @offered.size).with_commas()} already logged, "
    "{(@offered.size - @to_add.size).with_commas()} left unticked. "
    if @new_side == rider.own_side {
      "Your square stays at {@new_side}."
    } else {
      "Your square goes from {rider.own_side} to {@new_side}."
    }
  </p>
}
