// The dialog that adds pasted rides to the log, without counting any twice.
import icons { Icon }
import tzdata
import widgets/dialog { Dialog }
import ../reading/dates { DateOrder }
import ../reading/log { RideLog }
import ../rules/days { add_up }
import ../rules/distance { Unit }
import ../rules/indoor { counted_rides }
import ../rules/offers { Ticks, offers, rides_to_add }
import ../rules/staircase { Staircase }
import ../state/rider
import ./adding { add_to_log, say_log_changed }
import ./checklist { Checklist }
import ./log_fields { LogOptions, LogSource, file_undo }
import ./log_preview { LogPreview }
import ./zone_picker { ZonePicker }

var is_open = false

// These outlast the dialog, so that a stray click outside doesn't lose them.
var text = ""
var unit = Unit.miles
var chosen_order: DateOrder? = none
var chosen_zone: Text? = none
var ticks = Ticks()

live undo = file_undo<(Text, DateOrder?)>(on.undo: (@text, @chosen_order) = value)

// A long log takes a while to look through, so that waits until the order matters.
live usual_order = if @depends_on_order and rider.own_log is some(log) {
  log.starting_order(rider.browser_order)
} else {
  rider.browser_order
}

live guessed_order = RideLog { text: @text }.likelier_order() else @usual_order

live order = @chosen_order else @guessed_order
live depends_on_order = RideLog { text: @text, unit: @unit }.depends_on_order()

live zone = rider.own_log?.zone else @chosen_zone else rider.browser_zone
live reading = RideLog { text: @text, unit: @unit, order: @order, zone: @zone }.read()

// A zone is only saved once it's been shown.
live asks_zone = @reading.has_strava_rows and rider.own_log?.zone is none
live lacks_zone = @asks_zone and tzdata.load(@zone else "") is none

// A log from before there were zones may have Strava rows, which follow the browser's.
live zone_moves_log = @asks_zone
  and not @lacks_zone
  and rider.own_log is some(log)
  and RideLog { ..log, zone: @zone }.read().recorded() != rider.own_rides

live offered = offers(@reading.recorded(), rider.own_rides, rider.counts_indoor)
live to_add = rides_to_add(@offered, @ticks)

live new_rides = counted_rides(rider.own_rides + @to_add, rider.counts_indoor)
live new_side = Staircase(add_up(@new_rides), rider.unit).side()

fn open() {
  @is_open = true
  if @text.is_blank() { @unit = rider.own_log?.unit else rider.unit }
}

fn close() {
  (@is_open, @text, @chosen_order, @chosen_zone) = (false, "", none, none)
  @ticks.clear()
  @undo.withdraw()
}

fn confirm() {
  promised = copy @to_add
  rider.catch_up()
  if @to_add != promised { return say_log_changed() }

  blank = RideLog {
    text: "",
    unit: @unit,
    order: @order,
    zone: if @asks_zone { @zone } else { none },
  }

  if add_to_log(promised, blank) { close() }
}

pub view AddRidesButton() {
  <button on.click={open()}><Icon name={icons.list_plus}/>"Add rides"</button>
  if @is_open {
    <Dialog class="adder" aria-label="Add rides to your log" on.close={@is_open = false}>
      <form on.submit={confirm()}>
        <div class="stack fields">
          <h2>"Add rides"</h2>
          <LogSource
            text={edit @text}
            chosen_order={edit @chosen_order}
            on.replace={@undo.offer((@text, @chosen_order))}
          >
            "Paste rides in any form that a log can have, such as a newer export. "
            if rider.own_log is none {
              "They start your own log, in place of the made-up one."
            } else {
              "It can overlap your log."
            }
          </LogSource>
          <Options/>
          if not @text.is_blank() {
            <LogPreview text={@text} reading={@reading} unit={@unit}/>
            <Checklist offered={@offered} ticks={edit @ticks}/>
          }
        </div>
        if not @text.is_blank() { <Outcome/> }
        <footer>
          <button type="button" on.click={close()}>"Cancel"</button>
          <button class="primary" disabled={@to_add.is_empty() or @lacks_zone or @zone_moves_log}>
            "Add to my log"
          </button>
        </footer>
      </form>
    </Dialog>
  }
}

view Options() {
  <LogOptions
    unit={edit @unit}
    order={if @depends_on_order { @order } else { none }}
    on.order={@chosen_order = value}
  >
    if @asks_zone {
      <ZonePicker name={@zone else ""} is_known={not @lacks_zone} on.choose={@chosen_zone = value}/>
    }
  </LogOptions>
  if @zone_moves_log {
    <p id="zone-note" class="danger" role="alert">
      "That zone would change the Strava rides that your log already has. "
      "To use it, choose it under Edit your log first."
    </p>
  } else if @reading.has_strava_rows and rider.own_log?.zone is some(name) {
    <p id="zone-note" class="muted">"Strava’s times are moved to your log’s zone, {name}."</p>
  }
}

view Outcome() {
  <p id="outcome" role="status">
    <strong>"{@to_add.size.with_noun("ride", "rides")} to add"</strong>
    ", {(@reading.rides.size - @offered.size).with_commas()} already logged, "
    "{(@offered.size - @to_add.size).with_commas()} left unticked. "
    if @new_side == rider.own_side {
      "Your square stays at {@new_side}."
    } else {
      "Your square goes from {rider.own_side} to {@new_side}."
    }
  </p>
}
