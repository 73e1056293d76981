// The dialog in which a rider pastes her log, opens a file, or mends what she gave before.
import icons { Icon }
import router
import tzdata
import widgets/dialog { Dialog }
import ../reading/dates { DateOrder }
import ../reading/log { RideLog }
import ../rules/distance { Unit }
import ../state/march
import ../state/plan
import ../state/rider
import ./imagine { remove_ridden }
import ./log_fields { LogOptions, LogSource, file_undo }
import ./log_preview { LogPreview }
import ./zone_picker { ZonePicker }

var is_open = false

// The draft outlasts the dialog, so that a stray click outside doesn't lose what was typed.
var is_draft_kept = false
var text = ""
var unit = Unit.miles
var chosen_order: DateOrder? = none
var chosen_zone: Text? = none

// The saved log that the draft began from. Another tab or added rides may have changed it since.
var original: RideLog? = none
live is_edited = if @original is some(log) { @draft != log } else { not @text.is_empty() }
live is_outdated = @original != rider.own_log

live starting_order = @original?.starting_order(rider.browser_order) else rider.browser_order

// A text that she hasn't touched keeps its order, or opening the editor would count as an edit.
live usual_order = if @original is some(log) and log.text == @text {
  log.order
} else {
  @starting_order
}

live guessed_order = RideLog { text: @text }.likelier_order() else @usual_order
live order = @chosen_order else @guessed_order

// This leaves out the zone, so that it isn't worked out again at each letter of a zone's name.
live depends_on_order = RideLog { text: @text, unit: @unit }.depends_on_order()

live draft = RideLog { text: @text, unit: @unit, order: @order, zone: @chosen_zone }
live zoned_draft = @draft.or_in_zone(rider.browser_zone)
live reading = @zoned_draft.read()

live zone_name = @zoned_draft.zone else ""
live lacks_zone = @reading.has_strava_rows and tzdata.load(@zone_name) is none

// A zone is only saved once the editor has shown it.
live built = if @reading.has_strava_rows {
  @zoned_draft
} else {
  RideLog { ..@draft, zone: @original?.zone }
}

// Its `original` comes back with it, so that it can't replace a newer log without asking.
data Typed { text: Text, order: DateOrder?, original: RideLog? }

live undo = file_undo<Typed>(on.undo: bring_back(value))

fn offer_undo() {
  @undo.offer(Typed { text: @text, order: @chosen_order, original: @original })
}

fn bring_back(typed: Typed) {
  (@text, @chosen_order, @original) = (typed.text, typed.order, typed.original)
  @is_draft_kept = @is_edited
}

fn open() {
  @is_open = true
  if not @is_draft_kept { start_draft() }
}

fn start_draft() {
  @original = rider.own_log
  @text = rider.own_log?.text else ""
  @unit = rider.own_log?.unit else rider.unit
  @chosen_zone = rider.own_log?.zone

  // A saved order that goes against the guess was the rider's own choice.
  @chosen_order = if @guessed_order == @usual_order { none } else { @original?.order }
}

// The newer log may start in another order, which mustn't move the draft's dates.
fn keep_draft() {
  if @depends_on_order { @chosen_order = @order }
  @original = rider.own_log
}

task follow_other_tabs {
  restart on rider.own_log

  if @is_open and not @is_edited { start_draft() }
}

task ask_before_losing_draft {
  run while (@is_open or @is_draft_kept) and @is_edited

  await router.ask_before_leaving("Leave without building your staircase?")
}

fn close(keeps_draft: Bool = false) {
  @is_open = false
  @is_draft_kept = keeps_draft and @is_edited
  if not keeps_draft { @undo.withdraw() }
}

// The plans are removed outside `finish`, which is the one place that app.stet lets change the log.
fn build() {
  before = rider.rides
  finish(@built)
  remove_ridden(before)
}

fn finish(log: RideLog?) {
  // What was imagined for the made-up rider isn't carried over to a real one, or back.
  if (log is none) != (rider.own_log is none) { plan.forget(plan.imagined_rides) }
  rider.use_log(log)
  plan.aim_for_next()
  march.from_the_start()
  close()
}

pub view LogButton() {
  <button class.primary={rider.own_log is none} on.click={open()}>
    <Icon name={icons.clipboard_paste}/>
    if rider.own_log is none { "Paste your log" } else { "Edit your log" }
  </button>
  if @is_open {
    <Dialog class="editor" aria-label="Your log" on.close={close(keeps_draft: true)}>
      <form on.submit={build()}>
        <h2>"Your log"</h2>
        <LogSource text={edit @text} chosen_order={edit @chosen_order} on.replace={offer_undo()}>
          "Paste a date and a distance on each line, columns from a spreadsheet, or a CSV export "
          "from Strava or Garmin. Your log never leaves this browser."
        </LogSource>
        <Options/>
        if not @text.is_blank() {
          <LogPreview text={@text} reading={@reading} unit={@unit}/>
        }
        if @is_outdated { <Outdated/> }
        <footer>
          if rider.own_log is not none { <Forget/> }
          <button type="button" on.click={close()}>"Cancel"</button>
          <button
            class="primary"
            disabled={@reading.rides.is_empty() or @lacks_zone or @is_outdated}
          >
            "Build my staircase"
          </button>
        </footer>
      </form>
    </Dialog>
  }
}

view Options() {
  <LogOptions
    unit={edit @unit}
    order={if @depends_on_order { @order } else { none }}
    on.order={@chosen_order = value}
  >
    if @reading.has_strava_rows {
      <ZonePicker name={@zone_name} is_known={not @lacks_zone} on.choose={@chosen_zone = value}/>
    }
  </LogOptions>
}

view Outdated() {
  <div class="row" role="alert">
    <span class="danger">
      if rider.was_added_to_here {
        "Rides have been added to your log since this edit began."
      } else {
        "Your log has been changed in another tab."
      }
    </span>
    <button type="button" on.click={start_draft()}>"Use that version"</button>
    <button type="button" on.click={keep_draft()}>"Keep this one"</button>
  </div>
}

view Forget() {
  var is_asking = false

  <button type="button" class="ghost forget" on.click={@is_asking = true}>"Forget my log"</button>
  if @is_asking {
    <Dialog aria-label="Forget your log?" on.close={@is_asking = false}>
      <p>"Remove your log and imagined rides from this browser, and go back to the made-up one?"</p>
      <footer>
        <button type="button" on.click={@is_asking = false}>"Keep it"</button>
        <button type="button" class="danger" on.click={finish(none)}>"Forget it"</button>
      </footer>
    </Dialog>
  }
}
