// The dialog in which a rider pastes her log, opens a file, or mends what she gave before.
import icons { Icon }
import router
import widgets/dialog { Dialog }
import ../reading/log { RideLog }
import ../state/changes
import ../state/draft { log_draft }
import ../state/rider
import ./log_fields { LogOptions, LogSource }
import ./log_preview { LogPreview }

var is_open = false

// Whether the dialog will reopen on the draft, and not on the saved log.
var is_draft_kept = false

live draft = log_draft(:replacing, on.undo: keep_if_edited())

// Another tab or added rides may have changed the log since the draft began.
live is_outdated = @draft.original != rider.own_log

fn keep_if_edited() { @is_draft_kept = @draft.is_edited }

fn open() {
  @is_open = true
  if not @is_draft_kept { @draft.start_from(rider.own_log) }
}

task follow_other_tabs {
  restart on rider.own_log

  if @is_open and not @draft.is_edited { @draft.start_from(rider.own_log) }
}

task ask_before_losing_draft {
  run while (@is_open or @is_draft_kept) and @draft.is_edited

  await router.ask_before_leaving("Leave without building your staircase?")
}

fn put_aside() {
  @is_open = false
  keep_if_edited()
}

fn close() {
  (@is_open, @is_draft_kept) = (false, false)
  @draft.withdraw_undo()
}

fn build() {
  close()
  changes.build_log(RideLog {
    text: @draft.text,
    unit: @draft.unit,
    order: @draft.order,
    zone: @draft.zone_to_save,
  })
}

fn forget() {
  close()
  changes.forget_log()
}

pub view LogButton() {
  <button class.primary={rider.own_log is none} on.click={open()}>
    <Icon name={icons.clipboard_paste}/>
    if rider.own_log is none { "Paste your log" } else { "Edit your log" }
  </button>
  if @is_open {
    <Dialog class="editor" aria-label="Your log" on.close={put_aside()}>
      <form on.submit={build()}>
        <h2>"Your log"</h2>
        <LogSource draft={@draft}>
          "Paste a date and a distance on each line, columns from a spreadsheet, or a CSV export "
          "from Strava or Garmin. Your log never leaves this browser."
        </LogSource>
        <LogOptions draft={@draft}/>
        if not @draft.text.is_blank() {
          <LogPreview text={@draft.text} reading={@draft.reading} unit={@draft.unit}/>
        }
        if @is_outdated { <Outdated/> }
        <footer>
          if rider.own_log is not none { <Forget/> }
          <button type="button" on.click={close()}>"Cancel"</button>
          <button
            class="primary"
            disabled={@draft.reading.recorded.is_empty() or @draft.lacks_zone or @is_outdated}
          >
            "Build my staircase"
          </button>
        </footer>
      </form>
    </Dialog>
  }
}

view Outdated() {
  <div class="row" role="alert">
    <span class="danger">
      if rider.was_added_to_here {
        "Rides have been added to your log since this edit began."
      } else {
        "Your log has been changed in another tab."
      }
    </span>
    <button type="button" on.click={@draft.start_from(rider.own_log)}>"Use that version"</button>
    <button type="button" on.click={@draft.keep_in_place_of(rider.own_log)}>"Keep this one"</button>
  </div>
}

view Forget() {
  var is_asking = false

  <button type="button" class="ghost forget" on.click={@is_asking = true}>"Forget my log"</button>
  if @is_asking {
    <Dialog aria-label="Forget your log?" on.close={@is_asking = false}>
      <p>"Remove your log and imagined rides from this browser, and go back to the made-up one?"</p>
      <footer>
        <button type="button" on.click={@is_asking = false}>"Keep it"</button>
        <button type="button" class="danger" on.click={forget()}>"Forget it"</button>
      </footer>
    </Dialog>
  }
}
