// The text in the editor or in Add rides, and how it's read. A draft outlasts its dialog, so that a
// stray click outside doesn't lose what was typed.
import tzdata
import widgets/toasts
import ../reading/dates { DateOrder }
import ../reading/log { RideLog }
import ../rules/distance { Unit }
import ./rider

// The editor's draft replaces the saved log, and that of Add rides is added to it. They're read
// alike, except where `purpose` is asked below.
pub type Purpose = replacing | adding

// What Undo brings back after a file is opened. With its `original`, an old text can't replace a
// newer log without asking.
data Typed { text: Text, chosen_order: DateOrder?, original: RideLog? }

// `on.undo` comes once a text that a file replaced is back.
pub helper log_draft(purpose: Purpose, on.undo) {
  pub var text = ""
  pub var unit = Unit.miles
  var chosen_order: DateOrder? = none
  var chosen_zone: Text? = none

  // The saved log that the text began as. Add rides begins empty, so it never has one.
  pub var original: RideLog? = none

  pub live is_edited = match @original {
    some(log) => log != RideLog { text: @text, unit: @unit, order: @order, zone: @chosen_zone }
    none => not @text.is_empty()
  }

  live saved = if purpose == :replacing { @original } else { rider.own_log }

  // Each of these goes through a whole text, so it's kept apart from all that it doesn't depend on.
  live likelier_order = RideLog { text: @text }.likelier_order()
  live starting_order = @saved?.starting_order(rider.browser_order) else rider.browser_order
  pub live depends_on_order = RideLog { text: @text, unit: @unit }.depends_on_order()

  pub live order: DateOrder = @chosen_order else @likelier_order else match purpose {
    // A text that she hasn't touched keeps its order, or opening the editor would count as an edit.
    :replacing if @original is some(log) and log.text == @text => log.order

    // A long log takes a while to look through, so that waits until the order matters.
    :adding if not @depends_on_order => rider.browser_order
    else => @starting_order
  }

  // Only the editor can change a zone once the log has one.
  live fixed_zone: Text? = if purpose == :adding { rider.own_log?.zone } else { none }
  pub live zone = @fixed_zone else @chosen_zone else rider.browser_zone

  pub live reading = RideLog { text: @text, unit: @unit, order: @order, zone: @zone }.read()

  pub live asks_zone = @reading.has_strava_rows and @fixed_zone is none
  pub live lacks_zone = @asks_zone and tzdata.load(@zone else "") is none

  // A zone is only saved once she's been shown it.
  pub live zone_to_save = if @asks_zone { @zone } else { @original?.zone }

  pub fn set_text(text: Str) { @text = text }

  pub fn choose_unit(unit: Unit) { @unit = unit }

  pub fn choose_order(order: DateOrder) { @chosen_order = order }

  pub fn choose_zone(name: Str) { @chosen_zone = name }

  // With none, it starts empty.
  pub fn start_from(log: RideLog?) {
    @original = log
    @text = log?.text else ""
    @unit = log?.unit else rider.unit
    (@chosen_order, @chosen_zone) = (none, log?.zone)

    // A saved order that goes against the guess was the rider's own choice.
    if log is some(begun) and @order != begun.order { @chosen_order = begun.order }
  }

  // Takes the text as an edit of a newer log, whose order mustn't move the draft's dates.
  pub fn keep_in_place_of(log: RideLog?) {
    if @depends_on_order { @chosen_order = @order }
    @original = log
  }

  var undos_offered = 0

  pub fn take_file(contents: Str) {
    if not @text.is_blank() {
      @undos_offered += 1
      offer_undo(@undos_offered, Typed {
        text: @text,
        chosen_order: @chosen_order,
        original: @original,
      })
    }

    (@text, @chosen_order) = (contents, none)
  }

  pub fn withdraw_undo() { offer_undo.stop() }

  action offer_undo(number: Int, typed: Typed) {
    skip if running for number

    if not await toasts.show_with_button("The file replaced your text.", "Undo") { return }

    // Any later file is undone too, and its own Undo would now put a file back over her text.
    for later in number + 1..=@undos_offered { offer_undo.stop_for(later) }
    (@text, @chosen_order, @original) = (typed.text, typed.chosen_order, typed.original)
    on.undo()
  }
}
