// The fields that take a log's text, and say how it's written.
import icons { Icon }
import uploads { DropZone, FileButton }
import widgets/toasts
import ../reading/dates { DateOrder }
import ../rules/distance { Unit }

// `children` says what to paste. `on.replace` comes just before a file replaces her text.
pub view LogSource(edit text: Text, edit chosen_order: DateOrder?, on.replace, children: view()) {
  var is_unreadable = false

  action open_file(files: List<File>) {
    restart if running

    file = files.first() else return
    contents = await Files.read_text(file)
    @is_unreadable = contents is none
    opened = contents else return
    if not @text.is_blank() { on.replace() }
    @text = opened
    @chosen_order = none
  }

  <DropZone class="stack" on.files={open_file(value)}>
    <p class="muted">children()</p>
    <textarea
      aria-label="Rides"
      autofocus
      wrap="off"
      spellcheck="false"
      placeholder="2026-05-16 62.5\n17 May 2026, 104 km"
      value={edit @text}
    ></textarea>
    <div class="row">
      <FileButton accept=".csv,.tsv,.txt" multiple={false} on.files={open_file(value)}>
        <Icon name={icons.folder_open}/>"Open a file"
      </FileButton>
      if @is_unreadable {
        <span class="danger" role="alert">"That file isn’t UTF-8 text. Try saving it as CSV."</span>
      }
    </div>
  </DropZone>
}

// Offers to bring back a draft that a file has replaced. It belongs beside the draft's vars, since
// the offer outlasts the dialog, and a view that has gone can't change them.
pub helper file_undo<Draft: Copy + Owned>(on.undo: Draft) {
  var offers = 0

  pub fn offer(draft: Draft) {
    @offers += 1
    show(@offers, draft)
  }

  pub fn withdraw() { show.stop() }

  action show(number: Int, draft: Draft) {
    skip if running for number

    if not await toasts.show_with_button("The file replaced your text.", "Undo") { return }

    // Any later file is undone too, and its own Undo would now put a file back over her text.
    for later in number + 1..=@offers { show.stop_for(later) }
    on.undo(draft)
  }
}

// `order` is none if it makes no difference. `children` is for the zone.
pub view LogOptions(edit unit: Unit, order: DateOrder?, on.order: DateOrder, children: view()) {
  <div class="columns options">
    <label>
      "Bare numbers are in"
      <select value={edit @unit}>
        for choice in Unit.all { <option value={choice.name}>{choice.plural}</option> }
      </select>
    </label>
    if order is some(shown) {
      <label>
        "Dates are written"
        <select value={shown} on.change={on.order(value)}>
          for choice in DateOrder.all { <option value={choice.name}>{choice.label}</option> }
        </select>
      </label>
    }
    children()
  </div>
}
