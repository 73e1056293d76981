// The fields that take a log's text, and say how it's written.
import icons { Icon }
import uploads { DropZone, FileButton }
import ../reading/dates { DateOrder }
import ../rules/distance { Unit }
import ../state/draft { log_draft }
import ./zone_picker { ZonePicker }

// `children` says what to paste.
pub view LogSource(draft: log_draft, children: view()) {
  var is_unreadable = false

  action open_file(files: List<File>) {
    restart if running

    file = files.first() else return
    contents = await Files.read_text(file)
    @is_unreadable = contents is none
    if contents is some(opened) { draft.take_file(opened) }
  }

  <DropZone class="stack" on.files={open_file(value)}>
    <p class="muted">children()</p>
    <textarea
      aria-label="Rides"
      autofocus
      wrap="off"
      spellcheck="false"
      placeholder="2026-05-16 62.5\n17 May 2026, 104 km"
      value={draft.text}
      on.input={draft.set_text(value)}
    ></textarea>
    <div class="row">
      <FileButton accept=".csv,.tsv,.txt" multiple={false} on.files={open_file(value)}>
        <Icon name={icons.folder_open}/>"Open a file"
      </FileButton>
      if @is_unreadable {
        <span class="danger" role="alert">"That file isn’t UTF-8 text. Try saving it as CSV."</span>
      }
    </div>
  </DropZone>
}

// The order and the zone are only asked for if they make a difference.
pub view LogOptions(draft: log_draft) {
  <div class="columns options">
    <label>
      "Bare numbers are in"
      <select value={draft.unit} on.change={draft.choose_unit(value)}>
        for choice in Unit.all { <option value={choice.name}>{choice.plural}</option> }
      </select>
    </label>
    if draft.depends_on_order {
      <label>
        "Dates are written"
        <select value={draft.order} on.change={draft.choose_order(value)}>
          for choice in DateOrder.all { <option value={choice.name}>{choice.label}</option> }
        </select>
      </label>
    }
    if draft.asks_zone {
      <ZonePicker
        name={draft.zone else ""}
        is_known={not draft.lacks_zone}
        on.choose={draft.choose_zone(value)}
      />
    }
  </div>
}
