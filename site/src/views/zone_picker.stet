// Chooses the log's time zone by its name.
import text_search
import tzdata
import widgets/combobox { Combobox }

const most_offered = 50

pub view ZonePicker(name: Str, is_known: Bool, on.choose: Text) {
  // "los angeles" finds America/Los_Angeles.
  live matches = tzdata.names().filter(other => text_search.contains(other, name.replace(" ", "_")))

  <div>
    <label>
      "Time zone"
      <Combobox
        text={name}
        options={@matches[..min(most_offered, @matches.size)]}
        aria-invalid={not is_known}
        aria-describedby="zone-hint"
        spellcheck="false"
        on.input={on.choose(value)}
        on.pick={on.choose(value)}
      >
        view row(other) { {other} }
      </Combobox>
    </label>
    <small id="zone-hint">
      if is_known {
        "Strava’s times are moved to this zone."
      } else {
        "Type a large city, and pick its zone."
      }
    </small>
  </div>
}
