// Every target, with the exact number of days that it needs.
import fields { Fields }
import extra/data_table { Table, column }
import ../state/plan
import ../state/rider

// How far down the table the chosen target is put, in pixels.
const row_offset = 200.0

// A target that's been clicked is in sight, and shouldn't slide from under the pointer.
var clicked: Int? = none

data TargetRow { target: Int, logged: Int, needed: Int, still_needed: Int }
TargetRow is Fields

fn row_for(target: Int) -> TargetRow {
  TargetRow {
    target,
    logged: rider.stairs.days_reaching(target),
    needed: rider.stairs.days_needed(target),
    still_needed: plan.stairs.days_needed(target),
  }
}

pub view TargetsTable() {
  live rows = List.filled_by(plan.last_target - rider.side, at => row_for(plan.first_target + at))
  live columns = [
    column("target", "Target", sortable: false, width: 64),
    column("logged", "Days so far", sortable: false),
    column("needed", "To go", sortable: false, width: 60),
    column("still_needed", "As imagined", sortable: false, width: 88),
  ].filter(shown => shown.field != "still_needed" or not plan.imagined_rides.is_empty())
  live table = data_table.table(@rows, row => "{row.target}", @columns, is_paged: false)

  task show_chosen {
    restart on plan.target, plan.first_target

    // Window.reveal_row would scroll the page too.
    if @clicked != plan.target {
      Window.scroll_to_row("target-rows", "{plan.target}", -row_offset)
    }

    @clicked = none
  }

  <section id="targets" class="sheet stack">
    <h2>"The targets ahead"</h2>
    <Table
      id="target-rows"
      table={@table}
      label="Targets"
      cards={false}
      style.max-height="29.25rem"
    >
      view cell(row, field) {
        match field {
          "target" => <Aim target={row.target}/>
          "logged" => <Progress row={row}/>
          "needed" => <strong>"{row.needed}"</strong>
          else => <span class.helped={row.still_needed < row.needed}>"{row.still_needed}"</span>
        }
      }
    </Table>
  </section>
}

view Aim(target: Int) {
  <button
    class="link aim"
    aria-label="Aim for {target}"
    aria-current={target == plan.target}
    on.click={
      if target != plan.target { @clicked = target }
      plan.aim_for(target)
    }
  >
    "{target} {rider.unit.symbol}"
  </button>
}

view Progress(row: TargetRow) {
  <span class="progress">
    <span>"{row.logged}"</span>
    <svg
      class="wide-only"
      viewBox="0 0 {row.target} 1"
      preserveAspectRatio="none"
      aria-hidden="true"
    >
      <rect class="missing" width={row.target} height="1"/>
      <rect class="imagined" width={row.target - row.still_needed} height="1"/>
      <rect class="logged" width={row.logged} height="1"/>
    </svg>
  </span>
}
