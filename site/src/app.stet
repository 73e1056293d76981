import widgets/toasts
import ./rules/distance { Unit }
import ./state/changes
import ./state/march { Stop }
import ./state/plan
import ./state/rider
import ./views/add_rides { AddRidesButton }
import ./views/chart { Chart }
import ./views/headline { Headline }
import ./views/imagine { Imagine }
import ./views/indoor { CountIndoor }
import ./views/log_a_ride { LogRideButton }
import ./views/log_editor { LogButton }
import ./views/log_tables { LogTables }
import ./views/target { Target }
import ./views/targets_table { TargetsTable }
import ./views/timeline { Timeline }

// The log is only changed by finishing its editor or confirming an addition, so no imagined ride
// can change it.
claim never uses rider.use_log except [changes.replace_log]
claim never uses changes.replace_log except [log_editor.build, log_editor.forget]
claim never uses rider.add_rides except [changes.add_to_log]
claim never uses changes.add_to_log except [log_a_ride.confirm, add_rides.confirm]

// Imagined rides only go when she removes them, or builds or adds to the log, and never because
// indoor rides have begun or ceased to count.
claim never uses plan.forget except [plan.remove, changes.replace_log, changes.add_to_log]
claim never uses plan.remove except [imagine.Imagine, plan.withdraw_undo, changes.remove_ridden]
claim never uses changes.remove_ridden except [log_editor.build, changes.add_to_log]

// Check refuses any effect that isn't listed here, such as a request that would send the log away.
view Page() uses Storage, Files.read_text, Clock, Intl, Window {
  task begin { march.from_the_start() }

  <div class="page">
    <Masthead/>
    <main>
      <section class="sheet stage" aria-label="The staircase">
        <header><Headline/><Stops/></header>
        <Chart/>
        if not rider.rides.is_empty() { <Timeline/> }
      </section>
      <aside class="stack"><Target/><Imagine/></aside>
      <div class="tables"><TargetsTable/><LogTables/></div>
    </main>
    <footer class="muted">
      "Rides on the same date count as one day, and nothing is rounded up: 68.99 isn’t 69. "
      "The astronomer Arthur Eddington, whose idea this was, reached 84 in miles."
    </footer>
    <toasts.ToastList/>
  </div>
}

view Masthead() {
  <header>
    <hgroup>
      <h1>"The Rider’s Staircase"</h1>
      <p class="muted">
        "Your Eddington number is the largest N for which you’ve ridden N {rider.unit.plural} on N days."
      </p>
    </hgroup>
    <div class="row">
      <CountIndoor/>
      <div class="segmented" role="group" aria-label="Count in">
        for unit in Unit.all {
          <button aria-pressed={unit == rider.unit} on.click={rider.count_in(unit)}>
            {unit.symbol}
          </button>
        }
      </div>
      <LogButton/>
      <div class="row"><LogRideButton/><AddRidesButton/></div>
    </div>
  </header>
}

view Stops() {
  <div class="segmented" role="group" aria-label="Arrange the days">
    for stop in Stop.all {
      <button aria-pressed={stop == march.stop} on.click={march.go_to(stop)}>{stop.label}</button>
    }
  </div>
}
