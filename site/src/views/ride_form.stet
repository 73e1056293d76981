import time { Date }
import ../reading/figures { measure_of, read_distance }
import ../reading/problem { Problem }
import ../rules/days { Ride }
import ../rules/imagined { help_from }
import ../state/plan
import ../state/rider
import ./words { describe_help, show_date }

type Entry = blank | unreadable(Problem) | ready(Ride)

fn entry_of(typed: Str, date: Date?) -> Entry {
  if typed.is_blank() { return :blank }
  distance = read_distance(typed, measure_of(rider.unit)) catch problem {
    return :unreadable(problem)
  }

  if distance == 0 { return :unreadable(:no_distance) }
  :ready(Ride { date: date else plan.saturdays(1)[0], distance })
}

// Says what a ride would do as it's typed, before it's added.
pub view RideForm() {
  var typed = ""
  var date: Date? = none
  live entry = entry_of(@typed, @date)

  fn add() {
    :ready(ride) = @entry else return
    plan.imagine([ride])
    (@typed, @date) = ("", none)
  }

  <form on.submit={add()}>
    <label>
      "Distance"
      <input
        inputmode="decimal"
        autocomplete="off"
        placeholder={rider.unit.symbol}
        value={edit @typed}
      />
    </label>
    <label>"Date (optional)" <input type="date" value={edit @date}/></label>
    <button disabled={@entry is not :ready(_)}>"Add"</button>
    <p id="preview" role="status">
      match @entry {
        :blank => ""
        :unreadable(problem) => <span class="danger">{problem.advice()}</span>
        :ready(ride) => {
          help = help_from(ride, plan.rides, rider.side, rider.unit)
          "{show_date(ride.date)}: {describe_help(ride, help, rider.unit)}"
        }
      }
    </p>
  </form>
}
