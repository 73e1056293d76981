import ../rules/days { Day }
import ../state/march
import ../state/rider
import ../state/scene
import ./words { show_date }

// Names the day at this rank, which counts from 0. With none, it explains the chart's colors.
pub view Caption(rank: Int?) {
  <p id="caption">
    if rank is some(at) and scene.stairs.days.get(at) is some(day) {
      <strong>"No. {at + 1}: {describe(day)}"</strong>
    } else if march.is_at_square {
      <span class="long">"{max(scene.side, 1)}+ {rider.unit.symbol}"</span>
      <span class="short">"shorter"</span>
      if scene.side < scene.target { <span class="missing">"missing"</span> }
      if not scene.imagined_rides.is_empty() { <span class="imagined">"imagined"</span> }
    } else {
      "Each bar is one day’s riding."
    }
  </p>
}

fn describe(day: Day) -> Text {
  logged = rider.rides.count(ride => ride.date == day.date)
  detail = if scene.imagined_rides.any(ride => ride.date == day.date) {
    if logged == 0 { ", imagined" } else { ", partly imagined" }
  } else if logged > 1 {
    ", in {logged} rides"
  } else {
    ""
  }

  "{rider.unit.show(day.distance)} on {show_date(day.date)}{detail}"
}
