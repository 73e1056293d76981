// How the square grew over the years.
import ../chart/bars { outline }
import ../chart/growth { growth_layers }
import ../chart/span { span_of }
import ../state/rider
import ./axes { DateAxis }
import ./measured { measured }

const height = 56.0

pub view Timeline() {
  <div class="timeline">
    <p id="story">{whole_story()}</p>
    <div class="track"><Growth/></div>
  </div>
}

view Growth() {
  live size = measured("#growth")
  live span = span_of(rider.calendar)
  live layers = outline(growth_layers(rider.steps, @span, @size.width, height))

  <svg id="growth" role="img" aria-label="The square’s side over time">
    <path class="ridden" d={@layers}/>
    <DateAxis span={@span} width={@size.width} y={height}/>
  </svg>
}

fn whole_story() -> Text {
  half = rider.side / 2
  if half == 0 { return "" }
  early = rider.steps[..half].sum(step => step.distance)
  late = rider.steps[half..].sum(step => step.distance)
  "Reaching {half} took {rider.unit.show(early)} of riding. "
    + "Going on to {rider.side} took {rider.unit.show(late)} more."
}
