// How the square grew over the years, and the controls that replay them.
import icons { Icon }
import time { Date }
import ../chart/bars { outline }
import ../chart/growth { growth_layers }
import ../rules/history { latest_step }
import ../state/replay
import ../state/rider
import ./axes { DateAxis }
import ./measured { measured }
import ./words { count_days, show_date }

const height = 56.0

pub view Timeline() {
  <div class="timeline">
    <Track/>
    <button on.click={if replay.is_playing { replay.pause() } else { replay.play() }}>
      <Icon name={if replay.is_playing { icons.pause } else { icons.play }}/>
      if replay.is_playing {
        "Pause"
      } else if replay.date is none {
        "Replay the years"
      } else {
        "Go on"
      }
    </button>
    if replay.date is not none {
      <button class="ghost" on.click={replay.stop()}>"Back to now"</button>
    }
    <p id="story">
      {if replay.date is some(date) { story_on(date) } else { whole_story() }}
    </p>
  </div>
}

view Track() {
  live day = replay.day else replay.last_day

  <div class="track">
    <Growth/>
    <input
      type="range"
      aria-label="Replay date"
      aria-valuetext={show_date(replay.date else replay.span.last)}
      min="0"
      max={replay.last_day}
      value={@day}
      on.input={replay.seek(value)}
    />
  </div>
}

view Growth() {
  live size = measured("#growth")
  live layers = outline(growth_layers(rider.steps, replay.span, @size.width, height))
  live x = @size.width * (replay.date.map(date => replay.span.along(date)) else 1.0)

  <svg id="growth" role="img" aria-label="The square’s side over time">
    <path class="ahead" d={@layers}/>
    <svg width={@x} height={height}><path class="ridden" d={@layers}/></svg>
    <DateAxis span={replay.span} width={@size.width} y={height}/>
    <g class="handle" transform="translate({@x} 0)">
      <line y2={height}/>
      <circle cy={height} r="5"/>
    </g>
  </svg>
}

fn whole_story() -> Text {
  half = rider.side / 2
  if half == 0 { return "" }
  early = rider.steps[..half].sum(step => step.distance)
  late = rider.steps[half..].sum(step => step.distance)
  "Reaching {half} took {rider.unit.show(early)} of riding. "
    + "Going on to {rider.side} took {rider.unit.show(late)} more."
}

fn story_on(date: Date) -> Text {
  step = latest_step(rider.steps, date) else return "There’s no square yet."
  "The step to {step.side}, on {show_date(step.date)}, "
    + "took {rider.unit.show(step.distance)} in {count_days(step.days)} of riding."
}
