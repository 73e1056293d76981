// The staircase, with its square.
import ../chart/bars { Bar, bar_at, bar_from_left, marching_bars, outline }
import ../chart/frame { Frame, square_frame, whole_frame }
import ../chart/motion { ease }
import ../chart/span { span_of }
import ../state/march
import ../state/plan
import ../state/replay
import ../state/rider
import ../state/scene
import ./axes { DateAxis, DistanceAxis, RankAxis }
import ./caption { Caption }
import ./close_up { CloseUp, close_up_height, close_up_width }
import ./day_bars { Caps, DayBars }
import ./measured { measured }
import ./squares { Goal, Square }
import ./words { show_month }

// These leave room for the axes' labels.
const left_margin = 34.0
const top_margin = 20.0
const bottom_margin = 22.0

pub view Chart() {
  live size = measured("#chart")
  live width = @size.width - left_margin
  live height = @size.height - top_margin - bottom_margin

  // The frame holds still during a replay, so that the square is seen to grow.
  live close = square_frame(@width, @height, rider.stairs, max(plan.target, plan.side))
  live frame =
    whole_frame(@width, @height, plan.stairs).toward(@close, ease(2.0 * (march.progress - 1.0)))
  live span = span_of(plan.calendar)
  live bars = marching_bars(scene.stairs, @frame, @span, march.progress)

  var pointer_x: F64? = none
  var key_place: Int? = none
  live pointed = match (@pointer_x, @key_place) {
    (some(x), _) => bar_at(@bars, x - left_margin)
    (none, some(place)) => bar_from_left(@bars, place)
    (none, none) => none
  }

  <div class="chart">
    <svg
      id="chart"
      role="img"
      aria-label="A bar for each day, and a square of {scene.logged_side} beneath them"
      tabindex="0"
      on.keydown={
        if event.alt or event.ctrl or event.meta { return }
        wanted = match event.key {
          "ArrowLeft" => (@key_place else 1) - 1
          "ArrowRight" => (@key_place else -1) + 1
          "Home" => 0
          "End" => @bars.size
          else => return
        }

        event.prevent_default()
        @pointer_x = none
        @key_place = max(0, min(wanted, @bars.size - 1))
      }
      on.blur={@key_place = none}
      on.pointermove={@pointer_x = event.x}
      on.pointerdown={@pointer_x = event.x}
      on.pointerleave={if not event.touch { @pointer_x = none }}
    >
      <g transform="translate({left_margin} {top_margin})">
        <DistanceAxis frame={@frame} unit={rider.unit}/>
        if march.progress < 0.5 and not plan.calendar.is_empty() {
          <DateAxis id="date-axis" span={@span} width={@width} y={@height}/>
        } else {
          <RankAxis frame={@frame}/>
        }
        <Plot frame={@frame} bars={@bars} pointed={@pointed}/>
        if replay.date is some(date) {
          <text id="then" x={@width} y="28">{show_month(date)}</text>
        } else if march.is_at_square and close_up.is_useful {
          <Inset frame={@frame}/>
        }
      </g>
    </svg>
    <Caption rank={@pointed}/>
  </div>
}

// This is an svg of its own, so that it cuts off whatever is outside the frame.
view Plot(frame: Frame, bars: List<Bar>, pointed: Int?) {
  <svg width={frame.width} height={frame.height}>
    <g id="bars" class.unranked={march.progress < 1.5}>
      <DayBars bars={bars} imagined={scene.imagined_rides} long={max(scene.side, 1)}/>
    </g>
    <Fade width={frame.width}/>
    <Square frame={frame}/>
    // Imagined rides show faintly through the square.
    <g opacity="0.35"><Caps bars={bars} imagined={scene.imagined_rides}/></g>
    if march.is_at_square { <Goal frame={frame}/> }
    if pointed is some(rank) and bars.get(rank) is some(bar) {
      <path class="pointed" d={outline([bar.box])}/>
    }
  </svg>
}

// The close-up goes in the empty space above the short days, with a line to what it shows.
view Inset(frame: Frame) {
  live goal = frame.square(F64(plan.target))
  live width = min(close_up_width, frame.width - @goal.width - 48.0)
  live height = close_up_height * @width / close_up_width
  live left = frame.width - @width

  if @width < 240.0 { return }
  <g class="callout">
    <circle cx={@goal.width} cy={@goal.y} r="12"/>
    <line x1={@goal.width + 12.0} y1={@goal.y} x2={@left} y2={@height}/>
  </g>
  <CloseUp id="close-up" x={@left} width={@width} height={@height}/>
}

// A bar that runs off the top fades out, so that it doesn't seem to end there.
view Fade(width: F64) {
  <linearGradient id="fade" x2="0" y2="1">
    <stop offset="0"/>
    <stop offset="1" stop-opacity="0"/>
  </linearGradient>
  <rect class="fade" width={width} height="18"/>
}
