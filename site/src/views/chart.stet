// The staircase, with its square.
import ../chart/bars { Bar, outline, ranked_bars }
import ../chart/frame { Frame, square_frame }
import ../state/rider
import ./axes { DistanceAxis, RankAxis }
import ./measured { measured }

// These leave room for the axes' labels.
const left_margin = 34.0
const top_margin = 20.0
const bottom_margin = 22.0

pub view Chart() {
  live size = measured("#chart")
  live width = @size.width - left_margin
  live height = @size.height - top_margin - bottom_margin
  live frame = square_frame(@width, @height, rider.stairs, rider.side)
  live bars = ranked_bars(rider.stairs, @frame)

  <svg
    id="chart"
    role="img"
    aria-label="A bar for each day, and a square of {rider.side} beneath them"
  >
    <g transform="translate({left_margin} {top_margin})">
      <DistanceAxis frame={@frame} unit={rider.unit}/>
      <RankAxis frame={@frame}/>
      // An inner svg cuts off whatever is outside the plot.
      <svg width={@width} height={@height}>
        <Bars bars={@bars}/>
        <Square frame={@frame}/>
      </svg>
    </g>
  </svg>
}

view Bars(bars: List<Bar>) {
  live boxes = bars.map(bar => bar.box)
  live long = bars.count(bar => bar.day.reaches(max(rider.side, 1), rider.unit))

  <path id="short-days" d={outline(@boxes[@long..])}/>
  <path id="long-days" d={outline(@boxes[..@long])}/>
}

view Square(frame: Frame) {
  live side = F64(rider.side)

  <rect
    id="square"
    y={frame.y(@side)}
    width={frame.x(@side)}
    height={frame.height - frame.y(@side)}
  />
}
