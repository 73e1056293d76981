import ../chart/frame { Frame, ticks }
import ../chart/span { Span }
import ../rules/distance { Unit }
import ./words { show_date }

pub view DistanceAxis(frame: Frame, unit: Unit) {
  <g id="distance-axis">
    <text x="-8" y="-10" text-anchor="end">{unit.symbol}</text>
    for distance in ticks(frame.top * 0.99, frame.height, 44.0) {
      y = frame.y(F64(distance))
      <line x2={frame.width} y1={y} y2={y}/>
      <text x="-8" y={y + 4.0} text-anchor="end">"{distance}"</text>
    }
  </g>
}

pub view RankAxis(frame: Frame) {
  <g id="rank-axis" transform="translate(0 {frame.height + 16.0})">
    for days in ticks(frame.days, frame.width, 44.0) {
      x = frame.x(F64(days))
      if x < frame.width - 48.0 { <text x={x} text-anchor="middle">"{days}"</text> }
    }
    <text x={frame.width} text-anchor="end">"days"</text>
  </g>
}

pub view DateAxis(span: Span, width: F64, y: F64, ...g) {
  live new_years = span.new_years(width).filter(date => (1.0 - span.along(date)) * width > 28.0)

  <g transform="translate(0 {y})" ...>
    if @new_years.size >= 2 {
      for date in @new_years key date.year {
        x = span.along(date) * width
        <line x1={x} x2={x} y2="17"/>
        <text x={x + 3.0} y="16">"{date.year}"</text>
      }
    } else {
      <text y="16">{show_date(span.first)}</text>
      <text x={width} y="16" text-anchor="end">{show_date(span.last)}</text>
    }
  </g>
}
