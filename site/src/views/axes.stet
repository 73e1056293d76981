import ../chart/frame { Frame, ticks }
import ../rules/distance { Unit }

pub view DistanceAxis(frame: Frame, unit: Unit) {
  <g id="distance-axis">
    <text x="-8" y="-10" text-anchor="end">{unit.symbol}</text>
    for distance in ticks(frame.top * 0.99, frame.height, 44.0) {
      y = frame.y(F64(distance))
      <line x2={frame.width} y1={y} y2={y}/>
      <text x="-8" y={y + 4.0} text-anchor="end">"{distance}"</text>
    }
  </g>
}

pub view RankAxis(frame: Frame) {
  <g id="rank-axis" transform="translate(0 {frame.height + 16.0})">
    for days in ticks(frame.days, frame.width, 44.0) {
      x = frame.x(F64(days))
      if x < frame.width - 48.0 { <text x={x} text-anchor="middle">"{days}"</text> }
    }
    <text x={frame.width} text-anchor="end">"days"</text>
  </g>
}
