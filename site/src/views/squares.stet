// The squares on the chart.
import page { Rect }
import ../chart/bars { gaps, outline }
import ../chart/frame { Frame }
import ../chart/motion { ease }
import ../state/march
import ../state/rider
import ../state/scene

pub view Square(frame: Frame) {
  live growth = ease((march.progress - 1.3) / 0.7)

  if scene.side > scene.logged_side {
    <Block id="imagined-square" box={frame.square(F64(scene.side) * @growth)}/>
  }
  <Block id="square" box={frame.square(F64(scene.logged_side) * @growth)}/>
  <Rings frame={frame} side={F64(scene.logged_side) * @growth}/>
}

// Like a tree, the square has a ring for each year's growth. The oldest is the darkest.
view Rings(frame: Frame, side: F64) {
  live grown = rider.seasons.filter(season => season.gain > 0)

  <g id="rings" fill-opacity={0.7 / F64(@grown.size + 1)}>
    for season in reverse @grown {
      inner = F64(season.side - season.gain)
      if inner >= side { continue }
      box = frame.square(min(F64(season.side), side))
      <Block box={box}/>
      if frame.y(inner) - box.y >= 12.0 and box.width >= 34.0 {
        <text x={box.width - 4.0} y={box.y + 10.5}>"{season.year}"</text>
      }
    }
  </g>
}

// The target's square, and what's missing from it.
pub view Goal(frame: Frame) {
  live box = frame.square(F64(scene.target))

  if scene.side >= scene.target { return }
  <path id="gaps" d={outline(gaps(scene.stairs, scene.target, frame))}/>
  <Block id="goal" box={@box}/>
  <text class="goal" x={@box.width + 6.0} y={@box.y - 14.0}>"{scene.target}"</text>
}

view Block(box: Rect, ...rect) {
  <rect x={box.x} y={box.y} width={box.width} height={box.height} .../>
}
