// The squares on the chart.
import page { Rect }
import ../chart/bars { gaps, outline }
import ../chart/frame { Frame }
import ../chart/motion { ease }
import ../state/march
import ../state/plan
import ../state/rider

pub view Square(frame: Frame) {
  live growth = ease((march.progress - 1.3) / 0.7)

  if plan.side > rider.side {
    <Block id="imagined-square" box={frame.square(F64(plan.side) * @growth)}/>
  }
  <Block id="square" box={frame.square(F64(rider.side) * @growth)}/>
}

// The target's square, and what's missing from it.
pub view Goal(frame: Frame) {
  live box = frame.square(F64(plan.target))

  if plan.side >= plan.target { return }
  <path id="gaps" d={outline(gaps(plan.stairs, plan.target, frame))}/>
  <Block id="goal" box={@box}/>
  <text class="goal" x={@box.width + 6.0} y={@box.y - 14.0}>"{plan.target}"</text>
}

view Block(box: Rect, ...rect) {
  <rect x={box.x} y={box.y} width={box.width} height={box.height} .../>
}
