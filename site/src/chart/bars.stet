// Where each day's bar stands.
import page { Rect }
import ../rules/days { Day }
import ../rules/staircase { Staircase }
import ./frame { Frame }

pub data Bar { day: Day, box: Rect }

pub fn ranked_bars(stairs: Staircase, frame: Frame) -> List<Bar> {
  // Gaps between thin bars would only shimmer.
  slot = frame.x(1.0)
  gap = ((slot - 2.5) * 0.3).clamp(0.0, 2.0)
  List.filled_by(stairs.days.size, rank => {
    day = stairs.days[rank]
    y = frame.y(stairs.unit.measure(day.distance))
    Bar { day, box: Rect { x: frame.x(F64(rank)), y, width: slot - gap, height: frame.height - y } }
  })
}

// Thousands of boxes move smoothly as one path, which they wouldn't as elements of their own.
pub fn outline(boxes: [Rect]) -> Text {
  var path = ""
  for box in boxes {
    (x, y, width, height) = (short(box.x), short(box.y), short(box.width), short(box.height))
    path.add("M{x} {y}h{width}v{height}H{x}z")
  }

  path
}

fn short(pixels: F64) -> F64 { (pixels * 100.0).round() / 100.0 }
