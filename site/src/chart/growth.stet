import page { Rect }
import ../rules/history { Step }
import ./span { Span }

// The square's side through time. Each step is a layer that runs from its date to the right edge.
pub fn growth_layers(steps: [Step], span: Span, width: F64, height: F64) -> List<Rect> {
  steps.map(step => {
    rise = height / F64(steps.size)
    x = span.along(step.date) * width
    Rect { x, y: height - F64(step.side) * rise, width: width - x, height: rise }
  })
}
