pub fn mix(from: F64, to: F64, amount: F64) -> F64 { from + (to - from) * amount }

// Goes from 0 to 1 as `progress` does, but starts and ends gently.
pub fn ease(progress: F64) -> F64 {
  within = progress.clamp(0.0, 1.0)
  within * within * (3.0 - 2.0 * within)
}
