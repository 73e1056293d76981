import ../rules/staircase { Staircase }
import ./bars { Bar }
import ./frame { Frame, length_at }

// The ranks around a target's corner, from `first` up to `end`. The frame is for the whole
// staircase, but so large that the tops of just these bars fill a close-up.
pub data Corner { first: Size, end: Size, frame: Frame }

pub fn corner_of(stairs: Staircase, target: Size, width: F64, height: F64) -> Corner {
  first = max(stairs.days_reaching(target) - 2, 0)
  end = max(target + 2, first + 7)

  // There's room above the target for a title, and below the shortest bar's top for its figure.
  depth = max(F64(target) - length_at(stairs, end - 1), 0.5)
  top = F64(target) + 0.5 * depth
  frame = Frame { width, height: height * top / (1.9 * depth), days: F64(end - first), top }
  Corner { first, end, frame }
}

pub fn Corner.only(self, bars: [Bar]) -> List<Bar> { bars[@first..min(@end, bars.size)] }
