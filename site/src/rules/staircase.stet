// Days in descending order, and the largest square that fits beneath them.
import time { Date }
import ./days { Day }
import ./distance { Unit, longest_ride }

// The rules as the brief gives them. They count days in any order, and use exact distances.
pub spec fn qualifying(days: [Day], target: Int, unit: Unit) -> Int {
  days.count(day => day.distance >= target * unit.ticks)
}

pub spec fn supports(days: [Day], side: Int, unit: Unit) -> Bool {
  qualifying(days, side, unit) >= side
}

pub type Staircase { pub readonly days: List<Day>, pub readonly unit: Unit }
  claim every later in 0..@days.size {
    every earlier in 0..later { @days[earlier].distance >= @days[later].distance }
  }

// Days of the same length stay in the order that they're given in.
pub fn Staircase.new(days: [Day], unit: Unit) -> Staircase {
  claim is_permutation(result.days, days) and result.unit == unit

  Staircase { days: days.sorted_by(day => -day.distance), unit }
}

// The staircase as it stood on the evening of a date.
pub fn Staircase.as_of(self, date: Date) -> Staircase {
  claim is_permutation(result.days, @days.filter(day => day.date <= date)) and result.unit == @unit

  Staircase(@days.filter(day => day.date <= date), @unit)
}

pub fn Staircase.days_reaching(self, target: Int) -> Size {
  claim result == qualifying(@days, target, @unit)

  for count, day in @days {
    // Every day so far qualifies. Since the days descend, none can after the first that doesn't.
    invariant qualifying(@days[..count], target, @unit) == count

    if not day.reaches(target, @unit) { return count }
  }

  @days.size
}

// The side of the square, which cyclists call the Eddington number.
pub fn Staircase.side(self) -> Size {
  claim every smaller in 0..=result { supports(@days, smaller, @unit) }
  claim every larger: Int {
    if larger > result { not supports(@days, larger, @unit) }
  }

  var side: Size = 0
  while @days_reaching(side + 1) > side { side += 1 }

  side
}

// How many more days of at least `target` it takes to make the square that large.
pub fn Staircase.days_needed(self, target: Size) -> Size {
  claim result == max(0, target - qualifying(@days, target, @unit))

  max(0, target - @days_reaching(target))
}

// The largest target to offer.
pub fn Staircase.last_target(self) -> Size {
  // There are always 25 past the square, and any more are lengths that a day has reached and
  // that one ride could have.
  claim result >= @side() + 25
  claim result == @side() + 25
    or (result * @unit.ticks <= 5000 * Unit.miles.ticks and qualifying(@days, result, @unit) > 0)

  // None of those is left out.
  claim every day in @days {
    (result + 1) * @unit.ticks > min(day.distance, 5000 * Unit.miles.ticks)
  }

  max(@side() + 25, @unit.whole(min(@days.first()?.distance else 0, longest_ride)))
}

// The longest days that fall short of a target, closest first.
pub fn Staircase.near_misses(self, target: Int, most: Size) -> List<Day> {
  claim result.size == min(most, @days.size - qualifying(@days, target, @unit))
  claim every miss in result { @days.has(miss) and miss.distance < target * @unit.ticks }
  claim every i in 1..result.size { result[i - 1].distance >= result[i].distance }

  // No day is listed twice, and none that's left out came closer than one that's listed.
  claim every miss in result { result.count_of(miss) <= @days.count_of(miss) }
  claim every day in @days {
    if day.distance < target * @unit.ticks and not result.has(day) {
      every miss in result { miss.distance >= day.distance }
    }
  }

  first = @days_reaching(target)
  @days[first..min(first + most, @days.size)]
}

// Ranking the days changes no answer, so the rules can be read off the days as they're given.
pub proof fn counted_from_days(days: [Day], target: Size, unit: Unit) {
  claim (Staircase(days, unit).side() >= target) == supports(days, target, unit)
  claim Staircase(days, unit).days_needed(target) == max(0, target - qualifying(days, target, unit))

  prove qualifying(Staircase(days, unit).days, target, unit) == qualifying(days, target, unit)
}

// A rider who does what a target asks gets her square, and one who does less doesn't.
pub proof fn days_needed_is_exact(days: [Day], unit: Unit, target: Size, more: [Day], all: [Day]) {
  require identical(all, days + more)
  claim (Staircase(all, unit).side() >= target)
    == (qualifying(more, target, unit) >= Staircase(days, unit).days_needed(target))

  // Each side of the claim is then a count of qualifying days.
  counted_from_days(days, target, unit)
  counted_from_days(all, target, unit)
}
