// What the rider is aiming for.
import ../rules/distance { Unit }
import ./rider

// A number that suits miles doesn't suit kilometers, so each unit has its own.
var chosen = Map<Unit, Int>()

pub live first_target = rider.side + 1

pub live last_target =
  max(rider.side + 25, rider.unit.whole(rider.stairs.days.first()?.distance else 0))

pub live target = (@chosen.get(rider.unit) else 0).clamp(@first_target, @last_target)

pub fn aim_for(side: Int) { @chosen[rider.unit] = side }

pub fn aim_for_next() { @chosen.clear() }
