// Hands out units as water fills connected vessels: each unit goes to the lowest one that has room.
// The order of borrowers, the order of lenders and an equal split are all cases of this.

import ./amounts { Units, max_credit }

pub type Height = i128 where -max_credit <= it <= max_credit

pub data Vessel { floor: Height, room: Units }

// Returns how much of the amount each vessel gets, with ties going to the earlier one. It searches
// for the final level instead of pouring unit by unit, so a large amount takes little longer.
pub fn fill(vessels: [Vessel], amount: Units) -> List<Units> {
  claim result.size == vessels.size
  claim every i, vessel in vessels { result[i] <= vessel.room }
  claim result.sum() == min(amount, vessels.sum(vessel => vessel.room))

  // Nobody's last unit should have gone to someone else.
  claim every i, served in vessels {
    every j, waiting in vessels {
      if result[i] > 0 and result[j] < waiting.room {
        goes_first(served.floor + result[i] - 1, i, waiting.floor + result[j], j)
      }
    }
  }

  level = level_reached(vessels, amount) else return vessels.map(vessel => vessel.room)

  // What's left is too little to raise every vessel by one more.
  var left = amount - volume(vessels, level), depths = List<Units>()
  for at, vessel in vessels {
    invariant depths.size == at and left >= 0
    invariant depths.sum() + left + volume_of(vessels[at..], level) == amount
    invariant left <= volume_of(vessels[at..], level + 1) - volume_of(vessels[at..], level)
    invariant every i in 0..at {
      depths[i] == vessels[i].depth_at(level) or depths[i] == vessels[i].depth_at(level + 1)
    }

    invariant every j in 0..at {
      if depths[j] < vessels[j].depth_at(level + 1) {
        left == 0 and every i in j..at { depths[i] == vessels[i].depth_at(level) }
      }
    }

    depth = vessel.depth_at(if left > 0 { level + 1 } else { level })
    left -= depth - vessel.depth_at(level)
    depths.push(depth)
  }

  depths
}

// Wide enough for the brim of any vessel.
type Level = i128 where -max_credit <= it <= 2 * max_credit

// Returns the highest whole level that the amount reaches, or none if it fills every vessel.
fn level_reached(vessels: [Vessel], amount: Units) -> Level? {
  claim if result is some(level) {
    level < 2 * max_credit and volume_of(vessels, level) <= amount < volume_of(vessels, level + 1)
  } else {
    vessels.sum(vessel => vessel.room) <= amount
  }

  var low: Level = max_credit, high: Level = -max_credit
  for at, vessel in vessels {
    invariant every seen in vessels[..at] { low <= seen.floor and seen.floor + seen.room <= high }

    low = min(low, vessel.floor)
    high = max(high, vessel.floor + vessel.room)
  }

  // Every vessel is empty at `low`.
  prove volume_of(vessels, low) == 0

  // Every vessel is full at `high`, so the level is between the two.
  prove volume_of(vessels, high) == vessels.sum(vessel => vessel.room)
  if volume(vessels, high) <= amount { return none }
  while high - low > 1 {
    invariant low < high and volume_of(vessels, low) <= amount < volume_of(vessels, high)

    middle = low + (high - low) / 2
    if volume(vessels, middle) <= amount { low = middle } else { high = middle }
  }

  low
}

fn volume(vessels: [Vessel], level: Level) -> i128 {
  claim result == volume_of(vessels, level)

  var total: i128 = 0
  for vessel in vessels { total += vessel.depth_at(level) }
  total
}

fn Vessel.depth_at(self, level: Level) -> Units { Int((level - @floor).clamp(0, @room)) }

spec fn volume_of(vessels: [Vessel], level: Int) -> Int {
  vessels.sum(vessel => max(0, min(level - vessel.floor, vessel.room)))
}

spec fn goes_first(height: Int, position: Int, other_height: Int, other_position: Int) -> Bool {
  height < other_height or (height == other_height and position <= other_position)
}
