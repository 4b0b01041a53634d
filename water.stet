// Hands out units as water fills connected vessels: each unit goes to the lowest one that has room.
// The order of borrowers, the order of lenders and an equal split are all cases of this.

import ./amounts { Units, max_credit }

pub type Height = i128 where -max_credit <= it <= max_credit

pub data Vessel { floor: Height, room: Units }

// Returns how much of the amount each vessel gets. A tie goes to the vessel with the lowest rank,
// if there are ranks, and then to the earlier one. It searches for the final level instead of
// pouring unit by unit, so a large amount takes little longer.
pub fn fill(vessels: [Vessel], amount: Units, ranks: [i128] = []) -> List<Units> {
  require ranks.is_empty() or ranks.size == vessels.size

  claim result.size == vessels.size
  claim every i, vessel in vessels { result[i] <= vessel.room }
  claim result.sum() == min(amount, vessels.sum(vessel => vessel.room))

  // Nobody's last unit should have gone to someone else.
  claim every i, served in vessels {
    every j, waiting in vessels {
      if result[i] > 0 and result[j] < waiting.room {
        (served.floor + result[i] - 1, rank(ranks, i), i)
          < (waiting.floor + result[j], rank(ranks, j), j)
      }
    }
  }

  level = level_reached(vessels, amount) else return vessels.map(vessel => vessel.room)

  // What's left is too little for all the vessels that tie for the next unit.
  var depths = vessels.map(vessel => vessel.depth_at(level))
  left = amount - depths.sum()
  tied = tied_at(vessels, ranks, level)
  for at in 0..left {
    invariant depths.size == vessels.size and depths.sum() == volume_of(vessels, level) + at
    invariant every i, vessel in vessels {
      depths[i] == vessel.depth_at(level) + Int(tied[..at].has(i))
    }

    // No vessel is raised twice.
    prove not tied[..at].has(tied[at])
    depths[tied[at]] += 1
  }

  depths
}

// Returns the positions of the vessels that would rise from this level, with the winners of a tie
// first.
fn tied_at(vessels: [Vessel], ranks: [i128], level: Level) -> List<Int> {
  require ranks.is_empty() or ranks.size == vessels.size

  claim result.size == volume_of(vessels, level + 1) - volume_of(vessels, level)
  claim every i in result { 0 <= i < vessels.size and vessels[i].rises_from(level) }
  claim every i, vessel in vessels {
    if vessel.rises_from(level) { result.has(i) }
  }

  claim every at, i in result {
    every later, j in result {
      if at < later { (rank(ranks, i), i) < (rank(ranks, j), j) }
    }
  }

  var tied = List<Int>()
  for at, vessel in vessels {
    // The claims pass without this, but `ranks[i]` below keeps a guard that `stet add` warns of.
    invariant every i in tied { 0 <= i < at and vessels[i].rises_from(level) }

    // The prover can do without this too, but only by a long search in every `stet add`.
    invariant tied.size == volume_of(vessels[..at], level + 1) - volume_of(vessels[..at], level)

    invariant every i in 0..at {
      if vessels[i].rises_from(level) { tied.has(i) }
    }

    invariant every a, i in tied {
      every b, j in tied {
        if a < b { i < j }
      }
    }

    if vessel.rises_from(level) { tied.push(at) }
  }

  if ranks.is_empty() { return tied }

  // A key that looked up `ranks` during the sort would make the proofs assume more about std.
  var ranked = tied.map(i => (ranks[i], i))
  ranked.sort()
  ranked.map(entry => entry.1)
}

// Wide enough for the brim of any vessel.
type Level = i128 where -max_credit <= it <= 2 * max_credit

// Returns the highest whole level that the amount reaches, or none if it fills every vessel.
fn level_reached(vessels: [Vessel], amount: Units) -> Level? {
  claim if result is some(level) {
    level < 2 * max_credit and volume_of(vessels, level) <= amount < volume_of(vessels, level + 1)
  } else {
    vessels.sum(vessel => vessel.room) <= amount
  }

  var low: Level = max_credit, high: Level = -max_credit
  for at, vessel in vessels {
    invariant every seen in vessels[..at] { low <= seen.floor and seen.floor + seen.room <= high }

    low = min(low, vessel.floor)
    high = max(high, vessel.floor + vessel.room)
  }

  // Every vessel is empty at `low`.
  prove volume_of(vessels, low) == 0

  // Every vessel is full at `high`, so the level is between the two.
  prove volume_of(vessels, high) == vessels.sum(vessel => vessel.room)
  if volume(vessels, high) <= amount { return none }
  while high - low > 1 {
    invariant low < high and volume_of(vessels, low) <= amount < volume_of(vessels, high)

    middle = low + (high - low) / 2
    if volume(vessels, middle) <= amount { low = middle } else { high = middle }
  }

  low
}

fn volume(vessels: [Vessel], level: Level) -> i128 {
  claim result == volume_of(vessels, level)

  var total: i128 = 0
  for vessel in vessels { total += vessel.depth_at(level) }
  total
}

fn Vessel.depth_at(self, level: Level) -> Units { Int((level - @floor).clamp(0, @room)) }

fn Vessel.rises_from(self, level: Level) -> Bool { @floor <= level < @floor + @room }

spec fn volume_of(vessels: [Vessel], level: Int) -> Int {
  vessels.sum(vessel => max(0, min(level - vessel.floor, vessel.room)))
}

spec fn rank(ranks: [i128], position: Int) -> Int { ranks.get(position) else 0 }
