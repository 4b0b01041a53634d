// Moves credit from the richer users to the poorer, so that it can't pile up with those who don't
// use it.

import ./amounts { Credit, Memory, Units, max_credit }
import ./water { Vessel, fill }

// Returns the new balances. Each user gives up their balance divided by the memory, and all of that
// is shared equally. The odd credits go one each to the richest, and a tie goes to the earlier.
pub fn fade(credits: [Credit], memory: Memory) -> List<Credit> {
  require not credits.is_empty()

  spec given_up = credits.sum(credit => credit / memory)
  spec lowest = credits.min() else 0
  spec highest = credits.max() else 0

  claim never panics
  claim terminates
  claim result.size == credits.size and result.sum() == credits.sum()
  claim every i, credit in credits {
    0 <= result[i] - kept(credit, memory) - given_up / credits.size <= 1
  }

  claim every i, winner in credits {
    every j, other in credits {
      if result[i] - kept(winner, memory) > result[j] - kept(other, memory) {
        winner > other or (winner == other and i < j)
      }
    }
  }

  // Nobody overtakes anyone, or passes the highest or the lowest balance.
  claim every i, richer in credits {
    every j, poorer in credits {
      if richer > poorer { result[i] >= result[j] }
    }
  }

  claim every balance in result { lowest <= balance <= highest }

  given = credits.map(credit => Credit(credit / memory))
  (equal_part, odd) = split_equally(given)
  odd_parts = fill(credits.map(credit => Vessel { floor: -credit, room: 1 }), odd)

  // Nobody gets back less than the poorest gave, or more than the richest did.
  prove every gift in given { lowest / memory <= gift <= highest / memory }
  prove lowest / memory <= equal_part and equal_part + min(odd, 1) <= highest / memory

  List.filled_by(credits.size, i => credits[i] - given[i] + equal_part + odd_parts[i])
}

// Divides the sum of the credits by their number, and returns the quotient and the remainder. It
// divides as it goes, since the sum of a long enough list wouldn't fit in an i128.
fn split_equally(credits: [Credit]) -> (Credit, Units) {
  require not credits.is_empty()

  claim result.0 * credits.size + result.1 == credits.sum() and result.1 < credits.size

  var quotient: Credit = 0, remainder: Units = 0
  for at, credit in credits {
    invariant quotient * credits.size + remainder == credits[..at].sum()
      and remainder < credits.size

    undivided = credit + remainder
    prove credits[..at].sum() <= max_credit * at
    quotient += undivided / credits.size
    remainder = Int(undivided % credits.size)
  }

  (quotient, remainder)
}

spec fn kept(credit: Credit, memory: Memory) -> Int { credit - credit / memory }
