// Moves credit from the richer users to the poorer, so that it can't pile up with those who don't
// use it.

import ./amounts { Credit, Memory, Units, max_credit }
import ./water { Vessel, fill }

// Returns the new balances. Each user gives up their balance divided by the memory, and all of that
// is shared equally. The odd credits go one each to the richest, with ties going to the earlier
// one.
pub fn fade(credits: [Credit], memory: Memory) -> List<Credit> {
  require not credits.is_empty()

  spec given_up = credits.sum(credit => credit / memory)
  spec lowest = credits.min() else 0
  spec highest = credits.max() else 0

  claim result.size == credits.size and result.sum() == credits.sum()
  claim every i, credit in credits {
    0 <= result[i] - kept(credit, memory) - given_up / credits.size <= 1
  }

  claim every i, winner in credits {
    every j, other in credits {
      if result[i] - kept(winner, memory) > result[j] - kept(other, memory) {
        winner > other or (winner == other and i < j)
      }
    }
  }

  claim every i, richer in credits {
    every j, poorer in credits {
      if richer > poorer { result[i] >= result[j] }
    }
  }

  claim every balance in result { lowest <= balance <= highest }

  given = credits.map(credit => Credit(credit / memory))
  (equal_part, odd) = split_equally(given)
  prove given.sum() == given_up
  prove equal_part == given_up / credits.size
  odd_parts = fill(credits.map(credit => Vessel { floor: -credit, room: 1 }), odd)
  prove every a in credits {
    every b in credits {
      if a <= b {
        a / memory <= b / memory and kept(a, memory) <= kept(b, memory)
      }
    }
  } by {
    richer_gives_and_keeps_more(a, b, memory)
  }

  prove credits.has(lowest) and credits.has(highest)
  prove every gift in given { lowest / memory <= gift <= highest / memory }
  prove (lowest / memory) * credits.size <= given.sum() <= (highest / memory) * credits.size
  prove lowest / memory <= equal_part
  prove equal_part + min(odd, 1) <= highest / memory
  prove every i in 0..credits.size { odd_parts[i] <= min(odd, 1) }
  prove every i in 0..credits.size {
    lowest <= credits[i] - given[i] + equal_part + odd_parts[i] <= highest
  }

  List.filled_by(credits.size, i => credits[i] - given[i] + equal_part + odd_parts[i])
}

// Divides the sum of the credits by their number, and returns the quotient and the remainder. It
// divides as it goes, since the sum of a long enough list wouldn't fit in an i128.
fn split_equally(credits: [Credit]) -> (Credit, Units) {
  require not credits.is_empty()

  claim result.0 * credits.size + result.1 == credits.sum() and result.1 < credits.size

  var quotient: Credit = 0, remainder: Units = 0
  for at, credit in credits {
    invariant quotient * credits.size + remainder == credits[..at].sum()
      and remainder < credits.size

    undivided = credit + remainder
    prove credits[..at].sum() <= max_credit * at
    prove credits[..at].sum() + credit <= max_credit * credits.size
    prove (quotient + undivided / credits.size) * credits.size <= credits[..at].sum() + credit
    quotient += undivided / credits.size
    remainder = Int(undivided % credits.size)
  }

  (quotient, remainder)
}

spec fn kept(credit: Credit, memory: Memory) -> Int { credit - credit / memory }

proof fn richer_gives_and_keeps_more(poorer: Credit, richer: Credit, memory: Memory) {
  claim if poorer <= richer {
    poorer / memory <= richer / memory and kept(poorer, memory) <= kept(richer, memory)
  }
}
