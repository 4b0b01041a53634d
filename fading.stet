// Moves credit from the richer users to the poorer, so that it can't pile up with those who don't
// use it.

import ./amounts { Credit, Memory, Units }
import ./water { Vessel, fill }

// Returns the new balances. Each user gives up their balance divided by the memory, and all of that
// is shared equally. The odd credits go one each to the richest, with ties going to the earlier
// one.
pub fn fade(credits: [Credit], memory: Memory) -> List<Credit> {
  require not credits.is_empty()

  given = credits.map(credit => Credit(credit / memory))
  (equal_part, odd) = split_equally(given)
  odd_parts = fill(credits.map(credit => Vessel { floor: -credit, room: 1 }), odd)
  List.filled_by(credits.size, i => credits[i] - given[i] + equal_part + odd_parts[i])
}

// Divides the sum of the credits by their number, and returns the quotient and the remainder. It
// divides as it goes, since the sum of a long enough list wouldn't fit in an i128.
fn split_equally(credits: [Credit]) -> (Credit, Units) {
  require not credits.is_empty()

  var quotient: Credit = 0, remainder: Units = 0
  for credit in credits {
    undivided = credit + remainder
    quotient += undivided / credits.size
    remainder = Int(undivided % credits.size)
  }

  (quotient, remainder)
}
