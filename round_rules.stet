// The rules of a round, as its users would check them from what went in and what came out. They
// call none of the code that they judge. Each expects one share for each request.

part of fairshares

pub spec fn meets_guarantees(requests: [Request], shares: [Share]) -> Bool {
  shares.size == requests.size
    and every i, request in requests { shares[i].units >= min(request.demand, request.guarantee) }
}

pub spec fn stays_within_limits(capacity: Int, requests: [Request], shares: [Share]) -> Bool {
  shares.size == requests.size
    and shares.sum(share => share.units) <= capacity
    and every i, request in requests { shares[i].units <= request.demand }
}

// If any capacity is idle, then everyone is either satisfied or out of credit.
pub spec fn wastes_nothing(capacity: Int, requests: [Request], shares: [Share]) -> Bool {
  shares.size == requests.size
    and if shares.sum(share => share.units) < capacity {
      every i, request in requests { shares[i].units == request.demand or shares[i].credit == 0 }
    }
}

// Each balance adds up, and each entry in it has a reason. Every credit that's spent goes to a
// lender, until the lenders have been paid for all that they left unused.
pub spec fn accounts_for_credit(capacity: Int, requests: [Request], shares: [Share]) -> Bool {
  shares.size == requests.size
    and (every i, request in requests {
      share = shares[i]
      before_limit(share)
          == request.credit + share.fading + share.allowance + share.earned - share.spent
        and (share.forfeited == 0 or share.credit == max_credit)
        and share.allowance == unguaranteed(capacity, requests).ceil_div(requests.size)
        and share.spent + share.free == max(share.units - request.guarantee, 0)
        and share.earned <= unused(request)
    })
    and shares.sum(share => share.earned)
      == min(shares.sum(share => share.spent), requests.sum(request => unused(request)))
}

// When anyone bought their last unit, nobody who still wanted to buy one was ahead of them in
// credit.
pub spec fn serves_richest_first(requests: [Request], shares: [Share]) -> Bool {
  shares.size == requests.size and every i, served in shares {
    every j, waiting in shares {
      if served.spent > 0 and waiting.units - waiting.free < requests[j].demand {
        had = before_limit(served) + 1
        had > before_limit(waiting) or (had == before_limit(waiting) and i < j)
      }
    }
  }
}

// When anyone earned their last credit, nobody who still has units to lend was poorer.
pub spec fn rewards_poorest_first(requests: [Request], shares: [Share]) -> Bool {
  shares.size == requests.size and every i, paid in shares {
    every j, waiting in shares {
      if paid.earned > 0 and waiting.earned < unused(requests[j]) {
        had = before_limit(paid) - 1
        had < before_limit(waiting) or (had == before_limit(waiting) and i < j)
      }
    }
  }
}

// With a memory, all that's given up is shared equally, and the odd credits go to the richest.
pub spec fn fades_credit(settings: Settings, requests: [Request], shares: [Share]) -> Bool {
  shares.size == requests.size
    and if settings.memory is some(memory) {
      given_up = requests.sum(request => request.credit / memory)
      shares.sum(share => share.fading) == 0
        and (every i, request in requests {
          0 <= given_back(memory, request, shares[i]) - given_up / requests.size <= 1
        })
        and every i, winner in requests {
          every j, other in requests {
            if given_back(memory, winner, shares[i]) > given_back(memory, other, shares[j]) {
              winner.credit > other.credit or (winner.credit == other.credit and i < j)
            }
          }
        }
    } else {
      every share in shares { share.fading == 0 }
    }
}

// Fading only moves credit. Nobody overtakes anyone, or passes the highest or the lowest balance.
pub spec fn fading_does_no_harm(requests: [Request], shares: [Share]) -> Bool {
  lowest = requests.map(request => request.credit).min() else 0
  highest = requests.map(request => request.credit).max() else 0
  shares.size == requests.size
    and shares.sum(share => share.fading) == 0
    and (every i, request in requests { lowest <= request.credit + shares[i].fading <= highest })
    and every i, richer in requests {
      every j, poorer in requests {
        if richer.credit > poorer.credit {
          richer.credit + shares[i].fading >= poorer.credit + shares[j].fading
        }
      }
    }
}

// Leftovers are whatever nobody can pay for, and all of them are split as equally as demands allow.
// The odd units go to those who have had the fewest free, and only then to the earliest.
pub spec fn gives_leftovers_away(
  settings: Settings,
  capacity: Int,
  requests: [Request],
  shares: [Share],
) -> Bool {
  shares.size == requests.size
    and if settings.gives_leftovers {
      shares.sum(share => share.units) == min(capacity, requests.sum(request => request.demand))
        and every i, served in shares {
          every j, other in shares {
            if served.free > 0 {
              (other.units - other.free == requests[j].demand or other.credit == 0)
                and if other.units < requests[j].demand {
                  is_ahead = (requests[i].earlier_free, i) < (requests[j].earlier_free, j)
                  served.free <= other.free or (served.free == other.free + 1 and is_ahead)
                }
            }
          }
        }
    } else {
      every share in shares { share.free == 0 }
    }
}

// The fresh division meets guarantees, and splits all the rest as equally as demands allow.
pub spec fn compares_with_equal_split(capacity: Int, requests: [Request], shares: [Share]) -> Bool {
  shares.size == requests.size
    and shares.sum(share => share.afresh) == min(capacity, requests.sum(request => request.demand))
    and (every i, request in requests {
      min(request.demand, request.guarantee) <= shares[i].afresh <= request.demand
    })
    and every i, served in shares {
      every j, waiting in shares {
        extra = served.afresh - requests[i].guarantee
        other_extra = waiting.afresh - requests[j].guarantee
        if extra > 0 and waiting.afresh < requests[j].demand {
          extra <= other_extra or (extra == other_extra + 1 and i < j)
        }
      }
    }
}

// A balance once the lending is over. Only then is anything above max_credit forfeited.
pub spec fn before_limit(share: Share) -> Int { share.credit + share.forfeited }

pub spec fn unguaranteed(capacity: Int, requests: [Request]) -> Int {
  capacity - requests.sum(request => request.guarantee)
}

spec fn unused(request: Request) -> Int { max(request.guarantee - request.demand, 0) }

spec fn given_back(memory: Memory, request: Request, share: Share) -> Int {
  share.fading + request.credit / memory
}
