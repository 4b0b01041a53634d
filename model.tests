// A slow, plain round that lends one unit at a time. It shares only types with the package.

import ./fairshares { Request, Settings, Share }

// This is the 10^28 that the README gives, written out so that a change to max_credit would show.
pub const credit_limit: i128 = 10_000_000_000_000_000_000_000_000_000

// Returns each user's balance after fading.
fn fade(requests: [Request], memory: Int) -> List<i128> {
  if requests.is_empty() { return [] }
  pot = requests.sum(request => request.credit / memory)
  var balances =
    requests.map(request => request.credit - request.credit / memory + pot / requests.size)
  richest_first = List.filled_by(requests.size, i => i).sorted_by(i => (-requests[i].credit, i))
  for i in richest_first[..Int(pot % requests.size)] { balances[i] += 1 }
  balances
}

pub fn divide(capacity: Int, requests: [Request], settings: Settings = Settings {}) -> List<Share> {
  users = List.filled_by(requests.size, i => i)
  unguaranteed = capacity - requests.sum(request => Int(request.guarantee))
  var allowance = 0
  while not users.is_empty() and allowance * users.size < unguaranteed { allowance += 1 }

  faded = match settings.memory {
    some(memory) => fade(requests, memory)
    none => requests.map(request => i128(request.credit))
  }

  var balances = faded.map(credit => credit + allowance)
  var shares = requests.map(request => Share {
    units: min(request.demand, request.guarantee),
    afresh: min(request.demand, request.guarantee),
    allowance,
    earned: 0,
    spent: 0,
    credit: 0,
  })

  for _ in shares.sum(share => Int(share.units))..capacity {
    borrowers = users.filter(i => shares[i].units < requests[i].demand and balances[i] > 0)
    borrower = borrowers.min_by(i => (-balances[i], i)) else break
    shares[borrower].units += 1
    shares[borrower].spent += 1
    balances[borrower] -= 1

    lenders = users.filter(i => shares[i].units + shares[i].earned < requests[i].guarantee)
    if lenders.min_by(i => (balances[i], i)) is some(lender) {
      shares[lender].earned += 1
      balances[lender] += 1
    }
  }

  if settings.gives_leftovers {
    for _ in shares.sum(share => Int(share.units))..capacity {
      wanting = users.filter(i => shares[i].units < requests[i].demand)
      next = wanting.min_by(i => (shares[i].free, requests[i].earlier_free, i)) else break
      shares[next].units += 1
      shares[next].free += 1
    }
  }

  for i in users {
    while balances[i] > credit_limit {
      balances[i] -= 1
      shares[i].forfeited += 1
    }

    shares[i].fading = faded[i] - requests[i].credit
    shares[i].credit = balances[i]
  }

  for _ in shares.sum(share => Int(share.afresh))..capacity {
    wanting = users.filter(i => shares[i].afresh < requests[i].demand)
    next = wanting.min_by(i => (shares[i].afresh - requests[i].guarantee, i)) else break
    shares[next].afresh += 1
  }

  shares
}
