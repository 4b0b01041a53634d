// The steps that `divide` takes. Each returns one item for each request, and claims all that the
// proof of `divide` needs from it.
//
// Don't give a step a `proved require`. Each becomes a claim in the release of every program that
// calls `divide`, and can leave that program's own claims proved only for calls that return.

part of fairshares

// Returns how many of the spare units each user buys, with their faded credit and the allowance.
fn lend(requests: [Request], faded: [Credit], allowance: Units, spare: Units) -> List<Units> {
  require faded.size == requests.size

  claim result.size == requests.size and result.sum() <= spare
  claim every i, request in requests { result[i] <= request.affordable(faded[i], allowance) }
  claim if result.sum() < spare {
    every i, request in requests { result[i] == request.affordable(faded[i], allowance) }
  }

  claim every i in 0..requests.size {
    every j, waiting in requests {
      if result[i] > 0 and result[j] < waiting.affordable(faded[j], allowance) {
        (result[i] - 1 - faded[i], i) < (result[j] - faded[j], j)
      }
    }
  }

  // The richest borrower is lowest, and each unit that it pays for raises it by one. The floor can
  // leave out the allowance, since that's the same for everyone.
  borrowers = List.filled_by(requests.size, i => Vessel {
    floor: -faded[i],
    room: requests[i].affordable(faded[i], allowance),
  })

  fill(borrowers, spare)
}

// Returns how much of the borrowers' payments each user earns.
fn reward_lenders(requests: [Request], faded: [Credit], payments: Units) -> List<Units> {
  require faded.size == requests.size

  claim result.size == requests.size
  claim result.sum() == min(payments, requests.sum(request => unused(request)))
  claim every i, request in requests { result[i] <= unused(request) }
  claim every i in 0..requests.size {
    every j, waiting in requests {
      if result[i] > 0 and result[j] < unused(waiting) {
        (faded[i] + result[i] - 1, i) < (faded[j] + result[j], j)
      }
    }
  }

  // The poorest lender is lowest, and each credit that it earns raises it by one.
  lenders =
    List.filled_by(requests.size, i => Vessel { floor: faded[i], room: requests[i].lendable() })
  fill(lenders, payments)
}

// Returns how many of the leftovers each user gets, on top of the units that they've bought.
// Nobody has bought more than their excess. That's proved at the call in `divide`, and isn't a
// `require` here because testing it would add a loop to the round.
fn give_away(requests: [Request], bought: [Units], leftovers: Units) -> List<Units> {
  require bought.size == requests.size

  claim result.size == requests.size
  claim result.sum() == min(leftovers, requests.sum(request => request.excess()) - bought.sum())
  claim every i, request in requests { result[i] <= min(leftovers, request.excess() - bought[i]) }
  claim every i, served in requests {
    every j, waiting in requests {
      if result[i] > 0 and bought[j] + result[j] < waiting.excess() {
        (result[i] - 1, served.earlier_free, i) < (result[j], waiting.earlier_free, j)
      }
    }
  }

  // Everyone starts level, and a tie goes to whoever has had the fewest free units.
  unmet =
    List.filled_by(requests.size, i => Vessel { floor: 0, room: requests[i].excess() - bought[i] })
  fill(unmet, leftovers, ranks: requests.map(request => i128(request.earlier_free)))
}

// Returns how many of the spare units each user would get if there were no credit.
fn split_afresh(requests: [Request], spare: Units) -> List<Units> {
  claim result.size == requests.size
  claim result.sum() == min(spare, requests.sum(request => request.excess()))
  claim every i, request in requests { result[i] <= request.excess() }
  claim every i in 0..requests.size {
    every j, waiting in requests {
      if result[i] > 0 and result[j] < waiting.excess() { (result[i] - 1, i) < (result[j], j) }
    }
  }

  fill(requests.map(request => Vessel { floor: 0, room: request.excess() }), spare)
}

// The units that this user gets whatever the others do.
fn Request.assured(self) -> Units { min(@demand, @guarantee) }

fn Request.excess(self) -> Units { @demand - @assured() }

fn Request.lendable(self) -> Units { @guarantee - @assured() }

// As much of the excess as this user can pay for.
fn Request.affordable(self, faded: Credit, allowance: Units) -> Units {
  Int(min(i128(@excess()), faded + allowance))
}
