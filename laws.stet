// Harms that the rules of a round have to rule out between them. Each follows from the claims on
// `divide`, so a change to a rule that let one in would be refused here.

part of fairshares

// If the guarantees fit, then nobody's credit or demand can cost me mine.
pub proof fn guarantees_are_always_met(capacity: Units, requests: [Request]) {
  claim if unguaranteed(capacity, requests) >= 0 {
    divide(capacity, requests) returns shares and meets_guarantees(requests, shares)
  }
}

// If the users' credit could shrink as a whole, it would run out, and leave capacity idle for good.
// So it only shrinks by what's forfeited, which takes a balance of max_credit.
pub proof fn credit_never_drains(capacity: Units, requests: [Request]) {
  claim if divide(capacity, requests) returns shares {
    shares.sum(share => share.credit) + shares.sum(share => share.forfeited)
      >= requests.sum(request => request.credit)
  }

  claim if divide(capacity, requests) returns shares {
    shares.any(share => share.credit == max_credit)
      or shares.sum(share => share.credit) >= requests.sum(request => request.credit)
  }

  if requests.size > 0 and divide(capacity, requests) returns shares {
    allowance = unguaranteed(capacity, requests).ceil_div(requests.size)
    spent = shares.sum(share => share.spent)
    earned = shares.sum(share => share.earned)
    prove allowance * requests.size >= unguaranteed(capacity, requests)
    prove shares.sum(share => share.allowance) == allowance * requests.size
    prove every i, request in requests {
      shares[i].units == request.guarantee - unused(request) + shares[i].spent
    }

    prove shares.sum(share => share.units)
      == requests.sum(request => request.guarantee)
        - requests.sum(request => unused(request))
        + spent
    prove shares.sum(share => share.credit)
      == requests.sum(request => request.credit)
        + shares.sum(share => share.allowance)
        + earned
        - spent
        - shares.sum(share => share.forfeited)
  }
}

// Keeping within your guarantee never costs you credit, whatever the others ask for.
pub proof fn modest_users_lose_nothing(capacity: Units, requests: [Request]) {
  claim if divide(capacity, requests) returns shares {
    every i, request in requests {
      if request.demand <= request.guarantee { shares[i].credit >= request.credit }
    }
  }
}
