// Harms that the rules of a round have to rule out between them. Each is proved of `divide` itself,
// so a change to a rule that let one in would be refused here.

part of fairshares

// If the users' credit could shrink as a whole, it would run out, and leave capacity idle for good.
// So it only shrinks by what's forfeited, which takes a balance of max_credit.
pub proof fn credit_never_drains(capacity: Units, requests: [Request]) {
  claim every settings: Settings {
    if fits_in_a_list(requests) and divide(capacity, requests, settings) returns shares {
      before = requests.sum(request => request.credit)
      after = shares.sum(share => share.credit)
      after + shares.sum(share => share.forfeited) >= before
        and (shares.any(share => share.credit == max_credit) or after >= before)
    }
  } by {
    if requests.size > 0
        and fits_in_a_list(requests)
        and divide(capacity, requests, settings) returns shares {
      allowance = unguaranteed(capacity, requests).ceil_div(requests.size)
      spent = shares.sum(share => share.spent)
      earned = shares.sum(share => share.earned)
      prove allowance * requests.size >= unguaranteed(capacity, requests)
      prove shares.sum(share => share.allowance) == allowance * requests.size

      prove shares.sum(share => share.units)
        == requests.sum(request => request.guarantee)
          - requests.sum(request => unused(request))
          + spent
          + shares.sum(share => share.free)

      gained = shares.sum(share => share.fading + share.allowance + share.earned)
      prove gained
        == shares.sum(share => share.fading) + shares.sum(share => share.allowance) + earned

      // Each balance adds up, and so their total does. Saying so keeps the proof quick.
      prove every i, share in shares {
        before_limit(share)
          == requests[i].credit + share.fading + share.allowance + share.earned - share.spent
      }

      prove shares.sum(share => before_limit(share))
        == requests.sum(request => request.credit) + gained - spent
      prove shares.sum(share => before_limit(share))
        == shares.sum(share => share.credit) + shares.sum(share => share.forfeited)
      if not shares.any(share => share.credit == max_credit) {
        prove shares.sum(share => share.forfeited) == 0
      }
    }
  }
}

// If you keep within your guarantee, only fading can cost you credit, whatever the others ask for.
pub proof fn modest_users_lose_nothing(capacity: Units, requests: [Request]) {
  claim every settings: Settings {
    if fits_in_a_list(requests) and divide(capacity, requests, settings) returns shares {
      every i, request in requests {
        change = if settings.memory is none { 0 } else { shares[i].fading }
        if request.demand <= request.guarantee { shares[i].credit >= request.credit + change }
      }
    }
  }
}

// Giving leftovers away adds my free units to my allocation, and changes nothing else in my share.
pub proof fn free_units_cost_nobody_anything(
  capacity: Units,
  requests: [Request],
  memory: Memory?,
) {
  claim if fits_in_a_list(requests)
      and divide(capacity, requests, Settings { memory, gives_leftovers: false }) returns paid
      and divide(capacity, requests, Settings { memory, gives_leftovers: true }) returns shares {
    every i, share in shares {
      share.units == paid[i].units + share.free
        and share == Share { ..paid[i], units: share.units, free: share.free }
    }
  }
}

// The fresh division is what the settings are compared with, so they mustn't move it.
pub proof fn afresh_ignores_settings(capacity: Units, requests: [Request], settings: Settings) {
  claim if fits_in_a_list(requests)
      and divide(capacity, requests) returns plain
      and divide(capacity, requests, settings) returns shares {
    every i, share in shares { share.afresh == plain[i].afresh }
  }
}

// True of any requests that a program can pass. A proof's lists have no limit, so a law that left
// this out would pass here, and be refused in the release of a caller who cited it.
pub spec fn fits_in_a_list(requests: [Request]) -> Bool { requests.size <= Size.max_items() }
