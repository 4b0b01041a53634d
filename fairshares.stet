// Divides capacity in each round among users with changing demands. Those who lend unused shares
// earn credit, which gives them priority in later bursts.

pub module

// These also bind any call that's added later.
must only panic explicitly
must terminate

part round_rules, round_laws, pool, pool_rules

import ./amounts
import ./fading { fade }
import ./water { Vessel, fill }

pub type Units = amounts.Units
pub type TotalUnits = amounts.TotalUnits
pub type Credit = amounts.Credit
pub type CreditChange = amounts.CreditChange
pub type Memory = amounts.Memory

pub const max_credit: i128 = amounts.max_credit

// Ways to keep a long-running pool busy and fair. Each is off by default.
pub data Settings {
  memory: Memory? = none,         // Each round starts by sharing out 1 / memory of every balance.
  gives_leftovers: Bool = false,  // Whether capacity that nobody can pay for is given away.
}

// What one user brings to a round.
pub data Request {
  guarantee: Units,
  credit: Credit,
  demand: Units,
  earlier_free: TotalUnits = 0,  // Free units so far. Those who've had fewest get the odd ones.
}

// What one user gets from a round.
pub data Share {
  units: Units,              // The allocation.
  afresh: Units,             // For comparison, the allocation if the round ignored credit.
  free: Units = 0,           // The part of the allocation that was left over, and cost nothing.
  fading: CreditChange = 0,  // The net credit that this user gained or lost by fading.
  allowance: Units,          // Credit that every user was given before the round.
  earned: Units,             // Credit that others paid for units of this user's guarantee.
  spent: Units,              // Credit paid for units above this user's guarantee.
  forfeited: Units = 0,      // Credit that would have taken the balance over max_credit.
  credit: Credit,            // The balance to bring to the next round.
}

pub type Problem = overcommitted | name_taken(Text) | unknown_user(Text)

Problem is Shown {
  fn text(self) -> Text {
    match self {
      :overcommitted => "the guarantees add up to more than the capacity"
      :name_taken(name) => "the pool already has a user named {name}"
      :unknown_user(name) => "the pool has no user named {name}"
    }
  }
}

// Divides one round's capacity, and returns a share for each request, in the same order. This is
// for callers who store the credits themselves. A Pool remembers them for you.
pub fn divide(capacity: Units, requests: [Request], settings: Settings = Settings {}) -> List<Share>
    fails Problem {
  claim never panics
  claim terminates
  claim if unguaranteed(capacity, requests) < 0 { fails :overcommitted } else { succeeds }

  claim if succeeds { result.size == requests.size }
  claim if succeeds { meets_guarantees(requests, result) }
  claim if succeeds { stays_within_limits(capacity, requests, result) }
  claim if succeeds { wastes_nothing(capacity, requests, result) }
  claim if succeeds { accounts_for_credit(capacity, requests, result) }
  claim if succeeds { serves_richest_first(requests, result) }
  claim if succeeds { rewards_poorest_first(requests, result) }
  claim if succeeds { fades_credit(settings, requests, result) }
  claim if succeeds { fading_does_no_harm(requests, result) }
  claim if succeeds { gives_leftovers_away(settings, capacity, requests, result) }
  claim if succeeds { compares_with_equal_split(capacity, requests, result) }

  guaranteed = requests.sum(request => i128(request.guarantee))
  if guaranteed > capacity { fail :overcommitted }
  if requests.is_empty() { return [] }

  faded: [Request] = if settings.memory is some(memory) {
    prove requests.map(request => request.credit).sum(credit => credit / memory)
      == requests.sum(request => request.credit / memory)
    after_fading(requests, memory)
  } else {
    requests
  }

  // Fading changes nothing but credit. Saying so keeps the proof quick.
  prove faded.size == requests.size and every i, request in requests {
    faded[i].guarantee == request.guarantee and faded[i].demand == request.demand
  }

  prove faded.sum(request => request.credit) == requests.sum(request => request.credit)

  // Rounding up treats everyone alike, and gives out enough to pay for every unit.
  allowance: Units = (capacity - Int(guaranteed)).ceil_div(requests.size)
  spare = Units(capacity - requests.sum(request => i128(request.assured())))
  borrowers = faded.map(request => request.as_borrower(allowance))
  spent = fill(borrowers, spare)

  // If anything is left over, then everyone has bought all that they could.
  prove if spent.sum() < spare {
    every i, borrower in borrowers { spent[i] == borrower.room }
  }

  lenders = faded.map(request => request.as_lender())
  earned = fill(lenders, spent.sum())
  equal_parts = fill(requests.map(request => Vessel { floor: 0, room: request.excess() }), spare)
  free = if settings.gives_leftovers {
    unmet =
      List.filled_by(requests.size, i => Vessel { floor: 0, room: requests[i].excess() - spent[i] })
    prove unmet.sum(vessel => vessel.room)
      == requests.sum(request => request.demand) - (capacity - spare) - spent.sum()
    fill(unmet, spare - spent.sum(), ranks: requests.map(request => i128(request.earlier_free)))
  } else {
    List<Units>.filled(requests.size, 0)
  }

  shares = List.filled_by(requests.size, i => {
    // Refusing a balance that's too large would cost everyone else their guarantee.
    balance = faded[i].credit + allowance + earned[i] - spent[i]
    credit = min(balance, max_credit)
    Share {
      units: requests[i].assured() + spent[i] + free[i],
      afresh: requests[i].assured() + equal_parts[i],
      free: free[i],
      fading: faded[i].credit - requests[i].credit,
      allowance,
      earned: earned[i],
      spent: spent[i],
      forfeited: Int(balance - credit),
      credit,
    }
  })

  // Naming these totals keeps the proof quick.
  prove shares.sum(share => share.spent) == spent.sum()
  prove shares.sum(share => share.earned) == earned.sum()
  prove shares.sum(share => share.units) == capacity - spare + spent.sum() + free.sum()
  prove shares.sum(share => share.afresh) == capacity - spare + equal_parts.sum()
  prove lenders.sum(lender => lender.room) == requests.sum(request => unused(request))
  shares
}

fn after_fading(requests: [Request], memory: Memory) -> List<Request> {
  require not requests.is_empty()

  claim result.size == requests.size
  claim every i, request in requests {
    result[i] == Request { ..request, credit: result[i].credit }
  }

  claim result.map(request => request.credit)
    == fade(requests.map(request => request.credit), memory)

  credits = fade(requests.map(request => request.credit), memory)
  List.filled_by(requests.size, i => Request { ..requests[i], credit: credits[i] })
}

// The units that this user gets whatever the others do.
fn Request.assured(self) -> Units { min(@demand, @guarantee) }

fn Request.excess(self) -> Units { @demand - @assured() }

// The richest borrower is lowest, and each unit that it pays for raises it by one. The floor can
// leave out the allowance, since that's the same for everyone.
fn Request.as_borrower(self, allowance: Units) -> Vessel {
  Vessel { floor: -@credit, room: Int(min(i128(@excess()), @credit + allowance)) }
}

// The poorest lender is lowest, and each credit that it earns raises it by one.
fn Request.as_lender(self) -> Vessel { Vessel { floor: @credit, room: @guarantee - @assured() } }
