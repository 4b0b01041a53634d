// Divides capacity in each round among users with changing demands. Those who lend unused shares
// earn credit, which gives them priority in later bursts.

pub module

// These also bind any call that's added later.
must only panic explicitly
must terminate

part round_steps, round_rules, round_laws, pool, pool_rules

import ./amounts
import ./fading { fade }
import ./water { Vessel, fill }

pub type Units = amounts.Units
pub type TotalUnits = amounts.TotalUnits
pub type Credit = amounts.Credit
pub type CreditChange = amounts.CreditChange
pub type Memory = amounts.Memory

pub const max_credit: i128 = amounts.max_credit

// Ways to keep a long-running pool busy and fair. Each is off by default.
pub data Settings {
  memory: Memory? = none,         // Each round starts by sharing out 1 / memory of every balance.
  gives_leftovers: Bool = false,  // Whether capacity that nobody can pay for is given away.
}

// What one user brings to a round.
pub data Request {
  guarantee: Units,
  credit: Credit,
  demand: Units,
  earlier_free: TotalUnits = 0,  // Free units so far. Those who've had fewest get the odd ones.
}

// What one user gets from a round.
pub data Share {
  units: Units,              // The allocation.
  afresh: Units,             // For comparison, the allocation if the round ignored credit.
  free: Units = 0,           // The part of the allocation that was left over, and cost nothing.
  fading: CreditChange = 0,  // The net credit that this user gained or lost by fading.
  allowance: Units,          // Credit that every user was given before the round.
  earned: Units,             // Credit that others paid for units of this user's guarantee.
  spent: Units,              // Credit paid for units above this user's guarantee.
  forfeited: Units = 0,      // Credit that would have taken the balance over max_credit.
  credit: Credit,            // The balance to bring to the next round.
}

pub type Problem = overcommitted | name_taken(Text) | unknown_user(Text)

Problem is Shown {
  fn text(self) -> Text {
    match self {
      :overcommitted => "the guarantees add up to more than the capacity"
      :name_taken(name) => "the pool already has a user named {name}"
      :unknown_user(name) => "the pool has no user named {name}"
    }
  }
}

// Divides one round's capacity, and returns a share for each request, in the same order. This is
// for callers who store the credits themselves. A Pool remembers them for you.
//
// Its steps are numbered as in the README, and their helpers are in round_steps.stet.
pub fn divide(capacity: Units, requests: [Request], settings: Settings = Settings {}) -> List<Share>
    fails Problem {
  claim never panics
  claim terminates
  claim if unguaranteed(capacity, requests) < 0 { fails :overcommitted } else { succeeds }

  claim if succeeds { result.size == requests.size }
  claim if succeeds { meets_guarantees(requests, result) }
  claim if succeeds { stays_within_limits(capacity, requests, result) }
  claim if succeeds { wastes_nothing(capacity, requests, result) }
  claim if succeeds { accounts_for_credit(capacity, requests, result) }
  claim if succeeds { serves_richest_first(requests, result) }
  claim if succeeds { rewards_poorest_first(requests, result) }
  claim if succeeds { fades_credit(settings, requests, result) }
  claim if succeeds { fading_does_no_harm(requests, result) }
  claim if succeeds { gives_leftovers_away(settings, capacity, requests, result) }
  claim if succeeds { compares_with_equal_split(capacity, requests, result) }

  guaranteed = requests.sum(request => i128(request.guarantee))
  if guaranteed > capacity { fail :overcommitted }
  if requests.is_empty() { return [] }

  // 1. If there's a memory, credit fades.
  credits = requests.map(request => request.credit)
  faded = if settings.memory is some(memory) {
    // The rules add this up from the requests. Saying so saves a long search in every `stet add`.
    prove credits.sum(credit => credit / memory) == requests.sum(request => request.credit / memory)
    fade(credits, memory)
  } else {
    credits
  }

  // 2. Everyone gets an allowance. Rounding it up gives out enough to pay for every unit.
  allowance: Units = (capacity - Int(guaranteed)).ceil_div(requests.size)

  // 3. Everyone gets the units that they're assured of, and the rest are spare.
  spare = Units(capacity - requests.sum(request => i128(request.assured())))

  // The rest of the demand is the excess. This too keeps `stet add` quick.
  prove requests.sum(request => request.excess())
    == requests.sum(request => request.demand) - (capacity - spare)

  // 4. The richest borrowers buy the spare units.
  spent = lend(requests, faded, allowance, spare)

  // 5. What they spend goes to the poorest lenders.
  earned = reward_lenders(requests, faded, spent.sum())

  // 6. What nobody could pay for may be given away.
  free = if settings.gives_leftovers {
    give_away(requests, spent, leftovers: spare - spent.sum())
  } else {
    List<Units>.filled(requests.size, 0)
  }

  // For comparison, the spare units are also split as if there were no credit.
  equal_parts = split_afresh(requests, spare)

  // Earnings are at most a guarantee, so with this, what's forfeited is at most the capacity.
  prove allowance <= capacity - guaranteed

  shares = List.filled_by(requests.size, i => {
    // 7. Credit above the limit is forfeited. Refusing it would cost the others their guarantees.
    balance = faded[i] + allowance + earned[i] - spent[i]
    credit = min(balance, max_credit)
    Share {
      units: requests[i].assured() + spent[i] + free[i],
      afresh: requests[i].assured() + equal_parts[i],
      free: free[i],
      fading: faded[i] - requests[i].credit,
      allowance,
      earned: earned[i],
      spent: spent[i],
      forfeited: Int(balance - credit),
      credit,
    }
  })

  // The rules add up the shares, and the steps add up their own lists. The totals are the same.
  prove shares.sum(share => share.fading) == faded.sum() - requests.sum(request => request.credit)
  prove shares.sum(share => share.spent) == spent.sum()
  prove shares.sum(share => share.earned) == earned.sum()
  prove shares.sum(share => share.units) == capacity - spare + spent.sum() + free.sum()
  prove shares.sum(share => share.afresh) == capacity - spare + equal_parts.sum()
  shares
}
