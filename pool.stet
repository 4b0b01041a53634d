// A pool remembers its users' guarantees, ceilings and credit from one round to the next. The
// rules that its claims name are in pool_rules.stet.

part of fairshares

pub data Account {
  guarantee: Units,
  credit: Credit,
  opening_credit: Credit,
  totals: Totals,
  ceiling: Units? = none,  // The most units in one round, though it never cuts into the guarantee.
}

// The sums of a user's shares, over all the rounds since they were added.
pub data Totals {
  units: i128 = 0,
  afresh: i128 = 0,
  free: TotalUnits = 0,
  fading: i128 = 0,
  allowance: i128 = 0,
  earned: i128 = 0,
  spent: i128 = 0,
  forfeited: i128 = 0,
}

pub type Pool {
  pub readonly capacity: Units,
  pub readonly guaranteed: Units,             // The sum of all the guarantees.
  pub readonly accounts: Map<Text, Account>,  // By name, in the order that they were added.
  pub readonly settings: Settings,
  total_credit: i128,  // The sum of all the balances.
}
  claim @guaranteed == @accounts.values().sum(account => account.guarantee)
  claim @guaranteed <= @capacity
  claim @total_credit == @accounts.values().sum(account => account.credit)
  claim every _, account in @accounts { account.is_balanced() }

  // Each call below says exactly what it does to the order. This also binds any that's added later.
  claim every method { keeps_order(old @accounts, @accounts) }

// The order of the users decides ties, but `==` on a Map ignores it. The two sums follow from the
// accounts.
Pool is Equal {
  fn equals(self, other: Self) -> Bool {
    if @capacity != other.capacity or @settings != other.settings { return false }
    if @accounts.size != other.accounts.size { return false }
    for at in 0..@accounts.size {
      if @accounts.key_at(at) != other.accounts.key_at(at) { return false }
      if @accounts.value_at(at) != other.accounts.value_at(at) { return false }
    }

    true
  }
}

pub fn Pool.new(capacity: Units) -> Pool {
  claim never panics
  claim terminates
  claim result.capacity == capacity and result.accounts.is_empty()
  claim result.settings == Settings { memory: none, gives_leftovers: false }

  Pool { capacity, guaranteed: 0, accounts: Map(), settings: Settings {}, total_credit: 0 }
}

// The credit is how many units the user can borrow before earning any. If all the capacity is
// guaranteed and nobody starts with credit, then nobody can ever borrow.
pub fn Pool.add_user(edit self, name: Str, guarantee: Units, credit: Credit) fails Problem {
  claim never panics
  claim terminates
  claim fails == ((old @accounts).has(name) or old @guaranteed + guarantee > @capacity)
  claim if fails {
    if (old @accounts).has(name) { fails :name_taken(name) } else { fails :overcommitted }
  }

  claim if fails { identical(self, old self) }
  claim if succeeds {
    @accounts.get(name)
      == Account { guarantee, credit, opening_credit: credit, totals: Totals {}, ceiling: none }
  }

  claim @capacity == old @capacity and @settings == old @settings
  claim leaves_others_alone(old self, self, name)
  claim if succeeds { @accounts.keys() == (old @accounts).keys() + [name] }

  // The total has room for one more balance.
  proof sum_bounds(@accounts.values(), account => account.credit, 0, max_credit)

  if @accounts.has(name) { fail :name_taken(name) }
  if guarantee > @capacity - @guaranteed { fail :overcommitted }
  @accounts[name] = Account { guarantee, credit, opening_credit: credit, totals: Totals {} }
  @guaranteed += guarantee
  @total_credit += credit
}

// Returns the user's final account. Their credit leaves with them.
pub fn Pool.remove_user(edit self, name: Str) -> Account fails Problem {
  claim never panics
  claim terminates
  claim fails == not (old @accounts).has(name)
  claim if fails { fails :unknown_user(name) and identical(self, old self) }
  claim if succeeds {
    (old @accounts).get(name) == result and not @accounts.has(name)
  }

  claim @capacity == old @capacity and @settings == old @settings
  claim leaves_others_alone(old self, self, name)
  claim @accounts.keys() == (old @accounts).keys().filter(other => other != name)

  account = @accounts.get(name) else fail :unknown_user(name)
  prove @total_credit >= 0

  // swap_remove would be quicker, but would change who wins a tie.
  @accounts.retain((other, _) => other != name)
  @guaranteed -= account.guarantee
  @total_credit -= account.credit
  account
}

pub fn Pool.set_guarantee(edit self, name: Str, guarantee: Units) fails Problem {
  claim never panics
  claim terminates
  claim if (old @accounts).get(name) is some(was) {
    if old @guaranteed - was.guarantee + guarantee > @capacity {
      fails :overcommitted
    } else {
      succeeds and @accounts.get(name) == Account { ..was, guarantee }
    }
  } else {
    fails :unknown_user(name)
  }

  claim if fails { identical(self, old self) }
  claim @capacity == old @capacity and @settings == old @settings
  claim leaves_others_alone(old self, self, name)
  claim @accounts.keys() == (old @accounts).keys()

  edit account = @accounts.get(name) else fail :unknown_user(name)
  others = @guaranteed - account.guarantee
  if guarantee > @capacity - others { fail :overcommitted }
  account.guarantee = guarantee
  @guaranteed = others + guarantee
}

// Limits the units that a user gets in each later round, free ones included. Guarantees are always
// met, so a ceiling that's below the user's guarantee holds them to the guarantee. Passing none
// takes the ceiling away, so handle a number that Units.of refuses before you call this.
pub fn Pool.set_ceiling(edit self, name: Str, ceiling: Units?) fails Problem {
  claim never panics
  claim terminates
  claim if (old @accounts).get(name) is some(was) {
    succeeds and @accounts.get(name) == Account { ..was, ceiling }
  } else {
    fails :unknown_user(name) and identical(self, old self)
  }

  claim @capacity == old @capacity and @settings == old @settings
  claim leaves_others_alone(old self, self, name)
  claim @accounts.keys() == (old @accounts).keys()

  edit account = @accounts.get(name) else fail :unknown_user(name)
  account.ceiling = ceiling
}

pub fn Pool.set_capacity(edit self, capacity: Units) fails Problem {
  claim never panics
  claim terminates
  claim if capacity < @guaranteed { fails :overcommitted } else { succeeds }
  claim identical(self, if fails { old self } else { Pool { ..old self, capacity } })

  if capacity < @guaranteed { fail :overcommitted }
  @capacity = capacity
}

// With a memory, credit fades at the start of every round. Passing none turns that off, so
// handle a number that Memory.of refuses before you call this.
pub fn Pool.set_memory(edit self, memory: Memory?) {
  claim never panics
  claim terminates
  claim identical(self, Pool { ..old self, settings: Settings { ..old @settings, memory } })

  @settings.memory = memory
}

// While this is on, capacity that's idle after the paid lending goes free to those who want more.
pub fn Pool.set_gives_leftovers(edit self, gives_leftovers: Bool) {
  claim never panics
  claim terminates
  claim identical(self, Pool {
    ..old self,
    settings: Settings { ..old @settings, gives_leftovers },
  })

  @settings.gives_leftovers = gives_leftovers
}

// Rounds down, and returns none if there are no users. It counts idle users, who may hold most of
// the credit, so the lowest balance is a safer opening credit for a latecomer.
pub fn Pool.average_credit(self) -> Credit? {
  claim never panics
  claim terminates
  claim (result is none) == @accounts.is_empty()
  claim if result is some(average) {
    average == @accounts.values().sum(account => account.credit) / @accounts.size
  }

  if @accounts.is_empty() { return none }
  @total_credit / @accounts.size
}

// Divides the capacity, updates the accounts, and returns every user's share. A user who isn't in
// `demands` wants nothing this round.
pub fn Pool.run_round(edit self, demands: Map<Text, Units>) -> Map<Text, Share> fails Problem {
  spec before = old @accounts
  spec asked = requests_of(old self, demands)

  claim never panics except [add_to_total]
  claim terminates
  claim if demands.keys().first_where(name => not before.has(name)) is some(stranger) {
    fails :unknown_user(stranger)
  } else {
    succeeds
  }

  claim if fails { identical(self, old self) }
  claim @capacity == old @capacity and @settings == old @settings
  claim @accounts.keys() == before.keys()
  claim if succeeds {
    result.keys() == before.keys() and result.values() == divide(@capacity, asked, @settings)
  }

  claim if succeeds {
    every i in 0..before.size {
      is_recorded(result.value_at(i), before.value_at(i), @accounts.value_at(i))
    }
  }

  // No state that a pool can get into excuses it from its promises. They go by name and not by
  // position, so they'd also fail if a share went to the wrong user.
  claim if demands.keys().all(name => before.has(name)) {
    succeeds and keeps_promises(old self, demands, result)
  }

  claim if succeeds { keeps_to_ceilings(old self, result) }
  claim if succeeds { evens_out_free_units(old self, demands, result) }

  for name, _ in demands {
    if not @accounts.has(name) { fail :unknown_user(name) }
  }

  requests = @accounts.map((name, account) => Request {
    guarantee: account.guarantee,
    credit: account.credit,
    demand: account.cap(demands.get(name) else 0),
    earlier_free: account.totals.free,
  })

  prove requests == asked
  shares = divide(@capacity, requests, @settings)

  // The rule on leftovers is about the total. Stating it for each user keeps the proof quick.
  prove if @settings.gives_leftovers and shares.sum(share => share.units) < @capacity {
    every i, request in requests { shares[i].units == request.demand }
  }

  var by_name = Map<Text, Share>()
  by_name.reserve(shares.size)
  @total_credit = 0
  for at, share in shares {
    invariant @total_credit == shares[..at].sum(done => done.credit)
    invariant 0 <= @total_credit <= at * max_credit
    invariant by_name.size == at and @accounts.size == before.size
    invariant every i in 0..at {
      by_name.key_at(i) == before.key_at(i) and by_name.value_at(i) == shares[i]
    }

    invariant every i in 0..at {
      is_recorded(shares[i], before.value_at(i), @accounts.value_at(i))
    }

    invariant every i in at..before.size { @accounts.value_at(i) == before.value_at(i) }

    @accounts.value_at(at).record(share)
    @total_credit += share.credit
    by_name[@accounts.key_at(at)] = share
  }

  by_name
}

// A round sees only this much of a demand, so the rest is never lent, given away or paid for.
fn Account.cap(self, demand: Units) -> Units {
  ceiling = @ceiling else return demand
  min(demand, max(ceiling, @guarantee))
}

fn Account.record(edit self, share: Share) {
  @credit = share.credit
  @totals.units = add_to_total(@totals.units, share.units)
  @totals.afresh = add_to_total(@totals.afresh, share.afresh)
  @totals.free = add_to_total(@totals.free, share.free)
  @totals.fading = add_to_total(@totals.fading, share.fading)
  @totals.allowance = add_to_total(@totals.allowance, share.allowance)
  @totals.earned = add_to_total(@totals.earned, share.earned)
  @totals.spent = add_to_total(@totals.spent, share.spent)
  @totals.forfeited = add_to_total(@totals.forfeited, share.forfeited)
}

// This sum is the one place where a pool may panic, so put nothing else here. A total starts at
// zero and gains less than 2^63 in a round, so it would take more than 10^19 rounds to overflow.
// Fading can move more in a round, but the account balances, so its total stays within max_credit
// of the net of the others.
fn add_to_total(total: i128, amount: i128) -> i128 {
  total.checked_add(amount) else panic("a total overflowed")
}
