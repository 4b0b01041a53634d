// The rules of a pool, which the claims in pool.stet name, and then the laws about several calls.
// The rules call none of the code that they judge.

part of fairshares

pub spec fn Account.is_balanced(self) -> Bool {
  @credit
    == @opening_credit
      + @totals.fading
      + @totals.allowance
      + @totals.earned
      - @totals.spent
      - @totals.forfeited
}

pub spec fn requests_of(pool: Pool, demands: Map<Text, Units>) -> [Request] {
  pool.accounts.entry_list().map(user => Request {
    guarantee: user.value.guarantee,
    credit: user.value.credit,
    demand: counted_demand(user.value, demands.get(user.key) else 0),
    earlier_free: user.value.totals.free,
  })
}

// What counts as all that a user asked for: no more than their ceiling, unless it's guaranteed.
pub spec fn counted_demand(account: Account, demand: Units) -> Units {
  max(min(demand, account.ceiling else demand), min(demand, account.guarantee))
}

pub spec fn is_recorded(share: Share, before: Account, after: Account) -> Bool {
  after.guarantee == before.guarantee
    and after.ceiling == before.ceiling
    and after.opening_credit == before.opening_credit
    and after.credit == share.credit
    and after.totals.units == before.totals.units + share.units
    and after.totals.afresh == before.totals.afresh + share.afresh
    and after.totals.free == before.totals.free + share.free
    and after.totals.fading == before.totals.fading + share.fading
    and after.totals.allowance == before.totals.allowance + share.allowance
    and after.totals.earned == before.totals.earned + share.earned
    and after.totals.spent == before.totals.spent + share.spent
    and after.totals.forfeited == before.totals.forfeited + share.forfeited
}

// The brief's promises, as a user would check them by looking up their own name.
pub spec fn keeps_promises(
  pool: Pool,
  demands: Map<Text, Units>,
  shares: Map<Text, Share>,
) -> Bool {
  used = shares.values().sum(share => share.units)
  used <= pool.capacity and every name, account in pool.accounts {
    demand = demands.get(name) else 0
    shares.get(name) is some(share)
      and min(demand, account.guarantee) <= share.units <= demand
      and (share.units == demand
        or (account.ceiling is some(ceiling) and share.units >= ceiling)
        or used == pool.capacity
        or (share.credit == 0 and not pool.settings.gives_leftovers))
      and before_limit(share)
        == account.credit + share.fading + share.allowance + share.earned - share.spent
      and (share.forfeited == 0 or share.credit == max_credit)
  }
}

// Only a guarantee can take anyone over their ceiling, with or without credit.
pub spec fn keeps_to_ceilings(pool: Pool, shares: Map<Text, Share>) -> Bool {
  every name, account in pool.accounts {
    if account.ceiling is some(ceiling) {
      most = max(ceiling, account.guarantee)
      shares.get(name) is some(share) and share.units <= most and share.afresh <= most
    }
  }
}

// I never get more free units than someone who still wants more, and has had fewer than I have.
pub spec fn evens_out_free_units(
  pool: Pool,
  demands: Map<Text, Units>,
  shares: Map<Text, Share>,
) -> Bool {
  every name, account in pool.accounts {
    every other_name, other in pool.accounts {
      wanted = counted_demand(other, demands.get(other_name) else 0)
      shares.get(name) is some(mine)
        and shares.get(other_name) is some(theirs)
        and if theirs.units < wanted and other.totals.free < account.totals.free {
          mine.free <= theirs.free
        }
    }
  }
}

pub spec fn leaves_others_alone(before: Pool, after: Pool, name: Str) -> Bool {
  every other: Text {
    other == name or after.accounts.get(other) == before.accounts.get(other)
  }
}

// The order decides every tie. Those who stay keep theirs, and any newcomer comes after them all.
pub spec fn keeps_order(before: Map<Text, Account>, after: Map<Text, Account>) -> Bool {
  stayed = before.keys().filter(name => after.has(name))
  joined = after.keys().filter(name => not before.has(name))
  after.keys() == stayed + joined
}

// The rest of this file is the laws.

// Pools are equal just when they're alike in every way, so no call can tell equal ones apart.
pub proof fn equal_pools_are_identical(pool: Pool, other: Pool) {
  claim (pool == other) == identical(pool, other)

  maps_go_by_entries()
}

// A ceiling that my demand doesn't exceed changes nobody's share, whatever the others' ceilings.
// A claim can't edit a pool, so this function makes the calls. Nothing needs to call it.
fn unneeded_ceiling_changes_nothing(
  pool: Pool,
  name: Str,
  ceiling: Units,
  demands: Map<Text, Units>,
) -> Bool {
  require pool.accounts.has(name) and demands.keys().all(user => pool.accounts.has(user))
  require (demands.get(name) else 0) <= ceiling

  claim succeeds and result

  var capped = copy pool, uncapped = copy pool
  capped.set_ceiling(name, ceiling)
  uncapped.set_ceiling(name, none)
  prove requests_of(capped, demands) == requests_of(uncapped, demands)
  shares = capped.run_round(demands)
  plain = uncapped.run_round(demands)
  shares.keys() == plain.keys() and shares.values() == plain.values()
}
