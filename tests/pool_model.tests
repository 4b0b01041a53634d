// Takes a pool and a plain list of users through the same drawn steps, and compares the two.

import fairshares {
  Account, Credit, Memory, Pool, Problem, Request, Settings, Share, Totals, Units,
}
import ../model { credit_limit }

// These aren't in alphabetical order, so that sorting the users would show.
type Name = hal | cat | fay | ann | gus | dee | bob | eve
type Founders = Int where 0 <= it <= 8
type Small = Int where 0 <= it <= 12

// The scale says which of the amounts that are drawn as extreme really are.
type Scale = all_small | extreme_credit | extreme_credit_and_units
data Amount { number: Small, is_extreme: Bool }

fn Amount.units(self, scale: Scale) -> Units {
  if @is_extreme and scale is :extreme_credit_and_units {
    Int.max_value() / (@number + 1)
  } else {
    @number
  }
}

// An extreme credit is at the limit, or within a few rounds of it.
fn Amount.credit(self, scale: Scale) -> Credit {
  if @is_extreme and scale is not :all_small {
    credit_limit - 2 * i128(@units(scale))
  } else {
    @number
  }
}

type Step =
  | add(Name, Amount, Amount)
  | remove(Name)
  | guarantee(Name, Amount)
  | ceiling(Name, Amount?)
  | capacity(Amount)
  | memory(Amount)  // Zero turns it off.
  | gives_leftovers(Bool)
  | round(List<Amount>)
  | round_naming(Name, List<Amount>)  // That user asks too, whether or not they're in the pool.

data Member { name: Text, account: Account }
data Plain { capacity: Units, members: List<Member>, settings: Settings = Settings {} }

fn Plain.find(self, name: Str) -> Int? { @members.find_where(member => member.name == name) }

fn Plain.guaranteed(self) -> i128 { @members.sum(member => i128(member.account.guarantee)) }

fn add(edit pool: Pool, edit plain: Plain, name: Str, guarantee: Units, credit: Credit) {
  if plain.find(name) is not none {
    expect pool.add_user(name, guarantee, credit) fails :name_taken(name)
  } else if plain.guaranteed() + guarantee > plain.capacity {
    expect pool.add_user(name, guarantee, credit) fails :overcommitted
  } else {
    pool.add_user(name, guarantee, credit)
    account = Account { guarantee, credit, opening_credit: credit, totals: Totals {} }
    plain.members.push(Member { name, account })
  }
}

fn remove(edit pool: Pool, edit plain: Plain, name: Str) {
  match plain.find(name) {
    none => expect pool.remove_user(name) fails :unknown_user(name)
    some(at) => expect pool.remove_user(name) == plain.members.remove(at).account
  }
}

fn set_guarantee(edit pool: Pool, edit plain: Plain, name: Str, guarantee: Units) {
  at = plain.find(name) else {
    expect pool.set_guarantee(name, guarantee) fails :unknown_user(name)
    return
  }

  if plain.guaranteed() - plain.members[at].account.guarantee + guarantee > plain.capacity {
    expect pool.set_guarantee(name, guarantee) fails :overcommitted
  } else {
    pool.set_guarantee(name, guarantee)
    plain.members[at].account.guarantee = guarantee
  }
}

fn set_ceiling(edit pool: Pool, edit plain: Plain, name: Str, ceiling: Units?) {
  at = plain.find(name) else {
    expect pool.set_ceiling(name, ceiling) fails :unknown_user(name)
    return
  }

  pool.set_ceiling(name, ceiling)
  plain.members[at].account.ceiling = ceiling
}

fn set_capacity(edit pool: Pool, edit plain: Plain, capacity: Units) {
  if capacity < plain.guaranteed() {
    expect pool.set_capacity(capacity) fails :overcommitted
  } else {
    pool.set_capacity(capacity)
    plain.capacity = capacity
  }
}

// Members beyond the end of `wanted` are left out. The rest are listed backward, since the order of
// the demands mustn't matter.
fn Plain.demands(self, wanted: [Amount], scale: Scale) -> Map<Text, Units> {
  var demands = Map<Text, Units>()
  for at, amount in reverse wanted.first_items(@members.size) {
    demands[@members[at].name] = amount.units(scale)
  }

  demands
}

// A member who has reached their ceiling, and has their guarantee, counts as having all that they
// asked for.
fn Member.satisfied_by(self, demand: Units) -> Units {
  match @account.ceiling {
    some(ceiling) if ceiling < demand => max(ceiling, min(demand, @account.guarantee))
    else => demand
  }
}

fn run_round(edit pool: Pool, edit plain: Plain, demands: Map<Text, Units>) {
  if demands.keys().first_where(name => plain.find(name) is none) is some(stranger) {
    expect pool.run_round(demands) fails :unknown_user(stranger)
    return
  }

  requests = plain.members.map(member => Request {
    guarantee: member.account.guarantee,
    credit: member.account.credit,
    demand: member.satisfied_by(demands.get(member.name) else 0),
    earlier_free: member.account.totals.free,
  })

  // The model lends one unit at a time, so with a huge capacity, the proved `divide` stands in.
  expected = if plain.capacity <= 12 {
    model.divide(plain.capacity, requests, plain.settings)
  } else {
    fairshares.divide(plain.capacity, requests, plain.settings)
  }

  shares = pool.run_round(demands)
  expect shares.keys() == plain.members.map(member => member.name)
  expect shares.values() == expected
  for at, share in expected {
    edit account = plain.members[at].account
    account.credit = share.credit
    account.totals.units += share.units
    account.totals.afresh += share.afresh
    account.totals.free += share.free
    account.totals.fading += share.fading
    account.totals.allowance += share.allowance
    account.totals.earned += share.earned
    account.totals.spent += share.spent
    account.totals.forfeited += share.forfeited
  }
}

fn expect_same(pool: Pool, plain: Plain) {
  expect pool.accounts.map((name, account) => Member { name, account }) == plain.members
  expect pool.capacity == plain.capacity and pool.guaranteed == plain.guaranteed()
  expect pool.settings == plain.settings
  if plain.members.is_empty() {
    expect pool.average_credit() is none
  } else {
    total = plain.members.sum(member => i128(member.account.credit))
    expect pool.average_credit() == total / plain.members.size
  }
}

fn compare(scale: Scale, founders: Founders, steps: [Step]) {
  capacity: Units = if scale is :extreme_credit_and_units { Int.max_value() } else { 12 }
  var pool = Pool.new(capacity), plain = Plain { capacity, members: [] }

  // Drawn steps alone would seldom build a large pool. The founders are alike, so that they tie.
  for name in Name.all[..founders] { add(edit pool, edit plain, name.name, 1, 3) }

  for step in steps {
    match step {
      :add(name, guarantee, credit) => {
        add(edit pool, edit plain, name.name, guarantee.units(scale), credit.credit(scale))
      }
      :remove(name) => remove(edit pool, edit plain, name.name)
      :guarantee(name, units) => set_guarantee(edit pool, edit plain, name.name, units.units(scale))
      :ceiling(name, ceiling) => {
        set_ceiling(edit pool, edit plain, name.name, ceiling.map(amount => amount.units(scale)))
      }
      :capacity(units) => set_capacity(edit pool, edit plain, units.units(scale))
      :memory(rounds) => {
        memory = Memory.of(rounds.units(scale))
        pool.set_memory(memory)
        plain.settings.memory = memory
      }
      :gives_leftovers(is_on) => {
        pool.set_gives_leftovers(is_on)
        plain.settings.gives_leftovers = is_on
      }
      :round(wanted) => run_round(edit pool, edit plain, plain.demands(wanted, scale))
      :round_naming(name, wanted) => {
        var demands = plain.demands(wanted, scale)
        demands[name.name] = 1
        run_round(edit pool, edit plain, demands)
      }
    }

    expect_same(pool, plain)
  }
}

test "a pool matches the model while its users, guarantees, ceilings and capacity change" (
  founders: Founders,
  steps: List<Step>,
) {
  compare(:all_small, founders, steps)
}

test "a pool matches the model with credit near its limit" (founders: Founders, steps: List<Step>) {
  compare(:extreme_credit, founders, steps)
}

test "a pool matches the model with the largest amounts" (founders: Founders, steps: List<Step>) {
  compare(:extreme_credit_and_units, founders, steps)
}

// Drawn steps alone seldom run a pool out of credit. Here five busy founders soon spend theirs on
// Eve's seven units, and then tie for them after every step.
test "a pool that lives on its leftovers matches the model" (steps: List<Step>) {
  seven = Amount { number: 7, is_extreme: false }
  busy_round = Step.round(List.filled(5, seven))
  var all: List<Step> = [:gives_leftovers(true), :add(:eve, seven, seven), busy_round, busy_round]
  for step in steps { all.extend([step, busy_round]) }
  compare(:all_small, founders: 5, steps: all)
}
