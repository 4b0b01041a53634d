// Rules about several calls of a pool. A claim can't edit a pool, so a function makes the calls.
// It's here so that it isn't part of what callers import.

import ./fairshares { Pool, Units }

// A ceiling that my demand doesn't exceed changes nobody's share, whatever the others' ceilings.
pub fn unneeded_ceiling_changes_nothing(
  pool: Pool,
  name: Str,
  ceiling: Units,
  demands: Map<Text, Units>,
) -> Bool {
  require pool.accounts.has(name) and demands.keys().all(user => pool.accounts.has(user))
  require (demands.get(name) else 0) <= ceiling

  claim succeeds and result

  var capped = copy pool, uncapped = copy pool
  capped.set_ceiling(name, ceiling)
  uncapped.set_ceiling(name, none)
  prove fairshares.requests_of(capped, demands) == fairshares.requests_of(uncapped, demands)
  shares = capped.run_round(demands)
  plain = uncapped.run_round(demands)
  shares.keys() == plain.keys() and shares.values() == plain.values()
}
