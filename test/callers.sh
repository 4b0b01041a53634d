#!/bin/sh
# Adds the package to a new project with an empty cache, as a user would, and releases programs that
# rely on its claims. The package's own proofs can pass while a caller's are weakened or refused.
set -eu

package=$PWD
work=$(mktemp -d)
trap 'rm -rf "$work"' EXIT
export STET_CACHE="$work/cache"
mkdir -p "$work/caller/src"
cd "$work/caller"
cp "$package/package.stet" .

fail() {
  cat "$work/said"
  echo "FAILED: $1"
  exit 1
}

# Releases the program on standard input. Its claims, and no others, have to be proved outright.
expect_release() {
  name=$1 claims=$2 output=$3
  cat > src/main.stet
  stet release > "$work/said" 2>&1 || fail "$name: the release was refused"
  grep -q "^Proved  *$claims claims, in the source$" "$work/said" ||
    fail "$name: the release should prove just its $claims claims, for every call"
  if grep -q '^Assumed' "$work/said"; then fail "$name: the proof rests on an assumption"; fi
  if grep -q 'a crash or a hang' out/main.report; then fail "$name: the report allows a crash"; fi
  printed=$(out/main)
  [ "$printed" = "$output" ] || fail "$name: the program printed $printed"
}

stet add "$package" local/fairshares > "$work/said" 2>&1 || fail "the package wasn't added"

# The one panic is the overflow that the README describes. An unproved guard anywhere in the package
# would be named in the same sentence.
grep -qF 'has 1 call of `panic`. ' "$work/said" || fail "add should warn of one panic, and no more"
if grep -qi 'unproved' "$work/said"; then fail "add warns of something unproved"; fi

expect_release "one request" 3 7 <<'END'
import local/fairshares { Request, Units, divide }

fn units_for(capacity: Units, demand: Units) -> Int {
  claim never panics
  claim terminates
  claim result <= demand

  shares = divide(capacity, [Request { guarantee: 0, credit: 5, demand }]) catch _ { return 0 }
  shares[0].units
}

fn main() { Console.print("{units_for(10, 7)}") }
END

expect_release "both settings" 3 7 <<'END'
import local/fairshares { Request, Settings, Units, divide }

fn units_for(capacity: Units, demand: Units) -> Int {
  claim never panics
  claim terminates
  claim result <= demand

  requests = [
    Request { guarantee: 0, credit: 5, demand },
    Request { guarantee: 0, credit: 1, demand },
  ]
  settings = Settings { memory: 3, gives_leftovers: true }
  shares = divide(capacity, requests, settings) catch _ { return 0 }
  shares[0].units
}

fn main() { Console.print("{units_for(10, 7)}") }
END

expect_release "every rule, for any round" 4 1 <<'END'
import local/fairshares { Request, Settings, Share, Units, divide }

fn any_round(capacity: Units, requests: [Request], settings: Settings) -> List<Share> {
  claim never panics
  claim terminates
  claim fails == (fairshares.unguaranteed(capacity, requests) < 0)
  claim if succeeds {
    fairshares.meets_guarantees(requests, result)
      and fairshares.stays_within_limits(capacity, requests, result)
      and fairshares.wastes_nothing(capacity, requests, result)
      and fairshares.accounts_for_credit(capacity, requests, result)
      and fairshares.serves_richest_first(requests, result)
      and fairshares.rewards_poorest_first(requests, result)
      and fairshares.fades_credit(settings, requests, result)
      and fairshares.fading_does_no_harm(requests, result)
      and fairshares.gives_leftovers_away(settings, capacity, requests, result)
      and fairshares.compares_with_equal_split(capacity, requests, result)
  }

  divide(capacity, requests, settings)
}

fn main() {
  shares = any_round(10, [Request { guarantee: 0, credit: 5, demand: 7 }], Settings {})
  Console.print("{shares.size}")
}
END

expect_release "every law, for any round" 6 1 <<'END'
import local/fairshares { Request, Settings, Share, Units, divide }

fn any_round(capacity: Units, requests: [Request], settings: Settings) -> List<Share> {
  claim never panics
  claim terminates
  claim if succeeds {
    result.sum(share => share.credit) + result.sum(share => share.forfeited)
      >= requests.sum(request => request.credit)
  }

  claim if succeeds and settings.memory is none {
    every i, request in requests {
      if request.demand <= request.guarantee { result[i].credit >= request.credit }
    }
  }

  claim if succeeds
      and settings.gives_leftovers
      and divide(capacity, requests, Settings { memory: settings.memory }) returns paid {
    every i, share in result { share.units == paid[i].units + share.free }
  }

  claim if succeeds and divide(capacity, requests) returns plain {
    every i, share in result { share.afresh == plain[i].afresh }
  }

  proof fairshares.credit_never_drains(capacity, requests)
  proof fairshares.modest_users_lose_nothing(capacity, requests)
  proof fairshares.free_units_cost_nobody_anything(capacity, requests, settings.memory)
  proof fairshares.afresh_ignores_settings(capacity, requests, settings)
  divide(capacity, requests, settings)
}

fn main() {
  shares = any_round(10, [Request { guarantee: 0, credit: 5, demand: 7 }], Settings {})
  Console.print("{shares.size}")
}
END
