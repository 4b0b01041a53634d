import ./model
import ./tests/helpers { credits, units }

fn request(guarantee: Units, credit: Credit, demand: Units) -> Request {
  Request { guarantee, credit, demand }
}

test "a borrower pays the lender of an unused guarantee" {
  expect divide(8, [request(4, 5, 7), request(4, 0, 1)]) == [
    Share { units: 7, afresh: 7, allowance: 0, earned: 0, spent: 3, credit: 2 },
    Share { units: 1, afresh: 1, allowance: 0, earned: 3, spent: 0, credit: 3 },
  ]
}

test "the richest borrower goes first, and they take turns once they're level" {
  shares = divide(6, [request(0, 7, 9), request(0, 10, 9), request(6, 0, 0)])
  expect units(shares) == [2, 4, 0] and credits(shares) == [5, 6, 6]
}

test "the poorest lender earns first, and they take turns once they're level" {
  shares = divide(10, [request(5, 2, 0), request(5, 0, 0), request(0, 9, 5)])
  expect units(shares) == [0, 0, 5] and credits(shares) == [4, 3, 4]
}

test "capacity sits idle once the borrower runs out of credit" {
  shares = divide(10, [request(5, 2, 10), request(5, 0, 0)])
  expect units(shares) == [7, 0] and credits(shares) == [0, 2]
}

test "the allowance pays for all of the unguaranteed capacity, even if it doesn't split evenly" {
  shares = divide(10, [request(1, 0, 9), request(1, 0, 9), request(1, 0, 9)])
  expect units(shares) == [4, 3, 3] and credits(shares) == [0, 1, 1]
}

test "lenders are paid before unguaranteed capacity is used" {
  shares = divide(10, [request(2, 0, 5), request(2, 0, 0)])
  expect shares[1] == Share { units: 0, afresh: 0, allowance: 3, earned: 2, spent: 0, credit: 5 }
}

test "the fresh division ignores credit, and splits what's above the guarantees equally" {
  shares = divide(12, [request(3, 0, 20), request(0, 50, 20), request(0, 0, 1), request(4, 0, 1)])
  expect units(shares) == [3, 8, 0, 1]
  expect shares.map(share => Int(share.afresh)) == [7, 3, 1, 1]
}

test "a round with no users or no capacity" {
  expect divide(5, []) == []
  expect units(divide(0, [request(0, 9, 9)])) == [0]
}

test "guarantees above the capacity are refused, even if nobody uses them" {
  most = Int.max_value()
  expect divide(5, [request(3, 0, 0), request(3, 0, 0)]) fails :overcommitted
  expect divide(most, [request(most, 0, 0), request(most, 0, 0)]) fails :overcommitted
}

test "credit can reach its limit, and only what would pass it is forfeited" {
  full = Share { units: 0, afresh: 0, allowance: 5, earned: 0, spent: 0, credit: max_credit }
  expect divide(5, [request(0, max_credit - 5, 0)]) == [full]
  expect divide(5, [request(0, max_credit - 4, 0)]) == [Share { ..full, forfeited: 1 }]
}

test "a user at the limit spends their allowance before any of it is forfeited" {
  shares = divide(5, [request(0, max_credit, 3)])
  expect units(shares) == [3] and credits(shares) == [max_credit] and shares[0].forfeited == 2
}

test "a lender at the limit still lends, and is paid last" {
  shares = divide(6, [request(3, max_credit, 0), request(3, 0, 0), request(0, 9, 4)])
  expect units(shares) == [0, 0, 4] and credits(shares) == [max_credit, 3, 5]
  expect shares[0].earned == 1 and shares[0].forfeited == 1
}

test "a round that's overcommitted is refused, whatever the credit" {
  expect divide(5, [request(6, max_credit, 0)]) fails :overcommitted
}

test "the largest capacity and demands don't overflow" {
  most = Int.max_value()
  rich = request(0, max_credit - most, most)
  expect units(divide(most, [rich, rich, request(most, 0, 1)])) == [most / 2, most / 2, 1]
  expect divide(most, [request(0, max_credit, 0)])[0].forfeited == most
}

test "every small round of three users matches the model" {
  var choices = List<Request>()
  for guarantee in 0..3 {
    for credit in 0..3 {
      for demand in [0, 1, 4] { choices.push(request(guarantee, credit, demand)) }
    }
  }

  unguaranteed_units = each(0, 1, 4)
  settings = Settings { memory: each(none, 1, 2), gives_leftovers: each(false, true) }
  for a in choices {
    for b in choices {
      for c in choices {
        capacity = a.guarantee + b.guarantee + c.guarantee + unguaranteed_units
        expect divide(capacity, [a, b, c], settings) == model.divide(capacity, [a, b, c], settings)
      }
    }
  }
}

test "generated rounds match the model" (users: List<(u8, u8, u8)>, unguaranteed_units: u8) {
  requests = users.map(((guarantee, credit, demand)) => request(guarantee, credit, demand))
  capacity = requests.sum(user => Int(user.guarantee)) + unguaranteed_units
  settings = Settings {
    memory: each(none, 1, 7, Int.max_value()),
    gives_leftovers: each(false, true),
  }

  expect divide(capacity, requests, settings) == model.divide(capacity, requests, settings)
}

test "generated rounds near the limit on credit match the model" (
  users: List<(u8, u8, u8)>,
  unguaranteed_units: u8,
) {
  requests = users.map(((guarantee, gap, demand)) => request(guarantee, max_credit - gap, demand))
  capacity = requests.sum(user => Int(user.guarantee)) + unguaranteed_units
  settings = Settings {
    memory: each(none, 1, 7, Int.max_value()),
    gives_leftovers: each(false, true),
  }

  expect divide(capacity, requests, settings) == model.divide(capacity, requests, settings)
}

test "the odd free units go to the requests that have had the fewest, and then to the first" {
  settings = Settings { gives_leftovers: true }
  var requests: List<Request> = [
    request(0, 0, 9),
    request(0, 0, 9),
    request(0, 0, 9),
    request(4, 0, 0),
  ]
  expect units(divide(4, requests, settings)) == [2, 1, 1, 0]

  base: i128 = each(0, max_credit, i128.max_value() - 7)
  for at, count in [7, 3, 3, 0] { requests[at].earlier_free = base + count }
  expect units(divide(4, requests, settings)) == [1, 2, 1, 0]
}

test "an odd free unit goes to a later request that has had fewer, and costs no credit" {
  shares = divide(
    3,
    [
      Request { guarantee: 0, credit: 0, demand: 9, earlier_free: 4 },
      Request { guarantee: 0, credit: 0, demand: 9, earlier_free: 1 },
      Request { guarantee: 3, credit: 0, demand: 0, earlier_free: 0 },
    ],
    Settings { gives_leftovers: true },
  )

  expect units(shares) == [1, 2, 0] and shares.all(share => share.free == share.units)
  expect credits(shares) == [0, 0, 0]
}

type Few = Int where 0 <= it <= 5

// There's little credit and no allowance, so most of these rounds have leftovers, and many a tie.
test "generated rounds with earlier free units match the model" (users: List<(Few, Few, Few)>) {
  base: i128 = each(0, i128.max_value() - 5)
  settings = Settings { memory: each(none, 3), gives_leftovers: true }
  busy = users.map(((credit, extra, count)) => Request {
    guarantee: 0,
    credit,
    demand: credit + extra,
    earlier_free: base + count,
  })

  for capacity in 0..=busy.sum(user => Int(user.demand)) {
    requests = busy + [request(capacity, 0, 0)]
    expect divide(capacity, requests, settings) == model.divide(capacity, requests, settings)
  }
}

test "earlier free units move anyone's free units by one at most, and change nothing else" (
  users: List<(Few, Few, u8, TotalUnits)>,
  lent: u8,
  unguaranteed_units: Few,
) {
  var requests = users.map(((guarantee, credit, demand, _)) => request(guarantee, credit, demand))
  requests.push(request(lent, 0, 0))
  capacity = requests.sum(user => Int(user.guarantee)) + unguaranteed_units
  settings = Settings { memory: each(none, 3), gives_leftovers: each(false, true) }
  uncounted = divide(capacity, requests, settings)

  for at, (_, _, _, count) in users { requests[at].earlier_free = count }
  for at, share in divide(capacity, requests, settings) {
    gain = share.free - uncounted[at].free
    expect -1 <= gain <= 1
    expect share == Share { ..uncounted[at], units: uncounted[at].units + gain, free: share.free }
  }
}
