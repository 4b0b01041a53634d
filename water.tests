fn vessels_of(pairs: [(Int, Int)]) -> List<Vessel> {
  pairs.map(((floor, room)) => Vessel { floor, room })
}

expect fill([], 5) == []
expect fill(vessels_of([(0, 9), (0, 9), (0, 9)]), 7) == [3, 2, 2]
expect fill(vessels_of([(5, 9), (0, 2), (3, 9)]), 7) == [2, 2, 3]
expect fill(vessels_of([(5, 1), (-5, 2)]), 7) == [1, 2]
expect fill(vessels_of([(0, 0), (1, 4)]), 0) == [0, 0]

test "the widest heights and the largest amounts don't overflow" {
  most = Int.max_value()
  deep = Vessel { floor: -max_credit, room: 5 }
  high = Vessel { floor: max_credit, room: most }
  expect fill([high, deep, high], most) == [(most - 5) / 2, 5, (most - 5) / 2]
}

test "it matches pouring one unit at a time" (pairs: List<(i8, u8)>, amount: u8) {
  vessels = pairs.map(((floor, room)) => Vessel { floor, room })
  var depths = List<Units>.filled(vessels.size, 0)
  for _ in 0..amount {
    open = List.filled_by(vessels.size, i => i).filter(i => depths[i] < vessels[i].room)
    lowest = open.min_by(i => (vessels[i].floor + depths[i], i)) else break
    depths[lowest] += 1
  }

  expect fill(vessels, amount) == depths
}

test "with ranks, it matches pouring one unit at a time" (rows: List<(i8, u8, i128)>, amount: u8) {
  vessels = rows.map(((floor, room, _)) => Vessel { floor, room })
  ranks = rows.map(row => row.2)
  var depths = List<Units>.filled(vessels.size, 0)
  for _ in 0..amount {
    open = List.filled_by(vessels.size, i => i).filter(i => depths[i] < vessels[i].room)
    lowest = open.min_by(i => (vessels[i].floor + depths[i], ranks[i], i)) else break
    depths[lowest] += 1
  }

  expect fill_ranked(vessels, ranks, amount) == depths
}
