fn vessels_of(pairs: [(Int, Int)]) -> List<Vessel> {
  pairs.map(((floor, room)) => Vessel { floor, room })
}

expect fill([], 5) == []
expect fill(vessels_of([(0, 9), (0, 9), (0, 9)]), 7) == [3, 2, 2]
expect fill(vessels_of([(5, 9), (0, 2), (3, 9)]), 7) == [2, 2, 3]
expect fill(vessels_of([(5, 1), (-5, 2)]), 7) == [1, 2]
expect fill(vessels_of([(0, 0), (1, 4)]), 0) == [0, 0]
expect fill(vessels_of([(0, 9), (0, 9), (0, 9)]), 7, ranks: [4, 1, 1]) == [2, 3, 2]

test "the widest heights and the largest amounts don't overflow" {
  most = Int.max_value()
  deep = Vessel { floor: -max_credit, room: 5 }
  high = Vessel { floor: max_credit, room: most }
  expect fill([high, deep, high], most) == [(most - 5) / 2, 5, (most - 5) / 2]
}

// The slow model, which pours one unit at a time.
fn pour(vessels: [Vessel], amount: Units, ranks: [i128]) -> List<Units> {
  var depths = List<Units>.filled(vessels.size, 0)
  for _ in 0..amount {
    open = List.filled_by(vessels.size, i => i).filter(i => depths[i] < vessels[i].room)
    lowest = open.min_by(i => (vessels[i].floor + depths[i], ranks[i], i)) else break
    depths[lowest] += 1
  }

  depths
}

test "with or without ranks, it matches the slow model" (rows: List<(i8, u8, i128)>, amount: u8) {
  vessels = rows.map(((floor, room, _)) => Vessel { floor, room })
  ranks = rows.map(row => row.2)
  expect fill(vessels, amount, ranks) == pour(vessels, amount, ranks)
  expect fill(vessels, amount) == pour(vessels, amount, List<i128>.filled(vessels.size, 0))
}
