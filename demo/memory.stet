// Shows what each memory does for a user who comes back after a long time away.
import fairshares { Memory, Pool }

// Bob is away for 365 rounds, and then wants everything. For how long does Ann get no extra?
fn rounds_held_back(memory: Memory?) -> Int {
  var pool = Pool.new(10)
  pool.set_memory(memory)
  pool.set_gives_leftovers(true)
  for name in ["ann", "bob"] { pool.add_user(name, guarantee: 2, credit: 0) }
  for _ in 0..365 { _ = pool.run_round(Map.of_pairs([("ann", 10)])) }

  var rounds = 0
  while pool.run_round(Map.of_pairs([("ann", 10), ("bob", 10)]))["ann"].units == 2 { rounds += 1 }
  rounds
}

fn main() {
  Console.print("no memory: {rounds_held_back(none)} rounds")
  for memory in [1000, 100, 30, 7, 1] {
    Console.print("memory {memory}: {rounds_held_back(memory)} rounds")
  }
}
