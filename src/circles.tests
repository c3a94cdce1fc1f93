fn linked(pairs: [(Egg, Egg)]) -> Links { Links.new((from, to) => pairs.has((from, to))) }

test "an egg that only waits on a circle isn't in it" {
  waits = linked([(:meg, :dippy), (:dippy, :scotch), (:scotch, :meg), (:pickle, :meg)])
  expect circles(waits) == [[:scotch, :meg, :dippy]]
}

test "a circle can have one egg, or all six" {
  expect circles(linked([(:meg, :meg)])).map(members => members.size) == [1]
  ring = Links.new((from, to) => Int(to) == (Int(from) + 1) % 6)
  expect circles(ring).map(members => members.size) == [6]
}

// Follows the waits from one egg, the slow way.
fn is_reachable(pairs: [(Egg, Egg)], from: Egg, to: Egg) -> Bool {
  var reached = List<Egg>()
  for _ in 0..6 {
    for (waiter, awaited) in pairs {
      if waiter == from or reached.has(waiter) { reached.push_unique(awaited) }
    }
  }

  reached.has(to)
}

test "two eggs share one circle just when each can be traced to the other" (pairs: [(Egg, Egg)]) {
  found = circles(linked(pairs))
  for a in Egg.all {
    for b in Egg.all {
      is_mutual = is_reachable(pairs, a, b) and is_reachable(pairs, b, a)
      expect found.count(members => members.has(a) and members.has(b))
        == if is_mutual { 1 } else { 0 }
    }
  }
}
