// Finds the circles among eggs that are waiting for each other.
import ./crew { Egg, crew_size, per_egg }

// For each pair of eggs, whether the first is waiting for the second.
pub type Links { rows: [[Bool; crew_size]; crew_size] }

pub fn Links.new(is_linked: fn(Egg, Egg) -> Bool) -> Links {
  Links { rows: per_egg(from => per_egg(to => is_linked(from, to))) }
}

pub fn Links.has(self, from: Egg, to: Egg) -> Bool { @rows[Int(from)][Int(to)] }

// Says that each egg in the list is waiting for the next.
pub spec fn is_chain(waits: Links, chain: [Egg]) -> Bool {
  chain.size >= 2 and every at in 1..chain.size { waits.has(chain[at - 1], chain[at]) }
}

// Says that the chain comes back to the egg that it started from.
pub spec fn is_circle(waits: Links, chain: [Egg]) -> Bool {
  is_chain(waits, chain) and chain[0] == chain[chain.size - 1]
}

// Returns the members of each circle. Circles that share an egg are joined into one.
pub fn circles(waits: Links) -> List<List<Egg>> {
  claim every egg: Egg {
    if leads(waits, egg, egg, crew_size) {
      any members in result { is_knot_of(waits, egg, members) }
    }
  }

  claim every members in result { members.size > 0 and is_knot_of(waits, members[0], members) }

  reach = closure(waits)
  var found = List<List<Egg>>()
  for at, egg in Egg.all {
    invariant every members in found { members.size > 0 and is_knot_of(waits, members[0], members) }
    invariant every done in Egg.all[..at] {
      if leads(waits, done, done, crew_size) {
        any members in found { is_knot_of(waits, done, members) }
      }
    }

    members = Egg.all.filter(other => reach.has(egg, other) and reach.has(other, egg))
    prove is_knot_of(waits, egg, members)
    proof leads_on(waits, crew_size)
    if not members.is_empty() { found.push_unique(members) }
  }

  found
}

// Says that `members` has just those eggs that the egg is waiting for, and that are waiting for it,
// directly or through others.
pub spec fn is_knot_of(waits: Links, egg: Egg, members: [Egg]) -> Bool {
  every other: Egg {
    members.has(other)
      == (leads(waits, egg, other, crew_size) and leads(waits, other, egg, crew_size))
  }
}

// Whether a chain leads from one egg to the other, with only the first `count` eggs in between.
pub spec fn leads(waits: Links, from: Egg, to: Egg, count: Int) -> Bool {
  decreases count

  if count <= 0 or count > crew_size { return waits.has(from, to) }
  middle = Egg.all[count - 1]
  leads(waits, from, to, count - 1)
    or (leads(waits, from, middle, count - 1) and leads(waits, middle, to, count - 1))
}

// This is Warshall's algorithm.
fn closure(waits: Links) -> Links {
  claim every from: Egg, to: Egg { result.has(from, to) == leads(waits, from, to, crew_size) }

  var reach = waits
  for count, middle in Egg.all {
    invariant every from: Egg, to: Egg { reach.has(from, to) == leads(waits, from, to, count) }

    reach = reach.through(middle)
  }

  reach
}

fn Links.through(self, middle: Egg) -> Links {
  claim every from: Egg, to: Egg {
    result.has(from, to) == (@has(from, to) or (@has(from, middle) and @has(middle, to)))
  }

  Links.new((from, to) => @has(from, to) or (@has(from, middle) and @has(middle, to)))
}

// Two chains that meet make one.
proof fn leads_on(waits: Links, count: Int) {
  require 0 <= count <= crew_size

  claim every from: Egg, to: Egg {
    if waits.has(from, to) { leads(waits, from, to, count) }
  }

  claim every from: Egg, middle: Egg, to: Egg {
    if Int(middle) < count
        and leads(waits, from, middle, count)
        and leads(waits, middle, to, count) {
      leads(waits, from, to, count)
    }
  }

  if count > 0 { leads_on(waits, count - 1) }
}

proof fn chain_leads(waits: Links, chain: [Egg], first: Int, last: Int) {
  require is_chain(waits, chain) and 0 <= first < last < chain.size
  decreases last - first

  claim leads(waits, chain[first], chain[last], crew_size)

  leads_on(waits, crew_size)
  if first + 1 < last { chain_leads(waits, chain, first, last - 1) }
}

// A circle of eggs waiting on each other is reported with every member named.
pub proof fn every_circle_is_found(waits: Links, circle: [Egg]) {
  require is_circle(waits, circle)

  claim any members in circles(waits) {
    every egg in circle { members.has(egg) }
  }

  last = circle.size - 1
  chain_leads(waits, circle, 0, last)

  // The circle leads from its first egg to each of the others, and on back to the first.
  prove every at in 1..last {
    leads(waits, circle[0], circle[at], crew_size)
      and leads(waits, circle[at], circle[0], crew_size)
  } by {
    // The circle leads from its first egg to this one, and from this one round again.
    chain_leads(waits, circle, 0, at)
    chain_leads(waits, circle, at, last)
  }
}

// Returns the chain that `leads` says there is.
spec fn chain_between(waits: Links, from: Egg, to: Egg, count: Int) -> [Egg] {
  decreases count

  claim result.size >= 2 and result[0] == from and result[result.size - 1] == to
  claim if leads(waits, from, to, count) { is_chain(waits, result) }

  if count <= 0 or count > crew_size { return [from, to] }
  if leads(waits, from, to, count - 1) { return chain_between(waits, from, to, count - 1) }
  middle = Egg.all[count - 1]
  chain_between(waits, from, middle, count - 1) + chain_between(waits, middle, to, count - 1)[1..]
}

// Nobody is named who isn't in the circle: a chain of waits leads from each member to each.
pub proof fn no_circle_is_made_up(waits: Links, members: [Egg], from: Egg, to: Egg) {
  require any found in circles(waits) { found == members }
  require members.has(from) and members.has(to)

  claim is_chain(waits, chain_between(waits, from, to, crew_size))

  leads_on(waits, crew_size)
}
