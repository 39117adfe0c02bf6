// What it means to yield to someone through others, for the claims about knots and circles. Those
// who wait are numbered from 0, and `yields_to` lists for each whom they yield to. None of this is
// compiled.

pub spec fn is_well_formed(yields_to: [List<Int>]) -> Bool {
  every i, others in yields_to {
    every j in others { 0 <= j < yields_to.size and j != i }
  }
}

pub spec fn yields(yields_to: [List<Int>], i: Int, j: Int) -> Bool {
  0 <= i < yields_to.size and yields_to[i].has(j)
}

// Whether each stop yields to the next.
pub spec fn is_walk(yields_to: [List<Int>], stops: [Int]) -> Bool {
  stops.size > 0 and every at in 1..stops.size { yields(yields_to, stops[at - 1], stops[at]) }
}

// Whether each yields to the next and the last to the first, who is the lowest.
pub spec fn is_circle(yields_to: [List<Int>], members: [Int]) -> Bool {
  is_walk(yields_to, members)
    and yields(yields_to, members[members.size - 1], members[0])
    and every member in members { members[0] <= member }
}

// Whether this is a circle, and no other with the same lowest member is shorter.
pub spec fn is_shortest_circle(yields_to: [List<Int>], members: [Int]) -> Bool {
  is_circle(yields_to, members) and every other: Walk {
    if is_circle(yields_to, other.stops) and other.stops[0] == members[0] {
      members.size <= other.stops.size
    }
  }
}

// This has a type of its own so that `any` and `every` cover walks of any length.
pub spec data Walk { stops: List<Int> }

pub spec fn Walk.leads(self, yields_to: [List<Int>], among: [Int], from: Int, to: Int) -> Bool {
  is_walk(yields_to, @stops)
    and @stops[0] == from
    and @stops[@stops.size - 1] == to
    and every stop in @stops { among.has(stop) }
}

// Whether a walk leads from one to the other, without leaving `among`.
pub spec fn reaches(yields_to: [List<Int>], among: [Int], from: Int, to: Int) -> Bool {
  opaque
  any walk: Walk { walk.leads(yields_to, among, from, to) }
}

// Everyone from `first` on.
pub spec fn onward(yields_to: [List<Int>], first: Int) -> [Int] {
  opaque

  claim every i: Int { result.has(i) == (first <= i < yields_to.size) } by {
    prove if first <= i < yields_to.size { result[i - first] == i }
  }

  range_list(first, yields_to.size)
}

// Whether the two yield to each other, directly or through others, with nobody lower than i taking
// part.
pub spec fn beats(yields_to: [List<Int>], i: Int, j: Int) -> Bool {
  opaque
  0 <= i < j < yields_to.size
    and reaches(yields_to, onward(yields_to, i), i, j)
    and reaches(yields_to, onward(yields_to, i), j, i)
}

pub proof fn reaches_by(walk: Walk, yields_to: [List<Int>], among: [Int], from: Int, to: Int) {
  claim if walk.leads(yields_to, among, from, to) { reaches(yields_to, among, from, to) }
}

pub proof fn reaches_directly(yields_to: [List<Int>], among: [Int], from: Int, to: Int) {
  require among.has(from), among.has(to), from == to or yields(yields_to, from, to)
  claim reaches(yields_to, among, from, to)

  reaches_by(
    Walk { stops: if from == to { [from] } else { [from, to] } },
    yields_to,
    among,
    from,
    to,
  )
}

pub proof fn reaches_through(yields_to: [List<Int>], among: [Int], from: Int, via: Int, to: Int) {
  require reaches(yields_to, among, from, via), reaches(yields_to, among, via, to)
  claim reaches(yields_to, among, from, to)

  prove every first: Walk {
    every second: Walk {
      if first.leads(yields_to, among, from, via) and second.leads(yields_to, among, via, to) {
        reaches(yields_to, among, from, to)
      }
    }
  } by {
    joined = Walk { stops: first.stops + second.stops[1..] }
    prove is_walk(yields_to, joined.stops)
    reaches_by(joined, yields_to, among, from, to)
  }
}

// What each stop passes on to the next is true of all later stops.
pub proof fn carries_on(stops: [Int], holds: fn(Int) -> Bool) {
  require every at in 1..stops.size {
    if holds(stops[at - 1]) { holds(stops[at]) }
  }

  claim every later in 0..stops.size {
    every earlier in 0..=later {
      if holds(stops[earlier]) { holds(stops[later]) }
    }
  }

  if stops.size > 0 { carries_on(stops[..stops.size - 1], holds) }
}

pub proof fn carries_to(
  yields_to: [List<Int>],
  among: [Int],
  from: Int,
  to: Int,
  holds: fn(Int) -> Bool,
) {
  require reaches(yields_to, among, from, to), holds(from)
  require every i in among {
    every j in among {
      if holds(i) and yields(yields_to, i, j) { holds(j) }
    }
  }

  claim holds(to)

  prove every walk: Walk {
    if walk.leads(yields_to, among, from, to) { holds(to) }
  } by {
    carries_on(walk.stops, holds)
  }
}

// A walk can be made among any who include all that could be on it.
pub proof fn reaches_among(
  yields_to: [List<Int>],
  among: [Int],
  others: [Int],
  from: Int,
  to: Int,
) {
  require reaches(yields_to, among, from, to)
  require every i in among {
    if reaches(yields_to, among, from, i) and reaches(yields_to, among, i, to) { others.has(i) }
  }

  claim reaches(yields_to, others, from, to)

  prove every walk: Walk {
    if walk.leads(yields_to, among, from, to) { reaches(yields_to, others, from, to) }
  } by {
    prove every at in 0..walk.stops.size { others.has(walk.stops[at]) } by {
      reaches_by(Walk { stops: walk.stops[..at + 1] }, yields_to, among, from, walk.stops[at])
      reaches_by(Walk { stops: walk.stops[at..] }, yields_to, among, walk.stops[at], to)
    }
  }
}

pub proof fn beats_only_higher(yields_to: [List<Int>], i: Int) {
  claim every j: Int {
    if beats(yields_to, i, j) { 0 <= i < j < yields_to.size }
  }
}

pub proof fn beats_by(yields_to: [List<Int>], among: [Int], i: Int, j: Int) {
  require reaches(yields_to, among, i, j),
    reaches(yields_to, among, j, i),
    0 <= i < j < yields_to.size
  require every k in among { i <= k < yields_to.size }
  claim beats(yields_to, i, j)

  higher = onward(yields_to, i)
  reaches_among(yields_to, among, higher, i, j)

  // And the same for the way back.
  reaches_among(yields_to, among, higher, j, i)
}

// The way from i to someone it beats, and the way back, only go through others that it beats.
pub proof fn beats_among(yields_to: [List<Int>], among: [Int], i: Int, j: Int) {
  require beats(yields_to, i, j), among.has(i)
  require every k: Int {
    if beats(yields_to, i, k) { among.has(k) }
  }

  claim reaches(yields_to, among, i, j) and reaches(yields_to, among, j, i)

  higher = onward(yields_to, i)
  prove every k in higher {
    if reaches(yields_to, higher, i, k) and reaches(yields_to, higher, k, j) { among.has(k) }
  } by {
    reaches_through(yields_to, higher, k, j, i)
  }

  reaches_among(yields_to, higher, among, i, j)

  // And the same for the way back.
  prove every k in higher {
    if reaches(yields_to, higher, j, k) and reaches(yields_to, higher, k, i) { among.has(k) }
  } by {
    reaches_through(yields_to, higher, i, j, k)
  }

  // So it stays among them too.
  reaches_among(yields_to, higher, among, j, i)
}
