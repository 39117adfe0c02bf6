// What it means for one member of a graph to lead to another, for the claims about knots, circles
// and jams. The members are numbered from 0, and `steps` lists for each those that it has a step
// to. For circles, a step goes from a request to one that it yields to or has in its way. For jams,
// the steps are links between requests and zones. None of this is compiled.

pub spec fn is_well_formed(steps: [List<Int>]) -> Bool {
  every i, others in steps {
    every j in others { 0 <= j < steps.size and j != i }
  }
}

pub spec fn has_step(steps: [List<Int>], i: Int, j: Int) -> Bool {
  0 <= i < steps.size and steps[i].has(j)
}

// Whether each stop has a step to the next.
pub spec fn is_walk(steps: [List<Int>], stops: [Int]) -> Bool {
  stops.size > 0 and every at in 1..stops.size { has_step(steps, stops[at - 1], stops[at]) }
}

// Whether each has a step to the next and the last to the first, who is the lowest.
pub spec fn is_circle(steps: [List<Int>], members: [Int]) -> Bool {
  is_walk(steps, members)
    and has_step(steps, members[members.size - 1], members[0])
    and every member in members { members[0] <= member }
}

// Whether this is a circle, and no other with the same lowest member is shorter.
pub spec fn is_shortest_circle(steps: [List<Int>], members: [Int]) -> Bool {
  is_circle(steps, members) and every other: Walk {
    if is_circle(steps, other.stops) and other.stops[0] == members[0] {
      members.size <= other.stops.size
    }
  }
}

// This has a type of its own so that `any` and `every` cover walks of any length.
pub spec data Walk { stops: List<Int> }

pub spec fn Walk.leads(self, steps: [List<Int>], among: [Int], from: Int, to: Int) -> Bool {
  is_walk(steps, @stops)
    and @stops[0] == from
    and @stops[@stops.size - 1] == to
    and every stop in @stops { among.has(stop) }
}

// Whether a walk leads from one to the other, without leaving `among`.
pub spec fn reaches(steps: [List<Int>], among: [Int], from: Int, to: Int) -> Bool {
  opaque
  any walk: Walk { walk.leads(steps, among, from, to) }
}

// Everyone from `first` on.
pub spec fn onward(steps: [List<Int>], first: Int) -> [Int] {
  opaque

  claim every i: Int { result.has(i) == (first <= i < steps.size) } by {
    prove if first <= i < steps.size { result[i - first] == i }
  }

  range_list(first, steps.size)
}

// Whether the two lead to each other, directly or through others, with nobody lower than i taking
// part.
pub spec fn beats(steps: [List<Int>], i: Int, j: Int) -> Bool {
  opaque
  0 <= i < j < steps.size
    and reaches(steps, onward(steps, i), i, j)
    and reaches(steps, onward(steps, i), j, i)
}

pub proof fn reaches_by(walk: Walk, steps: [List<Int>], among: [Int], from: Int, to: Int) {
  claim if walk.leads(steps, among, from, to) { reaches(steps, among, from, to) }
}

pub proof fn reaches_directly(steps: [List<Int>], among: [Int], from: Int, to: Int) {
  require among.has(from), among.has(to), from == to or has_step(steps, from, to)
  claim reaches(steps, among, from, to)

  reaches_by(Walk { stops: if from == to { [from] } else { [from, to] } }, steps, among, from, to)
}

pub proof fn reaches_through(steps: [List<Int>], among: [Int], from: Int, via: Int, to: Int) {
  require reaches(steps, among, from, via), reaches(steps, among, via, to)
  claim reaches(steps, among, from, to)

  prove every first: Walk {
    every second: Walk {
      if first.leads(steps, among, from, via) and second.leads(steps, among, via, to) {
        reaches(steps, among, from, to)
      }
    }
  } by {
    joined = Walk { stops: first.stops + second.stops[1..] }
    prove is_walk(steps, joined.stops)
    reaches_by(joined, steps, among, from, to)
  }
}

// What each stop passes on to the next is true of all later stops.
pub proof fn carries_on(stops: [Int], holds: fn(Int) -> Bool) {
  require every at in 1..stops.size {
    if holds(stops[at - 1]) { holds(stops[at]) }
  }

  claim every later in 0..stops.size {
    every earlier in 0..=later {
      if holds(stops[earlier]) { holds(stops[later]) }
    }
  }

  if stops.size > 0 { carries_on(stops[..stops.size - 1], holds) }
}

pub proof fn carries_to(
  steps: [List<Int>],
  among: [Int],
  from: Int,
  to: Int,
  holds: fn(Int) -> Bool,
) {
  require reaches(steps, among, from, to), holds(from)
  require every i in among {
    every j in among {
      if holds(i) and has_step(steps, i, j) { holds(j) }
    }
  }

  claim holds(to)

  prove every walk: Walk {
    if walk.leads(steps, among, from, to) { holds(to) }
  } by {
    carries_on(walk.stops, holds)
  }
}

// A walk can be made among any who include all that could be on it.
pub proof fn reaches_among(steps: [List<Int>], among: [Int], others: [Int], from: Int, to: Int) {
  require reaches(steps, among, from, to)
  require every i in among {
    if reaches(steps, among, from, i) and reaches(steps, among, i, to) { others.has(i) }
  }

  claim reaches(steps, others, from, to)

  prove every walk: Walk {
    if walk.leads(steps, among, from, to) { reaches(steps, others, from, to) }
  } by {
    prove every at in 0..walk.stops.size { others.has(walk.stops[at]) } by {
      reaches_by(Walk { stops: walk.stops[..at + 1] }, steps, among, from, walk.stops[at])
      reaches_by(Walk { stops: walk.stops[at..] }, steps, among, walk.stops[at], to)
    }
  }
}

pub proof fn beats_only_higher(steps: [List<Int>], i: Int) {
  claim every j: Int {
    if beats(steps, i, j) { 0 <= i < j < steps.size }
  }
}

pub proof fn beats_by(steps: [List<Int>], among: [Int], i: Int, j: Int) {
  require reaches(steps, among, i, j), reaches(steps, among, j, i), 0 <= i < j < steps.size
  require every k in among { i <= k < steps.size }
  claim beats(steps, i, j)

  higher = onward(steps, i)

  // The way there only goes through those from i on.
  reaches_among(steps, among, higher, i, j)

  // And the same for the way back.
  reaches_among(steps, among, higher, j, i)
}

// The way from i to someone it beats, and the way back, only go through others that it beats.
pub proof fn beats_among(steps: [List<Int>], among: [Int], i: Int, j: Int) {
  require beats(steps, i, j), among.has(i)
  require every k: Int {
    if beats(steps, i, k) { among.has(k) }
  }

  claim reaches(steps, among, i, j) and reaches(steps, among, j, i)

  higher = onward(steps, i)
  prove every k in higher {
    if reaches(steps, higher, i, k) and reaches(steps, higher, k, j) { among.has(k) }
  } by {
    reaches_through(steps, higher, k, j, i)
  }

  reaches_among(steps, higher, among, i, j)

  // And the same for the way back.
  prove every k in higher {
    if reaches(steps, higher, j, k) and reaches(steps, higher, k, i) { among.has(k) }
  } by {
    // i leads to k by way of j.
    reaches_through(steps, higher, i, j, k)
  }

  // So it stays among them too.
  reaches_among(steps, higher, among, j, i)
}
