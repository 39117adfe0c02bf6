// Breaks circular yielding. Those who wait are numbered from 0, and in any circle the lowest number
// wins: it stops yielding to the next member, who yields to it instead.

part proofs/circles

import ./order
import ./shortest
import ./walks { Walk, beats, is_circle, is_well_formed, reaches, yields }

// Everyone's place in one line. Each stands behind all whom they yield to, except that a circle's
// winner stands ahead of those that it passed. The circles are in order of their winners.
pub data Line { places: List<Int>, circles: List<Circle> }

// No two places are the same, but the number is added so that a proof needn't show that.
pub fn Line.place(self, i: Int) -> (Int, Int) {
  require 0 <= i < @places.size

  (@places[i], i)
}

// `members` is a shortest one of the winner's circles, with the winner first. `passed` has the next
// member of every circle that it wins, of which there can be too many to list.
pub data Circle { members: List<Int>, passed: List<Int> }

// Whether i's yielding to j is the first step of a circle whose lowest member is i.
pub spec fn passes(yields_to: [List<Int>], i: Int, j: Int) -> Bool {
  opaque
  any walk: Walk { starts_circle(walk, yields_to, i, j) }
}

pub spec fn starts_circle(walk: Walk, yields_to: [List<Int>], i: Int, j: Int) -> Bool {
  is_circle(yields_to, walk.stops)
    and walk.stops.size > 1
    and walk.stops[0] == i
    and walk.stops[1] == j
}

// Whether i stands ahead of just those that it passes, and behind the others that it yields to.
pub spec fn stands_right(yields_to: [List<Int>], places: [Int], i: Int) -> Bool {
  0 <= i < places.size == yields_to.size and every j in yields_to[i] {
    0 <= j < places.size
      and if passes(yields_to, i, j) { places[i] < places[j] } else { places[j] < places[i] }
  }
}

pub spec fn Circle.is_true(self, yields_to: [List<Int>]) -> Bool {
  walks.is_shortest_circle(yields_to, @members)
    and @members.size > 1
    and @members.all_distinct(i => i)
    and (every i in @members { 0 <= i < yields_to.size })
    and (every j in @passed { 0 <= j < yields_to.size })
    and every j: Int { @passed.has(j) == passes(yields_to, @members[0], j) }
}

// Whether there's a circle for i, unless it passes nobody.
pub spec fn is_reported(yields_to: [List<Int>], circles: [Circle], i: Int) -> Bool {
  (any circle in circles { circle.members.first() == i })
    or every j: Int { not passes(yields_to, i, j) }
}

pub spec fn Line.is_for(self, yields_to: [List<Int>]) -> Bool {
  @places.size == yields_to.size
    and (every i in 0..yields_to.size {
      stands_right(yields_to, @places, i) and is_reported(yields_to, @circles, i)
    })
    and (every circle in @circles { circle.is_true(yields_to) })
    and every later in 0..@circles.size {
      every earlier in 0..later { @circles[earlier].members[0] < @circles[later].members[0] }
    }
}

pub fn line_up(yields_to: [List<Int>]) -> Line {
  proved require is_well_formed(yields_to)
  claim result.is_for(yields_to)

  places = order.places(yields_to)
  proof passes_those_behind(yields_to, places)
  passed = List.filled_by(yields_to.size, i => passed_by(i, yields_to, places))

  prove every i, others in passed {
    if others.is_empty() { is_reported(yields_to, [], i) }
  }

  // A finder keeps a second copy of all the yielding, so there's none unless it's needed.
  if passed.all(others => others.is_empty()) { return Line { places, circles: [] } }

  var circles = List<Circle>(), finder = shortest.Finder(yields_to, places)
  for i, others in passed {
    invariant are_reported(yields_to, circles, i) and identical(finder.yields_to, yields_to)

    prove every j: Int { others.has(j) == passes(yields_to, i, j) }
    if not others.is_empty() {
      circles.push(Circle { members: finder.circle(i), passed: others })
    }
  }

  Line { places, circles }
}

// Those whom i yields to, but stands ahead of.
fn passed_by(i: Int, yields_to: [List<Int>], places: [Int]) -> List<Int> {
  proved require stands_right(yields_to, places, i)
  claim every j: Int { result.has(j) == passes(yields_to, i, j) }
  claim if not result.is_empty() { shortest.wins_a_circle(yields_to, i) }

  yields_to[i].filter(j => places[i] < places[j])
}
