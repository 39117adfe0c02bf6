// Breaks circular yielding. Those who aren't stuck are numbered from 0 in the clearing order, and
// `steps` lists for each those whom it yields to or has in its way. In any circle the lowest number
// wins: it passes the next member, who waits for it instead.

part proofs/circles

import ./order
import ./shortest
import ./walks { Walk, beats, has_step, is_circle, is_well_formed, reaches }

// Everyone's place in one line. Each stands behind all whom they have a step to, except that a
// circle's winner stands ahead of those that it passed. The circles are in order of their winners.
pub data Line { places: List<Int>, circles: List<Circle> }

// No two places are the same, but the number is added so that a proof needn't show that.
pub fn Line.place(self, i: Int) -> (Int, Int) {
  require 0 <= i < @places.size

  (@places[i], i)
}

// `members` is a shortest one of the winner's circles, with the winner first. `passed` has the next
// member of every circle that it wins, of which there can be too many to list.
pub data Circle { members: List<Int>, passed: List<Int> }

// Whether i's step to j is the first of a circle whose lowest member is i.
pub spec fn passes(steps: [List<Int>], i: Int, j: Int) -> Bool {
  opaque
  any walk: Walk { starts_circle(walk, steps, i, j) }
}

pub spec fn starts_circle(walk: Walk, steps: [List<Int>], i: Int, j: Int) -> Bool {
  is_circle(steps, walk.stops) and walk.stops.size > 1 and walk.stops[0] == i and walk.stops[1] == j
}

// Whether i stands ahead of just those that it passes, and behind the others that it has a step to.
pub spec fn stands_right(steps: [List<Int>], places: [Int], i: Int) -> Bool {
  0 <= i < places.size == steps.size and every j in steps[i] {
    0 <= j < places.size
      and if passes(steps, i, j) { places[i] < places[j] } else { places[j] < places[i] }
  }
}

pub spec fn Circle.is_true(self, steps: [List<Int>]) -> Bool {
  walks.is_shortest_circle(steps, @members)
    and @members.size > 1
    and @members.all_distinct(i => i)
    and (every i in @members { 0 <= i < steps.size })
    and (every j in @passed { 0 <= j < steps.size })
    and every j: Int { @passed.has(j) == passes(steps, @members[0], j) }
}

// Whether there's a circle for i, unless it passes nobody.
pub spec fn is_reported(steps: [List<Int>], circles: [Circle], i: Int) -> Bool {
  (any circle in circles { circle.members.first() == i })
    or every j: Int { not passes(steps, i, j) }
}

pub spec fn Line.is_for(self, steps: [List<Int>]) -> Bool {
  @places.size == steps.size
    and (every i in 0..steps.size {
      stands_right(steps, @places, i) and is_reported(steps, @circles, i)
    })
    and (every circle in @circles { circle.is_true(steps) })
    and every later in 0..@circles.size {
      every earlier in 0..later { @circles[earlier].members[0] < @circles[later].members[0] }
    }
}

pub fn line_up(steps: [List<Int>]) -> Line {
  proved require is_well_formed(steps)
  claim result.is_for(steps)

  places = order.places(steps)
  proof passes_those_behind(steps, places)
  passed = List.filled_by(steps.size, i => passed_by(i, steps, places))

  prove every i, others in passed {
    if others.is_empty() { is_reported(steps, [], i) }
  }

  // A finder keeps a second copy of all the steps, so there's none unless it's needed.
  if passed.all(others => others.is_empty()) { return Line { places, circles: [] } }

  var circles = List<Circle>(), finder = shortest.Finder(steps, places)
  for i, others in passed {
    invariant are_reported(steps, circles, i) and identical(finder.steps, steps)

    prove every j: Int { others.has(j) == passes(steps, i, j) }
    if not others.is_empty() {
      circles.push(Circle { members: finder.circle(i), passed: others })
    }
  }

  Line { places, circles }
}

// Those whom i has a step to, but stands ahead of.
fn passed_by(i: Int, steps: [List<Int>], places: [Int]) -> List<Int> {
  proved require stands_right(steps, places, i)
  claim every j: Int { result.has(j) == passes(steps, i, j) }
  claim if not result.is_empty() { shortest.wins_a_circle(steps, i) }

  steps[i].filter(j => places[i] < places[j])
}
