// Breaks circular yielding. Those who wait are numbered from 0, and in any circle the lowest number
// wins: it stops yielding to the next member, who yields to it instead.

import ./knots { Finder, Knot }
import ./walks { is_well_formed }

// Everyone's place in one line. Each stands behind all whom they yield to, except that a circle's
// winner stands ahead of those that it passed. The circles are in order of their winners.
pub data Line { places: List<Int>, circles: List<Circle> }

// No two places are the same, but the number is added so that a proof needn't show that.
pub fn Line.place(self, i: Int) -> (Int, Int) { (@places[i], i) }

// `members` is a shortest circle through the winner, who is first. `passed` has the next member of
// every circle that it wins, of which there can be too many to list.
pub data Circle { members: List<Int>, passed: List<Int> }

pub fn line_up(yields_to: [List<Int>]) -> Line {
  proved require is_well_formed(yields_to)
  claim result.places.size == yields_to.size

  count = yields_to.size
  var places = List.filled(count, 0), circles = List<Circle>()
  var finder = Finder(yields_to)

  // The knot that's next in line is on top.
  var pending = finder.knots(List.filled_by(count, i => i))
  for place in 0..count {
    invariant identical(finder.yields_to, yields_to)
    invariant every knot in pending { knots.is_knot(yields_to, knot) }

    knot = pending.pop() else panic("everyone without a place is in a knot")
    winner = knot[0]
    places[winner] = place
    if knot.size == 1 { continue }

    circles.push(Circle { members: finder.circle_in(knot), passed: finder.next_in(knot) })
    pending.append(finder.knots(knot[1..]))
  }

  circles.sort_by(circle => circle.members[0])
  Line { places, circles }
}
