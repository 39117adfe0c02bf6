// Breaks circular yielding. Those who wait are numbered from 0, and in any circle the lowest number
// wins: it stops yielding to the next member, who yields to it instead.

import graph { Graph }
import ./knots { Finder, Knot }
import ./walks { is_well_formed }

// Everyone's place in one line. Each stands behind all whom they yield to, except that a circle's
// winner stands ahead of those that it passed. The circles are in order of their winners.
pub data Line { places: List<Int>, circles: List<Circle> }

// No two places are the same, but the number is added so that a proof needn't show that.
pub fn Line.place(self, i: Int) -> (Int, Int) { (@places[i], i) }

// `members` is a shortest circle through the winner, who is first. `passed` has the next member of
// every circle that it wins, of which there can be too many to list.
pub data Circle { members: List<Int>, passed: List<Int> }

pub fn line_up(yields_to: [List<Int>]) -> Line {
  proved require is_well_formed(yields_to)
  claim result.places.size == yields_to.size

  count = yields_to.size
  var places = List.filled(count, 0), circles = List<Circle>()
  var numbering = Numbering { within: List.filled(count, none) }, finder = Finder(yields_to)

  // The knot that's next in line is on top.
  var pending = finder.knots(List.filled_by(count, i => i))
  for place in 0..count {
    invariant identical(finder.yields_to, yields_to)
    invariant every knot in pending { knots.is_knot(yields_to, knot) }

    knot = pending.pop() else panic("everyone without a place is in a knot")
    winner = knot[0]
    places[winner] = place
    if knot.size == 1 { continue }

    circles.push(circle_won_in(knot, numbering.graph_among(knot, yields_to)))
    pending.append(finder.knots(knot[1..]))
  }

  circles.sort_by(circle => circle.members[0])
  Line { places, circles }
}

fn circle_won_in(knot: Knot, among: Graph) -> Circle {
  path = among.shortest_path(0, node => node == 0) else panic("a knot's members are in circles")
  Circle {
    members: path[..path.size - 1].map(node => knot[node]),
    passed: among.successors(0).map(node => knot[node]),
  }
}

// Scratch space with an item for everyone, all none between calls. It's kept so that a small knot
// in a large crowd costs only its own size.
type Numbering { within: List<Int?> }

// Returns the yielding among just these members, whose nodes are their positions in `members`.
fn Numbering.graph_among(edit self, members: [Int], yields_to: [List<Int>]) -> Graph {
  for node, member in members { @within[member] = node }
  among = Graph.of(members, (edges, member) => {
    for other in yields_to[member] {
      if @within[other] is some(node) { edges.add(node) }
    }
  })

  for member in members { @within[member] = none }
  among
}
