// Why giving the next place to the lowest member of the top knot breaks just the right yields.

part of circles

spec fn is_unplaced(places: [Int], i: Int) -> Bool {
  0 <= i < places.size and places[i] == places.size
}

// Whether the knots have just those without a place, and no circle has lost a member before its
// winner.
spec fn is_pending(yields_to: [List<Int>], pending: [Knot], places: [Int]) -> Bool {
  is_well_formed(yields_to)
    and places.size == yields_to.size
    and are_stacked(yields_to, pending)
    and (every i: Int { has_member(pending, i) == is_unplaced(places, i) })
    and every walk: Walk { is_whole(walk, yields_to, places) }
}

spec fn is_whole(walk: Walk, yields_to: [List<Int>], places: [Int]) -> Bool {
  if is_circle(yields_to, walk.stops) and is_unplaced(places, walk.stops[0]) {
    every i in walk.stops { is_unplaced(places, i) }
  } else {
    true
  }
}

spec fn are_placed(yields_to: [List<Int>], places: [Int], next: Int) -> Bool {
  every i in 0..places.size {
    is_unplaced(places, i) or (places[i] < next and stands_right(yields_to, places, i))
  }
}

spec fn are_reported(yields_to: [List<Int>], places: [Int], circles: [Circle]) -> Bool {
  (every i in 0..places.size { is_unplaced(places, i) or is_reported(yields_to, circles, i) })
    and (every circle in circles {
      circle.is_true(yields_to) and not is_unplaced(places, circle.members[0])
    })
    and circles.all_distinct(circle => circle.members.first())
}

// Whether this is a knot of the unplaced that yields to no others of them, and whose winner passes
// just those in it.
spec fn is_next(yields_to: [List<Int>], places: [Int], knot: [Int]) -> Bool {
  knots.is_knot(yields_to, knot) and is_closed(yields_to, places, knot) and every j: Int {
    passes(yields_to, knot[0], j) == (knot.has(j) and yields(yields_to, knot[0], j))
  }
}

spec fn is_closed(yields_to: [List<Int>], places: [Int], knot: [Int]) -> Bool {
  every i in knot {
    is_unplaced(places, i) and every j: Int {
      if yields(yields_to, i, j) and is_unplaced(places, j) { knot.has(j) }
    }
  }
}

proof fn takes_top(yields_to: [List<Int>], pending: [Knot], places: [Int]) {
  require is_pending(yields_to, pending, places), places.has(places.size)
  claim pending.size > 0 and is_next(yields_to, places, pending[pending.size - 1])

  knot = pending[pending.size - 1]
  prove every j in knot {
    if yields(yields_to, knot[0], j) { passes(yields_to, knot[0], j) }
  } by {
    winner_passes(yields_to, knot, j)
  }
}

proof fn winner_passes(yields_to: [List<Int>], knot: [Int], j: Int) {
  require is_well_formed(yields_to), knots.is_knot(yields_to, knot)
  require knot.has(j), yields(yields_to, knot[0], j)
  claim passes(yields_to, knot[0], j)

  prove every back: Walk {
    if back.leads(yields_to, knot, j, knot[0]) { passes(yields_to, knot[0], j) }
  } by {
    circle = Walk { stops: [knot[0]] + back.stops[..back.stops.size - 1] }
    prove starts_circle(circle, yields_to, knot[0], j)
  }
}

// `after` is `before` with its top knot replaced by the knots of all but that one's winner.
proof fn stays_pending(
  yields_to: [List<Int>],
  before: [Knot],
  places: [Int],
  after: [Knot],
  place: Int,
) {
  spec top = before.size - 1

  require is_pending(yields_to, before, places), 0 <= place < places.size
  require 0 <= top <= after.size,
    is_next(yields_to, places, before[top]),
    identical(after[..top], before[..top])
  require are_stacked(yields_to, after[top..])
  require every i: Int { has_member(after[top..], i) == before[top][1..].has(i) }

  claim is_pending(yields_to, after, places.with_item_at(before[top][0], place))

  knot = before[top]
  placed = places.with_item_at(knot[0], place)
  prove every k in top..after.size {
    every i in after[k] { knot.has(i) and i != knot[0] }
  }

  prove are_stacked(yields_to, after)

  prove every walk: Walk { is_whole(walk, yields_to, placed) } by {
    if is_circle(yields_to, walk.stops) and is_unplaced(placed, walk.stops[0]) {
      // A circle that had the winner would be inside its knot, where nobody is lower.
      walks.carries_on(walk.stops, i => knot.has(i))
    }
  }
}

proof fn stays_placed(yields_to: [List<Int>], places: [Int], knot: [Int], place: Int) {
  require is_well_formed(yields_to), 0 <= place < places.size == yields_to.size
  require are_placed(yields_to, places, place), is_next(yields_to, places, knot)
  claim are_placed(yields_to, places.with_item_at(knot[0], place), place + 1)
}

proof fn stays_reported(
  yields_to: [List<Int>],
  places: [Int],
  before: [Circle],
  after: [Circle],
  winner: Int,
  place: Int,
) {
  require are_reported(yields_to, places, before), is_unplaced(places, winner), place < places.size
  require is_reported(yields_to, after, winner),
    before.is_prefix_of(after),
    after.size <= before.size + 1
  require every circle in after[before.size..] {
    circle.is_true(yields_to) and circle.members[0] == winner
  }

  claim are_reported(yields_to, places.with_item_at(winner, place), after)
}
