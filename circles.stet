// Breaks circular yielding. Those who wait are numbered from 0, and in any circle the lowest number
// wins: it stops yielding to the next member, who yields to it instead.

part proofs/circles

import ./order
import ./walks { Walk, beats, is_circle, is_well_formed, reaches, yields }

// Everyone's place in one line. Each stands behind all whom they yield to, except that a circle's
// winner stands ahead of those that it passed. The circles are in order of their winners.
pub data Line { places: List<Int>, circles: List<Circle> }

// No two places are the same, but the number is added so that a proof needn't show that.
pub fn Line.place(self, i: Int) -> (Int, Int) {
  require 0 <= i < @places.size

  (@places[i], i)
}

// `members` is a shortest one of the winner's circles, with the winner first. `passed` has the next
// member of every circle that it wins, of which there can be too many to list.
pub data Circle { members: List<Int>, passed: List<Int> }

// Whether i's yielding to j is the first step of a circle whose lowest member is i.
pub spec fn passes(yields_to: [List<Int>], i: Int, j: Int) -> Bool {
  opaque
  any walk: Walk { starts_circle(walk, yields_to, i, j) }
}

pub spec fn starts_circle(walk: Walk, yields_to: [List<Int>], i: Int, j: Int) -> Bool {
  is_circle(yields_to, walk.stops)
    and walk.stops.size > 1
    and walk.stops[0] == i
    and walk.stops[1] == j
}

// Whether i stands ahead of just those that it passes, and behind the others that it yields to.
pub spec fn stands_right(yields_to: [List<Int>], places: [Int], i: Int) -> Bool {
  0 <= i < places.size == yields_to.size and every j in yields_to[i] {
    0 <= j < places.size
      and if passes(yields_to, i, j) { places[i] < places[j] } else { places[j] < places[i] }
  }
}

pub spec fn Circle.is_true(self, yields_to: [List<Int>]) -> Bool {
  is_circle(yields_to, @members)
    and @members.size > 1
    and @members.all_distinct(i => i)
    and (every i in @members { 0 <= i < yields_to.size })
    and (every j in @passed { 0 <= j < yields_to.size })
    and every j: Int { @passed.has(j) == passes(yields_to, @members[0], j) }
}

// Whether there's a circle for i, unless it passes nobody.
pub spec fn is_reported(yields_to: [List<Int>], circles: [Circle], i: Int) -> Bool {
  (any circle in circles { circle.members.first() == i })
    or every j: Int { not passes(yields_to, i, j) }
}

pub spec fn Line.is_for(self, yields_to: [List<Int>]) -> Bool {
  @places.size == yields_to.size
    and (every i in 0..yields_to.size {
      stands_right(yields_to, @places, i) and is_reported(yields_to, @circles, i)
    })
    and (every circle in @circles { circle.is_true(yields_to) })
    and every later in 0..@circles.size {
      every earlier in 0..later { @circles[earlier].members[0] < @circles[later].members[0] }
    }
}

pub fn line_up(yields_to: [List<Int>]) -> Line {
  proved require is_well_formed(yields_to)
  claim result.is_for(yields_to)

  places = order.places(yields_to)
  proof passes_those_behind(yields_to, places)

  var circles = List<Circle>(), seen_by = List.filled(yields_to.size, -1)
  for i, others in yields_to {
    invariant are_reported(yields_to, circles, i)

    passed = others.filter(j => places[i] < places[j])
    if not passed.is_empty() {
      circles.push(Circle { members: shortest_circle(yields_to, places, i, edit seen_by), passed })
    }
  }

  Line { places, circles }
}

// Someone that a breadth-first search has found, and the position of the visit that led to them.
data Visit { member: Int, from: Size }

// A shortest one of the circles that `first` wins. `seen_by` has, for everyone, the last winner
// whose search found them. It's kept between searches, so that a short one costs little in a large
// crowd.
fn shortest_circle(
  yields_to: [List<Int>],
  places: [Int],
  first: Int,
  edit seen_by: [Int],
) -> List<Int> {
  proved require is_well_formed(yields_to) and order.are_right(yields_to, places)
  proved require 0 <= first < yields_to.size
    and any j in yields_to[first] { beats(yields_to, first, j) }
  proved require seen_by.size == yields_to.size and every winner in seen_by { winner < first }
  claim is_circle(yields_to, result) and result[0] == first and result.all_distinct(i => i)
  claim every i in result { i < yields_to.size }
  claim every winner in seen_by { winner <= first }

  var visits: List<Visit> = [Visit { member: first, from: 0 }], at = 0
  seen_by[first] = first
  while at < visits.size {
    invariant is_tree(yields_to, visits, first) and are_seen(visits, first, seen_by)
    invariant 0 <= at <= visits.size
    invariant every visit in visits[..at] { is_dead_end(yields_to, visit.member, first, seen_by) }
    decreases seen_by.size - seen_by.count_of(first) + visits.size - at

    others = yields_to[visits[at].member]
    if others.has(first) { return way_to(at, visits, yields_to) }
    spec surplus = visits.size - seen_by.count_of(first)
    for done, member in others {
      invariant is_tree(yields_to, visits, first) and are_seen(visits, first, seen_by)
      invariant at < visits.size and identical(others, yields_to[visits[at].member])
      invariant every visit in visits[..at] { is_dead_end(yields_to, visit.member, first, seen_by) }
      invariant every other in others[..done] {
        if beats(yields_to, first, other) { seen_by[other] == first }
      }

      invariant visits.size - seen_by.count_of(first) == surplus

      // Nobody who stands ahead of the winner is in its circles.
      if seen_by[member] != first and first < member and places[first] < places[member] {
        seen_by[member] = first
        visits.push(Visit { member, from: at })
      }
    }

    at += 1
  }

  proof leads_back(yields_to, first, visits, seen_by)
  never
}

// The members that the search went through, from its start to the visit at `last`.
fn way_to(last: Size, visits: [Visit], yields_to: [List<Int>]) -> List<Int> {
  proved require last < visits.size and is_tree(yields_to, visits, visits[0].member)
  claim walks.is_walk(yields_to, result) and result.all_distinct(i => i)
  claim result[0] == visits[0].member and result[result.size - 1] == visits[last].member
  claim every i in result {
    any visit in visits { visit.member == i }
  }

  var way: List<Int> = [visits[last].member], at = last
  while at > 0 {
    invariant at <= last and way.size > 0 and way.all_distinct(i => i)
    invariant way[0] == visits[last].member and way[way.size - 1] == visits[at].member
    invariant every k in 1..way.size { yields(yields_to, way[k], way[k - 1]) }
    invariant every i in way {
      any k in at..visits.size { visits[k].member == i }
    }

    decreases at

    at = visits[at].from
    way.push(visits[at].member)
  }

  way.reversed()
}
