// Why the line sets aside just the right yields, and why the search finds each winner's circle.

part of circles

proof fn passes_those_behind(yields_to: [List<Int>], places: [Int]) {
  require is_well_formed(yields_to), order.are_right(yields_to, places)
  claim every i in 0..yields_to.size { stands_right(yields_to, places, i) }
  claim every i: Int {
    every j: Int {
      passes(yields_to, i, j) == (yields(yields_to, i, j) and beats(yields_to, i, j))
    }
  } by {
    passes_if_it_beats(yields_to, i, j)
  }
}

proof fn passes_if_it_beats(yields_to: [List<Int>], i: Int, j: Int) {
  require is_well_formed(yields_to)
  claim passes(yields_to, i, j) == (yields(yields_to, i, j) and beats(yields_to, i, j))

  higher = walks.onward(yields_to, i)
  prove every circle: Walk {
    if starts_circle(circle, yields_to, i, j) { yields(yields_to, i, j) and beats(yields_to, i, j) }
  } by {
    prove every at in 1..circle.stops.size { higher.has(circle.stops[at]) }
    walks.reaches_directly(yields_to, higher, i, j)
    walks.reaches_by(Walk { stops: circle.stops[1..] + [i] }, yields_to, higher, j, i)
  }

  prove every back: Walk {
    if yields(yields_to, i, j) and back.leads(yields_to, higher, j, i) { passes(yields_to, i, j) }
  } by {
    circle = Walk { stops: [i] + back.stops[..back.stops.size - 1] }
    prove starts_circle(circle, yields_to, i, j)
  }
}

// Whether these are the circles of the winners before `next`, in order.
spec fn are_reported(yields_to: [List<Int>], circles: [Circle], next: Int) -> Bool {
  (every i in 0..next { is_reported(yields_to, circles, i) })
    and (every circle in circles { circle.is_true(yields_to) and circle.members[0] < next })
    and every later in 0..circles.size {
      every earlier in 0..later { circles[earlier].members[0] < circles[later].members[0] }
    }
}

// Whether these are different members, each of whom was found from an earlier one.
spec fn is_tree(yields_to: [List<Int>], visits: [Visit], first: Int) -> Bool {
  visits.size > 0
    and visits[0].member == first
    and visits.all_distinct(visit => visit.member)
    and every at in 1..visits.size {
      visits[at].from < at and yields(yields_to, visits[visits[at].from].member, visits[at].member)
    }
}

spec fn are_seen(visits: [Visit], first: Int, seen_by: [Int]) -> Bool {
  (every visit in visits {
    0 <= first <= visit.member < seen_by.size and seen_by[visit.member] == first
  })
    and every i, winner in seen_by {
      winner < first or any visit in visits { visit.member == i }
    }
}

// Whether i doesn't yield to `first`, or to anyone unseen whom `first` beats.
spec fn is_dead_end(yields_to: [List<Int>], i: Int, first: Int, seen_by: [Int]) -> Bool {
  0 <= i < yields_to.size and every j in yields_to[i] {
    j != first and 0 <= j < seen_by.size and if beats(yields_to, first, j) { seen_by[j] == first }
  }
}

// If the search ran out, it would have seen someone whom the first beats, but who couldn't lead
// back to it.
proof fn leads_back(yields_to: [List<Int>], first: Int, visits: [Visit], seen_by: [Int]) {
  require 0 <= first < yields_to.size == seen_by.size
  require any j in yields_to[first] { beats(yields_to, first, j) }
  require is_tree(yields_to, visits, first), are_seen(visits, first, seen_by)
  claim not every visit in visits { is_dead_end(yields_to, visit.member, first, seen_by) }

  if (every visit in visits { is_dead_end(yields_to, visit.member, first, seen_by) })
      and yields_to[first].first_where(j => beats(yields_to, first, j)) is some(next) {
    among = walks.onward(yields_to, first).filter(i => i == first or beats(yields_to, first, i))
    walks.beats_among(yields_to, among, first, next)
    walks.carries_to(yields_to, among, next, first, i => i != first and seen_by.get(i) == first)
  }
}
