// Why the line sets aside just the right yields, and why the search finds each winner's circle.

part of circles

proof fn passes_those_behind(yields_to: [List<Int>], places: [Int]) {
  require is_well_formed(yields_to), order.are_right(yields_to, places)
  claim every i in 0..yields_to.size { stands_right(yields_to, places, i) }
  claim every i: Int {
    every j: Int {
      passes(yields_to, i, j) == (yields(yields_to, i, j) and beats(yields_to, i, j))
    }
  } by {
    passes_if_it_beats(yields_to, i, j)
  }
}

proof fn passes_if_it_beats(yields_to: [List<Int>], i: Int, j: Int) {
  require is_well_formed(yields_to)
  claim passes(yields_to, i, j) == (yields(yields_to, i, j) and beats(yields_to, i, j))

  higher = walks.onward(yields_to, i)
  prove every circle: Walk {
    if starts_circle(circle, yields_to, i, j) { yields(yields_to, i, j) and beats(yields_to, i, j) }
  } by {
    prove every at in 1..circle.stops.size { higher.has(circle.stops[at]) }
    walks.reaches_directly(yields_to, higher, i, j)
    walks.reaches_by(Walk { stops: circle.stops[1..] + [i] }, yields_to, higher, j, i)
  }

  prove every back: Walk {
    if yields(yields_to, i, j) and back.leads(yields_to, higher, j, i) { passes(yields_to, i, j) }
  } by {
    circle = Walk { stops: [i] + back.stops[..back.stops.size - 1] }
    prove starts_circle(circle, yields_to, i, j)
  }
}

// Whether these are the circles of the winners before `next`, in order.
spec fn are_reported(yields_to: [List<Int>], circles: [Circle], next: Int) -> Bool {
  (every i in 0..next { is_reported(yields_to, circles, i) })
    and (every circle in circles { circle.is_true(yields_to) and circle.members[0] < next })
    and every later in 0..circles.size {
      every earlier in 0..later { circles[earlier].members[0] < circles[later].members[0] }
    }
}
