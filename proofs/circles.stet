// Why the line sets aside just the first step of each circle.

part of circles

proof fn passes_those_behind(steps: [List<Int>], places: [Int]) {
  require is_well_formed(steps), order.are_right(steps, places)
  claim every i in 0..steps.size { stands_right(steps, places, i) }
  claim every i: Int {
    every j: Int {
      passes(steps, i, j) == (has_step(steps, i, j) and beats(steps, i, j))
    }
  } by {
    passes_if_it_beats(steps, i, j)
  }
}

proof fn passes_if_it_beats(steps: [List<Int>], i: Int, j: Int) {
  require is_well_formed(steps)
  claim passes(steps, i, j) == (has_step(steps, i, j) and beats(steps, i, j))

  higher = walks.onward(steps, i)
  prove every circle: Walk {
    if starts_circle(circle, steps, i, j) { has_step(steps, i, j) and beats(steps, i, j) }
  } by {
    prove every at in 1..circle.stops.size { higher.has(circle.stops[at]) }
    walks.reaches_directly(steps, higher, i, j)
    walks.reaches_by(Walk { stops: circle.stops[1..] + [i] }, steps, higher, j, i)
  }

  prove every back: Walk {
    if has_step(steps, i, j) and back.leads(steps, higher, j, i) { passes(steps, i, j) }
  } by {
    circle = Walk { stops: [i] + back.stops[..back.stops.size - 1] }
    prove starts_circle(circle, steps, i, j)
  }
}

// Whether these are the circles of the winners before `next`, in order.
spec fn are_reported(steps: [List<Int>], circles: [Circle], next: Int) -> Bool {
  (every i in 0..next { is_reported(steps, circles, i) })
    and (every circle in circles { circle.is_true(steps) and circle.members[0] < next })
    and every later in 0..circles.size {
      every earlier in 0..later { circles[earlier].members[0] < circles[later].members[0] }
    }
}
