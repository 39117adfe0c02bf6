// Finds a shortest one of the circles that someone wins. It searches from the winner in both
// directions until the searches meet. Where rivals are scattered, each step multiplies those that a
// search finds, so two that go half way find far fewer than one that goes all the way round.

part proofs/shortest

import ./order
import ./walks { is_well_formed, yields }

// The searches are kept between winners, so that a short one costs little in a large crowd.
pub type Finder {
  pub readonly yields_to: [List<Int>],
  pub readonly places: [Int],
  yielded_to_by: List<List<Int>>,
  forward: Search,
  backward: Search,
}
  claim is_well_formed(@yields_to) and order.are_right(@yields_to, @places)
  claim is_reverse_of(@yielded_to_by, @yields_to)
  claim @forward.positions.size == @backward.positions.size == @yields_to.size

pub fn Finder.new(yields_to: [List<Int>], places: [Int]) -> Finder {
  proved require is_well_formed(yields_to) and order.are_right(yields_to, places)
  claim identical(result.yields_to, yields_to) and identical(result.places, places)

  Finder {
    yields_to,
    places,
    yielded_to_by: reverse_of(yields_to),
    forward: Search { positions: List.filled(yields_to.size, Size(0)) },
    backward: Search { positions: List.filled(yields_to.size, Size(0)) },
  }
}

fn reverse_of(yields_to: [List<Int>]) -> List<List<Int>> {
  proved require is_well_formed(yields_to)
  claim is_reverse_of(result, yields_to)

  var reverse_steps = List.filled(yields_to.size, List<Int>())
  for i, others in yields_to {
    for j in others { reverse_steps[j].push(i) }
  }

  reverse_steps
}

// A shortest one of the circles that `winner` wins, which starts with it.
pub fn Finder.circle(edit self, winner: Int) -> List<Int> {
  @forward.start(winner, @yields_to)
  @backward.start(winner, @yielded_to_by)
  loop {
    // Taking the cheaper side keeps a search from reading the long list of someone who conflicts
    // with everyone, or from following a long queue that leads into the circle.
    if @forward.cost <= @backward.cost {
      if @forward.widen(@backward, @yields_to, @places) is some((last, next)) {
        return joined(@forward, last, @backward, next)
      }
    } else if @backward.widen(@forward, @yielded_to_by, @places) is some((next, last)) {
      return joined(@forward, last, @backward, next)
    }
  }
}

// A breadth-first search from a winner, who is its first visit. The steps from the first `done`
// visits have been followed, and `cost` counts the steps from all of them. `positions` has each
// member's position in `visits`, and is never cleared, so it can be stale for those who have none.
type Search { visits: List<Visit> = [], done: Size = 0, cost: i128 = 0, positions: List<Size> }

// Someone who is `distance` steps from the winner, and the position of the visit that led to them.
data Visit { member: Int, from: Size, distance: Size }

fn Search.start(edit self, winner: Int, steps: [List<Int>]) {
  @visits.clear()
  @done = 0
  @cost = 0
  @add(Visit { member: winner, from: 0, distance: 0 }, steps)
}

fn Search.add(edit self, visit: Visit, steps: [List<Int>]) {
  @positions[visit.member] = @visits.size
  @visits.push(visit)
  @cost += steps[visit.member].size
}

fn Search.find(self, member: Int) -> Size? {
  at = @positions[member]
  if at < @visits.size and @visits[at].member == member { at } else { none }
}

// Goes one step further from the winner. If a step leads to someone whom `other` has found, it
// stops, and returns the positions of that step's two ends, here and in `other`.
fn Search.widen(edit self, other: Search, steps: [List<Int>], places: [Int]) -> (Size, Size)? {
  winner = @visits[0].member
  end = @visits.size
  while @done < end {
    from = @visits[@done]
    for member in steps[from.member] {
      if not may_join(places, winner, member) { continue }
      if other.find(member) is some(at) { return (@done, at) }
      if @find(member) is none {
        @add(Visit { member, from: @done, distance: from.distance + 1 }, steps)
      }
    }

    @done += 1
  }

  none
}

// Nobody who is lower than a winner, or stands ahead of it, is in its circles.
fn may_join(places: [Int], winner: Int, member: Int) -> Bool {
  winner <= member and places[winner] <= places[member]
}

// The circle that goes out to the forward visit at `last`, and back from the backward one at
// `next`.
fn joined(forward: Search, last: Size, backward: Search, next: Size) -> List<Int> {
  [forward.visits[0].member] + forward.trail(last).reversed() + backward.trail(next)
}

// The members from the visit at `last` back to the winner, who is left out.
fn Search.trail(self, last: Size) -> List<Int> {
  var trail = List<Int>(), at = last
  while at > 0 {
    trail.push(@visits[at].member)
    at = @visits[at].from
  }

  trail
}
