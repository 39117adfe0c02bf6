// Finds a shortest one of the circles that someone wins. It searches from the winner in both
// directions until the searches meet. Where rivals are scattered, each step multiplies those that a
// search finds, so two that go half way find far fewer than one that goes all the way round.

part proofs/shortest

import ./order
import ./walks { Walk, has_step, is_circle, is_shortest_circle, is_walk, is_well_formed }

// The searches are kept between winners, so that a short one costs little in a large crowd.
pub type Finder {
  pub readonly steps: [List<Int>],
  places: [Int],
  reverse_steps: List<List<Int>>,
  forward: Search,
  backward: Search,
}
  claim is_well_formed(@steps) and order.are_right(@steps, @places)
  claim is_reverse_of(@reverse_steps, @steps)
  claim @forward.positions.size == @backward.positions.size == @steps.size

pub fn Finder.new(steps: [List<Int>], places: [Int]) -> Finder {
  proved require is_well_formed(steps) and order.are_right(steps, places)
  claim identical(result.steps, steps)

  Finder {
    steps,
    places,
    reverse_steps: reverse_of(steps),
    forward: Search { positions: List.filled(steps.size, Size(0)) },
    backward: Search { positions: List.filled(steps.size, Size(0)) },
  }
}

fn reverse_of(steps: [List<Int>]) -> List<List<Int>> {
  proved require is_well_formed(steps)
  claim is_reverse_of(result, steps)

  var reverse_steps = List.filled(steps.size, List<Int>())
  for i, others in steps {
    spec before = reverse_steps
    for done, j in others {
      invariant every from: Int {
        every to: Int {
          has_step(reverse_steps, to, from)
            == (has_step(before, to, from) or (from == i and others[..done].has(to)))
        }
      }

      reverse_steps[j].push(i)
    }
  }

  reverse_steps
}

pub spec fn wins_a_circle(steps: [List<Int>], winner: Int) -> Bool {
  any circle: Walk { is_circle(steps, circle.stops) and circle.stops[0] == winner }
}

// A shortest one of the circles that `winner` wins, which starts with it.
pub fn Finder.circle(edit self, winner: Int) -> List<Int> {
  proved require 0 <= winner < @steps.size and wins_a_circle(@steps, winner)
  claim identical(@steps, old @steps)
  claim is_shortest_circle(@steps, result) and result[0] == winner
  claim result.all_distinct(i => i) and every i in result { i < @steps.size }

  @forward.start(winner, @steps)
  @backward.start(winner, @reverse_steps)
  loop {
    // The searches haven't met, so every circle is longer than their two radii together. One that
    // the next step closes is therefore a shortest.
    invariant @is_searching(winner)
    decreases 2 * @steps.size - @forward.done - @backward.done

    proof @has_not_met(winner)

    // Taking the cheaper side keeps a search from reading the long list of someone who conflicts
    // with everyone, or from following a long queue that leads into the circle.
    if @forward.cost <= @backward.cost {
      if @forward.widen(@backward, @steps, @places, winner) is some((last, next)) {
        return @joined(last, next)
      }
    } else if @backward.widen(@forward, @reverse_steps, @places, winner) is some((next, last)) {
      return @joined(last, next)
    }
  }
}

// The circle that goes out to the forward visit at `last`, and back from the backward one at
// `next`.
fn Finder.joined(self, last: Size, next: Size) -> List<Int> {
  spec winner = @forward.visits[0].member

  proved require last < @forward.visits.size and next < @backward.visits.size
  proved require @forward.is_tree(@steps, winner) and @backward.is_tree(@reverse_steps, winner)
  proved require @forward.is_apart_from(@backward)
  proved require has_step(@steps, @forward.visits[last].member, @backward.visits[next].member)
  claim is_circle(@steps, result) and result[0] == winner
  claim result.all_distinct(i => i) and every i in result { i < @steps.size }
  claim result.size == @forward.visits[last].distance + 1 + @backward.visits[next].distance

  out = @forward.trail(last, @steps).reversed()
  back = @backward.trail(next, @reverse_steps)
  out + back[..back.size - 1]
}

// A breadth-first search from a winner, who is its first visit. The steps from the first `done`
// visits have been followed, and `cost` counts the steps from all of them. `positions` has each
// member's position in `visits`, and is never cleared, so it can be stale for those who have none.
type Search { visits: List<Visit> = [], done: Size = 0, cost: i128 = 0, positions: List<Size> }

// Someone who is `distance` steps from the winner, and the position of the visit that led to them.
data Visit { member: Int, from: Size, distance: Size }

fn Search.start(edit self, winner: Int, steps: [List<Int>]) {
  proved require 0 <= winner < steps.size == @positions.size
  claim @is_tree(steps, winner) and @visits.size == 1 and @done == 0

  @visits.clear()
  @done = 0
  @cost = 0
  @add(Visit { member: winner, from: 0, distance: 0 }, steps)
}

fn Search.add(edit self, visit: Visit, steps: [List<Int>]) {
  proved require 0 <= visit.member < steps.size == @positions.size
  proved require 0 <= @cost <= @visits.size * Size.largest()

  @positions[visit.member] = @visits.size
  @visits.push(visit)
  @cost += steps[visit.member].size
}

fn Search.find(self, member: Int) -> Size? {
  proved require 0 <= member < @positions.size

  at = @positions[member]
  if at < @visits.size and @visits[at].member == member { at } else { none }
}

// Goes one step further from the winner. If a step leads to someone whom `other` has found, it
// stops, and returns the positions of that step's two ends, here and in `other`.
fn Search.widen(
  edit self,
  other: Search,
  steps: [List<Int>],
  places: [Int],
  winner: Int,
) -> (Size, Size)? {
  spec radius = (old self).radius()

  proved require can_search(steps, places)
    and @is_sound(steps, places, winner)
    and @done < @visits.size
  proved require other.positions.size == steps.size and other.has(winner) and @is_apart_from(other)
  claim @is_tree(steps, winner) and @is_apart_from(other)
  claim if result is some((here, there)) {
    here < @visits.size
      and there < other.visits.size
      and @visits[here].distance == radius
      and has_step(steps, @visits[here].member, other.visits[there].member)
  } else {
    @is_sound(steps, places, winner) and @done > old @done
  }

  end = @visits.size
  while @done < end {
    // Those before `end` that are left are at the old radius, and all after it are a step further.
    invariant @is_tree(steps, winner) and @is_apart_from(other) and @is_widening(end, radius)
    invariant @has_followed_done(steps, places, winner)

    from = @visits[@done]
    spec done = @done
    for followed, member in steps[from.member] {
      invariant @is_tree(steps, winner) and @is_apart_from(other) and @is_widening(end, radius)
      invariant @has_followed_done(steps, places, winner)
        and @done == done
        and @visits[done] == from
      invariant @covers(steps[from.member][..followed], radius + 1, places, winner)

      if not may_join(places, winner, member) { continue }
      if other.find(member) is some(at) { return (@done, at) }
      if @find(member) is none {
        @add(Visit { member, from: @done, distance: from.distance + 1 }, steps)
      }
    }

    @done += 1
  }

  none
}

// Nobody who is lower than a winner, or stands ahead of it, is in its circles.
fn may_join(places: [Int], winner: Int, member: Int) -> Bool {
  proved require 0 <= winner < places.size and member < places.size

  winner <= member and places[winner] <= places[member]
}

// The members from the visit at `last` back to the winner. This takes `steps` only for its claims.
fn Search.trail(self, last: Size, steps: [List<Int>]) -> List<Int> {
  proved require last < @visits.size and @is_tree(steps, @visits[0].member)
  claim result.size == @visits[last].distance + 1 and result.all_distinct(i => i)
  claim result[0] == @visits[last].member and result[result.size - 1] == @visits[0].member
  claim every k in 1..result.size { has_step(steps, result[k], result[k - 1]) }
  claim every i in result { @has(i) }

  var trail: List<Int> = [@visits[last].member], at = last
  while at > 0 {
    invariant at <= last and trail.size == @visits[last].distance - @visits[at].distance + 1
    invariant trail[0] == @visits[last].member and trail[trail.size - 1] == @visits[at].member
    invariant every i in trail { @has(i) and @positions[i] >= at }
    decreases at

    at = @visits[at].from
    trail.push(@visits[at].member)
  }

  trail
}
