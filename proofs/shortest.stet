// Why the two searches meet, and why the circle where they first do is a shortest one.

part of shortest

spec fn is_reverse_of(reverse_steps: [List<Int>], steps: [List<Int>]) -> Bool {
  reverse_steps.size == steps.size and is_well_formed(reverse_steps) and every i: Int {
    every j: Int { has_step(reverse_steps, j, i) == has_step(steps, i, j) }
  }
}

spec fn Search.has(self, member: Int) -> Bool {
  0 <= member < @positions.size
    and @positions[member] < @visits.size
    and @visits[@positions[member]].member == member
}

spec fn Search.is_within(self, member: Int, distance: Int) -> Bool {
  @has(member) and @visits[@positions[member]].distance <= distance
}

// How far from the winner the search has gone.
spec fn Search.radius(self) -> Int { @visits.last()?.distance else 0 }

// Whether the visits are of different members, each of whom is a step from an earlier one.
spec fn Search.is_tree(self, steps: [List<Int>], winner: Int) -> Bool {
  @positions.size == steps.size
    and @visits.size > 0
    and @visits[0].member == winner
    and @visits[0].distance == 0
    and 0 <= @cost <= @visits.size * Size.largest()
    and (every at, visit in @visits {
      0 <= winner <= visit.member < steps.size
        and @positions[visit.member] == at
        and visit.distance <= at
    })
    and every at in 1..@visits.size {
      @visits[at].from < at
        and @visits[at].distance == @visits[@visits[at].from].distance + 1
        and has_step(steps, @visits[@visits[at].from].member, @visits[at].member)
    }
}

// Whether none of `next` is the winner, and each who could be in its circles has been found, within
// this distance.
spec fn Search.covers(self, next: [Int], distance: Int, places: [Int], winner: Int) -> Bool {
  every member in next {
    member != winner and if may_join(places, winner, member) { @is_within(member, distance) }
  }
}

spec fn Search.has_followed_done(self, steps: [List<Int>], places: [Int], winner: Int) -> Bool {
  @done <= @visits.size and every at in 0..@done {
    @covers(steps[@visits[at].member], @visits[at].distance + 1, places, winner)
  }
}

// Whether it has followed every step up to its radius, without coming back to the winner.
spec fn Search.is_sound(self, steps: [List<Int>], places: [Int], winner: Int) -> Bool {
  @is_tree(steps, winner)
    and @has_followed_done(steps, places, winner)
    and every at, visit in @visits {
      visit.distance <= @radius() and if at >= @done { visit.distance == @radius() }
    }
}

// Whether it's part of the way through the visits up to `end`, which are at this radius.
spec fn Search.is_widening(self, end: Int, radius: Int) -> Bool {
  @done <= end <= @visits.size and every at, visit in @visits {
    if at >= end {
      visit.distance == radius + 1
    } else {
      visit.distance <= radius and if at >= @done { visit.distance == radius }
    }
  }
}

// Whether only the winner has been found by both.
spec fn Search.is_apart_from(self, other: Search) -> Bool {
  every at in 1..@visits.size { not other.has(@visits[at].member) }
}

spec fn can_search(steps: [List<Int>], places: [Int]) -> Bool {
  is_well_formed(steps) and places.size == steps.size
}

// Whether the walk goes from the winner back to it, by way of those who could be in its circles.
spec fn is_round_trip(steps: [List<Int>], places: [Int], winner: Int, stops: [Int]) -> Bool {
  is_walk(steps, stops)
    and stops.size > 1
    and stops[0] == winner
    and stops[stops.size - 1] == winner
    and every stop in stops { 0 <= stop < places.size and may_join(places, winner, stop) }
}

// A search has found a round trip's stops as far as its radius, or all of them if it has run out.
proof fn Search.follows(
  self,
  steps: [List<Int>],
  places: [Int],
  winner: Int,
  stops: [Int],
  at: Int,
) {
  require can_search(steps, places), @is_sound(steps, places, winner)
  require is_round_trip(steps, places, winner, stops), 0 <= at < stops.size
  require at <= @radius() or @done == @visits.size
  claim @is_within(stops[at], at) and (at == 0 or stops[at] != winner)
  decreases at

  if at > 0 { @follows(steps, places, winner, stops, at - 1) }
}

proof fn goes_round(steps: [List<Int>], places: [Int], members: [Int]) {
  require is_well_formed(steps), order.are_right(steps, places), is_circle(steps, members)
  claim is_round_trip(steps, places, members[0], members + [members[0]])

  winner = members[0]
  stops = members + [winner]
  prove is_walk(steps, stops)
  prove every at in 0..members.size { has_step(steps, stops[at], stops[at + 1]) }
  prove every at in 1..members.size {
    if members[at] != winner { walks.beats(steps, winner, members[at]) }
  } by {
    walks.reaches_by(Walk { stops: stops[..at + 1] }, steps, members, winner, members[at])
    walks.reaches_by(Walk { stops: stops[at..] }, steps, members, members[at], winner)
    walks.beats_by(steps, members, winner, members[at])
  }
}

spec fn Finder.is_searching(self, winner: Int) -> Bool {
  is_well_formed(@steps)
    and order.are_right(@steps, @places)
    and is_reverse_of(@reverse_steps, @steps)
    and @forward.is_sound(@steps, @places, winner)
    and @backward.is_sound(@reverse_steps, @places, winner)
    and @forward.is_apart_from(@backward)
    and @backward.is_apart_from(@forward)
}

// A circle that was no longer than the two radii would have a member whom both searches had found.
proof fn Finder.has_not_met_on(self, winner: Int, members: [Int]) {
  require @is_searching(winner), is_circle(@steps, members), members[0] == winner
  claim members.size > @forward.radius() + @backward.radius()
  claim @forward.done < @forward.visits.size and @backward.done < @backward.visits.size

  goes_round(@steps, @places, members)
  out = members + [winner]
  back = out.reversed()
  if members.size <= @forward.radius() or @forward.done == @forward.visits.size {
    @forward.follows(@steps, @places, winner, out, members.size)
  } else if members.size <= @backward.radius() or @backward.done == @backward.visits.size {
    @backward.follows(@reverse_steps, @places, winner, back, members.size)
  } else if members.size <= @forward.radius() + @backward.radius() {
    @forward.follows(@steps, @places, winner, out, @forward.radius())
    @backward.follows(@reverse_steps, @places, winner, back, members.size - @forward.radius())
  }
}

spec fn has_none_shorter(steps: [List<Int>], winner: Int, size: Int) -> Bool {
  every circle: Walk {
    if is_circle(steps, circle.stops) and circle.stops[0] == winner { size <= circle.stops.size }
  }
}

proof fn Finder.has_not_met(self, winner: Int) {
  require @is_searching(winner), wins_a_circle(@steps, winner)
  claim has_none_shorter(@steps, winner, @forward.radius() + @backward.radius() + 1)
  claim @forward.done < @forward.visits.size <= @steps.size
  claim @backward.done < @backward.visits.size <= @steps.size

  pigeonhole_in_range(@forward.visits, visit => visit.member, 0, @steps.size)
  pigeonhole_in_range(@backward.visits, visit => visit.member, 0, @steps.size)
  prove every circle: Walk {
    if is_circle(@steps, circle.stops) and circle.stops[0] == winner {
      circle.stops.size > @forward.radius() + @backward.radius()
        and @forward.done < @forward.visits.size
        and @backward.done < @backward.visits.size
    }
  } by {
    @has_not_met_on(winner, circle.stops)
  }
}
