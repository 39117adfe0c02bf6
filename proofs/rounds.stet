// Why the circles of positions in circles.stet are the circles of requests in the promises.

part of yields

spec fn Scene.must_yield(self, i: Int, j: Int) -> Bool {
  @are_rivals(i, j)
    and any rule in 0..@rules.size { is_deciding(@rules, rule, @parties[i], @parties[j], @now) }
}

spec fn Scene.is_step(self, i: Int, j: Int) -> Bool {
  @must_yield(i, j) or (j < @free_count and @is_blocked_by(i, j))
}

spec fn Scene.are_steps(self, steps: [List<Int>]) -> Bool {
  steps.size == @free_count and walks.is_well_formed(steps) and every i in 0..@free_count {
    every j in 0..@free_count { walks.has_step(steps, i, j) == @is_step(i, j) }
  }
}

// A circle's winner is its lowest member, so it never passes someone in its way, who is lower
// still.
proof fn Scene.stands_behind_blockers(self, steps: [List<Int>], line: Line) {
  require @is_cleared(), @are_steps(steps), line.is_for(steps)
  claim @is_behind_blockers(line)

  prove every i in 0..@free_count {
    every j in 0..i {
      if @is_blocked_by(i, j) { line.places[j] < line.places[i] }
    }
  } by {
    prove walks.has_step(steps, i, j) and circles.stands_right(steps, line.places, i)
  }
}

// Whether the positions of the free stand for their requests, in ties and in a circle's steps.
spec fn Scene.stands_for(self, policy: Policy, order: [Request], steps: [List<Int>]) -> Bool {
  @has_distinct_ids()
    and @is_ranked(order)
    and steps.size == @free_count
    and walks.is_well_formed(steps)
    and every i in 0..@free_count {
      every j in 0..@free_count {
        walks.has_step(steps, i, j)
          == policy.is_step(@parties[i].request, @parties[j].request, @now)
      }
    }
}

spec fn Scene.are_at(self, members: [Request], stops: [Int]) -> Bool {
  members.size == stops.size
    and every at, i in stops { 0 <= i < @free_count and @parties[i].request == members[at] }
}

proof fn Scene.agrees_on_circle(
  self,
  policy: Policy,
  order: [Request],
  steps: [List<Int>],
  members: [Request],
  stops: [Int],
) {
  require @stands_for(policy, order, steps), @are_at(members, stops), stops.size > 1
  claim policy.is_circle(members, order, @now) == walks.is_circle(steps, stops)
}

proof fn Scene.passes_as_requests(
  self,
  policy: Policy,
  order: [Request],
  steps: [List<Int>],
  walk: Walk,
  i: Int,
  j: Int,
) {
  require @stands_for(policy, order, steps), circles.starts_circle(walk, steps, i, j)
  claim policy.passes(@parties[i].request, @parties[j].request, order, @now)

  round = Sequence { members: requests_at(@parties, walk.stops) }
  @agrees_on_circle(policy, order, steps, round.members, walk.stops)
}

proof fn Scene.passes_as_positions(
  self,
  policy: Policy,
  order: [Request],
  steps: [List<Int>],
  round: Sequence,
  i: Int,
  j: Int,
) {
  require @stands_for(policy, order, steps), policy.is_circle(round.members, order, @now)
  require @are_at(round.members[..2], [i, j])
  claim circles.passes(steps, i, j)

  walk = Walk {
    stops: round.members.map(
      member => @parties.find_where(party => party.request == member) else 0
    ),
  }

  @agrees_on_circle(policy, order, steps, round.members, walk.stops)
}

spec fn Scene.passes_alike(self, policy: Policy, order: [Request], steps: [List<Int>]) -> Bool {
  every i in 0..@free_count {
    every j in 0..@free_count {
      circles.passes(steps, i, j)
        == policy.passes(@parties[i].request, @parties[j].request, order, @now)
    }
  }
}

proof fn Scene.agrees_on_pair(
  self,
  policy: Policy,
  order: [Request],
  steps: [List<Int>],
  i: Int,
  j: Int,
) {
  require @stands_for(policy, order, steps), 0 <= i < @free_count, 0 <= j < @free_count
  claim circles.passes(steps, i, j)
    == policy.passes(@parties[i].request, @parties[j].request, order, @now)

  request = @parties[i].request
  other = @parties[j].request
  prove every walk: Walk {
    if circles.starts_circle(walk, steps, i, j) { policy.passes(request, other, order, @now) }
  } by {
    @passes_as_requests(policy, order, steps, walk, i, j)
  }

  prove every round: Sequence {
    if policy.is_circle(round.members, order, @now)
        and round.members[0] == request
        and round.members[1] == other {
      circles.passes(steps, i, j)
    }
  } by {
    @passes_as_positions(policy, order, steps, round, i, j)
  }
}

proof fn Scene.agrees_on_passing(
  self,
  policy: Policy,
  moving: [Request],
  waiting: [Request],
  order: [Request],
  steps: [List<Int>],
) {
  require @is_for(policy, moving, waiting), @is_ranked(order), @are_steps(steps)
  claim @stands_for(policy, order, steps)
  claim @passes_alike(policy, order, steps)

  prove every i in 0..@free_count {
    every j in 0..@free_count {
      @is_step(i, j) == policy.is_step(@parties[i].request, @parties[j].request, @now)
    }
  }

  prove every i in 0..@free_count {
    every j in 0..@free_count {
      circles.passes(steps, i, j)
        == policy.passes(@parties[i].request, @parties[j].request, order, @now)
    }
  } by {
    @agrees_on_pair(policy, order, steps, i, j)
  }
}

proof fn Scene.breaks_just_the_circles(
  self,
  policy: Policy,
  moving: [Request],
  waiting: [Request],
  order: [Request],
  steps: [List<Int>],
  line: Line,
  goes: [Bool],
  decision: Decision,
) {
  require @led_to(policy, moving, waiting, line, goes, decision), @is_ranked(order)
  require @are_steps(steps), line.is_for(steps), @passes_alike(policy, order, steps)
  claim decision.breaks_just_the_circles(policy, order, @now)

  prove every i in 0..@free_count {
    every j in 0..@free_count {
      every rule in 0..@rules.size {
        if @are_rivals(i, j) and is_deciding(@rules, rule, @parties[i], @parties[j], @now) {
          decision.has_wait(@parties[j].request, @parties[i].request, :circle(rule))
              == circles.passes(steps, i, j)
            and decision.has_wait(@parties[i].request, @parties[j].request, :rule(rule))
              != circles.passes(steps, i, j)
        }
      }
    }
  } by {
    prove walks.has_step(steps, i, j) and circles.stands_right(steps, line.places, i)
    prove @is_held_by(j, i, line, goes) == circles.passes(steps, i, j)
    prove @is_held_by(i, j, line, goes) != circles.passes(steps, i, j)
    @reports_wait(i, j, :rule(rule), line, goes, decision)
    @reports_wait(j, i, :circle(rule), line, goes, decision)
  }
}

spec fn Scene.has_all_of(self, circle: circles.Circle) -> Bool {
  are_below(circle.members, @parties.size) and are_below(circle.passed, @parties.size)
}

spec fn Scene.is_report_of(self, entry: Circle, circle: circles.Circle) -> Bool {
  are_ids_at(@parties, entry.members, circle.members)
    and are_ids_at(@parties, entry.passed, circle.passed)
}

proof fn Scene.agrees_on_shortest(
  self,
  policy: Policy,
  order: [Request],
  steps: [List<Int>],
  members: [Request],
  stops: [Int],
) {
  require @stands_for(policy, order, steps), @are_at(members, stops)
  require walks.is_shortest_circle(steps, stops)
  claim policy.wins_none_shorter(members, order, @now)

  prove every other: Sequence {
    if policy.is_circle(other.members, order, @now) and other.members[0] == members[0] {
      members.size <= other.members.size
    }
  } by {
    walk = Walk {
      stops: other.members.map(
        member => @parties.find_where(party => party.request == member) else 0
      ),
    }

    @agrees_on_circle(policy, order, steps, other.members, walk.stops)
  }
}

proof fn Scene.reports_truly(
  self,
  policy: Policy,
  order: [Request],
  steps: [List<Int>],
  entry: Circle,
  circle: circles.Circle,
) {
  require @stands_for(policy, order, steps), @passes_alike(policy, order, steps)
  require circle.is_true(steps), @is_report_of(entry, circle)
  claim any round: Sequence { policy.is_entry_for(entry, round.members, order, @now) }

  round = Sequence { members: requests_at(@parties, circle.members) }
  @agrees_on_circle(policy, order, steps, round.members, circle.members)
  @agrees_on_shortest(policy, order, steps, round.members, circle.members)
  prove every at, id in entry.passed {
    any other in order {
      other.id == id and policy.passes(round.members[0], other, order, @now)
    }
  } by {
    j = circle.passed[at]
    prove circles.passes(steps, circle.members[0], j) and order.has(@parties[j].request)
  }

  prove policy.is_entry_for(entry, round.members, order, @now)
}

proof fn Scene.reports_circles(
  self,
  policy: Policy,
  order: [Request],
  steps: [List<Int>],
  line: Line,
  entries: [Circle],
) {
  require @stands_for(policy, order, steps), @passes_alike(policy, order, steps)
  require line.is_for(steps), entries.size == line.circles.size
  require every at, entry in entries { @is_report_of(entry, line.circles[at]) }
  claim policy.are_reported(entries, order, @now)

  prove every at, entry in entries {
    any round: Sequence { policy.is_entry_for(entry, round.members, order, @now) }
  } by {
    @reports_truly(policy, order, steps, entry, line.circles[at])
  }

  prove every at, entry in entries {
    every i in 0..@free_count {
      entry.is_won_by(@parties[i].request) == (line.circles[at].members[0] == i)
    }
  }

  prove every i in 0..@free_count {
    every j in 0..@free_count {
      if circles.passes(steps, i, j) {
        any entry in entries {
          entry.is_won_by(@parties[i].request) and entry.passed.has(@parties[j].request.id)
        }
      }
    }
  } by {
    prove circles.is_reported(steps, line.circles, i)
    if line.circles.find_where(circle => circle.members.first() == i) is some(at) {
      prove line.circles[at].passed.has(j)
    }
  }
}
