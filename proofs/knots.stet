// What stays true as the search for knots goes on.

part of knots

spec fn Search.is_sound(self, members: [Int]) -> Bool {
  is_well_formed(@steps)
    and @marks.size == @steps.size
    and @marks_agree(members)
    and @knots_are_closed()
    and @has_sound_path(members)
}

spec fn Search.marks_agree(self, members: [Int]) -> Bool {
  (every i in members { 0 <= i < @marks.size })
    and (every at, i in @open {
      0 <= i < @marks.size and @marks[i] is :at(marked) and marked == at
    })
    and (every i, mark in @marks {
      (mark != :outside) == (members.has(i) and not has_member(@knots, i))
        and if mark is :at(at) { at < @open.size and @open[at] == i }
    })
    and every knot in @knots {
      every i in knot { members.has(i) }
    }
}

spec fn Search.is_outside(self, i: Int) -> Bool { 0 <= i < @marks.size and @marks[i] == :outside }

spec fn Search.knots_are_closed(self) -> Bool {
  (every knot in @knots {
    is_knot(@steps, knot) and every i in knot {
      every j in @steps[i] { @is_outside(j) }
    }
  })
    and every later in 0..@knots.size {
      every earlier in 0..later { is_clear_of(@steps, @knots[earlier], @knots[later]) }
    }
}

// Each frame answers for the part of `open` from its own position up to the next frame's.
spec fn Search.has_sound_path(self, members: [Int]) -> Bool {
  if @path.is_empty() { return @open.is_empty() }
  @path[0].at == 0
    and @is_frame(@last(), @open.size, members)
    and (every k in 1..@path.size { @is_frame(@path[k - 1], @path[k].at, members) })
    and every later in 0..@path.size {
      every earlier in 0..later { @path[earlier].at < @path[later].at }
    }
}

spec fn Search.is_frame(self, frame: Frame, end: Int, members: [Int]) -> Bool {
  frame.low <= frame.at < end <= @open.size
    and @open[frame.at] == frame.member
    and 0 <= frame.member < @steps.size
    and frame.followed <= @steps[frame.member].size
    and (every k in 0..frame.followed { @is_no_lower(@steps[frame.member][k], frame.low) })
    and (every at in frame.at + 1..end { @leads_no_lower(@open[at], frame.low) })
    and (every at in 0..end { reaches(@steps, members, @open[at], frame.member) })
    and (every at in frame.at..end { reaches(@steps, members, frame.member, @open[at]) })
    and reaches(@steps, members, frame.member, @open[frame.low])
}

spec fn Search.is_no_lower(self, i: Int, low: Int) -> Bool {
  0 <= i < @marks.size and match @marks[i] {
    :outside => true
    :unseen => false
    :at(at) => at >= low
  }
}

spec fn Search.leads_no_lower(self, i: Int, low: Int) -> Bool {
  0 <= i < @steps.size and every j in @steps[i] { @is_no_lower(j, low) }
}

spec fn Search.last(self) -> Frame {
  require @path.size > 0

  @path[@path.size - 1]
}

spec fn Search.has_followed_all(self) -> Bool {
  @path.size > 0
    and 0 <= @last().member < @steps.size
    and @last().followed == @steps[@last().member].size
}

spec fn Search.can_enter(self, i: Int) -> Bool {
  0 <= i < @marks.size
    and @marks[i] == :unseen
    and (@path.is_empty() or has_step(@steps, @last().member, i))
}

// Whether nobody's mark has gone back a stage since `before`.
spec fn Search.follows(self, before: Search) -> Bool {
  identical(@steps, before.steps) and @marks.size == before.marks.size and every i, mark in @marks {
    (if before.marks[i] == :outside { mark == :outside })
      and if mark == :unseen { before.marks[i] == :unseen }
  }
}

proof fn Search.all_reach(self, member: Int, members: [Int]) {
  require @is_sound(members), @can_enter(member)
  claim reaches(@steps, members, member, member)
  claim every i in @open { reaches(@steps, members, i, member) }

  walks.reaches_directly(@steps, members, member, member)
  if @path.size > 0 {
    prove every i in @open { reaches(@steps, members, i, member) } by {
      walks.reaches_through(@steps, members, i, @last().member, member)
    }
  }
}

proof fn Search.joins_previous(self, members: [Int]) {
  require @is_sound(members), @has_followed_all(), @last().low != @last().at
  claim @path.size > 1
    and @is_frame(
      Frame { ..@path[@path.size - 2], low: min(@path[@path.size - 2].low, @last().low) },
      @open.size,
      members,
    )

  frame = @last()
  previous = @path[@path.size - 2]
  prove @is_frame(previous, frame.at, members)

  // The last member leads back to someone earlier, and everyone earlier leads to the previous one.
  walks.reaches_through(@steps, members, frame.member, @open[frame.low], previous.member)
}

proof fn Search.closes_knot(self, knot: [Int], members: [Int]) {
  require @is_sound(members), @has_followed_all(), @last().low == @last().at
  require is_permutation(knot, @open[@last().at..]), knot.sorted((i, j) => i < j)
  claim is_knot(@steps, knot)
  claim every i: Int {
    knot.has(i) == (0 <= i < @marks.size and @marks[i] is :at(at) and at >= @last().at)
  }

  claim every i in knot { @leads_no_lower(i, @last().at) }

  frame = @last()
  prove every i in knot { @leads_no_lower(i, frame.at) }
  prove every i in knot {
    every j in knot { reaches(@steps, knot, i, j) }
  } by {
    walks.reaches_through(@steps, members, i, frame.member, j)
    prove every walk: Walk {
      if walk.leads(@steps, members, i, j) { reaches(@steps, knot, i, j) }
    } by {
      @stays_in_knot(walk, knot, members, i, j)
    }
  }
}

// A walk can only leave the knot for one that's closed already, and could never come back.
proof fn Search.stays_in_knot(self, walk: Walk, knot: [Int], members: [Int], from: Int, to: Int) {
  require @marks.size == @steps.size, @marks_agree(members), @knots_are_closed()
  require walk.leads(@steps, members, from, to), knot.has(from), knot.has(to)
  require every i in knot {
    0 <= i < @marks.size
      and not @is_outside(i)
      and every j in @steps[i] { knot.has(j) or @is_outside(j) }
  }

  claim walk.leads(@steps, knot, from, to)

  walks.carries_on(walk.stops, i => @is_outside(i))

  // The last stop isn't outside, so none is, and each leads to another in the knot.
  walks.carries_on(walk.stops, i => knot.has(i))
}
