// Why splitting knots until each is one member puts everyone in the right order.

part of order

// Whether all those whom a member beats are members too.
spec fn is_whole(steps: [List<Int>], members: [Int]) -> Bool {
  every i in members {
    every j: Int {
      if beats(steps, i, j) { members.has(j) }
    }
  }
}

// Whether these can be lined up among themselves, with no regard to anyone else.
spec fn is_part(steps: [List<Int>], knot: [Int]) -> Bool {
  is_knot(steps, knot) and (knot.size == 1 or is_whole(steps, knot))
}

spec fn may_lead(steps: [List<Int>], knot: [Int], other: [Int]) -> Bool {
  every i in knot {
    every j in other { i != j and not goes_before(steps, j, i) }
  }
}

// Whether each of these may stand ahead of those that are listed before it.
spec fn are_in_line(steps: [List<Int>], parts: [Knot]) -> Bool {
  (every knot in parts { is_part(steps, knot) }) and every later in 0..parts.size {
    every earlier in 0..later { may_lead(steps, parts[later], parts[earlier]) }
  }
}

spec fn are_knots_of(steps: [List<Int>], members: [Int], parts: [Knot]) -> Bool {
  are_stacked(steps, parts) and every i: Int { has_member(parts, i) == members.has(i) }
}

spec fn is_split(steps: [List<Int>], knot: [Int], parts: [Knot]) -> Bool {
  knot.size > 0
    and parts.size > 0
    and are_in_line(steps, parts)
    and (every i: Int { has_member(parts, i) == knot.has(i) })
    and every each in parts { each.size == 1 or each[0] > knot[0] }
}

spec fn is_unplaced(places: [Int], i: Int) -> Bool {
  0 <= i < places.size and places[i] == places.size
}

spec fn is_pending(steps: [List<Int>], pending: [Knot], places: [Int]) -> Bool {
  places.size == steps.size
    and are_in_line(steps, pending)
    and every i: Int { has_member(pending, i) == is_unplaced(places, i) }
}

spec fn are_placed(steps: [List<Int>], places: [Int], next: Int) -> Bool {
  every j in 0..places.size {
    is_unplaced(places, j)
      or (places[j] < next and every i in 0..places.size {
        if goes_before(steps, i, j) { places[i] < places[j] }
      })
  }
}

// Steps only lead up the stack, so two who lead to each other are in the same knot.
proof fn leads_up(
  steps: [List<Int>],
  members: [Int],
  parts: [Knot],
  a: Int,
  b: Int,
  i: Int,
  j: Int,
) {
  require are_knots_of(steps, members, parts), 0 <= a < parts.size, 0 <= b < parts.size
  require parts[a].has(i), parts[b].has(j), reaches(steps, members, i, j)
  claim a <= b

  above = parts[a..]
  walks.carries_to(steps, members, i, j, k => has_member(above, k))
}

proof fn knots_are_in_line(steps: [List<Int>], members: [Int], parts: [Knot]) {
  require is_whole(steps, members), are_knots_of(steps, members, parts)
  claim every knot in parts { is_whole(steps, knot) }
  claim are_in_line(steps, parts)

  prove every a in 0..parts.size {
    every i in parts[a] {
      every j: Int {
        if beats(steps, i, j) { parts[a].has(j) }
      }
    }
  } by {
    walks.beats_among(steps, members, i, j)
    if parts.find_where(knot => knot.has(j)) is some(b) {
      leads_up(steps, members, parts, a, b, i, j)
      leads_up(steps, members, parts, b, a, j, i)
    }
  }
}

proof fn starts_pending(steps: [List<Int>], everyone: [Int], pending: [Knot]) {
  require every i: Int { everyone.has(i) == (0 <= i < steps.size) }
  require are_knots_of(steps, everyone, pending)
  claim are_in_line(steps, pending)

  knots_are_in_line(steps, everyone, pending)
}

proof fn stays_pending(
  steps: [List<Int>],
  pending: [Knot],
  knot: [Int],
  parts: [Knot],
  places: [Int],
) {
  require is_pending(steps, pending + [knot], places), is_split(steps, knot, parts)
  claim is_pending(steps, pending + parts, places)

  prove every each in parts {
    every other in pending { may_lead(steps, each, other) }
  } by {
    prove may_lead(steps, knot, other)
  }
}

proof fn takes_place(steps: [List<Int>], pending: [Knot], knot: [Int], places: [Int], place: Int) {
  require is_well_formed(steps), is_pending(steps, pending + [knot], places), knot.size == 1
  require are_placed(steps, places, place), 0 <= place < places.size
  claim is_unplaced(places, knot[0])
  claim is_pending(steps, pending, places.with_item_at(knot[0], place))
  claim are_placed(steps, places.with_item_at(knot[0], place), place + 1)
}

// Nobody beats anyone lower, so the higher members are whole without the lower ones.
proof fn end_is_whole(steps: [List<Int>], knot: [Int], start: Int) {
  require is_knot(steps, knot), is_whole(steps, knot), 0 <= start <= knot.size
  claim is_whole(steps, knot[start..])
}

proof fn peels(steps: [List<Int>], knot: [Int], rest: [Knot]) {
  require is_part(steps, knot), knot.size > 1, are_knots_of(steps, knot[1..], rest)
  claim is_split(steps, knot, rest + [[knot[0]]])

  end_is_whole(steps, knot, 1)
  knots_are_in_line(steps, knot[1..], rest)
  walks.reaches_directly(steps, [knot[0]], knot[0], knot[0])

  // The lowest member beats all the others.
  prove every j in knot[1..] { knot[0] < j and not goes_before(steps, j, knot[0]) } by {
    // The two lead to each other within the knot.
    walks.beats_by(steps, knot, knot[0], j)
  }
}
