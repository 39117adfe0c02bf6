// Why splitting knots until each is one member puts everyone in the right order.

part of order

// Whether all those whom a member beats are members too.
spec fn is_whole(yields_to: [List<Int>], members: [Int]) -> Bool {
  every i in members {
    every j: Int {
      if beats(yields_to, i, j) { members.has(j) }
    }
  }
}

// Whether these can be lined up among themselves, with no regard to anyone else.
spec fn is_part(yields_to: [List<Int>], knot: [Int]) -> Bool {
  is_knot(yields_to, knot) and (knot.size == 1 or is_whole(yields_to, knot))
}

spec fn may_lead(yields_to: [List<Int>], knot: [Int], other: [Int]) -> Bool {
  every i in knot {
    every j in other { i != j and not goes_before(yields_to, j, i) }
  }
}

// Whether each of these may stand ahead of those that are listed before it.
spec fn are_in_line(yields_to: [List<Int>], parts: [Knot]) -> Bool {
  (every knot in parts { is_part(yields_to, knot) }) and every later in 0..parts.size {
    every earlier in 0..later { may_lead(yields_to, parts[later], parts[earlier]) }
  }
}

spec fn are_knots_of(yields_to: [List<Int>], members: [Int], parts: [Knot]) -> Bool {
  are_stacked(yields_to, parts) and every i: Int { has_member(parts, i) == members.has(i) }
}

spec fn is_split(yields_to: [List<Int>], knot: [Int], parts: [Knot]) -> Bool {
  knot.size > 0
    and parts.size > 0
    and are_in_line(yields_to, parts)
    and (every i: Int { has_member(parts, i) == knot.has(i) })
    and every each in parts { each.size == 1 or each[0] > knot[0] }
}

spec fn is_unplaced(places: [Int], i: Int) -> Bool {
  0 <= i < places.size and places[i] == places.size
}

spec fn is_pending(yields_to: [List<Int>], pending: [Knot], places: [Int]) -> Bool {
  places.size == yields_to.size
    and are_in_line(yields_to, pending)
    and every i: Int { has_member(pending, i) == is_unplaced(places, i) }
}

spec fn are_placed(yields_to: [List<Int>], places: [Int], next: Int) -> Bool {
  every j in 0..places.size {
    is_unplaced(places, j)
      or (places[j] < next and every i in 0..places.size {
        if goes_before(yields_to, i, j) { places[i] < places[j] }
      })
  }
}

// Yielding only leads up the stack, so two who lead to each other are in the same knot.
proof fn leads_up(
  yields_to: [List<Int>],
  members: [Int],
  parts: [Knot],
  a: Int,
  b: Int,
  i: Int,
  j: Int,
) {
  require are_knots_of(yields_to, members, parts), 0 <= a < parts.size, 0 <= b < parts.size
  require parts[a].has(i), parts[b].has(j), reaches(yields_to, members, i, j)
  claim a <= b

  above = parts[a..]
  walks.carries_to(yields_to, members, i, j, k => has_member(above, k))
}

proof fn knots_are_in_line(yields_to: [List<Int>], members: [Int], parts: [Knot]) {
  require is_whole(yields_to, members), are_knots_of(yields_to, members, parts)
  claim every knot in parts { is_whole(yields_to, knot) }
  claim are_in_line(yields_to, parts)

  prove every a in 0..parts.size {
    every i in parts[a] {
      every j: Int {
        if beats(yields_to, i, j) { parts[a].has(j) }
      }
    }
  } by {
    walks.beats_among(yields_to, members, i, j)
    if parts.find_where(knot => knot.has(j)) is some(b) {
      leads_up(yields_to, members, parts, a, b, i, j)
      leads_up(yields_to, members, parts, b, a, j, i)
    }
  }
}

proof fn starts_pending(yields_to: [List<Int>], everyone: [Int], pending: [Knot]) {
  require every i: Int { everyone.has(i) == (0 <= i < yields_to.size) }
  require are_knots_of(yields_to, everyone, pending)
  claim are_in_line(yields_to, pending)

  knots_are_in_line(yields_to, everyone, pending)
}

proof fn stays_pending(
  yields_to: [List<Int>],
  pending: [Knot],
  knot: [Int],
  parts: [Knot],
  places: [Int],
) {
  require is_pending(yields_to, pending + [knot], places), is_split(yields_to, knot, parts)
  claim is_pending(yields_to, pending + parts, places)

  prove every each in parts {
    every other in pending { may_lead(yields_to, each, other) }
  } by {
    prove may_lead(yields_to, knot, other)
  }
}

proof fn takes_place(
  yields_to: [List<Int>],
  pending: [Knot],
  knot: [Int],
  places: [Int],
  place: Int,
) {
  require is_well_formed(yields_to), is_pending(yields_to, pending + [knot], places), knot.size == 1
  require are_placed(yields_to, places, place), 0 <= place < places.size
  claim is_unplaced(places, knot[0])
  claim is_pending(yields_to, pending, places.with_item_at(knot[0], place))
  claim are_placed(yields_to, places.with_item_at(knot[0], place), place + 1)
}

// Nobody beats anyone lower, so the higher members are whole without the lower ones.
proof fn end_is_whole(yields_to: [List<Int>], knot: [Int], start: Int) {
  require is_knot(yields_to, knot), is_whole(yields_to, knot), 0 <= start <= knot.size
  claim is_whole(yields_to, knot[start..])
}

proof fn peels(yields_to: [List<Int>], knot: [Int], rest: [Knot]) {
  require is_part(yields_to, knot), knot.size > 1, are_knots_of(yields_to, knot[1..], rest)
  claim is_split(yields_to, knot, rest + [[knot[0]]])

  end_is_whole(yields_to, knot, 1)
  knots_are_in_line(yields_to, knot[1..], rest)
  walks.reaches_directly(yields_to, [knot[0]], knot[0], knot[0])

  // The lowest member beats all the others.
  prove every j in knot[1..] { knot[0] < j and not goes_before(yields_to, j, knot[0]) } by {
    walks.beats_by(yields_to, knot, knot[0], j)
  }
}
