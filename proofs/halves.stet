// Why a knot's groups stand in the same order as the members of the smaller crowd that they make.

part of order

spec fn are_apart(steps: [List<Int>], groups: [Knot]) -> Bool {
  every g in 0..groups.size {
    every i in groups[g] {
      0 <= i < steps.size and every h in 0..groups.size { h == g or not groups[h].has(i) }
    }
  }
}

spec fn is_index_of(group_of: Map<Int, Int>, groups: [Knot]) -> Bool {
  every i: Int {
    if group_of.get(i) is some(g) {
      0 <= g < groups.size and groups[g].has(i)
    } else {
      not has_member(groups, i)
    }
  }
}

spec fn has_group_step(steps: [List<Int>], groups: [Knot], g: Int, h: Int) -> Bool {
  0 <= g < groups.size and 0 <= h < groups.size and g != h and any i in groups[g] {
    any j in groups[h] { has_step(steps, i, j) }
  }
}

spec fn is_merged(steps: [List<Int>], groups: [Knot], crowd: [List<Int>]) -> Bool {
  crowd.size == groups.size and is_well_formed(crowd) and every g: Int {
    every h: Int { has_step(crowd, g, h) == has_group_step(steps, groups, g, h) }
  }
}

// Whether the groups are the knot's first `half` members, each alone, and then the knots of the
// rest.
spec fn is_halved(steps: [List<Int>], knot: [Int], half: Int, groups: [Knot]) -> Bool {
  0 < half <= knot.size
    and half <= groups.size
    and is_knot(steps, knot)
    and is_whole(steps, knot)
    and are_apart(steps, groups)
    and (every i: Int { has_member(groups, i) == knot.has(i) })
    and (every g in 0..groups.size { is_knot(steps, groups[g]) })
    and (every g in 0..half { groups[g].size == 1 and groups[g][0] == knot[g] })
    and every g in half..groups.size {
      is_whole(steps, groups[g])
        and (every i in groups[g] { knot[half - 1] < i })
        and every h in half..g { knots.is_clear_of(steps, groups[g], groups[h]) }
    }
}

proof fn groups_halves(steps: [List<Int>], knot: [Int], half: Int, groups: [Knot]) {
  require is_knot(steps, knot), is_whole(steps, knot), 0 < half <= knot.size
  require half <= groups.size, are_knots_of(steps, knot[half..], groups[half..])
  require every g in 0..half { groups[g].size == 1 and groups[g][0] == knot[g] }
  claim is_halved(steps, knot, half, groups)

  rest = groups[half..]

  // The rest is whole, and so each of its knots is.
  end_is_whole(steps, knot, half)
  knots_are_in_line(steps, knot[half..], rest)
  prove every g in 0..half { is_knot(steps, groups[g]) } by {
    walks.reaches_directly(steps, groups[g], knot[g], knot[g])
  }
}

spec fn group_with(groups: [Knot], i: Int) -> Int {
  opaque

  claim if has_member(groups, i) { 0 <= result < groups.size and groups[result].has(i) }

  groups.find_where(group => group.has(i)) else -1
}

// The members of the groups from g on.
spec fn members_from(knot: [Int], groups: [Knot], g: Int) -> [Int] {
  opaque

  claim every i: Int {
    result.has(i) == (knot.has(i) and group_with(groups, i) >= g)
  }

  knot.filter(i => group_with(groups, i) >= g)
}

proof fn group_reaches(steps: [List<Int>], group: [Int], among: [Int], from: Int, to: Int) {
  require is_knot(steps, group), group.has(from), group.has(to)
  require every i in group { among.has(i) }
  claim reaches(steps, among, from, to)
}

// A walk among members is a walk among their groups.
proof fn walk_merges(
  steps: [List<Int>],
  groups: [Knot],
  crowd: [List<Int>],
  among: [Int],
  among_groups: [Int],
  from: Int,
  to: Int,
) {
  require is_merged(steps, groups, crowd), reaches(steps, among, from, to), among.has(from)
  require every i in among {
    has_member(groups, i) and among_groups.has(group_with(groups, i))
  }

  claim reaches(crowd, among_groups, group_with(groups, from), group_with(groups, to))

  start = group_with(groups, from)
  walks.reaches_directly(crowd, among_groups, start, start)
  prove every i in among {
    every j in among {
      if reaches(crowd, among_groups, start, group_with(groups, i)) and has_step(steps, i, j) {
        reaches(crowd, among_groups, start, group_with(groups, j))
      }
    }
  } by {
    g = group_with(groups, i)
    h = group_with(groups, j)
    prove g == h or has_group_step(steps, groups, g, h)
    walks.reaches_through(crowd, among_groups, start, g, h)
  }

  walks.carries_to(
    steps,
    among,
    from,
    to,
    i => reaches(crowd, among_groups, start, group_with(groups, i)),
  )
}

spec fn reaches_group(steps: [List<Int>], groups: [Knot], among: [Int], from: Int, g: Int) -> Bool {
  0 <= g < groups.size and every i in groups[g] { reaches(steps, among, from, i) }
}

// A walk among groups is a walk among their members, since each group is a knot.
proof fn walk_unmerges(
  steps: [List<Int>],
  groups: [Knot],
  crowd: [List<Int>],
  among: [Int],
  among_groups: [Int],
  first: Int,
  last: Int,
  from: Int,
) {
  require is_merged(steps, groups, crowd), reaches(crowd, among_groups, first, last)
  require every g in among_groups {
    0 <= g < groups.size and is_knot(steps, groups[g]) and every i in groups[g] { among.has(i) }
  }

  require among_groups.has(first), groups[first].has(from)
  claim reaches_group(steps, groups, among, from, last)

  prove every i in groups[first] { reaches(steps, among, from, i) }

  prove every g in among_groups {
    every h in among_groups {
      every i in groups[g] {
        every j in groups[h] {
          every k in groups[h] {
            if reaches(steps, among, from, i) and has_step(steps, i, j) {
              reaches(steps, among, from, k)
            }
          }
        }
      }
    }
  } by {
    walks.reaches_directly(steps, among, i, j)
    group_reaches(steps, groups[h], among, j, k)
    walks.reaches_through(steps, among, from, i, j)
  }

  walks.carries_to(
    crowd,
    among_groups,
    first,
    last,
    g => reaches_group(steps, groups, among, from, g),
  )
}

// One of the lower half beats just those whose groups it beats in the smaller crowd.
proof fn lower_beats_alike(
  steps: [List<Int>],
  knot: [Int],
  half: Int,
  groups: [Knot],
  crowd: [List<Int>],
  g: Int,
  h: Int,
  j: Int,
) {
  require is_halved(steps, knot, half, groups), is_merged(steps, groups, crowd)
  require 0 <= g < half, 0 <= h < groups.size, g != h, groups[h].has(j)
  claim beats(steps, knot[g], j) == beats(crowd, g, h)

  i = knot[g]
  among = members_from(knot, groups, g)
  among_groups = walks.onward(crowd, g)
  prove every k in 0..groups.size {
    every member in groups[k] {
      group_with(groups, member) == k and knot.has(member) and (i <= member) == (g <= k)
    }
  }

  prove every member: Int { among.has(member) == (knot.has(member) and i <= member) }
  prove groups[g].has(i)
  if beats(steps, i, j) {
    walks.beats_among(steps, among, i, j)
    walk_merges(steps, groups, crowd, among, among_groups, i, j)
    walk_merges(steps, groups, crowd, among, among_groups, j, i)
  }

  if beats(crowd, g, h) {
    walk_unmerges(steps, groups, crowd, among, among_groups, g, h, i)
    walk_unmerges(steps, groups, crowd, among, among_groups, h, g, j)
    walks.beats_by(steps, among, i, j)
  }
}

// The knots of the rest only lead to later ones, so none beats another.
proof fn upper_beats_none(
  steps: [List<Int>],
  knot: [Int],
  half: Int,
  groups: [Knot],
  crowd: [List<Int>],
  g: Int,
  h: Int,
) {
  require is_halved(steps, knot, half, groups), is_merged(steps, groups, crowd), half <= g
  claim not beats(crowd, g, h)

  if beats(crowd, g, h) {
    walks.carries_to(crowd, walks.onward(crowd, g), h, g, k => k > g)
  }
}

proof fn groups_may_lead(
  steps: [List<Int>],
  knot: [Int],
  half: Int,
  groups: [Knot],
  crowd: [List<Int>],
  g: Int,
  h: Int,
) {
  require is_halved(steps, knot, half, groups), is_merged(steps, groups, crowd)
  require 0 <= g < groups.size, 0 <= h < groups.size, g != h, not goes_before(crowd, h, g)
  claim may_lead(steps, groups[g], groups[h])

  prove every i in groups[g] {
    every j in groups[h] { i != j and not goes_before(steps, j, i) }
  } by {
    beats_alike(steps, knot, half, groups, crowd, g, h, i, j)
    beats_alike(steps, knot, half, groups, crowd, h, g, j, i)
  }
}

proof fn beats_alike(
  steps: [List<Int>],
  knot: [Int],
  half: Int,
  groups: [Knot],
  crowd: [List<Int>],
  g: Int,
  h: Int,
  i: Int,
  j: Int,
) {
  require is_halved(steps, knot, half, groups), is_merged(steps, groups, crowd)
  require 0 <= g < groups.size, 0 <= h < groups.size, g != h, groups[g].has(i), groups[h].has(j)
  claim beats(steps, i, j) == beats(crowd, g, h)

  if g < half {
    lower_beats_alike(steps, knot, half, groups, crowd, g, h, j)
  } else {
    upper_beats_none(steps, knot, half, groups, crowd, g, h)
  }
}

proof fn halves(
  steps: [List<Int>],
  knot: [Int],
  half: Int,
  groups: [Knot],
  crowd: [List<Int>],
  places: [Int],
  line: [Int],
  parts: [Knot],
) {
  require is_halved(steps, knot, half, groups), is_merged(steps, groups, crowd)
  require are_right(crowd, places), is_last_first(line, places), parts.size == line.size
  require every at in 0..parts.size { identical(parts[at], groups[line[at]]) }
  claim is_split(steps, knot, parts)

  prove every later in 0..parts.size {
    every earlier in 0..later { may_lead(steps, parts[later], parts[earlier]) }
  } by {
    groups_may_lead(steps, knot, half, groups, crowd, line[later], line[earlier])
  }

  prove every i: Int { has_member(parts, i) == has_member(groups, i) } by {
    if has_member(groups, i) and line.find(group_with(groups, i)) is some(at) {
      prove parts[at].has(i)
    }
  }
}

spec fn is_last_first(line: [Int], places: [Int]) -> Bool {
  (every i: Int { line.has(i) == (0 <= i < places.size) })
    and (every i in line { 0 <= i < places.size })
    and every later in 0..line.size {
      every earlier in 0..later {
        line[later] != line[earlier] and places[line[later]] <= places[line[earlier]]
      }
    }
}
