// Why the knots give just the jams, and just those who are stuck.

part of jams

spec fn are_all_knots(links: [List<Int>], found: [Knot]) -> Bool {
  is_well_formed(links)
    and are_stacked(links, found)
    and every i in 0..links.size { has_member(found, i) }
}

// Whether i is in the knot at `from`, or in a later one.
spec fn is_from(found: [Knot], from: Int, i: Int) -> Bool {
  any at in 0..found.size { from <= at and found[at].has(i) }
}

proof fn leads_onward(links: [List<Int>], found: [Knot], at: Int, i: Int, j: Int) {
  require are_all_knots(links, found), 0 <= at < found.size, found[at].has(i), leads(links, i, j)
  claim is_from(found, at, j)

  walks.carries_to(links, onward(links, 0), i, j, k => is_from(found, at, k))
}

proof fn shares_knot(links: [List<Int>], found: [Knot], at: Int, i: Int, j: Int) {
  require are_all_knots(links, found), 0 <= at < found.size, found[at].has(i)
  claim found[at].has(j) == (leads(links, i, j) and leads(links, j, i))

  if found[at].has(j) {
    walks.reaches_among(links, found[at], onward(links, 0), i, j)
    walks.reaches_among(links, found[at], onward(links, 0), j, i)
  } else if leads(links, i, j) and leads(links, j, i) {
    leads_onward(links, found, at, i, j)
    prove every later in at + 1..found.size { not found[later].has(j) } by {
      if found[later].has(j) { leads_onward(links, found, later, j, i) }
    }
  }
}

spec fn has_two_below(knot: [Int], count: Int) -> Bool { knot.size > 1 and knot[1] < count }

proof fn tells_jam(links: [List<Int>], found: [Knot], count: Int, at: Int) {
  require are_all_knots(links, found), 0 <= at < found.size
  claim if has_two_below(found[at], count) {
    is_group(links, count, found[at].filter(i => i < count))
      and are_jammed(links, count, found[at][0], found[at][1])
  } else {
    every i in found[at] {
      every j in 0..count { not are_jammed(links, count, i, j) }
    }
  }

  knot = found[at]
  prove knots.is_knot(links, knot)
  prove every i in knot {
    every j in 0..count { knot.has(j) == (leads(links, i, j) and leads(links, j, i)) }
  } by {
    shares_knot(links, found, at, i, j)
  }

  if has_two_below(knot, count) {
    group = knot.filter(i => i < count)
    prove group.has(knot[0]) and group.has(knot[1])
  }
}

// Whether these are the jams in the knots that are done, once each.
spec fn are_groups_of(links: [List<Int>], count: Int, groups: [List<Int>], done: [Knot]) -> Bool {
  (every group in groups { is_group(links, count, group) and has_member(done, group[0]) })
    and groups.all_distinct(group => group.first())
    and every i in 0..count {
      every j in 0..count {
        if are_jammed(links, count, i, j) and has_member(done, i) { has_member(groups, i) }
      }
    }
}

proof fn gathers(links: [List<Int>], found: [Knot], count: Int, groups: [List<Int>], at: Int) {
  require are_all_knots(links, found), 0 <= at < found.size
  require are_groups_of(links, count, groups, found[..at])
  claim every group in groups { not found[at].has(group[0]) }
}

proof fn sorts_groups(
  links: [List<Int>],
  found: [Knot],
  count: Int,
  unsorted: [List<Int>],
  groups: [List<Int>],
) {
  require every i in 0..count { has_member(found, i) }
  require are_groups_of(links, count, unsorted, found), is_permutation(unsorted, groups)
  require every group in groups { group.size > 0 }
  require every later in 0..groups.size {
    every earlier in 0..later { groups[earlier][0] <= groups[later][0] }
  }

  claim are_groups(links, count, groups)
}

spec fn are_flags_from(
  links: [List<Int>],
  found: [Knot],
  count: Int,
  is_stuck: [Bool],
  from: Int,
) -> Bool {
  is_stuck.size == links.size and every i in 0..links.size {
    is_stuck[i] == (is_from(found, from, i) and leads_to_jam(links, count, i))
  }
}

pub proof fn sticks_behind(links: [List<Int>], count: Int, i: Int, j: Int) {
  require leads(links, i, j), leads_to_jam(links, count, j)
  claim leads_to_jam(links, count, i)

  prove every k in 0..count {
    if leads(links, j, k) { leads(links, i, k) }
  } by {
    walks.reaches_through(links, onward(links, 0), i, j, k)
  }
}

// A way from the knot to a jam would have to end in the knot, or leave it for someone stuck.
proof fn stays_free(links: [List<Int>], count: Int, knot: [Int], i: Int) {
  require is_well_formed(links), count <= links.size, knot.has(i)
  require every j in knot {
    0 <= j < links.size
      and (every k in 0..count { not are_jammed(links, count, j, k) })
      and every k in links[j] { knot.has(k) or not leads_to_jam(links, count, k) }
  }

  claim not leads_to_jam(links, count, i)

  everyone = onward(links, 0)
  prove every j in everyone {
    every k in everyone {
      if has_step(links, j, k) and leads_to_jam(links, count, k) { leads_to_jam(links, count, j) }
    }
  } by {
    walks.reaches_directly(links, everyone, j, k)
    sticks_behind(links, count, j, k)
  }

  prove every j in 0..count {
    every k in 0..count {
      if leads(links, i, j) { not are_jammed(links, count, j, k) }
    }
  } by {
    walks.carries_to(
      links,
      everyone,
      i,
      j,
      each => knot.has(each) or not leads_to_jam(links, count, each),
    )
  }
}

proof fn judges_knot(links: [List<Int>], found: [Knot], count: Int, is_stuck: [Bool], at: Int) {
  require are_all_knots(links, found), count <= links.size, 0 <= at < found.size
  require are_flags_from(links, found, count, is_stuck, at + 1)
  claim every i in found[at] {
    leads_to_jam(links, count, i)
      == (has_two_below(found[at], count) or any j in found[at] {
        any k in links[j] { is_stuck[k] }
      })
  }

  knot = found[at]
  tells_jam(links, found, count, at)
  prove every i in knot {
    every j in knot { leads(links, i, j) }
  } by {
    shares_knot(links, found, at, i, j)
  }

  prove every i in knot {
    every j in knot {
      every k in links[j] {
        if is_stuck[k] { leads_to_jam(links, count, i) }
      }
    }
  } by {
    walks.reaches_directly(links, onward(links, 0), j, k)
    sticks_behind(links, count, j, k)
  }

  if not has_two_below(knot, count) and every j in knot {
    every k in links[j] { not is_stuck[k] }
  } {
    prove every j in knot {
      every k in links[j] { knot.has(k) or is_from(found, at + 1, k) }
    }

    prove every i in knot { not leads_to_jam(links, count, i) } by {
      stays_free(links, count, knot, i)
    }
  }
}
