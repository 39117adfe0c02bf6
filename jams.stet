// Finds the jams, and who is stuck behind them. Those who wait are numbered from 0 up to `count`,
// and the zones that they stand in after them. In `links`, each who waits leads to the zones that
// it wants, and each zone to those who stand in it.

part proofs/jams

import ./knots { Finder, Knot, are_stacked, has_member }
import ./walks { has_step, is_well_formed, onward, reaches }

// Each group is a jam's members in rising order, and the groups are in order of their first
// members.
pub data Jams { groups: List<List<Int>>, is_stuck: List<Bool> }

pub spec fn leads(links: [List<Int>], i: Int, j: Int) -> Bool {
  reaches(links, onward(links, 0), i, j)
}

pub spec fn are_jammed(links: [List<Int>], count: Int, i: Int, j: Int) -> Bool {
  0 <= i < count and 0 <= j < count and i != j and leads(links, i, j) and leads(links, j, i)
}

pub spec fn leads_to_jam(links: [List<Int>], count: Int, i: Int) -> Bool {
  opaque
  any j in 0..count {
    any k in 0..count { leads(links, i, j) and are_jammed(links, count, j, k) }
  }
}

pub spec fn is_group(links: [List<Int>], count: Int, group: [Int]) -> Bool {
  group.size > 1 and group.strictly_sorted((i, j) => i < j) and every i in group {
    0 <= i < count
      and every j in 0..count { group.has(j) == (i == j or are_jammed(links, count, i, j)) }
  }
}

pub spec fn are_groups(links: [List<Int>], count: Int, groups: [List<Int>]) -> Bool {
  (every group in groups { is_group(links, count, group) })
    and (every i in 0..count {
      every j in 0..count {
        if are_jammed(links, count, i, j) { has_member(groups, i) }
      }
    })
    and every later in 0..groups.size {
      every earlier in 0..later { groups[earlier][0] < groups[later][0] }
    }
}

pub spec fn are_flags(links: [List<Int>], count: Int, is_stuck: [Bool]) -> Bool {
  is_stuck.size == links.size
    and every i in 0..links.size { is_stuck[i] == leads_to_jam(links, count, i) }
}

pub fn find(links: [List<Int>], count: Size) -> Jams {
  proved require is_well_formed(links) and count <= links.size
  claim are_groups(links, count, result.groups) and are_flags(links, count, result.is_stuck)

  var finder = Finder(links)
  found = finder.knots(List.filled_by(links.size, i => i))
  Jams { groups: groups_in(links, found, count), is_stuck: stuck_flags(links, found, count) }
}

// Someone who stands in a zone that they want is in a knot with that zone, but isn't jammed by it.
fn is_jam(knot: [Int], count: Size) -> Bool { knot.size > 1 and knot[1] < count }

// This takes `links` only for its claims.
fn groups_in(links: [List<Int>], found: [Knot], count: Size) -> List<List<Int>> {
  proved require are_all_knots(links, found) and count <= links.size
  claim are_groups(links, count, result)

  var groups = List<List<Int>>()
  for at, knot in found {
    invariant are_groups_of(links, count, groups, found[..at])

    proof tells_jam(links, found, count, at)
    proof gathers(links, found, count, groups, at)
    if is_jam(knot, count) { groups.push(knot.filter(i => i < count)) }
  }

  spec unsorted = groups
  groups.sort_by(group => group[0])
  proof sorts_groups(links, found, count, unsorted, groups)
  groups
}

fn stuck_flags(links: [List<Int>], found: [Knot], count: Size) -> List<Bool> {
  proved require are_all_knots(links, found) and count <= links.size
  claim are_flags(links, count, result)

  var is_stuck = List.filled(links.size, false)

  // A knot only leads to later ones.
  for at, knot in reverse found {
    // The later knots have their final flags, and nobody else is flagged yet.
    invariant are_flags_from(links, found, count, is_stuck, at)

    proof judges_knot(links, found, count, is_stuck, at)
    if is_jam(knot, count) or knot.any(i => links[i].any(j => is_stuck[j])) {
      flag_all(edit is_stuck, knot)
    }
  }

  is_stuck
}

fn flag_all(edit flags: [Bool], members: [Int]) {
  proved require every i in members { 0 <= i < flags.size }
  claim every i in 0..flags.size { flags[i] == (members.has(i) or (old flags)[i]) }

  for member in members { flags[member] = true }
}
