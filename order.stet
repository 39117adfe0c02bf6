// Puts those who wait in one line. A knot stands behind those that it has steps to. Its lowest
// member stands first in it, and the rest are lined up in the same way.

part proofs/order, proofs/halves

import ./knots { Finder, Knot, are_stacked, has_member, is_knot }
import ./walks { beats, has_step, is_well_formed, reaches }

// Whether i has to stand ahead of j.
pub spec fn goes_before(steps: [List<Int>], i: Int, j: Int) -> Bool {
  beats(steps, i, j) or (has_step(steps, j, i) and not beats(steps, j, i))
}

pub spec fn are_right(steps: [List<Int>], places: [Int]) -> Bool {
  places.size == steps.size and every i in 0..places.size {
    every j in 0..places.size {
      if goes_before(steps, i, j) { places[i] < places[j] }
    }
  }
}

// Everyone's place in the line.
pub fn places(steps: [List<Int>]) -> List<Int> {
  proved require is_well_formed(steps)
  claim are_right(steps, result)

  places_within(steps, steps.size, steps.size.bit_width())
}

// How many more times a limit can be halved. It's counted so that the stack is known to suffice.
type Halvings = Int where 0 <= it <= 63

// Only those below `limit` can win a circle. That guides where knots are split, and so the speed,
// but the places are right for any limit.
fn places_within(steps: [List<Int>], limit: Size, halvings: Halvings) -> List<Int> {
  proved require is_well_formed(steps)
  claim are_right(steps, result)
  decreases 2 * halvings + 1

  // Everyone is behind the last place until they get one.
  count = steps.size
  var found = List.filled(count, count), finder = Finder(steps)

  // The knot that's next in line is on top.
  everyone = List.filled_by(count, i => i)
  var pending = finder.knots(everyone)
  proof starts_pending(steps, everyone, pending)
  for place in 0..count {
    invariant found.count_of(count) == count - place and identical(finder.steps, steps)
    invariant is_pending(steps, pending, found) and are_placed(steps, found, place)

    prove pending.size > 0 by { prove found.has(count) }
    var knot = pending.pop() else never
    while knot.size > 1 {
      // The knot in hand still counts as the top of the stack.
      invariant is_pending(steps, pending + [knot], found)
      decreases if knot.size > 1 { count - knot[0] } else { 0 }

      parts = split(edit finder, knot, limit, halvings)
      proof stays_pending(steps, pending, knot, parts, found)
      pending.append(parts)
      knot = pending.pop() else never
    }

    proof takes_place(steps, pending, knot, found, place)
    found[knot[0]] = place
  }

  found
}

// Splits a knot into smaller ones, of which the last is first in line. Taking off one winner at a
// time would search the rest again for each. So this takes off the lower half of those who could
// win, and lines them up in a smaller crowd, where each knot of the rest counts as one member.
fn split(edit finder: Finder, knot: [Int], limit: Size, halvings: Halvings) -> List<Knot> {
  proved require is_part(finder.steps, knot) and knot.size > 1
  claim identical(finder.steps, old finder.steps) and is_split(finder.steps, knot, result)
  decreases 2 * halvings

  half = knot.partition_point(i => i < limit) / 2
  if half <= 1 or halvings == 0 {
    rest = finder.knots(knot[1..])
    proof peels(finder.steps, knot, rest)
    return rest + [[knot[0]]]
  }

  groups: List<Knot> = knot[..half].map(i => [i]) + finder.knots(knot[half..])
  proof groups_halves(finder.steps, knot, half, groups)

  crowd = merged(finder.steps, groups)
  found = places_within(crowd, half, halvings - 1)
  line = last_first(found)
  parts = line.map(g => groups[g])
  proof halves(finder.steps, knot, half, groups, crowd, found, line, parts)
  parts
}

// Everyone, from the last place to the first.
fn last_first(places: [Int]) -> List<Int> {
  claim is_last_first(result, places)

  List.filled_by(places.size, i => i).sorted_by(i => places[i]).reversed()
}

// The crowd that has a member for each group, with a step to each other group that any of its own
// members has a step to.
fn merged(steps: [List<Int>], groups: [Knot]) -> List<List<Int>> {
  proved require are_apart(steps, groups)
  claim is_merged(steps, groups, result)

  group_of = index_of(groups)
  List.filled_by(groups.size, g => groups_ahead(steps, groups, g, group_of))
}

fn index_of(groups: [Knot]) -> Map<Int, Int> {
  claim is_index_of(result, groups)

  var group_of = Map<Int, Int>()
  for g, group in groups {
    spec before = group_of
    for done, member in group {
      invariant every i: Int {
        group_of.get(i) == if group[..done].has(i) { g } else { before.get(i) }
      }

      group_of[member] = g
    }
  }

  group_of
}

fn groups_ahead(steps: [List<Int>], groups: [Knot], g: Int, group_of: Map<Int, Int>) -> List<Int> {
  proved require 0 <= g < groups.size and are_apart(steps, groups) and is_index_of(group_of, groups)
  claim every h: Int { result.has(h) == has_group_step(steps, groups, g, h) }

  var found = Set<Int>()
  for done, member in groups[g] {
    invariant every h: Int {
      found.has(h) == any i in groups[g][..done] {
        any j in steps[i] { group_of.get(j) == h }
      }
    }

    found.extend(steps[member].filter_map(j => group_of.get(j)))
  }

  found.swap_remove(g)
  found.into_list()
}
