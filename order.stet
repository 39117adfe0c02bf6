// Puts those who wait in one line. The knots stand in the order that they yield in. A knot's lowest
// member stands first in it, and the rest are lined up in the same way.

part proofs/order

import ./knots { Finder, Knot, are_stacked, has_member, is_knot }
import ./walks { beats, is_well_formed, reaches, yields }

pub spec fn goes_before(yields_to: [List<Int>], i: Int, j: Int) -> Bool {
  beats(yields_to, i, j) or (yields(yields_to, j, i) and not beats(yields_to, j, i))
}

pub spec fn are_right(yields_to: [List<Int>], places: [Int]) -> Bool {
  places.size == yields_to.size and every i in 0..places.size {
    every j in 0..places.size {
      if goes_before(yields_to, i, j) { places[i] < places[j] }
    }
  }
}

// Everyone's place in the line.
pub fn places(yields_to: [List<Int>]) -> List<Int> {
  proved require is_well_formed(yields_to)
  claim are_right(yields_to, result)

  // Everyone is behind the last place until they get one.
  count = yields_to.size
  var found = List.filled(count, count), finder = Finder(yields_to)

  // The knot that's next in line is on top.
  everyone = List.filled_by(count, i => i)
  var pending = finder.knots(everyone)
  proof starts_pending(yields_to, everyone, pending)
  for place in 0..count {
    invariant found.count_of(count) == count - place and identical(finder.yields_to, yields_to)
    invariant is_pending(yields_to, pending, found) and are_placed(yields_to, found, place)

    prove pending.size > 0 by { prove found.has(count) }
    var knot = pending.pop() else never
    while knot.size > 1 {
      invariant is_pending(yields_to, pending + [knot], found)
        and identical(finder.yields_to, yields_to)
      decreases if knot.size > 1 { count - knot[0] } else { 0 }

      parts = split(edit finder, knot)
      proof stays_pending(yields_to, pending, knot, parts, found)
      pending.append(parts)
      knot = pending.pop() else never
    }

    proof takes_place(yields_to, pending, knot, found, place)
    found[knot[0]] = place
  }

  found
}

// Splits a knot into smaller ones, of which the last is first in line.
fn split(edit finder: Finder, knot: [Int]) -> List<Knot> {
  proved require is_part(finder.yields_to, knot) and knot.size > 1
  claim identical(finder.yields_to, old finder.yields_to)
    and is_split(finder.yields_to, knot, result)

  rest = finder.knots(knot[1..])
  proof peels(finder.yields_to, knot, rest)
  rest + [[knot[0]]]
}
