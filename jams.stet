// Finds the jams, and who is stuck behind them. Those who wait are numbered from 0 up to `count`,
// and the zones that they stand in after them. In `links`, each who waits leads to the zones that
// it wants, and each zone to those who stand in it.

import ./knots { Finder, Knot }

// Each group is a jam's members in rising order, and the groups are in order of their first
// members.
pub data Jams { groups: List<List<Int>>, is_stuck: List<Bool> }

pub fn find(links: [List<Int>], count: Size) -> Jams {
  var finder = Finder(links)
  found = finder.knots(List.filled_by(links.size, i => i))
  Jams { groups: groups_in(found, count), is_stuck: stuck_flags(links, found, count) }
}

// Someone who stands in a zone that they want is in a knot with that zone, but isn't jammed by it.
fn is_jam(knot: [Int], count: Size) -> Bool { knot.size > 1 and knot[1] < count }

fn groups_in(found: [Knot], count: Size) -> List<List<Int>> {
  groups = found.filter(knot => is_jam(knot, count)).map(knot => knot.filter(i => i < count))
  groups.sorted_by(group => group[0])
}

fn stuck_flags(links: [List<Int>], found: [Knot], count: Size) -> List<Bool> {
  var is_stuck = List.filled(links.size, false)

  // A knot only leads to later ones.
  for knot in reverse found {
    if is_jam(knot, count) or knot.any(i => links[i].any(j => is_stuck[j])) {
      for i in knot { is_stuck[i] = true }
    }
  }

  is_stuck
}
