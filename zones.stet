// Finds who shares a zone with whom, without comparing every pair. Each function indexes the users
// by zone, and answers in another shape: `occupiers` as lists, `links` as a graph that stays small
// however many share a zone, and `overlaps` as pairs with the zones that they share.

pub spec fn overlap(first: [Text], second: [Text]) -> Bool {
  any zone in first { second.has(zone) }
}

// For each list of wanted zones, returns the positions of the occupants of any of them, in rising
// order. The occupant at the list's own position is left out, so with one list passed twice, this
// gives the others that each shares a zone with.
pub fn occupiers(wanted: [[Text]], occupants: [[Text]]) -> List<List<Int>> {
  claim result.size == wanted.size
  claim every i, others in result { are_occupiers_of(wanted[i], i, others, occupants) }

  users = users_by_zone(occupants)

  // This is only for speed. Where nobody stands or moves, it saves a search for each who waits.
  if users.is_empty() { return List.filled(wanted.size, List<Int>()) }
  List.filled_by(wanted.size, i => others_in(wanted[i], i, users))
}

pub spec fn are_occupiers_of(zones: [Text], i: Int, others: [Int], occupants: [[Text]]) -> Bool {
  others.strictly_sorted((j, k) => j < k) and every j: Int {
    others.has(j) == (0 <= j < occupants.size and j != i and overlap(zones, occupants[j]))
  }
}

// The same relation as a graph, in which each position leads to the occupied zones that it wants,
// and each of those to its occupants. The zones are numbered after the positions. This is never
// larger than the arguments, even if a whole crowd occupies and wants one zone.
pub fn links(wanted: [[Text]], occupants: [[Text]]) -> List<List<Int>> {
  proved require wanted.size == occupants.size
  claim alternates(result, wanted.size)
  claim every i in 0..wanted.size {
    every j in 0..wanted.size { are_linked(result, i, j) == overlap(wanted[i], occupants[j]) }
  }

  users = users_by_zone(occupants)
  to_zones = wanted.map(zones => positions_in(users, zones).map(at => wanted.size + at))
  to_zones + users.values()
}

// Whether those below `count` lead only to the rest, and the rest only to them.
pub spec fn alternates(graph: [List<Int>], count: Int) -> Bool {
  0 <= count <= graph.size and every i, next in graph {
    every j in next { 0 <= j < graph.size and (i < count) != (j < count) }
  }
}

pub spec fn are_linked(graph: [List<Int>], i: Int, j: Int) -> Bool {
  0 <= i < graph.size and any zone in graph[i] { 0 <= zone < graph.size and graph[zone].has(j) }
}

// Two positions, with the lower one first, and the zones that they share, in that one's order.
pub data Overlap { pair: (Int, Int), zones: List<Text> }

// Returns each pair of positions that share a zone, in rising order. If `with_itself` is true, a
// position that has a zone is paired with itself too.
pub fn overlaps(occupants: [[Text]], with_itself: Bool) -> List<Overlap> {
  claim every pair: (Int, Int) {
    has_pair(result, pair) == is_overlapping_pair(pair, occupants, with_itself)
  }

  users = users_by_zone(occupants)
  var found = List<Overlap>()
  for i in 0..occupants.size {
    invariant every pair: (Int, Int) {
      has_pair(found, pair) == (pair.0 < i and is_overlapping_pair(pair, occupants, with_itself))
    }

    from = if with_itself { i } else { i + 1 }
    shared = shared_zones(i, from, occupants, users).entry_list().sorted_by(entry => entry.key)
    found.append(shared.map(entry => Overlap { pair: (i, entry.key), zones: entry.value }))
  }

  found
}

pub spec fn has_pair(overlaps: [Overlap], pair: (Int, Int)) -> Bool {
  any each in overlaps { each.pair == pair }
}

pub spec fn is_overlapping_pair(pair: (Int, Int), occupants: [[Text]], with_itself: Bool) -> Bool {
  0 <= pair.0 <= pair.1 < occupants.size
    and (with_itself or pair.0 != pair.1)
    and overlap(occupants[pair.0], occupants[pair.1])
}

spec fn lists(users: Map<Text, List<Int>>, zone: Text, i: Int) -> Bool {
  users.get(zone) is some(positions) and positions.has(i)
}

spec fn is_index_of(users: Map<Text, List<Int>>, occupants: [[Text]]) -> Bool {
  every zone: Text {
    every i: Int {
      lists(users, zone, i) == (0 <= i < occupants.size and occupants[i].has(zone))
    }
  }
}

fn users_by_zone(occupants: [[Text]]) -> Map<Text, List<Int>> {
  claim is_index_of(result, occupants)

  var users = Map<Text, List<Int>>()
  for i, zones in occupants { add_user(edit users, i, zones) }

  users
}

fn add_user(edit users: Map<Text, List<Int>>, user: Int, zones: [Text]) {
  claim every zone: Text {
    every i: Int {
      lists(users, zone, i) == (lists(old users, zone, i) or (i == user and zones.has(zone)))
    }
  }

  for at, used in zones {
    invariant every zone: Text {
      every i: Int {
        lists(users, zone, i)
          == (lists(old users, zone, i) or (i == user and zones[..at].has(zone)))
      }
    }

    // A movement may come back to a zone many times, but is listed there once.
    edit positions = users.get_or_insert(used, [])
    if positions.last() != user { positions.push(user) }
  }
}

spec fn are_others_in(zones: [Text], i: Int, others: [Int], users: Map<Text, List<Int>>) -> Bool {
  others.strictly_sorted((j, k) => j < k) and every j: Int {
    others.has(j) == (j != i and any zone in zones { lists(users, zone, j) })
  }
}

// The positions in `users` of those of the zones that have any, once each. A movement may come back
// to a zone many times, and going through its users each time would multiply the work on each pair.
fn positions_in(users: Map<Text, List<Int>>, zones: [Text]) -> List<Int> {
  claim result.all_distinct(at => at)
  claim every at in result { 0 <= at < users.size and zones.has(users.key_at(at)) }
  claim every zone in zones {
    if users.position(zone) is some(at) { result.has(at) }
  }

  var found = zones.filter_map(zone => users.position(zone))
  found.sort()
  found.dedup()
  found
}

// Who uses any of these zones, apart from i.
fn others_in(zones: [Text], i: Int, users: Map<Text, List<Int>>) -> List<Int> {
  claim are_others_in(zones, i, result, users)

  var found = Set<Int>()
  positions = positions_in(users, zones)
  for done, at in positions {
    invariant every j: Int {
      found.has(j) == any used in positions[..done] { users.value_at(used).has(j) }
    }

    found.extend(users.value_at(at))
  }

  found.swap_remove(i)
  found.keys().sorted()
}

// The zones that the occupant at i shares with each one, at `from` or later, that has any of them.
fn shared_zones(
  i: Int,
  from: Size,
  occupants: [[Text]],
  users: Map<Text, List<Int>>,
) -> Map<Int, List<Text>> {
  proved require 0 <= i < occupants.size and is_index_of(users, occupants)
  claim every j: Int {
    result.has(j) == (from <= j < occupants.size and overlap(occupants[i], occupants[j]))
  }

  var shared = Map<Int, List<Text>>()
  zones = Set.of(occupants[i]).keys()
  for at, zone in zones {
    invariant every j: Int {
      shared.has(j) == (from <= j and any used in zones[..at] { lists(users, used, j) })
    }

    positions = users.get(zone) else never
    spec before = shared
    for done, user in positions {
      invariant every j: Int {
        shared.has(j) == (before.has(j) or (from <= j and positions[..done].has(j)))
      }

      if from <= user { shared.get_or_insert(user, []).push(zone) }
    }
  }

  shared
}
