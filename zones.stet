// Finds who shares a zone with whom, without comparing every pair.

pub spec fn overlap(first: [Text], second: [Text]) -> Bool {
  any zone in first { second.has(zone) }
}

// Given the zones of each occupant, returns for each the positions of the others that share one
// with it, in rising order.
pub fn rivals(occupants: [[Text]]) -> List<List<Int>> {
  claim result.size == occupants.size
  claim every i, others in result { are_rivals_of(i, others, occupants) }

  users = users_by_zone(occupants)
  List.filled_by(occupants.size, i => rivals_of(i, occupants, users))
}

// Returns each pair of positions that share a zone, with the lower one first.
pub fn rival_pairs(occupants: [[Text]]) -> List<(Int, Int)> {
  claim every pair: (Int, Int) { result.has(pair) == is_rival_pair(pair, occupants) }

  var pairs = List<(Int, Int)>()
  for i, others in rivals(occupants) {
    invariant every pair: (Int, Int) {
      pairs.has(pair) == (pair.0 < i and is_rival_pair(pair, occupants))
    }

    pairs.append(others.filter(j => i < j).map(j => (i, j)))
  }

  pairs
}

pub spec fn is_rival_pair(pair: (Int, Int), occupants: [[Text]]) -> Bool {
  0 <= pair.0 < pair.1 < occupants.size and overlap(occupants[pair.0], occupants[pair.1])
}

// Whether `others` has all the occupants that share a zone with the one at i, and nothing else.
pub spec fn are_rivals_of(i: Int, others: [Int], occupants: [[Text]]) -> Bool {
  0 <= i < occupants.size and every j: Int {
    others.has(j) == (0 <= j < occupants.size and j != i and overlap(occupants[i], occupants[j]))
  }
}

spec fn lists(users: Map<Text, List<Int>>, zone: Text, i: Int) -> Bool {
  users.get(zone) is some(positions) and positions.has(i)
}

spec fn is_index_of(users: Map<Text, List<Int>>, occupants: [[Text]]) -> Bool {
  every zone: Text {
    every i: Int {
      lists(users, zone, i) == (0 <= i < occupants.size and occupants[i].has(zone))
    }
  }
}

fn users_by_zone(occupants: [[Text]]) -> Map<Text, List<Int>> {
  claim is_index_of(result, occupants)

  var users = Map<Text, List<Int>>()
  for i, zones in occupants { add_user(edit users, i, zones) }

  users
}

fn add_user(edit users: Map<Text, List<Int>>, user: Int, zones: [Text]) {
  claim every zone: Text {
    every i: Int {
      lists(users, zone, i) == (lists(old users, zone, i) or (i == user and zones.has(zone)))
    }
  }

  for at, used in zones {
    invariant every zone: Text {
      every i: Int {
        lists(users, zone, i)
          == (lists(old users, zone, i) or (i == user and zones[..at].has(zone)))
      }
    }

    users.get_or_insert(used, []).push(user)
  }
}

fn rivals_of(i: Int, occupants: [[Text]], users: Map<Text, List<Int>>) -> List<Int> {
  proved require 0 <= i < occupants.size and is_index_of(users, occupants)
  claim are_rivals_of(i, result, occupants)

  var found = Set<Int>()
  for at, zone in occupants[i] {
    invariant every j: Int {
      found.has(j) == any used in occupants[i][..at] { lists(users, used, j) }
    }

    if users.get(zone) is some(positions) { found.extend(positions) }
  }

  found.swap_remove(i)
  found.keys().sorted()
}
