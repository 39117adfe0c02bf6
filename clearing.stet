// Puts those who aren't stuck in the order that clears the way. Those who wait are numbered from 0
// in tie-break order, and `in_way` lists for each who is in its way, in rising order.

part proofs/clearing

import ./walks { Walk, reaches }

// Whether only members are in a member's way, and none of them are in a jam.
pub spec fn can_clear(in_way: [List<Int>], members: [Int]) -> Bool {
  members.strictly_sorted((i, j) => i < j) and every i in members {
    0 <= i < in_way.size
      and in_way[i].sorted((j, k) => j < k)
      and every j in in_way[i] { members.has(j) and not reaches(in_way, members, j, i) }
  }
}

pub spec fn is_first_left(i: Int, among: [Int], taken: [Int]) -> Bool {
  among.has(i) and not taken.has(i) and every j in among { taken.has(j) or i <= j }
}

// Whether the path starts at the first member who isn't taken, and each step is to the first in the
// way who isn't.
pub spec fn is_descent(in_way: [List<Int>], members: [Int], taken: [Int], path: [Int]) -> Bool {
  (every i in path { 0 <= i < in_way.size and members.has(i) and not taken.has(i) })
    and (path.is_empty() or is_first_left(path[0], members, taken))
    and every at in 1..path.size { is_first_left(path[at], in_way[path[at - 1]], taken) }
}

pub spec fn descends_to(in_way: [List<Int>], members: [Int], taken: [Int], i: Int) -> Bool {
  opaque
  any walk: Walk {
    walk.stops.last() == i and is_descent(in_way, members, taken, walk.stops)
  }
}

// Whether each was taken at the end of a descent that could go no further.
pub spec fn are_in_turn(in_way: [List<Int>], members: [Int], taken: [Int]) -> Bool {
  taken.all_distinct(i => i) and every at, i in taken {
    0 <= i < in_way.size
      and members.has(i)
      and descends_to(in_way, members, taken[..at], i)
      and every j in in_way[i] { taken[..at].has(j) }
  }
}

// Takes the members in turn, but before each, everyone not yet taken who is in its way. A row can
// be as long as the crowd, so the path through it is kept in a list, and not on the stack.
pub fn order(in_way: [List<Int>], members: [Int]) -> List<Int> {
  proved require can_clear(in_way, members)
  claim are_in_turn(in_way, members, result) and every i in members { result.has(i) }

  var search = Search {
    in_way,
    is_taken: List.filled(in_way.size, false),
    skipped: List.filled(in_way.size, Size(0)),
  }

  for member in members {
    if not search.is_taken[member] { search.clear(member, members) }
  }

  take search.taken
}

// `skipped` says for each how many of the first in its way are known to be taken. Its methods take
// `members` only for their claims.
type Search {
  in_way: [List<Int>],
  is_taken: List<Bool>,
  skipped: List<Size>,
  taken: List<Int> = [],
}

// Takes `first`, after all who are in its way, directly or not.
fn Search.clear(edit self, first: Int, members: [Int]) {
  proved require can_clear(@in_way, members)
    and @is_sound(members)
    and is_first_left(first, members, @taken)
  claim identical(@in_way, old @in_way) and @is_sound(members)
  claim @taken.has(first) and every i in old @taken { @taken.has(i) }

  var path: List<Int> = [first]
  while not path.is_empty() {
    invariant identical(@in_way, old @in_way) and @is_sound(members)
    invariant if path.is_empty() { @taken.has(first) } else { path[0] == first }

    // Taking the path's last leaves each of the others the first that's left in its place.
    invariant is_descent(@in_way, members, @taken, path)
    decreases (@is_taken.count_of(false), @in_way.size + 1 - path.size)

    proof never_returns(@in_way, members, @taken, path)
    if @next_in_way(path[path.size - 1], members) is some(next) {
      path.push(next)
    } else {
      proof takes_last(@in_way, members, @taken, path)
      last = path.remove(path.size - 1)
      @is_taken[last] = true
      @taken.push(last)
    }
  }
}

// The first in i's way who isn't taken yet.
fn Search.next_in_way(edit self, i: Int, members: [Int]) -> Int? {
  proved require can_clear(@in_way, members) and @is_sound(members) and members.has(i)
  claim @is_sound(members) and identical(self, Search { ..old self, skipped: @skipped })
  claim if result is some(next) {
    is_first_left(next, @in_way[i], @taken)
  } else {
    every j in @in_way[i] { @taken.has(j) }
  }

  others = @in_way[i]
  var at = @skipped[i]
  while at < others.size and @is_taken[others[at]] { at += 1 }

  @skipped[i] = at
  others.get(at)
}
