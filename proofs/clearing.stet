// What stays true as the way is cleared, and why that ends.

part of clearing

spec fn Search.is_sound(self, members: [Int]) -> Bool {
  @is_taken.size == @in_way.size == @skipped.size
    and (every i in 0..@in_way.size { @is_taken[i] == @taken.has(i) })
    and (every i in 0..@in_way.size { @has_taken(@in_way[i], @skipped[i]) })
    and are_in_turn(@in_way, members, @taken)
}

spec fn Search.has_taken(self, others: [Int], count: Int) -> Bool {
  count <= others.size and every at in 0..count { @taken.has(others[at]) }
}

// A path that came back to someone would have found a jam.
proof fn never_returns(in_way: [List<Int>], members: [Int], taken: [Int], path: [Int]) {
  require can_clear(in_way, members), is_descent(in_way, members, taken, path)
  claim path.all_distinct(i => i) and path.size <= in_way.size

  prove every later in 0..path.size {
    every earlier in 0..later { path[earlier] != path[later] }
  } by {
    walks.reaches_by(
      Walk { stops: path[earlier..later] },
      in_way,
      members,
      path[earlier],
      path[later - 1],
    )
  }

  pigeonhole_in_range(path, i => i, 0, in_way.size)
}

proof fn descends_by(walk: Walk, in_way: [List<Int>], members: [Int], taken: [Int], i: Int) {
  require walk.stops.last() == i, is_descent(in_way, members, taken, walk.stops)
  claim descends_to(in_way, members, taken, i)
}

proof fn takes_last(in_way: [List<Int>], members: [Int], taken: [Int], path: [Int]) {
  require are_in_turn(in_way, members, taken), is_descent(in_way, members, taken, path)
  require path.size > 0, path.all_distinct(i => i)
  require every j in in_way[path[path.size - 1]] { taken.has(j) }
  claim are_in_turn(in_way, members, taken + [path[path.size - 1]])
  claim is_descent(in_way, members, taken + [path[path.size - 1]], path[..path.size - 1])

  last = path[path.size - 1]
  descends_by(Walk { stops: path }, in_way, members, taken, last)
}
