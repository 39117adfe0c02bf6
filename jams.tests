test "someone who stands in a zone that they want isn't jammed" {
  expect find([[1], [0]], 1) == Jams { groups: [], is_stuck: [false, false] }
}

test "two who stand in one zone, and both want it, are a jam" {
  expect find([[2], [2], [0, 1]], 2).groups == [[0, 1]]
}

test "those behind a jam are stuck, and those ahead of it aren't" {
  // Each stands in a zone of its own. 0 is behind 4, who is behind the jam, and 3 is in its way.
  found = find([[9], [7], [6, 8], [], [6], [0], [1], [2], [3], [4]], 5)
  expect found.groups == [[1, 2]]
  expect found.is_stuck[..5] == [true, true, true, false, true]
}

test "jams are in order of their first members, whichever is behind the other" {
  expect find([[4, 5], [5], [5], [4], [0, 3], [1, 2]], 4).groups == [[0, 3], [1, 2]]
  expect find([[4], [5, 4], [5], [4], [0, 3], [1, 2]], 4).groups == [[0, 3], [1, 2]]
}
