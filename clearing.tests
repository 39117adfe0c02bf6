import sim

test "with nobody in the way, the members keep their order" {
  expect order([[], [], [], []], [0, 2, 3]) == [0, 2, 3]
  expect order([], []).is_empty()
}

test "one way is cleared to its end before the next" {
  expect order([[2, 3], [], [4], [4], []], [0, 1, 2, 3, 4]) == [4, 2, 3, 0, 1]
}

fn take_plainly(in_way: [List<Int>], i: Int, edit taken: List<Int>) {
  if taken.has(i) { return }
  for j in in_way[i] { take_plainly(in_way, j, edit taken) }
  taken.push(i)
}

test "the order is the one that plain recursion gives" (sparseness: u8) {
  everyone = List.filled_by(14, i => i)

  // Only someone in an earlier row can be in the way, so there's no jam.
  rows = everyone.map(_ => Sim.below(8))
  in_way = everyone.map(
    i => everyone.filter(j => rows[j] < rows[i] and Sim.below(1 + sparseness % 6) == 0)
  )

  var expected = List<Int>()
  for i in everyone { take_plainly(in_way, i, edit expected) }
  expect order(in_way, everyone) == expected
}
