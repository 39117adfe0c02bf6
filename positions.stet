// Helpers for lists of positions, by which a Queue and a Scene know the requests.

part of yields

fn positions(flags: [Bool], wanted: Bool) -> List<Int> {
  claim result.size == flags.count_of(wanted) and result.strictly_sorted((i, j) => i < j)
  claim every i: Int {
    result.has(i) == (0 <= i < flags.size and flags[i] == wanted)
  }

  var found = List<Int>()
  for i, flag in flags {
    if flag == wanted { found.push(i) }
  }

  found
}

fn is_listed(rising: [Int], i: Int) -> Bool {
  proved require rising.sorted((j, k) => j < k)
  claim result == rising.has(i)

  rising.get(rising.partition_point(j => j < i)) == i
}

fn ids_at(parties: [Party], positions: [Int]) -> List<Text> {
  proved require are_below(positions, parties.size)
  claim are_ids_at(parties, result, positions)

  positions.map(i => parties[i].request.id)
}
