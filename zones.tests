type Zone = a | b | c | d | e

test "the index finds what comparing every pair finds" (drawn: List<List<Zone>>) {
  occupants = drawn.map(zones => zones.map(zone => "{zone.name}"))
  found = rivals(occupants.map(zones => zones[..]))
  expect found.size == drawn.size
  for i, zones in drawn {
    var expected = List<Int>()
    for j, others in drawn {
      if i != j and zones.any(zone => others.has(zone)) { expected.push(j) }
    }

    expect found[i] == expected
  }
}
