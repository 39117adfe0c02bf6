type Zone = a | b | c | d | e

test "the index finds what comparing every pair finds" (drawn: List<List<Zone>>) {
  occupants = drawn.map(zones => zones.map(zone => "{zone.name}"))
  found = rivals(occupants.map(zones => zones[..]))
  expect found.size == drawn.size
  for i, zones in drawn {
    var expected = List<Int>()
    for j, others in drawn {
      if i != j and zones.any(zone => others.has(zone)) { expected.push(j) }
    }

    expect found[i] == expected
  }
}

test "each pair is listed once, with its shared zones in the first one's order" (
  drawn: List<List<Zone>>,
) {
  with_itself = each(false, true)
  occupants = drawn.map(zones => zones.map(zone => "{zone.name}"))
  var expected = List<Overlap>()
  for i, zones in occupants {
    for j in i..occupants.size {
      if j == i and not with_itself { continue }

      var shared = List<Text>()
      for zone in zones {
        if occupants[j].has(zone) { shared.push_unique(zone) }
      }

      if not shared.is_empty() { expected.push(Overlap { pair: (i, j), zones: shared }) }
    }
  }

  expect overlaps(occupants.map(zones => zones[..]), with_itself) == expected
}
