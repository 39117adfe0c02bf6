type Zone = a | b | c | d | e

test "the index finds what comparing every pair finds" (drawn: List<List<Zone>>) {
  occupants = drawn.map(zones => zones.map(zone => "{zone.name}"))
  slices = occupants.map(zones => zones[..])
  found = occupiers(slices, slices)
  expect found.size == drawn.size
  for i, zones in drawn {
    var expected = List<Int>()
    for j, others in drawn {
      if i != j and zones.any(zone => others.has(zone)) { expected.push(j) }
    }

    expect found[i] == expected
  }
}

test "each pair is listed once, with its shared zones in the first one's order" (
  drawn: List<List<Zone>>,
) {
  with_itself = each(false, true)
  occupants = drawn.map(zones => zones.map(zone => "{zone.name}"))
  var expected = List<Overlap>()
  for i, zones in occupants {
    for j in i..occupants.size {
      if j == i and not with_itself { continue }

      var shared = List<Text>()
      for zone in zones {
        if occupants[j].has(zone) { shared.push_unique(zone) }
      }

      if not shared.is_empty() { expected.push(Overlap { pair: (i, j), zones: shared }) }
    }
  }

  expect overlaps(occupants.map(zones => zones[..]), with_itself) == expected
}

test "the occupiers and the links are what comparing every pair finds" (
  drawn: List<(List<Zone>, List<Zone>)>,
) {
  wanted = drawn.map(each => each.0.map(zone => "{zone.name}"))
  occupants = drawn.map(each => each.1.map(zone => "{zone.name}"))
  found = occupiers(wanted.map(zones => zones[..]), occupants.map(zones => zones[..]))
  graph = links(wanted.map(zones => zones[..]), occupants.map(zones => zones[..]))
  everyone = List.filled_by(drawn.size, i => i)
  for i in everyone {
    expected = everyone.filter(j => wanted[i].any(zone => occupants[j].has(zone)))
    expect found[i] == expected.filter(j => j != i)
    expect Set.of(graph[i].flat_map(zone => graph[zone])) == Set.of(expected)
  }
}
