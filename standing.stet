// Sorts out those who wait by who is in whose way, before any rule is asked.

part of yields

// The free are those who aren't stuck, in the clearing order. The stuck are in tie-break order.
type Queue { free: List<Party>, stuck: List<Party>, jams: List<Jam> }

// `parties` are all who wait, in tie-break order.
fn Queue.new(parties: [Party]) -> Queue {
  // The searches below would give the same answer, but would add a fifth to the decision's time.
  if parties.all(party => party.request.stands_in.is_empty()) {
    return Queue { free: parties, stuck: [], jams: [] }
  }

  wanted = parties.map(party => party.movement.zones[..])
  standing = parties.map(party => party.request.stands_in[..])
  found = jams.find(zones.links(wanted, standing), parties.size)
  is_stuck = found.is_stuck[..parties.size]

  // The stuck are left out, since in gridlock their lists could be far longer than the answer.
  wanted_by_free = List.filled_by(parties.size, i => if is_stuck[i] { [] } else { wanted[i] })
  in_way = zones.occupiers(wanted_by_free, standing)
  free = clearing.order(in_way, positions(is_stuck, false))
  stuck = positions(is_stuck, true)
  Queue {
    free: free.map(i => parties[i]),
    stuck: stuck.map(i => parties[i]),
    jams: found.groups.map(group => Jam { members: group.map(i => parties[i].request.id) }),
  }
}
