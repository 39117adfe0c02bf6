// Works out who is in whose way. A decision asks that three times, in the order below. It could ask
// once, but a crowd that stands in one zone has lists as long as its square. So each answer has no
// more than its step needs, and gridlock is found and reported without any such list.
//
// - `find_links` is for finding the jams. It's a graph through the zones, with no list of pairs.
// - `find_in_way` is for the clearing order. It has the same relation as lists, but only for those
//   who turned out not to be stuck.
// - `find_blockers` is for the releases and the waits, once gridlock is ruled out. It has lists for
//   the stuck too, and adds those who are moving.
//
// The first two number the requests in tie-break order, and the last as a Scene does.

part of yields

fn find_links(parties: [Party]) -> List<List<Int>> {
  claim are_links(parties, result) and walks.is_well_formed(result)

  zones.links(wanted_zones(parties), standing_zones(parties))
}

fn find_in_way(parties: [Party], is_stuck: [Bool]) -> List<List<Int>> {
  proved require is_stuck.size == parties.size
  claim result.size == parties.size
  claim every i, others in result { is_stuck[i] or are_in_way(parties, i, others) }

  wanted =
    List.filled_by(parties.size, i => if is_stuck[i] { [] } else { parties[i].movement.zones[..] })
  zones.occupiers(wanted, standing_zones(parties))
}

fn find_blockers(parties: [Party], waiting_count: Size) -> List<List<Int>> {
  proved require waiting_count <= parties.size
  proved require every i in waiting_count..parties.size { parties[i].has_left_none_to_all() }
  claim result.size == waiting_count and are_blockers(parties, result)

  occupied: List<List<Text>> = List.filled_by(parties.size, i => {
    party = parties[i]
    if i < waiting_count {
      party.request.stands_in
    } else {
      // The set keeps a zone that's listed many times from being copied as many.
      remaining = Set.of(party.movement.zones[party.request.left_behind..])
      party.request.stands_in + remaining.into_list()
    }
  })

  zones.occupiers(wanted_zones(parties[..waiting_count]), occupied.map(names => names[..]))
}

spec fn are_blockers(parties: [Party], blockers: [List<Int>]) -> Bool {
  every i, others in blockers {
    others.strictly_sorted((j, k) => j < k)
      and every j: Int { others.has(j) == is_blocked_by(parties, blockers.size, i, j) }
  }
}

// Whether j stands in a zone of i's movement, or is moving and still holds one.
spec fn is_blocked_by(parties: [Party], waiting_count: Int, i: Int, j: Int) -> Bool {
  0 <= i < waiting_count <= parties.size
    and 0 <= j < parties.size
    and i != j
    and (zones.overlap(parties[i].movement.zones, parties[j].request.stands_in)
      or (j >= waiting_count and parties[j].still_holds_any(parties[i].movement.zones)))
}

fn wanted_zones(parties: [Party]) -> List<[Text]> { parties.map(party => party.movement.zones[..]) }

fn standing_zones(parties: [Party]) -> List<[Text]> {
  parties.map(party => party.request.stands_in[..])
}
