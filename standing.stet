// Sorts out those who wait by who is in whose way, before any rule is asked.

part of yields

// The free are those who aren't stuck, in the clearing order. The stuck are in tie-break order.
type Queue { free: List<Party>, stuck: List<Party>, jams: List<Jam> }

// `parties` are those who wait, in tie-break order. This takes `waiting` only for its claims.
fn Policy.queue(self, take parties: List<Party>, waiting: [Request]) -> Queue {
  proved require @is_ranking_of(parties, waiting)
  claim result.is_for(self, waiting)
  claim result.free.is_empty() == every request in waiting { @is_stuck(request, waiting) } by {
    result.has_the_free(self, waiting)
  }

  // The searches would give the same answer, but would add a fifth to the decision's time.
  if parties.all(party => party.request.stands_in.is_empty()) {
    queue = Queue { free: parties, stuck: [], jams: [] }
    proof @needs_no_clearing(queue, waiting)
    return queue
  }

  links = find_links(parties)
  found = jams.find(links, parties.size)
  is_stuck = found.is_stuck[..parties.size]
  proof @agrees_on_jams(parties, waiting, links)

  in_way = find_in_way(parties, is_stuck)
  free = positions(is_stuck, false)
  proof @can_clear(parties, waiting, in_way, free)
  order = clearing.order(in_way, free)
  stuck = positions(is_stuck, true)
  spec ranked = parties
  queue = Queue(parties, order, stuck, found.groups)
  proof @reports_jams(ranked, waiting, links, found.groups, queue.jams)
  proof @reports_stuck(ranked, waiting, stuck, queue.stuck)
  proof @gives_clearing_order(ranked, waiting, in_way, free, order, queue.free)
  proof @keeps_everyone(ranked, waiting, order, stuck, queue)
  queue
}

fn Queue.new(take parties: List<Party>, free: [Int], stuck: [Int], groups: [List<Int>]) -> Queue {
  proved require are_below(free, parties.size) and are_below(stuck, parties.size)
  proved require every group in groups { are_below(group, parties.size) }
  claim are_parties_at(old parties, result.free, free)
    and are_parties_at(old parties, result.stuck, stuck)
  claim result.jams.size == groups.size
  claim every at, jam in result.jams { are_ids_at(old parties, jam.members, groups[at]) }

  Queue {
    free: free.map(i => parties[i]),
    stuck: stuck.map(i => parties[i]),
    jams: groups.map(group => Jam { members: ids_at(parties, group) }),
  }
}
