// Why the jams and the order of positions are the jams and the order of requests in the promises.

part of yields

// Whether these are the parties for just these requests, which have different ids.
spec fn Policy.are_all_of(self, parties: [Party], requests: [Request]) -> Bool {
  parties.size == requests.size
    and parties.all_distinct(party => party.request.id)
    and (every party in parties {
      requests.has(party.request) and identical(party, @as_party(party.request))
    })
    and every request in requests {
      any i in 0..parties.size { parties[i].request == request }
    }
}

// The same, and of any two, the one at the lower position wins a tie.
spec fn Policy.is_ranking_of(self, parties: [Party], requests: [Request]) -> Bool {
  @are_all_of(parties, requests) and every i in 0..parties.size {
    every j in 0..parties.size { @wins_tie(parties[i].request, parties[j].request) == (i < j) }
  }
}

spec fn Policy.are_looked_up(self, parties: [Party]) -> Bool {
  every party in parties {
    @movements.get(party.request.movement) is some(movement) and identical(movement, party.movement)
  }
}

spec fn Policy.are_parties_for(self, parties: [Party], requests: [Request]) -> Bool {
  is_permutation(requests, parties.map(party => party.request)) and @are_looked_up(parties)
}

spec fn Queue.is_for(self, policy: Policy, waiting: [Request]) -> Bool {
  policy.are_all_of(@free + @stuck, waiting)
    and policy.is_clearing_order(@free.map(party => party.request), waiting)
    and policy.are_the_stuck(@stuck.map(party => party.request.id), waiting)
    and policy.are_the_jams(@jams, waiting)
}

spec fn are_below(positions: [Int], count: Int) -> Bool {
  every i in positions { 0 <= i < count }
}

spec fn are_parties_at(parties: [Party], chosen: [Party], positions: [Int]) -> Bool {
  chosen.size == positions.size
    and every at, i in positions { 0 <= i < parties.size and identical(chosen[at], parties[i]) }
}

spec fn are_requests_at(parties: [Party], requests: [Request], positions: [Int]) -> Bool {
  requests.size == positions.size
    and every at, i in positions { 0 <= i < parties.size and requests[at] == parties[i].request }
}

spec fn are_ids_at(parties: [Party], ids: [Text], positions: [Int]) -> Bool {
  ids.size == positions.size
    and every at, i in positions { 0 <= i < parties.size and ids[at] == parties[i].request.id }
}

spec fn requests_at(parties: [Party], positions: [Int]) -> [Request] {
  require are_below(positions, parties.size)
  claim are_requests_at(parties, result, positions)

  last = positions.last() else return []
  requests_at(parties, positions[..positions.size - 1]) + [parties[last].request]
}

proof fn Policy.ranks_parties(self, parties: [Party], requests: [Request]) {
  require requests.all_distinct(request => request.id)
  require @are_parties_for(parties, requests), is_in_order(@tie_break, parties)
  claim @is_ranking_of(parties, requests)

  permutation_distinct(requests, parties.map(party => party.request), request => request.id)
  prove every i in 0..parties.size {
    every j in 0..parties.size { is_ahead(@tie_break, parties[i], parties[j]) == (i < j) }
  } by {
    one_is_ahead(@tie_break, parties[i], parties[j])
  }
}

proof fn Policy.ends_first_row(
  self,
  row: Sequence,
  request: Request,
  taken: [Request],
  waiting: [Request],
) {
  require @is_first_row(row.members, taken, waiting), row.members.last() == request
  claim @is_in_first_row(request, taken, waiting)
}

proof fn Policy.needs_no_clearing(self, queue: Queue, waiting: [Request]) {
  require @is_ranking_of(queue.free, waiting), queue.stuck.is_empty(), queue.jams.is_empty()
  require every party in queue.free { party.request.stands_in.is_empty() }
  claim queue.is_for(self, waiting)

  // Nobody is in anyone's way, so each row has one member, and there's no jam.
  prove every request in waiting {
    every other in waiting { not @has_in_way(request, other) }
  }

  prove every row: Sequence {
    if @is_row(row.members, waiting) { row.members.size == 1 }
  }

  prove every request in waiting {
    every other in waiting { not @are_jammed(request, other, waiting) }
  }

  order = queue.free.map(party => party.request)
  prove every at, request in order { @is_in_first_row(request, order[..at], waiting) } by {
    prove every i in 0..at { order[..at].has(queue.free[i].request) }

    @ends_first_row(Sequence { members: [request] }, request, order[..at], waiting)
  }
}

spec fn are_links(parties: [Party], links: [List<Int>]) -> Bool {
  zones.alternates(links, parties.size) and every i in 0..parties.size {
    every j in 0..parties.size {
      zones.are_linked(links, i, j)
        == zones.overlap(parties[i].movement.zones, parties[j].request.stands_in)
    }
  }
}

spec fn Policy.are_links_for(
  self,
  parties: [Party],
  waiting: [Request],
  links: [List<Int>],
) -> Bool {
  @are_all_of(parties, waiting)
    and zones.alternates(links, parties.size)
    and every i in 0..parties.size {
      every j in 0..parties.size {
        @has_in_way(parties[i].request, parties[j].request)
          == (i != j and zones.are_linked(links, i, j))
      }
    }
}

proof fn Policy.is_behind_by(
  self,
  row: Sequence,
  request: Request,
  other: Request,
  waiting: [Request],
) {
  require @is_row(row.members, waiting),
    row.members[0] == request,
    row.members[row.members.size - 1] == other
  claim @is_behind(request, other, waiting)
}

// A row can be just its first, and can go on to anyone in its last one's way.
proof fn Policy.rows_grow(self, request: Request, waiting: [Request]) {
  require waiting.has(request)
  claim @is_behind(request, request, waiting)
  claim every last in waiting {
    every next in waiting {
      if @is_behind(request, last, waiting) and @has_in_way(last, next) {
        @is_behind(request, next, waiting)
      }
    }
  } by {
    prove every row: Sequence {
      if @is_row(row.members, waiting)
          and row.members[0] == request
          and row.members[row.members.size - 1] == last {
        @is_behind(request, next, waiting)
      }
    } by {
      @is_behind_by(Sequence { members: row.members + [next] }, request, next, waiting)
    }
  }

  @is_behind_by(Sequence { members: [request] }, request, request, waiting)
}

// Whether `request` is behind the party at `node`, or behind someone who wants the zone there.
spec fn Policy.gets_to(
  self,
  parties: [Party],
  waiting: [Request],
  links: [List<Int>],
  request: Request,
  node: Int,
) -> Bool {
  if 0 <= node < parties.size { return @is_behind(request, parties[node].request, waiting) }
  any i in 0..parties.size {
    @is_behind(request, parties[i].request, waiting) and walks.has_step(links, i, node)
  }
}

proof fn Policy.links_make_row(
  self,
  parties: [Party],
  waiting: [Request],
  links: [List<Int>],
  i: Int,
  j: Int,
) {
  require @are_links_for(parties, waiting, links), 0 <= i < parties.size, 0 <= j < parties.size
  require jams.leads(links, i, j)
  claim @is_behind(parties[i].request, parties[j].request, waiting)

  request = parties[i].request
  @rows_grow(request, waiting)
  prove every last in 0..parties.size {
    every next in 0..parties.size {
      if @is_behind(request, parties[last].request, waiting)
          and zones.are_linked(links, last, next) {
        @is_behind(request, parties[next].request, waiting)
      }
    }
  }

  walks.carries_to(
    links,
    walks.onward(links, 0),
    i,
    j,
    node => @gets_to(parties, waiting, links, request, node),
  )
}

proof fn leads_on(links: [List<Int>], i: Int, last: Int, next: Int) {
  require jams.leads(links, i, last), zones.are_linked(links, last, next), 0 <= next < links.size
  claim jams.leads(links, i, next)

  everyone = walks.onward(links, 0)
  prove every zone in links[last] {
    if 0 <= zone < links.size and links[zone].has(next) { jams.leads(links, i, next) }
  } by {
    walks.reaches_by(Walk { stops: [last, zone, next] }, links, everyone, last, next)
    walks.reaches_through(links, everyone, i, last, next)
  }
}

// Whether the links lead from i to the request's position.
spec fn leads_to_request(parties: [Party], links: [List<Int>], i: Int, request: Request) -> Bool {
  any j in 0..parties.size { parties[j].request == request and jams.leads(links, i, j) }
}

proof fn Policy.row_makes_links(
  self,
  parties: [Party],
  waiting: [Request],
  links: [List<Int>],
  row: Sequence,
  at: Int,
  i: Int,
) {
  require @are_links_for(parties, waiting, links), 0 <= i < parties.size
  require @is_row(row.members, waiting),
    0 <= at < row.members.size,
    row.members[0] == parties[i].request
  claim leads_to_request(parties, links, i, row.members[at])
  decreases at

  if at == 0 {
    walks.reaches_directly(links, walks.onward(links, 0), i, i)
  } else {
    @row_makes_links(parties, waiting, links, row, at - 1, i)
    prove every last in 0..parties.size {
      every next in 0..parties.size {
        if jams.leads(links, i, last) and zones.are_linked(links, last, next) {
          jams.leads(links, i, next)
        }
      }
    } by {
      leads_on(links, i, last, next)
    }
  }
}

proof fn Policy.agrees_on_rows(
  self,
  parties: [Party],
  waiting: [Request],
  links: [List<Int>],
  i: Int,
  j: Int,
) {
  require @are_links_for(parties, waiting, links), 0 <= i < parties.size, 0 <= j < parties.size
  claim jams.leads(links, i, j) == @is_behind(parties[i].request, parties[j].request, waiting)

  if jams.leads(links, i, j) { @links_make_row(parties, waiting, links, i, j) }
  prove every row: Sequence {
    if @is_row(row.members, waiting)
        and row.members[0] == parties[i].request
        and row.members[row.members.size - 1] == parties[j].request {
      jams.leads(links, i, j)
    }
  } by {
    @row_makes_links(parties, waiting, links, row, row.members.size - 1, i)
  }
}

spec fn Policy.jams_alike(self, parties: [Party], waiting: [Request], links: [List<Int>]) -> Bool {
  every i in 0..parties.size {
    every j in 0..parties.size {
      jams.are_jammed(links, parties.size, i, j)
        == @are_jammed(parties[i].request, parties[j].request, waiting)
    }
  }
}

proof fn Policy.agrees_on_jams(self, parties: [Party], waiting: [Request], links: [List<Int>]) {
  require @are_all_of(parties, waiting), are_links(parties, links)
  claim @jams_alike(parties, waiting, links)
  claim every i in 0..parties.size {
    jams.leads_to_jam(links, parties.size, i) == @is_stuck(parties[i].request, waiting)
  }

  prove @are_links_for(parties, waiting, links)
  prove every i in 0..parties.size {
    every j in 0..parties.size {
      jams.leads(links, i, j) == @is_behind(parties[i].request, parties[j].request, waiting)
    }
  } by {
    @agrees_on_rows(parties, waiting, links, i, j)
  }
}

proof fn Policy.ranks_ids(
  self,
  parties: [Party],
  waiting: [Request],
  positions: [Int],
  ids: [Text],
) {
  require @is_ranking_of(parties, waiting),
    are_ids_at(parties, ids, positions),
    positions.strictly_sorted((i, j) => i < j)
  claim @are_ranked(ids, waiting)
  claim every i in 0..parties.size { ids.has(parties[i].request.id) == positions.has(i) }
}

proof fn Policy.reports_jams(
  self,
  parties: [Party],
  waiting: [Request],
  links: [List<Int>],
  groups: [List<Int>],
  found: [Jam],
) {
  require @is_ranking_of(parties, waiting), @jams_alike(parties, waiting, links)
  require jams.are_groups(links, parties.size, groups), found.size == groups.size
  require every at, jam in found { are_ids_at(parties, jam.members, groups[at]) }
  claim @are_the_jams(found, waiting)

  prove every at, jam in found {
    @is_jam(jam.members, waiting)
      and every i in groups[at] { jam.members.has(parties[i].request.id) }
  } by {
    prove jams.is_group(links, parties.size, groups[at])
    @ranks_ids(parties, waiting, groups[at], jam.members)
  }
}

proof fn Policy.reports_stuck(
  self,
  parties: [Party],
  waiting: [Request],
  stuck: [Int],
  chosen: [Party],
) {
  require @is_ranking_of(parties, waiting),
    are_parties_at(parties, chosen, stuck),
    stuck.strictly_sorted((i, j) => i < j)
  require every i in 0..parties.size { stuck.has(i) == @is_stuck(parties[i].request, waiting) }
  claim @are_the_stuck(chosen.map(party => party.request.id), waiting)

  @ranks_ids(parties, waiting, stuck, chosen.map(party => party.request.id))
}

spec fn are_in_way(parties: [Party], i: Int, others: [Int]) -> Bool {
  0 <= i < parties.size and others.sorted((j, k) => j < k) and every j: Int {
    others.has(j)
      == (0 <= j < parties.size
        and j != i
        and zones.overlap(parties[i].movement.zones, parties[j].request.stands_in))
  }
}

// Whether `free` has those who aren't stuck, and `in_way` says who is in the way of each of them.
spec fn Policy.are_free(
  self,
  parties: [Party],
  waiting: [Request],
  in_way: [List<Int>],
  free: [Int],
) -> Bool {
  in_way.size == parties.size
    and (every i in 0..parties.size { free.has(i) != @is_stuck(parties[i].request, waiting) })
    and every i in free {
      0 <= i < parties.size
        and (every j in in_way[i] { 0 <= j < parties.size })
        and every j in 0..parties.size {
          in_way[i].has(j) == @has_in_way(parties[i].request, parties[j].request)
        }
    }
}

proof fn Policy.sticks_behind(self, request: Request, other: Request, waiting: [Request]) {
  require waiting.has(request), waiting.has(other), @has_in_way(request, other)
  claim if @is_stuck(other, waiting) or @is_behind(other, request, waiting) {
    @is_stuck(request, waiting)
  }

  @rows_grow(request, waiting)
  prove every member in waiting {
    if @is_behind(other, member, waiting) { @is_behind(request, member, waiting) }
  } by {
    prove every row: Sequence {
      if @is_row(row.members, waiting)
          and row.members[0] == other
          and row.members[row.members.size - 1] == member {
        @is_behind(request, member, waiting)
      }
    } by {
      @is_behind_by(Sequence { members: [request] + row.members }, request, member, waiting)
    }
  }
}

proof fn Policy.can_clear(
  self,
  parties: [Party],
  waiting: [Request],
  in_way: [List<Int>],
  free: [Int],
) {
  require @are_all_of(parties, waiting),
    in_way.size == parties.size,
    free.strictly_sorted((i, j) => i < j)
  require every i in 0..parties.size { free.has(i) != @is_stuck(parties[i].request, waiting) }
  require every i in free { 0 <= i < parties.size and are_in_way(parties, i, in_way[i]) }
  claim @are_free(parties, waiting, in_way, free) and clearing.can_clear(in_way, free)

  prove @are_free(parties, waiting, in_way, free)
  prove every i in free {
    every j in in_way[i] { free.has(j) and not walks.reaches(in_way, free, j, i) }
  } by {
    other = parties[j].request
    @sticks_behind(parties[i].request, other, waiting)
    if walks.reaches(in_way, free, j, i) {
      @rows_grow(other, waiting)
      walks.carries_to(
        in_way,
        free,
        j,
        i,
        k => 0 <= k < parties.size and @is_behind(other, parties[k].request, waiting),
      )
    }
  }
}

proof fn Policy.descent_is_first_row(
  self,
  parties: [Party],
  waiting: [Request],
  in_way: [List<Int>],
  free: [Int],
  done: [Int],
  taken: [Request],
  path: [Int],
  members: [Request],
) {
  require @is_ranking_of(parties, waiting), @are_free(parties, waiting, in_way, free)
  require every i in 0..parties.size { taken.has(parties[i].request) == done.has(i) }
  require clearing.is_descent(in_way, free, done, path),
    path.size > 0,
    are_requests_at(parties, members, path)
  claim @is_first_row(members, taken, waiting)
}

proof fn Policy.takes_in_turn(
  self,
  parties: [Party],
  waiting: [Request],
  in_way: [List<Int>],
  free: [Int],
  done: [Int],
  taken: [Request],
  i: Int,
) {
  require @is_ranking_of(parties, waiting), @are_free(parties, waiting, in_way, free)
  require are_requests_at(parties, taken, done),
    free.has(i),
    clearing.descends_to(in_way, free, done, i)
  require every j in in_way[i] { done.has(j) }
  claim @is_in_first_row(parties[i].request, taken, waiting)
  claim every other in waiting {
    if @has_in_way(parties[i].request, other) { taken.has(other) }
  }

  prove every j in 0..parties.size { taken.has(parties[j].request) == done.has(j) }
  prove every walk: Walk {
    if walk.stops.last() == i and clearing.is_descent(in_way, free, done, walk.stops) {
      @is_in_first_row(parties[i].request, taken, waiting)
    }
  } by {
    row = Sequence { members: requests_at(parties, walk.stops) }
    @descent_is_first_row(parties, waiting, in_way, free, done, taken, walk.stops, row.members)
  }
}

proof fn Policy.gives_clearing_order(
  self,
  parties: [Party],
  waiting: [Request],
  in_way: [List<Int>],
  free: [Int],
  order: [Int],
  chosen: [Party],
) {
  require @is_ranking_of(parties, waiting), @are_free(parties, waiting, in_way, free)
  require clearing.are_in_turn(in_way, free, order), every i in free { order.has(i) }
  require are_parties_at(parties, chosen, order)
  claim @is_clearing_order(chosen.map(party => party.request), waiting)

  requests = chosen.map(party => party.request)
  prove every i in 0..parties.size { requests.has(parties[i].request) == order.has(i) }
  prove every at, request in requests {
    @is_in_first_row(request, requests[..at], waiting) and every other in waiting {
      if @has_in_way(request, other) { requests[..at].has(other) }
    }
  } by {
    @takes_in_turn(parties, waiting, in_way, free, order[..at], requests[..at], order[at])
  }
}

proof fn Policy.keeps_everyone(
  self,
  parties: [Party],
  waiting: [Request],
  order: [Int],
  stuck: [Int],
  queue: Queue,
) {
  require @are_all_of(parties, waiting)
  require are_parties_at(parties, queue.free, order), are_parties_at(parties, queue.stuck, stuck)
  require order.all_distinct(i => i), stuck.strictly_sorted((i, j) => i < j)
  require every i in 0..parties.size { order.has(i) != stuck.has(i) }
  claim @are_all_of(queue.free + queue.stuck, waiting)

  both = order + stuck
  prove are_parties_at(parties, queue.free + queue.stuck, both)
  pigeonhole_in_range(both, i => i, 0, parties.size)
  pigeonhole(range_list(0, parties.size), i => i, both)
}
