// What the clearing order is, and what it means for the releases to follow it.

part of yields

// Whether this has just those who aren't stuck, and each is where the first row ended, with nobody
// left in its way, once those before it were taken. Only one order can be like that.
pub spec fn Policy.is_clearing_order(self, order: [Request], waiting: [Request]) -> Bool {
  (every request in waiting { order.has(request) != @is_stuck(request, waiting) })
    and every at, request in order {
      @is_in_first_row(request, order[..at], waiting) and every other in waiting {
        if @has_in_way(request, other) { order[..at].has(other) }
      }
    }
}

pub spec fn Policy.is_in_first_row(
  self,
  request: Request,
  taken: [Request],
  waiting: [Request],
) -> Bool {
  opaque
  any row: Sequence {
    @is_first_row(row.members, taken, waiting) and row.members.last() == request
  }
}

// Whether, among those who aren't taken, the row starts at the first by the tie-break who isn't
// stuck, and goes on each time to the first who is in the way.
pub spec fn Policy.is_first_row(
  self,
  members: [Request],
  taken: [Request],
  waiting: [Request],
) -> Bool {
  @is_row(members, waiting)
    and not @is_stuck(members[0], waiting)
    and (every member in members { not taken.has(member) })
    and (every other in waiting {
      if @wins_tie(other, members[0]) { taken.has(other) or @is_stuck(other, waiting) }
    })
    and every at in 1..members.size {
      every other in waiting {
        if @has_in_way(members[at - 1], other) and @wins_tie(other, members[at]) {
          taken.has(other)
        }
      }
    }
}

pub spec fn is_before(order: [Request], request: Request, other: Request) -> Bool {
  any later in 0..order.size {
    any earlier in 0..later { order[earlier] == request and order[later] == other }
  }
}

// Those released are in the clearing order. Whoever is held with no rule against them, and nobody
// in their way, is after someone whom they wait for in that order.
pub spec fn Decision.follows_order(self, order: [Request]) -> Bool {
  (every later in 0..@go.size {
    every earlier in 0..later { is_before(order, @go[earlier], @go[later]) }
  })
    and every held in @held {
      if every wait in held.waits_for { wait.reason == :unsettled } {
        any other in @go {
          is_before(order, other, held.request)
            and held.waits_for.has(Wait { id: other.id, reason: :unsettled })
        }
      }
    }
}
