// What a circle is, who wins it, and what it means to break and report just the real ones.

part of yields

// The clearing order breaks the ties and the circles, and each circle's winner is reported.
pub spec fn Decision.clears_the_way(self, policy: Policy, waiting: [Request], now: Moment) -> Bool {
  opaque
  any order: Sequence {
    policy.is_clearing_order(order.members, waiting)
      and @follows_order(order.members)
      and @breaks_just_the_circles(policy, order.members, now)
      and policy.are_reported(@circles, order.members, now)
  }
}

// Whether the two contend, and some rule decides that `request` yields.
pub spec fn Policy.gives_way(self, request: Request, other: Request, now: Moment) -> Bool {
  @contend(request, other) and any rule in 0..@rules.size { @must_yield(rule, request, other, now) }
}

pub spec fn Policy.is_step(self, request: Request, next: Request, now: Moment) -> Bool {
  @gives_way(request, next, now) or @has_in_way(request, next)
}

// Whether these are all in the clearing order, there's a step from each to the next and from the
// last to the first, and the first is before the rest in that order.
pub spec fn Policy.is_circle(self, members: [Request], order: [Request], now: Moment) -> Bool {
  members.size > 1
    and (every at in 1..members.size { @is_step(members[at - 1], members[at], now) })
    and @is_step(members[members.size - 1], members[0], now)
    and every member in members {
      order.has(member) and (member == members[0] or is_before(order, members[0], member))
    }
}

// Whether `request` wins a circle in which `other` is the next member.
pub spec fn Policy.passes(
  self,
  request: Request,
  other: Request,
  order: [Request],
  now: Moment,
) -> Bool {
  opaque
  any round: Sequence {
    @is_circle(round.members, order, now)
      and round.members[0] == request
      and round.members[1] == other
  }
}

// A rule is set aside between each circle's winner and its next member, and nowhere else.
pub spec fn Decision.breaks_just_the_circles(
  self,
  policy: Policy,
  order: [Request],
  now: Moment,
) -> Bool {
  every request in order {
    every other in order {
      every rule in 0..policy.rules.size {
        if policy.contend(request, other) and policy.must_yield(rule, request, other, now) {
          is_set_aside = policy.passes(request, other, order, now)
          @has_wait(other, request, :circle(rule)) == is_set_aside
            and @has_wait(request, other, :rule(rule)) != is_set_aside
        }
      }
    }
  }
}

// Every circle's winner has one entry, in the clearing order, and each entry is true.
pub spec fn Policy.are_reported(self, entries: [Circle], order: [Request], now: Moment) -> Bool {
  (every entry in entries {
    any round: Sequence { @is_entry_for(entry, round.members, order, now) }
  })
    and (every request in order {
      every other in order {
        if @passes(request, other, order, now) {
          any entry in entries { entry.is_won_by(request) and entry.passed.has(other.id) }
        }
      }
    })
    and every later in 0..entries.size {
      every earlier in 0..later {
        every request in order {
          every other in order {
            if entries[earlier].is_won_by(request) and entries[later].is_won_by(other) {
              is_before(order, request, other)
            }
          }
        }
      }
    }
}

pub spec fn Circle.is_won_by(self, request: Request) -> Bool { @members.first() == request.id }

// Whether the entry names the members of this circle, once each, and only those whom its winner
// passes, and the winner wins no shorter circle.
pub spec fn Policy.is_entry_for(
  self,
  entry: Circle,
  members: [Request],
  order: [Request],
  now: Moment,
) -> Bool {
  @is_circle(members, order, now)
    and entry.members == members.map(member => member.id)
    and entry.members.all_distinct(id => id)
    and @wins_none_shorter(members, order, now)
    and every id in entry.passed {
      any other in order { other.id == id and @passes(members[0], other, order, now) }
    }
}

pub spec fn Policy.wins_none_shorter(
  self,
  members: [Request],
  order: [Request],
  now: Moment,
) -> Bool {
  opaque
  every other: Sequence {
    if @is_circle(other.members, order, now) and other.members.first() == members.first() {
      members.size <= other.members.size
    }
  }
}
