// The terms in which the package's claims are stated. None of this is compiled.

part of yields

// Whether no name is undefined, or is defined or ranked twice, and no time is negative.
pub spec fn is_valid_policy(
  movements: [Movement],
  rules: [Rule],
  tie_break: [TieBreak],
  classes: [Text],
) -> Bool {
  movements.all_distinct(movement => movement.name)
    and classes.all_distinct(class => class)
    and (every rule in rules { rule.is_valid(movements, classes) })
    and every step in tie_break { step.is_valid(movements, classes) }
}

spec fn Rule.is_valid(self, movements: [Movement], classes: [Text]) -> Bool {
  match self {
    :yields(lower, higher) =>
      lower.is_valid(movements, classes) and higher.is_valid(movements, classes)
    :by_class(order) => is_ranking(:class, order, movements, classes)
    :by_approach(order) => is_ranking(:approach, order, movements, classes)
    :first_come(time) | :overdue(time) => time >= 0s
  }
}

spec fn TieBreak.is_valid(self, movements: [Movement], classes: [Text]) -> Bool {
  match self {
    :longest_wait => true
    :by_class(order) => is_ranking(:class, order, movements, classes)
    :by_approach(order) => is_ranking(:approach, order, movements, classes)
  }
}

spec fn Group.is_valid(self, movements: [Movement], classes: [Text]) -> Bool {
  (if @classes is some(names) { are_defined(:class, names, movements, classes) })
    and (if @approaches is some(names) { are_defined(:approach, names, movements, classes) })
    and (if @movements is some(names) { are_defined(:movement, names, movements, classes) })
    and @waited_at_least >= 0s
}

spec fn is_ranking(kind: Kind, order: [Text], movements: [Movement], classes: [Text]) -> Bool {
  are_defined(kind, order, movements, classes) and order.all_distinct(name => name)
}

spec fn are_defined(kind: Kind, names: [Text], movements: [Movement], classes: [Text]) -> Bool {
  every name in names { is_defined(kind, name, movements, classes) }
}

spec fn is_defined(kind: Kind, name: Text, movements: [Movement], classes: [Text]) -> Bool {
  match kind {
    :movement => movements.any(movement => movement.name == name)
    :approach => movements.any(movement => movement.approach == name)
    :class => if classes.is_empty() { name == "" } else { classes.has(name) }
  }
}

// The movement as the policy defines it.
pub spec fn Policy.definition(self, name: Text) -> Movement {
  @movements.get(name) else Movement { name, zones: [] }
}

pub spec fn Policy.knows(self, request: Request) -> Bool {
  @movements.has(request.movement) and @classes.has(request.class)
}

pub spec fn Policy.has_zone(self, zone: Text) -> Bool { is_used(zone, @movements) }

pub spec fn Policy.has_zones(self, names: [Text]) -> Bool {
  every zone in names { @has_zone(zone) }
}

spec fn is_used(zone: Text, movements: Map<Text, Movement>) -> Bool {
  any _, movement in movements { movement.zones.has(zone) }
}

// Whether two different requests need the same zone.
pub spec fn Policy.clash(self, first: Request, second: Request) -> Bool {
  first.id != second.id
    and zones.overlap(@definition(first.movement).zones, @definition(second.movement).zones)
}

// Whether no id is repeated, no name is unknown, and no number of zones left behind is bad.
pub spec fn Policy.are_valid(self, moving: [Request], waiting: [Request]) -> Bool {
  everyone = waiting + moving
  everyone.all_distinct(request => request.id)
    and @can_have_left(moving, waiting)
    and every request in everyone { @knows(request) and @has_zones(request.stands_in) }
}

// Whether nobody who waits has left a zone behind, and each who is moving has left from none to
// all.
pub spec fn Policy.can_have_left(self, moving: [Request], waiting: [Request]) -> Bool {
  (every request in waiting { request.left_behind == 0 }) and every request in moving {
    0 <= request.left_behind <= @definition(request.movement).zones.size
  }
}

// Whether `request` needs a zone that `other`, who is moving, still holds.
pub spec fn Policy.needs_remaining(self, request: Request, other: Request) -> Bool {
  request.id != other.id and @as_party(other).still_holds_any(@definition(request.movement).zones)
}

spec fn Party.still_holds_any(self, wanted: [Text]) -> Bool {
  any at, zone in @movement.zones { at >= @request.left_behind and wanted.has(zone) }
}

// So for someone who has left nothing behind, the promises are about all of their movement's zones.
pub proof fn Policy.holds_all_at_first(self, request: Request, other: Request) {
  require other.left_behind == 0
  claim @needs_remaining(request, other) == @clash(request, other)
}

// Whether the rule at this position is the first to tell the two apart, and has `request` yield.
pub spec fn Policy.must_yield(
  self,
  rule: Int,
  request: Request,
  other: Request,
  now: Moment,
) -> Bool {
  is_deciding(@rules, rule, @as_party(request), @as_party(other), now)
}

pub spec fn Policy.leaves_open(self, first: Request, second: Request, now: Moment) -> Bool {
  is_silent(@rules, @as_party(first), @as_party(second), now)
}

// Whether `request` is before `other` by the policy's tie-break.
pub spec fn Policy.wins_tie(self, request: Request, other: Request) -> Bool {
  is_ahead(@tie_break, @as_party(request), @as_party(other))
}

// Whether the two need the same zone, and neither is in the other's way.
pub spec fn Policy.contend(self, first: Request, second: Request) -> Bool {
  @clash(first, second) and not @has_in_way(first, second) and not @has_in_way(second, first)
}

// Whether the rules apply between two who wait: they contend, and neither is stuck.
pub spec fn Policy.are_rivals(self, first: Request, second: Request, waiting: [Request]) -> Bool {
  waiting.has(first)
    and waiting.has(second)
    and @contend(first, second)
    and not @is_stuck(first, waiting)
    and not @is_stuck(second, waiting)
}

// Whether the two contend, and some rule decides that `request` yields.
pub spec fn Policy.gives_way(self, request: Request, other: Request, now: Moment) -> Bool {
  @contend(request, other) and any rule in 0..@rules.size { @must_yield(rule, request, other, now) }
}

pub spec fn Policy.is_step(self, request: Request, next: Request, now: Moment) -> Bool {
  @gives_way(request, next, now) or @has_in_way(request, next)
}

// Some requests, one after another, such as a row, a circle or the clearing order. This has a type
// of its own so that `any` and `every` cover lists of any length.
pub spec data Sequence { members: List<Request> }

// Its earlier name, which a caller's own proofs may use.
pub type Round = Sequence

// Whether `other` stands in a zone of `request`'s movement.
pub spec fn Policy.has_in_way(self, request: Request, other: Request) -> Bool {
  request.id != other.id and zones.overlap(@definition(request.movement).zones, other.stands_in)
}

// Whether these are all waiting, and each has the next in its way.
pub spec fn Policy.is_row(self, members: [Request], waiting: [Request]) -> Bool {
  members.size > 0
    and (every member in members { waiting.has(member) })
    and every at in 1..members.size { @has_in_way(members[at - 1], members[at]) }
}

// Whether `other` is `request` itself, or is in its way, directly or through others who wait.
pub spec fn Policy.is_behind(self, request: Request, other: Request, waiting: [Request]) -> Bool {
  opaque
  any row: Sequence {
    @is_row(row.members, waiting)
      and row.members[0] == request
      and row.members[row.members.size - 1] == other
  }
}

// Whether the two are members of one jam.
pub spec fn Policy.are_jammed(self, request: Request, other: Request, waiting: [Request]) -> Bool {
  request != other and @is_behind(request, other, waiting) and @is_behind(other, request, waiting)
}

pub spec fn Policy.is_stuck(self, request: Request, waiting: [Request]) -> Bool {
  opaque
  any member in waiting {
    any other in waiting {
      @is_behind(request, member, waiting) and @are_jammed(member, other, waiting)
    }
  }
}

pub spec fn Policy.is_gridlock(self, moving: [Request], waiting: [Request]) -> Bool {
  moving.is_empty()
    and not waiting.is_empty()
    and every request in waiting { @is_stuck(request, waiting) }
}

// Whether the one who waits with the first id is before the one with the second, by the tie-break.
pub spec fn Policy.ranks_before(self, first: Text, second: Text, waiting: [Request]) -> Bool {
  every request in waiting {
    every other in waiting {
      if request.id == first and other.id == second { @wins_tie(request, other) }
    }
  }
}

// Whether these are the ids of some who wait, once each, in tie-break order.
pub spec fn Policy.are_ranked(self, ids: [Text], waiting: [Request]) -> Bool {
  (every id in ids {
    any request in waiting { request.id == id }
  })
    and every later in 0..ids.size {
      every earlier in 0..later { @ranks_before(ids[earlier], ids[later], waiting) }
    }
}

pub spec fn Policy.are_the_stuck(self, ids: [Text], waiting: [Request]) -> Bool {
  @are_ranked(ids, waiting)
    and every request in waiting { ids.has(request.id) == @is_stuck(request, waiting) }
}

pub spec fn Policy.is_jam(self, ids: [Text], waiting: [Request]) -> Bool {
  ids.size > 1 and @are_ranked(ids, waiting) and every member in waiting {
    every other in waiting {
      if ids.has(member.id) and other != member {
        ids.has(other.id) == @are_jammed(member, other, waiting)
      }
    }
  }
}

// Whether these are all the jams, in the tie-break order of their first members.
pub spec fn Policy.are_the_jams(self, found: [Jam], waiting: [Request]) -> Bool {
  (every jam in found { @is_jam(jam.members, waiting) })
    and (every member in waiting {
      every other in waiting {
        if @are_jammed(member, other, waiting) {
          any jam in found { jam.members.has(member.id) }
        }
      }
    })
    and every later in 0..found.size {
      every earlier in 0..later {
        @ranks_before(found[earlier].members[0], found[later].members[0], waiting)
      }
    }
}

// Whether, among those who aren't taken, the row starts at the first by the tie-break who isn't
// stuck, and goes on each time to the first who is in the way.
pub spec fn Policy.is_first_row(
  self,
  members: [Request],
  taken: [Request],
  waiting: [Request],
) -> Bool {
  @is_row(members, waiting)
    and not @is_stuck(members[0], waiting)
    and (every member in members { not taken.has(member) })
    and (every other in waiting {
      if @wins_tie(other, members[0]) { taken.has(other) or @is_stuck(other, waiting) }
    })
    and every at in 1..members.size {
      every other in waiting {
        if @has_in_way(members[at - 1], other) and @wins_tie(other, members[at]) {
          taken.has(other)
        }
      }
    }
}

pub spec fn Policy.is_in_first_row(
  self,
  request: Request,
  taken: [Request],
  waiting: [Request],
) -> Bool {
  opaque
  any row: Sequence {
    @is_first_row(row.members, taken, waiting) and row.members.last() == request
  }
}

// Whether this has just those who aren't stuck, and each is where the first row ended, with nobody
// left in its way, once those before it were taken. Only one order can be like that.
pub spec fn Policy.is_clearing_order(self, order: [Request], waiting: [Request]) -> Bool {
  (every request in waiting { order.has(request) != @is_stuck(request, waiting) })
    and every at, request in order {
      @is_in_first_row(request, order[..at], waiting) and every other in waiting {
        if @has_in_way(request, other) { order[..at].has(other) }
      }
    }
}

pub spec fn is_before(order: [Request], request: Request, other: Request) -> Bool {
  any later in 0..order.size {
    any earlier in 0..later { order[earlier] == request and order[later] == other }
  }
}

// Whether these are all in the clearing order, there's a step from each to the next and from the
// last to the first, and the first is before the rest in that order.
pub spec fn Policy.is_circle(self, members: [Request], order: [Request], now: Moment) -> Bool {
  members.size > 1
    and (every at in 1..members.size { @is_step(members[at - 1], members[at], now) })
    and @is_step(members[members.size - 1], members[0], now)
    and every member in members {
      order.has(member) and (member == members[0] or is_before(order, members[0], member))
    }
}

// Whether `request` wins a circle in which `other` is the next member.
pub spec fn Policy.passes(
  self,
  request: Request,
  other: Request,
  order: [Request],
  now: Moment,
) -> Bool {
  opaque
  any round: Sequence {
    @is_circle(round.members, order, now)
      and round.members[0] == request
      and round.members[1] == other
  }
}

spec fn Policy.as_party(self, request: Request) -> Party {
  Party { request, movement: @definition(request.movement) }
}

pub spec fn Decision.has_wait(self, request: Request, other: Request, reason: Reason) -> Bool {
  any held in @held {
    held.request == request and held.waits_for.has(Wait { id: other.id, reason })
  }
}

// No zone is given to two, or taken from someone who is moving and still holds it.
pub spec fn Decision.is_safe(self, policy: Policy, moving: [Request]) -> Bool {
  every request in @go {
    (every other in @go { not policy.clash(request, other) })
      and every other in moving { not policy.needs_remaining(request, other) }
  }
}

// Nobody is released into a zone where someone else stands.
pub spec fn Decision.runs_into_nobody(self, policy: Policy, everyone: [Request]) -> Bool {
  every request in @go {
    every other in everyone {
      every zone in policy.definition(request.movement).zones {
        other.id == request.id or not other.stands_in.has(zone)
      }
    }
  }
}

// Everyone who waits is released or held, just once.
pub spec fn Decision.accounts_for(self, waiting: [Request]) -> Bool {
  @go.size + @held.size == waiting.size and every request in waiting {
    @go.has(request) != any held in @held { held.request == request }
  }
}

// Nothing is decided about anyone who is moving.
pub spec fn Decision.leaves_alone(self, moving: [Request]) -> Bool {
  every other in moving {
    (every request in @go { request.id != other.id })
      and every held in @held { held.request.id != other.id }
  }
}

// Everyone who is held waits for someone, and each wait has a true reason.
pub spec fn Decision.is_explained(
  self,
  policy: Policy,
  moving: [Request],
  waiting: [Request],
  now: Moment,
) -> Bool {
  every held in @held {
    held.waits_for.size > 0 and every wait in held.waits_for {
      any other in moving + waiting {
        other.id == wait.id
          and @is_true_reason(policy, wait.reason, held.request, other, moving, waiting, now)
      }
    }
  }
}

pub spec fn Decision.is_true_reason(
  self,
  policy: Policy,
  reason: Reason,
  request: Request,
  other: Request,
  moving: [Request],
  waiting: [Request],
  now: Moment,
) -> Bool {
  rules_apply = policy.are_rivals(request, other, waiting)
  match reason {
    :under_way => moving.has(other)
      and (policy.needs_remaining(request, other) or policy.has_in_way(request, other))
    :in_the_way => waiting.has(other) and policy.has_in_way(request, other)
    :rule(rule) => rules_apply and policy.must_yield(rule, request, other, now)
    :circle(rule) => rules_apply and policy.must_yield(rule, other, request, now)
    :unsettled => rules_apply and @go.has(other) and policy.leaves_open(request, other, now)
  }
}

// Whoever must yield is held for that reason, unless the other is told that it lost in a circle.
// `breaks_just_the_circles` says this too, and also which of the two happens. This one is kept
// since it doesn't rest on the long definitions of a circle and the clearing order. So even with a
// slip in those, no rule could be dropped silently.
pub spec fn Decision.follows_rules(self, policy: Policy, waiting: [Request], now: Moment) -> Bool {
  every request in waiting {
    every other in waiting {
      every rule in 0..policy.rules.size {
        if policy.are_rivals(request, other, waiting)
            and policy.must_yield(rule, request, other, now) {
          @has_wait(request, other, :rule(rule)) or @has_wait(other, request, :circle(rule))
        }
      }
    }
  }
}

// A rule is set aside between each circle's winner and its next member, and nowhere else.
pub spec fn Decision.breaks_just_the_circles(
  self,
  policy: Policy,
  order: [Request],
  now: Moment,
) -> Bool {
  every request in order {
    every other in order {
      every rule in 0..policy.rules.size {
        if policy.contend(request, other) and policy.must_yield(rule, request, other, now) {
          is_set_aside = policy.passes(request, other, order, now)
          @has_wait(other, request, :circle(rule)) == is_set_aside
            and @has_wait(request, other, :rule(rule)) != is_set_aside
        }
      }
    }
  }
}

// Every circle's winner has one entry, in the clearing order, and each entry is true.
pub spec fn Policy.are_reported(self, entries: [Circle], order: [Request], now: Moment) -> Bool {
  (every entry in entries {
    any round: Sequence { @is_entry_for(entry, round.members, order, now) }
  })
    and (every request in order {
      every other in order {
        if @passes(request, other, order, now) {
          any entry in entries { entry.is_won_by(request) and entry.passed.has(other.id) }
        }
      }
    })
    and every later in 0..entries.size {
      every earlier in 0..later {
        every request in order {
          every other in order {
            if entries[earlier].is_won_by(request) and entries[later].is_won_by(other) {
              is_before(order, request, other)
            }
          }
        }
      }
    }
}

pub spec fn Circle.is_won_by(self, request: Request) -> Bool { @members.first() == request.id }

// Whether the entry names the members of this circle, once each, and only those whom its winner
// passes, and the winner wins no shorter circle.
pub spec fn Policy.is_entry_for(
  self,
  entry: Circle,
  members: [Request],
  order: [Request],
  now: Moment,
) -> Bool {
  @is_circle(members, order, now)
    and entry.members == members.map(member => member.id)
    and entry.members.all_distinct(id => id)
    and @wins_none_shorter(members, order, now)
    and every id in entry.passed {
      any other in order { other.id == id and @passes(members[0], other, order, now) }
    }
}

pub spec fn Policy.wins_none_shorter(
  self,
  members: [Request],
  order: [Request],
  now: Moment,
) -> Bool {
  opaque
  every other: Sequence {
    if @is_circle(other.members, order, now) and other.members.first() == members.first() {
      members.size <= other.members.size
    }
  }
}

// A list of waits has everyone who still holds or stands in the held request's zones, and each
// rival released into them whom no rule tells apart from it. `follows_rules` covers the other
// rivals.
pub spec fn Decision.names_everyone_in_the_way(
  self,
  policy: Policy,
  moving: [Request],
  waiting: [Request],
  now: Moment,
) -> Bool {
  every held in @held {
    (every other in moving {
      if policy.needs_remaining(held.request, other) or policy.has_in_way(held.request, other) {
        held.waits_for.has(Wait { id: other.id, reason: :under_way })
      }
    })
      and (every other in waiting {
        if policy.has_in_way(held.request, other) {
          held.waits_for.has(Wait { id: other.id, reason: :in_the_way })
        }
      })
      and every other in @go {
        if policy.are_rivals(held.request, other, waiting)
            and policy.leaves_open(held.request, other, now) {
          held.waits_for.has(Wait { id: other.id, reason: :unsettled })
        }
      }
  }
}

// Those released are in the clearing order. Whoever is held with no rule against them, and nobody
// in their way, is after someone whom they wait for in that order.
pub spec fn Decision.follows_order(self, order: [Request]) -> Bool {
  (every later in 0..@go.size {
    every earlier in 0..later { is_before(order, @go[earlier], @go[later]) }
  })
    and every held in @held {
      if every wait in held.waits_for { wait.reason == :unsettled } {
        any other in @go {
          is_before(order, other, held.request)
            and held.waits_for.has(Wait { id: other.id, reason: :unsettled })
        }
      }
    }
}

// The clearing order breaks the ties and the circles, and each circle's winner is reported.
pub spec fn Decision.clears_the_way(self, policy: Policy, waiting: [Request], now: Moment) -> Bool {
  opaque
  any order: Sequence {
    policy.is_clearing_order(order.members, waiting)
      and @follows_order(order.members)
      and @breaks_just_the_circles(policy, order.members, now)
      and policy.are_reported(@circles, order.members, now)
  }
}

pub spec fn are_last(held: [Held], ids: [Text]) -> Bool {
  ids.size <= held.size and every at, id in ids { held[held.size - ids.size + at].request.id == id }
}

// None of the first `count` waits for themselves or for someone later in the list.
pub spec fn has_no_circle(held: [Held], count: Int) -> Bool {
  every later in 0..held.size {
    every earlier in 0..=later {
      earlier >= count
        or every wait in held[earlier].waits_for { wait.id != held[later].request.id }
    }
  }
}

// Whether each of the held at these positions waits for the next, and the last is the first again.
pub spec fn goes_round(held: [Held], stops: [Int]) -> Bool {
  stops.size > 1
    and stops[0] == stops[stops.size - 1]
    and (every stop in stops { 0 <= stop < held.size })
    and every at in 1..stops.size {
      any wait in held[stops[at - 1]].waits_for { wait.id == held[stops[at]].request.id }
    }
}

// Waits never go round in a circle, except among one jam's members.
pub spec fn Policy.only_jams_go_round(self, held: [Held], waiting: [Request]) -> Bool {
  opaque
  every walk: Walk {
    if goes_round(held, walk.stops) {
      first = held[walk.stops[0]].request
      every stop in walk.stops {
        @is_stuck(held[stop].request, waiting)
          and (held[stop].request == first or @are_jammed(first, held[stop].request, waiting))
      }
    }
  }
}

// Whether these are movements of the policy's that share a zone. One that has a zone shares it with
// itself.
pub spec fn Policy.share_a_zone(self, first: Text, second: Text) -> Bool {
  @movements.has(first)
    and @movements.has(second)
    and zones.overlap(@definition(first).zones, @definition(second).zones)
}

pub spec fn Policy.conflict(self, first: Text, second: Text) -> Bool {
  first != second and @share_a_zone(first, second)
}

pub spec fn lists_conflict(conflicts: [Conflict], first: Text, second: Text) -> Bool {
  any conflict in conflicts { conflict.first == first and conflict.second == second }
}

pub spec fn Policy.is_real(self, gap: Gap) -> Bool {
  @share_a_zone(gap.conflict.first, gap.conflict.second)
    and gap.cases.size > 0
    and every case in gap.cases { @is_real_case(gap.conflict, case) }
}

// Whether the two differ in movement or in class, no rule settles them when both have just arrived,
// and the case is marked as depending on timing just if some timing would have a rule settle them.
pub spec fn Policy.is_real_case(self, conflict: Conflict, case: Case) -> Bool {
  arrived = Moment.epoch()
  first = Request { id: "", movement: conflict.first, class: case.first_class, arrived }
  second = Request { id: "", movement: conflict.second, class: case.second_class, arrived }
  @knows(first)
    and @knows(second)
    and differ(first, second)
    and (every now: Moment { not @settles(first, second, all_at(now)) })
    and case.depends_on_timing == any timing: Timing { @settles(first, second, timing) }
}

// When each of two requests arrived, and when the rules are asked about them.
pub spec data Timing { first: Moment, second: Moment, now: Moment }

pub spec fn all_at(now: Moment) -> Timing { Timing { first: now, second: now, now } }

// Whether a rule would tell the two apart, if they had this timing.
pub spec fn Policy.settles(self, first: Request, second: Request, timing: Timing) -> Bool {
  not @leaves_open(
    Request { ..first, arrived: timing.first },
    Request { ..second, arrived: timing.second },
    timing.now,
  )
}

// Whether something other than timing or the tie-break could tell the two apart.
pub spec fn differ(first: Request, second: Request) -> Bool {
  first.movement != second.movement or first.class != second.class
}

// Whether a gap has the movements and the classes of these two requests, in this order.
pub spec fn lists_gap(gaps: [Gap], first: Request, second: Request) -> Bool {
  any gap in gaps {
    gap.conflict.first == first.movement
      and gap.conflict.second == second.movement
      and has_case(gap.cases, first.class, second.class)
  }
}

pub spec fn has_case(cases: [Case], first_class: Text, second_class: Text) -> Bool {
  any case in cases {
    case.first_class == first_class and case.second_class == second_class
  }
}
