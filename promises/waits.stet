// What it means for a decision's waits to be true, to leave out nobody, and not to go round.

part of yields

// Everyone who is held waits for someone, and each wait has a true reason.
pub spec fn Decision.is_explained(
  self,
  policy: Policy,
  moving: [Request],
  waiting: [Request],
  now: Moment,
) -> Bool {
  every held in @held {
    held.waits_for.size > 0 and every wait in held.waits_for {
      any other in moving + waiting {
        other.id == wait.id
          and @is_true_reason(policy, wait.reason, held.request, other, moving, waiting, now)
      }
    }
  }
}

pub spec fn Decision.is_true_reason(
  self,
  policy: Policy,
  reason: Reason,
  request: Request,
  other: Request,
  moving: [Request],
  waiting: [Request],
  now: Moment,
) -> Bool {
  rules_apply = policy.are_rivals(request, other, waiting)
  match reason {
    :under_way => moving.has(other)
      and (policy.needs_remaining(request, other) or policy.has_in_way(request, other))
    :in_the_way => waiting.has(other) and policy.has_in_way(request, other)
    :rule(rule) => rules_apply and policy.must_yield(rule, request, other, now)
    :circle(rule) => rules_apply and policy.must_yield(rule, other, request, now)
    :unsettled => rules_apply and @go.has(other) and policy.leaves_open(request, other, now)
  }
}

// A list of waits has everyone who still holds or stands in the held request's zones, and each
// rival released into them whom no rule tells apart from it. `follows_rules` covers the other
// rivals.
pub spec fn Decision.names_everyone_in_the_way(
  self,
  policy: Policy,
  moving: [Request],
  waiting: [Request],
  now: Moment,
) -> Bool {
  every held in @held {
    (every other in moving {
      if policy.needs_remaining(held.request, other) or policy.has_in_way(held.request, other) {
        held.waits_for.has(Wait { id: other.id, reason: :under_way })
      }
    })
      and (every other in waiting {
        if policy.has_in_way(held.request, other) {
          held.waits_for.has(Wait { id: other.id, reason: :in_the_way })
        }
      })
      and every other in @go {
        if policy.are_rivals(held.request, other, waiting)
            and policy.leaves_open(held.request, other, now) {
          held.waits_for.has(Wait { id: other.id, reason: :unsettled })
        }
      }
  }
}

// Whoever must yield is held for that reason, unless the other is told that it lost in a circle.
// `breaks_just_the_circles` says this too, and also which of the two happens. This one is kept
// since it doesn't rest on the long definitions of a circle and the clearing order. So even with a
// slip in those, no rule could be dropped silently.
pub spec fn Decision.follows_rules(self, policy: Policy, waiting: [Request], now: Moment) -> Bool {
  every request in waiting {
    every other in waiting {
      every rule in 0..policy.rules.size {
        if policy.are_rivals(request, other, waiting)
            and policy.must_yield(rule, request, other, now) {
          @has_wait(request, other, :rule(rule)) or @has_wait(other, request, :circle(rule))
        }
      }
    }
  }
}

pub spec fn Decision.has_wait(self, request: Request, other: Request, reason: Reason) -> Bool {
  any held in @held {
    held.request == request and held.waits_for.has(Wait { id: other.id, reason })
  }
}

// None of the first `count` waits for themselves or for someone later in the list.
pub spec fn has_no_circle(held: [Held], count: Int) -> Bool {
  every later in 0..held.size {
    every earlier in 0..=later {
      earlier >= count
        or every wait in held[earlier].waits_for { wait.id != held[later].request.id }
    }
  }
}

// Waits never go round in a circle, except among one jam's members.
pub spec fn Policy.only_jams_go_round(self, held: [Held], waiting: [Request]) -> Bool {
  opaque
  every walk: Walk {
    if goes_round(held, walk.stops) {
      first = held[walk.stops[0]].request
      every stop in walk.stops {
        @is_stuck(held[stop].request, waiting)
          and (held[stop].request == first or @are_jammed(first, held[stop].request, waiting))
      }
    }
  }
}

// Whether each of the held at these positions waits for the next, and the last is the first again.
pub spec fn goes_round(held: [Held], stops: [Int]) -> Bool {
  stops.size > 1
    and stops[0] == stops[stops.size - 1]
    and (every stop in stops { 0 <= stop < held.size })
    and every at in 1..stops.size {
      any wait in held[stops[at - 1]].waits_for { wait.id == held[stops[at]].request.id }
    }
}
