// What `conflicts` and `unsettled` have to list, and what they may.

part of yields

pub spec fn Policy.conflict(self, first: Text, second: Text) -> Bool {
  first != second and @share_a_zone(first, second)
}

// Whether these are movements of the policy's that share a zone. One that has a zone shares it with
// itself.
pub spec fn Policy.share_a_zone(self, first: Text, second: Text) -> Bool {
  @movements.has(first)
    and @movements.has(second)
    and zones.overlap(@definition(first).zones, @definition(second).zones)
}

pub spec fn lists_conflict(conflicts: [Conflict], first: Text, second: Text) -> Bool {
  any conflict in conflicts { conflict.first == first and conflict.second == second }
}

pub spec fn Policy.is_real(self, gap: Gap) -> Bool {
  @share_a_zone(gap.conflict.first, gap.conflict.second)
    and gap.cases.size > 0
    and every case in gap.cases { @is_real_case(gap.conflict, case) }
}

// Whether the two differ in movement or in class, no rule settles them when both have just arrived,
// and the case is marked as depending on timing just if some timing would have a rule settle them.
pub spec fn Policy.is_real_case(self, conflict: Conflict, case: Case) -> Bool {
  arrived = Moment.epoch()
  first = Request { id: "", movement: conflict.first, class: case.first_class, arrived }
  second = Request { id: "", movement: conflict.second, class: case.second_class, arrived }
  @knows(first)
    and @knows(second)
    and differ(first, second)
    and (every now: Moment { not @settles(first, second, all_at(now)) })
    and case.depends_on_timing == any timing: Timing { @settles(first, second, timing) }
}

// When each of two requests arrived, and when the rules are asked about them.
pub spec data Timing { first: Moment, second: Moment, now: Moment }

pub spec fn all_at(now: Moment) -> Timing { Timing { first: now, second: now, now } }

// Whether a rule would tell the two apart, if they had this timing.
pub spec fn Policy.settles(self, first: Request, second: Request, timing: Timing) -> Bool {
  not @leaves_open(
    Request { ..first, arrived: timing.first },
    Request { ..second, arrived: timing.second },
    timing.now,
  )
}

// Whether something other than timing or the tie-break could tell the two apart.
pub spec fn differ(first: Request, second: Request) -> Bool {
  first.movement != second.movement or first.class != second.class
}

// Whether a gap has the movements and the classes of these two requests, in this order.
pub spec fn lists_gap(gaps: [Gap], first: Request, second: Request) -> Bool {
  any gap in gaps {
    gap.conflict.first == first.movement
      and gap.conflict.second == second.movement
      and has_case(gap.cases, first.class, second.class)
  }
}

pub spec fn has_case(cases: [Case], first_class: Text, second_class: Text) -> Bool {
  any case in cases {
    case.first_class == first_class and case.second_class == second_class
  }
}
