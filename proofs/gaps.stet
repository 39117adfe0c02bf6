// Why trying one timing for each pair finds every gap.

part of yields

// Whether the rules leave this case open when both have just arrived.
spec fn Policy.is_open_on_arrival(
  self,
  first: Movement,
  first_class: Text,
  second: Movement,
  second_class: Text,
) -> Bool {
  is_silent(
    @rules,
    Party { request: just_arrived(first.name, first_class), movement: first },
    Party { request: just_arrived(second.name, second_class), movement: second },
    Moment.epoch(),
  )
}

spec fn Policy.has_open_cases(self, cases: [Case], first: Movement, second: Movement) -> Bool {
  every first_class in @classes {
    every second_class in @classes {
      @covers_case(cases, first, first_class, second, second_class)
    }
  }
}

// Whether the case is listed, if it's open. For a movement against itself, it may be listed either
// way round, and needn't be if the classes are the same.
spec fn Policy.covers_case(
  self,
  cases: [Case],
  first: Movement,
  first_class: Text,
  second: Movement,
  second_class: Text,
) -> Bool {
  if @is_open_on_arrival(first, first_class, second, second_class) {
    has_case(cases, first_class, second_class)
      or (first.name == second.name
        and (first_class == second_class or has_case(cases, second_class, first_class)))
  }
}

spec fn Policy.covers(self, gaps: [Gap], conflict: Conflict) -> Bool {
  first = @definition(conflict.first)
  second = @definition(conflict.second)
  @has_open_cases([], first, second) or any gap in gaps {
    gap.conflict == conflict and @has_open_cases(gap.cases, first, second)
  }
}

proof fn Policy.open_pair_is_listed(
  self,
  gaps: [Gap],
  conflicts: [Conflict],
  first: Request,
  second: Request,
  now: Moment,
) {
  require every conflict in conflicts { @covers(gaps, conflict) }
  claim if @knows(first)
      and @knows(second)
      and differ(first, second)
      and @leaves_open(first, second, now)
      and lists_conflict(conflicts, first.movement, second.movement) {
    lists_gap(gaps, first, second) or lists_gap(gaps, second, first)
  }

  if @knows(first) and @knows(second) and @leaves_open(first, second, now) {
    // A rule that settles two who have just arrived asks for no wait, so it would settle these too.
    @is_open_on_arrival_too(first, second, now)
  }
}

proof fn Policy.is_open_on_arrival_too(self, first: Request, second: Request, now: Moment) {
  require @leaves_open(first, second, now)
  claim @is_open_on_arrival(
    @definition(first.movement),
    first.class,
    @definition(second.movement),
    second.class,
  )
}

spec fn Policy.is_timed_truly(self, case: Case, first: Movement, second: Movement) -> Bool {
  one = Party { request: just_arrived(first.name, case.first_class), movement: first }
  other = Party { request: just_arrived(second.name, case.second_class), movement: second }
  case.depends_on_timing == any timing: Timing {
    not is_silent(@rules, one.arriving(timing.first), other.arriving(timing.second), timing.now)
  }
}

proof fn Policy.case_is_real(self, conflict: Conflict, case: Case) {
  spec first = @definition(conflict.first)
  spec second = @definition(conflict.second)

  require @is_open_on_arrival(first, case.first_class, second, case.second_class)
  require @is_timed_truly(case, first, second)

  spec one = just_arrived(conflict.first, case.first_class)
  spec other = just_arrived(conflict.second, case.second_class)
  claim every now: Moment { not @settles(one, other, all_at(now)) }
  claim case.depends_on_timing == any timing: Timing { @settles(one, other, timing) }
}

spec fn Rule.asks_no_negative_wait(self) -> Bool {
  if self is :yields(lower, higher) { lower.waited_at_least >= 0s and higher.waited_at_least >= 0s }
}

spec fn Party.arriving(self, arrived: Moment) -> Party {
  Party { request: Request { ..@request, arrived }, movement: @movement }
}

spec fn Rule.tells_apart(self, one: Party, other: Party, timing: Timing) -> Bool {
  first = one.arriving(timing.first)
  second = other.arriving(timing.second)
  @tells_to_yield(first, second, timing.now) != @tells_to_yield(second, first, timing.now)
}

// The timing to try, to see whether a rule can tell two apart.
spec fn Rule.best_timing(self, one: Party, other: Party) -> Timing {
  earliest = Moment.epoch() - (1 << 59) * 1us
  now = Moment.epoch() + (1 << 59) * 1us
  if self is :yields(lower, higher) {
    (first, second) = if lower.describes(one) and higher.describes(other) {
      (lower, higher)
    } else {
      (higher, lower)
    }

    Timing { first: now - first.waited_at_least, second: now - second.waited_at_least, now }
  } else {
    Timing { first: earliest, second: now, now }
  }
}

spec fn Policy.lists_every_conflict(self, conflicts: [Conflict], with_itself: Bool) -> Bool {
  every first: Text {
    every second: Text {
      if @share_a_zone(first, second) and (with_itself or first != second) {
        lists_conflict(conflicts, first, second) or lists_conflict(conflicts, second, first)
      }
    }
  }
}

proof fn Policy.conflicts_are_complete(
  self,
  movements: [Movement],
  pairs: [(Int, Int)],
  conflicts: [Conflict],
  with_itself: Bool,
) {
  require identical(movements, @movements.values()[..]), conflicts.size == pairs.size
  require every pair: (Int, Int) {
    pairs.has(pair)
      == zones.is_overlapping_pair(pair, movements.map(movement => movement.zones[..]), with_itself)
  }

  require every at, pair in pairs {
    0 <= pair.0 <= pair.1 < movements.size
      and conflicts[at].first == movements[pair.0].name
      and conflicts[at].second == movements[pair.1].name
  }

  claim every first: Text {
    every second: Text {
      if @share_a_zone(first, second) and (with_itself or first != second) {
        lists_conflict(conflicts, first, second) or lists_conflict(conflicts, second, first)
      }
    }
  } by {
    if movements.find(@definition(first)) is some(i)
        and movements.find(@definition(second)) is some(j) {
      prove pairs.has((i, j)) or pairs.has((j, i))
    }
  }
}
