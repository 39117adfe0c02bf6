// Finds the conflicts that the rules leave open, before any traffic does.

part of yields

// Two conflicting movements, or one movement twice, and each pair of classes for which the rules
// may not settle them.
pub data Gap { conflict: Conflict, cases: List<Case> }

// If `depends_on_timing` is true, a rule settles the case for some arrivals and waiting times, but
// not when both have just arrived. If it's false, no rule ever does.
pub data Case { first_class: Text, second_class: Text, depends_on_timing: Bool }

// Lists the pairs of movements that share a zone, and that the rules don't always settle. A
// movement is paired with itself too, for requests of two different classes.
pub fn Policy.unsettled(self) -> List<Gap> {
  claim terminates
  claim every gap in result { @is_real(gap) }
  claim every first: Request {
    every second: Request {
      every now: Moment {
        if @knows(first)
            and @knows(second)
            and @share_a_zone(first.movement, second.movement)
            and differ(first, second)
            and @leaves_open(first, second, now) {
          lists_gap(result, first, second) or lists_gap(result, second, first)
        }
      }
    }
  } by {
    spec tried = @find_conflicts(with_itself: @classes.size > 1)
    @open_pair_is_listed(result, tried, first, second, now)
    @open_pair_is_listed(result, tried, second, first, now)
  }

  // With one class, no movement can have a case against itself.
  conflicts = @find_conflicts(with_itself: @classes.size > 1)
  var gaps = List<Gap>()
  for at, conflict in conflicts {
    invariant every done in conflicts[..at] { @covers(gaps, done) }
    invariant every gap in gaps { @is_real(gap) }

    cases = @open_cases(@movement(conflict.first), @movement(conflict.second))
    prove every case in cases { @is_real_case(conflict, case) } by { @case_is_real(conflict, case) }
    if not cases.is_empty() { gaps.push(Gap { conflict, cases }) }
  }

  gaps
}

fn Policy.movement(self, name: Text) -> read Movement {
  proved require @movements.has(name)

  @movements.get(name) else never
}

fn Policy.open_cases(self, first: Movement, second: Movement) -> List<Case> {
  proved require if first.name == second.name { first == second }
  claim @has_open_cases(result, first, second)
  claim every case in result {
    @classes.has(case.first_class)
      and @classes.has(case.second_class)
      and (first.name != second.name or case.first_class != case.second_class)
      and @is_open_on_arrival(first, case.first_class, second, case.second_class)
      and @is_timed_truly(case, first, second)
  }

  classes = @classes.keys()
  var cases = List<Case>()
  for at, first_class in classes {
    invariant every done in classes[..at] {
      every class in classes { @covers_case(cases, first, done, second, class) }
    }

    // Against itself, a movement has each pair of different classes once.
    others = if first.name == second.name { classes[at + 1..] } else { classes[..] }
    cases.append(
      others.filter_map(second_class => @open_case(first, first_class, second, second_class))
    )
  }

  cases
}

// It's enough to try two who have both just arrived. A rule that settles those doesn't look at the
// time, so it settles every other timing too.
fn Policy.open_case(
  self,
  first: Movement,
  first_class: Text,
  second: Movement,
  second_class: Text,
) -> Case? {
  claim (result is not none) == @is_open_on_arrival(first, first_class, second, second_class)
  claim if result is some(case) {
    case.first_class == first_class
      and case.second_class == second_class
      and @is_timed_truly(case, first, second)
  }

  first_request = just_arrived(first.name, first_class)
  second_request = just_arrived(second.name, second_class)
  one = Party { request: first_request, movement: first }
  other = Party { request: second_request, movement: second }
  if ruling_between(@rules, one, other, Moment.epoch()) is not :unsettled { return none }

  depends_on_timing = @rules.any(rule => rule.can_settle_by_timing(one, other))
  Case { first_class, second_class, depends_on_timing }
}

fn just_arrived(movement: Text, class: Text) -> Request {
  Request { id: "", movement, class, arrived: Moment.epoch() }
}

// The time from the earliest Moment to the latest, which is also the largest Duration.
const longest_span: Duration = (1 << 60) * 1us

// Whether a rule that doesn't tell the two apart when both have just arrived ever does.
fn Rule.can_settle_by_timing(self, one: Party, other: Party) -> Bool {
  proved require @asks_no_negative_wait() and not @tells_apart(one, other, all_at(Moment.epoch()))
  claim result == any timing: Timing { @tells_apart(one, other, timing) } by {
    prove if result { @tells_apart(one, other, @best_timing(one, other)) }
  }

  match self {
    :yields(lower, higher) => {
      forward = lower.describes(one) and higher.describes(other)
      backward = lower.describes(other) and higher.describes(one)

      // If it fits both ways round, only a difference in the waits that it asks for can help.
      forward != backward or (forward and lower.waited_at_least != higher.waited_at_least)
    }
    :by_class(_) | :by_approach(_) => false
    :first_come(margin) => margin < longest_span
    :overdue(_) => true
  }
}
