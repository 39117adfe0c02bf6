// Why those who are moving make no difference to the circles, the jams or who is stuck. Each is
// worked out from the queue, and the circles from a list of steps that only the queue decides.

part of yields

// The steps from i, first to those it yields to and then to those in its way, each in rising order.
spec fn steps_among(free: [Party], rules: [Rule], now: Moment, i: Int) -> [Int] {
  everyone = range_list(0, free.size)
  everyone.filter(j => yields_among(free, rules, now, i, j))
    + everyone.filter(j => is_blocked_by(free, free.size, i, j))
}

spec fn yields_among(free: [Party], rules: [Rule], now: Moment, i: Int, j: Int) -> Bool {
  are_rivals(free, free.size, i, j)
    and any rule in 0..rules.size { is_deciding(rules, rule, free[i], free[j], now) }
}

spec fn are_steps_among(free: [Party], rules: [Rule], now: Moment, steps: [List<Int>]) -> Bool {
  steps.size == free.size and every i, next in steps { next == steps_among(free, rules, now, i) }
}

proof fn Scene.steps_among_the_free(self, i: Int, ruled: [Int], in_way: [Int]) {
  require 0 <= i < @free_count
  require ruled.strictly_sorted((j, k) => j < k), every j: Int { ruled.has(j) == @must_yield(i, j) }
  require in_way.strictly_sorted((j, k) => j < k)
  require every j: Int { in_way.has(j) == (j < @free_count and @is_blocked_by(i, j)) }
  claim ruled + in_way == steps_among(@parties[..@free_count], @rules, @now, i)

  free = @parties[..@free_count]
  are_just_those(ruled, free.size, j => yields_among(free, @rules, @now, i, j))
  are_just_those(in_way, free.size, j => is_blocked_by(free, free.size, i, j))
}

proof fn are_just_those(rising: [Int], count: Int, is_wanted: fn(Int) -> Bool) {
  require count >= 0, rising.strictly_sorted((j, k) => j < k)
  require every j in rising { 0 <= j < count }
  require every j in 0..count { rising.has(j) == is_wanted(j) }
  claim rising == range_list(0, count).filter(is_wanted)

  wanted = range_list(0, count).filter(is_wanted)
  prove every j in rising { wanted.has(j) } by { prove range_list(0, count)[j] == j }
  same_members_sorted(rising, wanted, (j, k) => j < k)
}

spec fn are_reports_of(free: [Party], entries: [Circle], found: [circles.Circle]) -> Bool {
  entries.size == found.size and every at, entry in entries {
    are_ids_at(free, entry.members, found[at].members)
      and are_ids_at(free, entry.passed, found[at].passed)
  }
}

spec fn are_circles_by(
  free: [Party],
  rules: [Rule],
  now: Moment,
  steps: [List<Int>],
  entries: [Circle],
) -> Bool {
  are_steps_among(free, rules, now, steps)
    and walks.is_well_formed(steps)
    and circles.line_up(steps) returns _
    and are_reports_of(free, entries, circles.line_up(steps).circles)
}

// Whether the circles, the jams and the stuck are those that the waiting alone would give. Only one
// answer can be like that, which is what proved.stet relies on.
internal spec fn Decision.comes_from_the_waiting(
  self,
  policy: Policy,
  waiting: [Request],
  now: Moment,
) -> Bool {
  opaque
  any ranked: List<Party> { @comes_from(policy, ranked, waiting, now) }
}

// The same, given those who wait in tie-break order.
spec fn Decision.comes_from(
  self,
  policy: Policy,
  ranked: [Party],
  waiting: [Request],
  now: Moment,
) -> Bool {
  policy.is_ranking_of(ranked, waiting) and policy.queue(ranked, waiting) returns _ and {
    queue = policy.queue(ranked, waiting)
    @jams == queue.jams
      and @stuck == queue.stuck.map(party => party.request.id)
      and any steps: List<List<Int>> {
        are_circles_by(queue.free, policy.rules, now, steps, @circles)
      }
  }
}

proof fn Policy.has_one_ranking(self, one: [Party], other: [Party], requests: [Request]) {
  require @is_ranking_of(one, requests), @is_ranking_of(other, requests)
  claim identical(one, other)

  same_members_sorted(
    one.map(party => party.request),
    other.map(party => party.request),
    (a, b) => @wins_tie(a, b),
  )
}

proof fn Decision.agrees_given_ranking(
  self,
  other: Decision,
  policy: Policy,
  ranked: [Party],
  waiting: [Request],
  now: Moment,
) {
  require @comes_from(policy, ranked, waiting, now), other.comes_from(policy, ranked, waiting, now)
  claim @jams == other.jams and @stuck == other.stuck
  claim @circles == other.circles
}

internal proof fn Decision.agrees_with(
  self,
  other: Decision,
  policy: Policy,
  waiting: [Request],
  now: Moment,
) {
  require @comes_from_the_waiting(policy, waiting, now),
    other.comes_from_the_waiting(policy, waiting, now)
  claim @jams == other.jams and @stuck == other.stuck
  claim @circles == other.circles

  prove every one: List<Party> {
    every another: List<Party> {
      if @comes_from(policy, one, waiting, now)
          and other.comes_from(policy, another, waiting, now) {
        @jams == other.jams and @stuck == other.stuck and @circles == other.circles
      }
    }
  } by {
    policy.has_one_ranking(one, another, waiting)
    @agrees_given_ranking(other, policy, one, waiting, now)
  }
}
