// What each step in scene.stet does, in terms of positions, and why that keeps the promises.

part of yields

spec fn Scene.are_rivals(self, i: Int, j: Int) -> Bool { are_rivals(@parties, @free_count, i, j) }

spec fn Scene.is_blocked_by(self, i: Int, j: Int) -> Bool {
  is_blocked_by(@parties, @waiting_count, i, j)
}

// Whether exactly those go who have nobody to wait for.
spec fn Scene.is_settled(self, line: Line, goes: [Bool]) -> Bool {
  goes.size <= @free_count == line.places.size and every i, may_go in goes {
    may_go == every j in 0..@parties.size { not @is_held_by(i, j, line, goes) }
  }
}

spec fn Scene.is_held_by(self, i: Int, j: Int, line: Line, goes: [Bool]) -> Bool {
  @is_blocked_by(i, j)
    or (@free_count <= line.places.size
      and @are_rivals(i, j)
      and if is_silent(@rules, @parties[i], @parties[j], @now) {
        j < goes.size and goes[j]
      } else {
        line.place(j) < line.place(i)
      })
}

proof fn Scene.settle_next(self, line: Line, goes: [Bool], may_go: Bool) {
  require @is_settled(line, goes), goes.size < @free_count
  require may_go == every j in 0..@parties.size { not @is_held_by(goes.size, j, line, goes) }
  claim @is_settled(line, goes + [may_go])
  claim if @favors_earlier(line, goes) { @favors_earlier(line, goes + [may_go]) }
}

spec fn Scene.explains(self, reason: Reason, i: Int, j: Int) -> Bool {
  0 <= i < @parties.size and 0 <= j < @parties.size and match reason {
    :under_way => j >= @waiting_count and @is_blocked_by(i, j)
    :in_the_way => j < @waiting_count and @is_blocked_by(i, j)
    :rule(rule) => @are_rivals(i, j) and is_deciding(@rules, rule, @parties[i], @parties[j], @now)
    :circle(rule) => @are_rivals(i, j) and is_deciding(@rules, rule, @parties[j], @parties[i], @now)
    :unsettled => @are_rivals(i, j) and is_silent(@rules, @parties[i], @parties[j], @now)
  }
}

spec fn Scene.is_wait_for(self, wait: Wait, i: Int, j: Int) -> Bool {
  @explains(wait.reason, i, j) and wait.id == @parties[j].request.id
}

spec fn Scene.lists_waits(self, waits: [Wait], i: Int, line: Line, goes: [Bool]) -> Bool {
  (every wait in waits {
    any j in 0..@parties.size { @is_held_by(i, j, line, goes) and @is_wait_for(wait, i, j) }
  })
    and every j in 0..@parties.size {
      if @is_held_by(i, j, line, goes) {
        any wait in waits { @is_wait_for(wait, i, j) }
      }
    }
}

spec fn Scene.lists_released(self, go: [Request], goes: [Bool]) -> Bool {
  goes.size == @free_count
    and go.size == goes.count_of(true)
    and (every request in go {
      any i in 0..goes.size { goes[i] and @parties[i].request == request }
    })
    and every i in 0..goes.size {
      if goes[i] { go.has(@parties[i].request) }
    }
}

spec fn is_held_in_line(order: [Int], line: Line, goes: [Bool]) -> Bool {
  goes.size == line.places.size
    and order.size == goes.count_of(false)
    and (every i: Int { order.has(i) == (0 <= i < goes.size and not goes[i]) })
    and (every i in order { 0 <= i < goes.size })
    and every later in 0..order.size {
      every k in 0..later { line.place(order[k]) <= line.place(order[later]) }
    }
}

spec fn Scene.is_held(self, i: Int, goes: [Bool]) -> Bool {
  0 <= i < @waiting_count and (i >= goes.size or not goes[i])
}

spec fn Scene.is_entry_for(self, entry: Held, i: Int, line: Line, goes: [Bool]) -> Bool {
  @is_held(i, goes)
    and entry.request == @parties[i].request
    and @lists_waits(entry.waits_for, i, line, goes)
}

spec fn Scene.lists_held(self, held: [Held], line: Line, goes: [Bool]) -> Bool {
  goes.size == @free_count == line.places.size
    and held.size == goes.count_of(false) + @waiting_count - @free_count
    and (every entry in held {
      any i in 0..@waiting_count { @is_entry_for(entry, i, line, goes) }
    })
    and (every i in 0..@waiting_count {
      not @is_held(i, goes) or any entry in held { @is_entry_for(entry, i, line, goes) }
    })
}

spec fn Scene.ends_with_stuck(self, held: [Held]) -> Bool {
  first = held.size - (@waiting_count - @free_count)
  first >= 0 and every at in first..held.size {
    held[at].request == @parties[@free_count + at - first].request
  }
}

// Whether these are the entries for those in `free`, and then for the stuck.
spec fn Scene.are_entries_for(self, held: [Held], free: [Int], line: Line, goes: [Bool]) -> Bool {
  goes.size == @free_count
    and is_held_in_line(free, line, goes)
    and held.size == free.size + @waiting_count - @free_count
    and every at, entry in held {
      @is_entry_for(
        entry,
        if at < free.size { free[at] } else { @free_count + at - free.size },
        line,
        goes,
      )
    }
}

proof fn Scene.holds_everyone(self, held: [Held], free: [Int], line: Line, goes: [Bool]) {
  require @are_entries_for(held, free, line, goes)
  claim @lists_held(held, line, goes) and @ends_with_stuck(held)

  prove every at, i in free { @is_entry_for(held[at], i, line, goes) }
  prove every i in @free_count..@waiting_count {
    @is_entry_for(held[free.size + i - @free_count], i, line, goes)
  }
}

spec fn Scene.has_distinct_ids(self) -> Bool {
  every i in 0..@parties.size {
    every j in 0..@parties.size { i == j or @parties[i].request.id != @parties[j].request.id }
  }
}

// Whether the parties at these positions are just these requests.
spec fn Scene.has_between(self, from: Int, to: Int, requests: [Request]) -> Bool {
  0 <= from <= to <= @parties.size
    and requests.size == to - from
    and (every i in from..to { requests.has(@parties[i].request) })
    and every request in requests {
      any i in from..to { @parties[i].request == request }
    }
}

// Whether this is the scene for these arguments of `decide`.
spec fn Scene.is_for(self, policy: Policy, moving: [Request], waiting: [Request]) -> Bool {
  identical(@rules, policy.rules[..])
    and @has_distinct_ids()
    and @has_between(0, @waiting_count, waiting)
    and @has_between(@waiting_count, @parties.size, moving)
    and (every party in @parties { identical(party, policy.as_party(party.request)) })
    and every i in 0..@waiting_count {
      policy.is_stuck(@parties[i].request, waiting) == (i >= @free_count)
    }
}

proof fn Queue.has_the_free(self, policy: Policy, waiting: [Request]) {
  require @is_for(policy, waiting)
  claim every i, party in @free + @stuck {
    policy.is_stuck(party.request, waiting) == (i >= @free.size)
  }

  claim @free.is_empty() == every request in waiting { policy.is_stuck(request, waiting) }
}

proof fn Scene.is_for_its_parties(
  self,
  policy: Policy,
  moving: [Request],
  waiting: [Request],
  queue: Queue,
  under_way: [Party],
) {
  require identical(@rules, policy.rules[..]),
    identical(@parties, queue.free + queue.stuck + under_way)
  require @free_count == queue.free.size, @waiting_count == queue.free.size + queue.stuck.size
  require (waiting + moving).all_distinct(request => request.id)
  require policy.are_all_of(queue.free + queue.stuck, waiting), policy.are_all_of(under_way, moving)
  require every i, party in queue.free + queue.stuck {
    policy.is_stuck(party.request, waiting) == (i >= queue.free.size)
  }

  claim @is_for(policy, moving, waiting)
}

// Whether whoever waits in the way of someone free is free too, and is ahead of them in the line.
spec fn Scene.is_behind_blockers(self, line: Line) -> Bool {
  line.places.size == @free_count and every i in 0..@free_count {
    every j in 0..@waiting_count {
      if @is_blocked_by(i, j) { j < @free_count and line.places[j] < line.places[i] }
    }
  }
}

proof fn Scene.waits_lead_forward(self, held: [Held], free: [Int], line: Line, goes: [Bool]) {
  require @are_entries_for(held, free, line, goes)
  claim if @has_distinct_ids() and @is_behind_blockers(line) { has_no_circle(held, free.size) }
}

// Whether the scene's words for two positions mean what the promises' do for their requests.
spec fn Scene.agrees_on(self, policy: Policy, waiting: [Request], i: Int, j: Int) -> Bool {
  require 0 <= i < @waiting_count, 0 <= j < @parties.size

  request = @parties[i].request
  other = @parties[j].request
  @is_blocked_by(i, j)
      == (policy.has_in_way(request, other)
        or (j >= @waiting_count and policy.needs_remaining(request, other)))
    and @are_rivals(i, j)
      == (i < @free_count and j < @free_count and policy.contend(request, other))
    and @are_rivals(i, j) == (j < @waiting_count and policy.are_rivals(request, other, waiting))
}

proof fn Scene.translates(
  self,
  policy: Policy,
  moving: [Request],
  waiting: [Request],
  i: Int,
  j: Int,
) {
  require @is_for(policy, moving, waiting), 0 <= i < @waiting_count, 0 <= j < @parties.size
  claim @agrees_on(policy, waiting, i, j)
}

// Whether the decision was put together from these steps, for these arguments of `decide`.
spec fn Scene.led_to(
  self,
  policy: Policy,
  moving: [Request],
  waiting: [Request],
  line: Line,
  goes: [Bool],
  decision: Decision,
) -> Bool {
  @is_for(policy, moving, waiting)
    and @is_behind_blockers(line)
    and @is_settled(line, goes)
    and @lists_released(decision.go, goes)
    and @lists_held(decision.held, line, goes)
}

proof fn Scene.is_safe(
  self,
  policy: Policy,
  moving: [Request],
  waiting: [Request],
  line: Line,
  goes: [Bool],
  decision: Decision,
) {
  require @is_for(policy, moving, waiting),
    @is_settled(line, goes),
    @lists_released(decision.go, goes)
  claim decision.is_safe(policy, moving)
  claim decision.runs_into_nobody(policy, waiting + moving)

  @releases_no_rivals(line, goes)
}

proof fn Policy.stuck_has_someone_in_way(self, request: Request, waiting: [Request]) {
  require @is_stuck(request, waiting)
  claim any other in waiting { @has_in_way(request, other) }
}

proof fn Scene.is_explained(
  self,
  policy: Policy,
  moving: [Request],
  waiting: [Request],
  line: Line,
  goes: [Bool],
  decision: Decision,
) {
  require @led_to(policy, moving, waiting, line, goes, decision)
  claim decision.is_explained(policy, moving, waiting, @now)

  prove every i in @free_count..@waiting_count {
    any j in 0..@waiting_count { @is_blocked_by(i, j) }
  } by {
    policy.stuck_has_someone_in_way(@parties[i].request, waiting)
  }

  prove every held in decision.held { held.waits_for.size > 0 }
  prove every i in 0..@waiting_count {
    every j in 0..@parties.size {
      every reason: Reason {
        if @is_held_by(i, j, line, goes) and @explains(reason, i, j) {
          decision.is_true_reason(
            policy,
            reason,
            @parties[i].request,
            @parties[j].request,
            moving,
            waiting,
            @now,
          )
        }
      }
    }
  }
}

proof fn Scene.names_everyone(
  self,
  policy: Policy,
  moving: [Request],
  waiting: [Request],
  line: Line,
  goes: [Bool],
  decision: Decision,
) {
  require @led_to(policy, moving, waiting, line, goes, decision)
  claim decision.names_everyone_in_the_way(policy, moving, waiting, @now)

  // Being blocked, or a rival, means the same for positions as for requests.
  prove every i in 0..@waiting_count {
    every j in 0..@parties.size { @agrees_on(policy, waiting, i, j) }
  } by {
    @translates(policy, moving, waiting, i, j)
  }
}

proof fn Scene.follows_rules(
  self,
  policy: Policy,
  moving: [Request],
  waiting: [Request],
  line: Line,
  goes: [Bool],
  decision: Decision,
) {
  require @led_to(policy, moving, waiting, line, goes, decision)
  claim decision.follows_rules(policy, waiting, @now)

  prove every i in 0..@waiting_count {
    every j in 0..@waiting_count {
      every rule in 0..@rules.size {
        if @are_rivals(i, j) and is_deciding(@rules, rule, @parties[i], @parties[j], @now) {
          decision.has_wait(@parties[i].request, @parties[j].request, :rule(rule))
            or decision.has_wait(@parties[j].request, @parties[i].request, :circle(rule))
        }
      }
    }
  } by {
    @reports_wait(i, j, :rule(rule), line, goes, decision)
    @reports_wait(j, i, :circle(rule), line, goes, decision)
  }
}

proof fn Scene.reports_wait(
  self,
  i: Int,
  j: Int,
  reason: Reason,
  line: Line,
  goes: [Bool],
  decision: Decision,
) {
  require @is_settled(line, goes), @lists_held(decision.held, line, goes)
  claim if @is_held_by(i, j, line, goes) and @explains(reason, i, j) {
    decision.has_wait(@parties[i].request, @parties[j].request, reason)
  }

  if @is_held_by(i, j, line, goes) and @explains(reason, i, j) {
    prove every other: Reason {
      if @explains(other, i, j) { other == reason }
    }
  }
}

// Of two rivals who wait, either one is behind the other or no rule settles them, and in both cases
// one's release holds the other.
proof fn Scene.releases_no_rivals(self, line: Line, goes: [Bool]) {
  require @is_settled(line, goes), goes.size == @free_count
  claim every i in 0..goes.size {
    every j in 0..@parties.size {
      if goes[i] {
        not @is_blocked_by(i, j) and not (@are_rivals(i, j) and goes[j])
      }
    }
  }
}

// With nothing moving, whoever is first in line can only be held by someone who is released.
proof fn Scene.releases_someone(self, line: Line, goes: [Bool]) {
  require @is_settled(line, goes), goes.size == @free_count, @is_behind_blockers(line)
  claim if 0 < goes.size and @waiting_count == @parties.size { goes.has(true) }

  if 0 < goes.size and @waiting_count == @parties.size {
    first = first_in_line(line, goes.size)
    prove goes[first] or any j in 0..goes.size { @is_held_by(first, j, line, goes) }
  }
}

spec fn first_in_line(line: Line, count: Int) -> Int {
  require 0 < count <= line.places.size
  claim 0 <= result < count and every i in 0..count { line.place(result) <= line.place(i) }

  if count == 1 { return 0 }
  first = first_in_line(line, count - 1)
  if line.place(count - 1) < line.place(first) { count - 1 } else { first }
}
