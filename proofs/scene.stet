// What each step in scene.stet does, in terms of positions, and why that keeps the promises.

part of yields

spec fn Scene.are_rivals(self, i: Int, j: Int) -> Bool { are_rivals(@parties, @free_count, i, j) }

spec fn Scene.is_blocked_by(self, i: Int, j: Int) -> Bool {
  is_blocked_by(@parties, @waiting_count, i, j)
}

// Whether exactly those go who have nobody to wait for.
spec fn Scene.is_settled(self, line: Line, goes: [Bool]) -> Bool {
  goes.size <= @waiting_count == line.places.size and every i, is_free in goes {
    is_free == every j in @rivals[i] { not @is_held_by(i, j, line, goes) }
  }
}

spec fn Scene.is_held_by(self, i: Int, j: Int, line: Line, goes: [Bool]) -> Bool {
  0 <= i < @waiting_count <= line.places.size
    and @are_rivals(i, j)
    and (j >= @waiting_count
      or if is_silent(@rules, @parties[i], @parties[j], @now) {
        j < goes.size and goes[j]
      } else {
        line.place(j) < line.place(i)
      })
}

proof fn Scene.settle_next(self, line: Line, goes: [Bool], is_free: Bool) {
  require @is_settled(line, goes), goes.size < @waiting_count
  require is_free == every j in @rivals[goes.size] { not @is_held_by(goes.size, j, line, goes) }
  claim @is_settled(line, goes + [is_free])
  claim if @favors_earlier(line, goes) { @favors_earlier(line, goes + [is_free]) }
}

spec fn Scene.explains(self, reason: Reason, i: Int, j: Int) -> Bool {
  0 <= i < @parties.size and 0 <= j < @parties.size and match reason {
    :under_way => j >= @waiting_count
    :in_the_way => j < @waiting_count and @is_blocked_by(i, j)
    :rule(rule) => j < @waiting_count and is_deciding(@rules, rule, @parties[i], @parties[j], @now)
    :circle(rule) =>
      j < @waiting_count and is_deciding(@rules, rule, @parties[j], @parties[i], @now)
    :unsettled => j < @waiting_count and is_silent(@rules, @parties[i], @parties[j], @now)
  }
}

spec fn Scene.is_wait_for(self, wait: Wait, i: Int, j: Int) -> Bool {
  @explains(wait.reason, i, j) and wait.id == @parties[j].request.id
}

spec fn Scene.lists_waits(self, waits: [Wait], i: Int, line: Line, goes: [Bool]) -> Bool {
  (every wait in waits {
    any j in 0..@parties.size { @is_held_by(i, j, line, goes) and @is_wait_for(wait, i, j) }
  })
    and every j in 0..@parties.size {
      if @is_held_by(i, j, line, goes) {
        any wait in waits { @is_wait_for(wait, i, j) }
      }
    }
}

spec fn Scene.lists_released(self, go: [Request], goes: [Bool]) -> Bool {
  goes.size == @waiting_count
    and go.size == goes.count_of(true)
    and (every request in go {
      any i in 0..goes.size { goes[i] and @parties[i].request == request }
    })
    and every i in 0..goes.size {
      if goes[i] { go.has(@parties[i].request) }
    }
}

spec fn is_held_in_line(order: [Int], line: Line, goes: [Bool]) -> Bool {
  goes.size == line.places.size
    and order.size == goes.count_of(false)
    and (every i: Int { order.has(i) == (0 <= i < goes.size and not goes[i]) })
    and (every i in order { 0 <= i < goes.size })
    and every later in 0..order.size {
      every k in 0..later { line.place(order[k]) <= line.place(order[later]) }
    }
}

spec fn Scene.is_entry_for(self, entry: Held, i: Int, line: Line, goes: [Bool]) -> Bool {
  0 <= i < goes.size == @waiting_count
    and not goes[i]
    and entry.request == @parties[i].request
    and @lists_waits(entry.waits_for, i, line, goes)
}

spec fn Scene.lists_held(self, held: [Held], line: Line, goes: [Bool]) -> Bool {
  goes.size == @waiting_count == line.places.size
    and held.size == goes.count_of(false)
    and (every entry in held {
      any i in 0..goes.size { @is_entry_for(entry, i, line, goes) }
    })
    and (every i in 0..goes.size {
      goes[i] or any entry in held { @is_entry_for(entry, i, line, goes) }
    })
}

spec fn Policy.are_parties_for(self, parties: [Party], requests: [Request]) -> Bool {
  is_permutation(requests, parties.map(party => party.request)) and every party in parties {
    @movements.get(party.request.movement) is some(movement) and identical(movement, party.movement)
  }
}

spec fn Scene.has_distinct_ids(self) -> Bool {
  every i in 0..@parties.size {
    every j in 0..@parties.size { i == j or @parties[i].request.id != @parties[j].request.id }
  }
}

// Whether the parties at these positions are just these requests.
spec fn Scene.has_between(self, from: Int, to: Int, requests: [Request]) -> Bool {
  0 <= from <= to <= @parties.size
    and requests.size == to - from
    and (every i in from..to { requests.has(@parties[i].request) })
    and every request in requests {
      any i in from..to { @parties[i].request == request }
    }
}

// Whether this is the scene for these arguments of `decide`.
spec fn Scene.is_for(self, policy: Policy, moving: [Request], waiting: [Request]) -> Bool {
  identical(@rules, policy.rules[..])
    and @has_distinct_ids()
    and @has_between(0, @waiting_count, waiting)
    and @has_between(@waiting_count, @parties.size, moving)
    and every party in @parties { identical(party, policy.as_party(party.request)) }
}

proof fn Scene.is_for_its_parties(self, policy: Policy, moving: [Request], waiting: [Request]) {
  require identical(@rules, policy.rules[..])
  require (waiting + moving).all_distinct(request => request.id)
  require policy.are_parties_for(@parties[..@waiting_count], waiting)
  require policy.are_parties_for(@parties[@waiting_count..], moving)
  claim @is_for(policy, moving, waiting)

  first = @parties[..@waiting_count].map(party => party.request)
  second = @parties[@waiting_count..].map(party => party.request)
  permutation_distinct(first + second, waiting + moving, request => request.id)
}

proof fn Scene.waits_lead_forward(self, held: [Held], order: [Int], line: Line, goes: [Bool]) {
  require is_held_in_line(order, line, goes), held.size == order.size
  require every k in 0..held.size { @is_entry_for(held[k], order[k], line, goes) }
  claim if @has_distinct_ids() { has_no_circle(held) }
}

// Whether the decision was put together from these steps, for these arguments of `decide`.
spec fn Scene.led_to(
  self,
  policy: Policy,
  moving: [Request],
  waiting: [Request],
  line: Line,
  goes: [Bool],
  decision: Decision,
) -> Bool {
  @is_for(policy, moving, waiting)
    and @is_settled(line, goes)
    and @lists_released(decision.go, goes)
    and @lists_held(decision.held, line, goes)
}

proof fn Scene.keeps_promises(
  self,
  policy: Policy,
  moving: [Request],
  waiting: [Request],
  line: Line,
  goes: [Bool],
  decision: Decision,
) {
  require @led_to(policy, moving, waiting, line, goes, decision)
  claim decision.is_safe(policy, moving)
  claim decision.leaves_alone(moving)
  claim decision.accounts_for(waiting)
  claim if moving.is_empty() and not waiting.is_empty() { decision.go.size > 0 }
  claim decision.is_explained(policy, moving, waiting, @now)
  claim decision.follows_rules(policy, waiting, @now)
  claim decision.names_everyone_in_the_way(policy, moving, @now)

  @releases_no_rivals(line, goes)
  @releases_someone(line, goes)
  @follows_rules(policy, moving, waiting, line, goes, decision)
}

proof fn Scene.follows_rules(
  self,
  policy: Policy,
  moving: [Request],
  waiting: [Request],
  line: Line,
  goes: [Bool],
  decision: Decision,
) {
  require @led_to(policy, moving, waiting, line, goes, decision)
  claim decision.follows_rules(policy, waiting, @now)

  prove every i in 0..@waiting_count {
    every j in 0..@waiting_count {
      every rule in 0..@rules.size {
        if @are_rivals(i, j) and is_deciding(@rules, rule, @parties[i], @parties[j], @now) {
          decision.has_wait(@parties[i].request, @parties[j].request, :rule(rule))
            or decision.has_wait(@parties[j].request, @parties[i].request, :circle(rule))
        }
      }
    }
  } by {
    @reports_wait(i, j, :rule(rule), line, goes, decision)
    @reports_wait(j, i, :circle(rule), line, goes, decision)
  }
}

proof fn Scene.reports_wait(
  self,
  i: Int,
  j: Int,
  reason: Reason,
  line: Line,
  goes: [Bool],
  decision: Decision,
) {
  require @is_settled(line, goes), @lists_held(decision.held, line, goes)
  claim if @is_held_by(i, j, line, goes) and @explains(reason, i, j) {
    decision.has_wait(@parties[i].request, @parties[j].request, reason)
  }

  if @is_held_by(i, j, line, goes) and @explains(reason, i, j) {
    prove not goes[i]
    prove every other: Reason {
      if @explains(other, i, j) { other == reason }
    }

    if decision.held.first_where(entry => @is_entry_for(entry, i, line, goes)) is some(entry) {
      prove entry.waits_for.has(Wait { id: @parties[j].request.id, reason })
    }
  }
}

// Of two rivals who wait, either one is behind the other or no rule settles them, and in both cases
// one's release holds the other.
proof fn Scene.releases_no_rivals(self, line: Line, goes: [Bool]) {
  require @is_settled(line, goes), goes.size == @waiting_count
  claim every i in 0..goes.size {
    every j in 0..@parties.size {
      if goes[i] and @are_rivals(i, j) { j < goes.size and not goes[j] }
    }
  }
}

// With nothing moving, whoever is first in line can only be held by someone who is released.
proof fn Scene.releases_someone(self, line: Line, goes: [Bool]) {
  require @is_settled(line, goes), goes.size == @waiting_count
  claim if 0 < goes.size == @parties.size { goes.has(true) }

  if 0 < goes.size == @parties.size {
    first = first_in_line(line, goes.size)
    prove goes[first] or any j in 0..goes.size { @is_held_by(first, j, line, goes) }
  }
}

spec fn first_in_line(line: Line, count: Int) -> Int {
  require 0 < count <= line.places.size
  claim 0 <= result < count and every i in 0..count { line.place(result) <= line.place(i) }

  if count == 1 { return 0 }
  first = first_in_line(line, count - 1)
  if line.place(count - 1) < line.place(first) { count - 1 } else { first }
}
