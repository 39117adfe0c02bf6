// Why sorting by scores gives the declared order, and why the releases follow the clearing order.

part of yields

spec fn is_in_order(tie_break: [TieBreak], parties: [Party]) -> Bool {
  every later in 0..parties.size {
    every earlier in 0..later { not is_ahead(tie_break, parties[later], parties[earlier]) }
  }
}

proof fn lower_key_is_ahead(tie_break: [TieBreak], party: Party, other: Party) {
  claim is_ahead(tie_break, party, other)
    == ((scores(tie_break, party), party.request.id[..])
      < (scores(tie_break, other), other.request.id[..]))

  prove every step in tie_break {
    step.prefers(party, other) == (step.score(party) < step.score(other))
      and step.prefers(other, party) == (step.score(other) < step.score(party))
  }
}

proof fn sorting_follows_tie_break(tie_break: [TieBreak], parties: [Party]) {
  require parties.sorted(
    (a, b) => (scores(tie_break, a), a.request.id[..]) < (scores(tie_break, b), b.request.id[..])
  )
  claim is_in_order(tie_break, parties)

  prove every later in 0..parties.size {
    every earlier in 0..later { not is_ahead(tie_break, parties[later], parties[earlier]) }
  } by {
    lower_key_is_ahead(tie_break, parties[later], parties[earlier])
  }
}

proof fn one_is_ahead(tie_break: [TieBreak], party: Party, other: Party) {
  claim if party.request.id == other.request.id {
    not (is_ahead(tie_break, party, other) and is_ahead(tie_break, other, party))
  } else {
    is_ahead(tie_break, party, other) != is_ahead(tie_break, other, party)
  }
}

// Whether the free are just the requests in the order, at the same positions.
spec fn Scene.is_ranked(self, order: [Request]) -> Bool {
  @has_between(0, @free_count, order) and every i in 0..@free_count {
    every j in 0..@free_count {
      is_before(order, @parties[i].request, @parties[j].request) == (i < j)
    }
  }
}

// Whether whoever waits in the way of someone free is at a lower position.
spec fn Scene.is_cleared(self) -> Bool {
  every i in 0..@free_count {
    every j in 0..@waiting_count {
      if @is_blocked_by(i, j) { j < i }
    }
  }
}

proof fn Scene.ranks_by_position(
  self,
  policy: Policy,
  moving: [Request],
  waiting: [Request],
  order: [Request],
) {
  require @is_for(policy, moving, waiting), policy.is_clearing_order(order, waiting)
  require order.size == @free_count, every i in 0..@free_count { order[i] == @parties[i].request }
  claim @is_ranked(order)
  claim @is_cleared()

  prove every i in 0..@free_count {
    every j in 0..@waiting_count {
      if @is_blocked_by(i, j) { j < i }
    }
  } by {
    @translates(policy, moving, waiting, i, j)
    prove order[..i].has(@parties[j].request)
  }
}

// Whether nobody is held only by the release of those after them.
spec fn Scene.favors_earlier(self, line: Line, goes: [Bool]) -> Bool {
  every i, is_released in goes {
    is_released or any j in 0..@parties.size {
      @is_held_by(i, j, line, goes) and (j < i or not @explains(:unsettled, i, j))
    }
  }
}

spec fn Scene.is_before(self, request: Request, other: Request) -> Bool {
  any j in 0..@waiting_count {
    any i in 0..j {
      @parties[i].request == request and @parties[j].request == other
    }
  }
}

spec fn Scene.keeps_order(self, requests: [Request]) -> Bool {
  every later in 0..requests.size {
    every earlier in 0..later { @is_before(requests[earlier], requests[later]) }
  }
}

proof fn Scene.follows_order(
  self,
  policy: Policy,
  moving: [Request],
  waiting: [Request],
  order: [Request],
  line: Line,
  goes: [Bool],
  decision: Decision,
) {
  require @led_to(policy, moving, waiting, line, goes, decision)
  require @is_ranked(order), @favors_earlier(line, goes), @keeps_order(decision.go)
  require every held in decision.held { held.waits_for.size > 0 }
  claim decision.follows_order(order)

  // Whoever has only unsettled waits was held by the release of someone at a lower position.
  prove every held in decision.held {
    every i in 0..@waiting_count {
      if @is_entry_for(held, i, line, goes)
          and every wait in held.waits_for { wait.reason == :unsettled } {
        any j in 0..i {
          j < goes.size
            and goes[j]
            and held.waits_for.has(Wait { id: @parties[j].request.id, reason: :unsettled })
        }
      }
    }
  } by {
    prove held.waits_for[0].reason == :unsettled
    prove i < @free_count
  }
}
