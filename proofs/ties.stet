// Why sorting by scores gives the declared order, and why the releases follow it.

part of yields

spec fn is_in_order(tie_break: [TieBreak], parties: [Party]) -> Bool {
  every later in 0..parties.size {
    every earlier in 0..later { not is_ahead(tie_break, parties[later], parties[earlier]) }
  }
}

proof fn lower_key_is_ahead(tie_break: [TieBreak], party: Party, other: Party) {
  claim is_ahead(tie_break, party, other)
    == ((scores(tie_break, party), party.request.id[..])
      < (scores(tie_break, other), other.request.id[..]))

  prove every step in tie_break {
    step.prefers(party, other) == (step.score(party) < step.score(other))
      and step.prefers(other, party) == (step.score(other) < step.score(party))
  }
}

proof fn sorting_follows_tie_break(tie_break: [TieBreak], parties: [Party]) {
  require parties.sorted(
    (a, b) => (scores(tie_break, a), a.request.id[..]) < (scores(tie_break, b), b.request.id[..])
  )
  claim is_in_order(tie_break, parties)

  prove every later in 0..parties.size {
    every earlier in 0..later { not is_ahead(tie_break, parties[later], parties[earlier]) }
  } by {
    lower_key_is_ahead(tie_break, parties[later], parties[earlier])
  }
}

proof fn one_is_ahead(tie_break: [TieBreak], party: Party, other: Party) {
  claim if party.request.id == other.request.id {
    not (is_ahead(tie_break, party, other) and is_ahead(tie_break, other, party))
  } else {
    is_ahead(tie_break, party, other) != is_ahead(tie_break, other, party)
  }
}

// Whether, of two who wait, the one at the lower position wins a tie.
spec fn Scene.is_ranked(self, policy: Policy) -> Bool {
  every i in 0..@waiting_count {
    every j in 0..@waiting_count {
      policy.wins_tie(@parties[i].request, @parties[j].request) == (i < j)
    }
  }
}

proof fn Scene.ranks_by_position(self, policy: Policy, moving: [Request], waiting: [Request]) {
  require @is_for(policy, moving, waiting),
    is_in_order(policy.tie_break, @parties[..@waiting_count])
  claim @is_ranked(policy)

  prove every i in 0..@waiting_count {
    every j in 0..@waiting_count {
      is_ahead(policy.tie_break, @parties[i], @parties[j]) == (i < j)
    }
  } by {
    one_is_ahead(policy.tie_break, @parties[i], @parties[j])
  }
}

// Whether nobody is held only by the release of those after them.
spec fn Scene.favors_earlier(self, line: Line, goes: [Bool]) -> Bool {
  every i, is_free in goes {
    is_free or any j in 0..@parties.size {
      @is_held_by(i, j, line, goes) and (j < i or not @explains(:unsettled, i, j))
    }
  }
}

spec fn Scene.is_before(self, request: Request, other: Request) -> Bool {
  any j in 0..@waiting_count {
    any i in 0..j {
      @parties[i].request == request and @parties[j].request == other
    }
  }
}

spec fn Scene.keeps_order(self, requests: [Request]) -> Bool {
  every later in 0..requests.size {
    every earlier in 0..later { @is_before(requests[earlier], requests[later]) }
  }
}

proof fn Scene.follows_tie_break(
  self,
  policy: Policy,
  moving: [Request],
  waiting: [Request],
  line: Line,
  goes: [Bool],
  decision: Decision,
) {
  require @led_to(policy, moving, waiting, line, goes, decision)
  require @is_ranked(policy), @favors_earlier(line, goes), @keeps_order(decision.go)
  claim decision.follows_tie_break(policy)

  // Whoever has only unsettled waits was held by the release of someone at a lower position.
  prove every held in decision.held {
    every i in 0..@waiting_count {
      if @is_entry_for(held, i, line, goes)
          and every wait in held.waits_for { wait.reason == :unsettled } {
        any j in 0..i {
          goes[j] and held.waits_for.has(Wait { id: @parties[j].request.id, reason: :unsettled })
        }
      }
    }
  }
}
