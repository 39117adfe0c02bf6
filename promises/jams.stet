// What a jam, being stuck and gridlock are, and what it means to report them exactly.

part of yields

// Whether these are all waiting, and each has the next in its way.
pub spec fn Policy.is_row(self, members: [Request], waiting: [Request]) -> Bool {
  members.size > 0
    and (every member in members { waiting.has(member) })
    and every at in 1..members.size { @has_in_way(members[at - 1], members[at]) }
}

// Whether `other` is `request` itself, or is in its way, directly or through others who wait.
pub spec fn Policy.is_behind(self, request: Request, other: Request, waiting: [Request]) -> Bool {
  opaque
  any row: Sequence {
    @is_row(row.members, waiting)
      and row.members[0] == request
      and row.members[row.members.size - 1] == other
  }
}

// Whether the two are members of one jam.
pub spec fn Policy.are_jammed(self, request: Request, other: Request, waiting: [Request]) -> Bool {
  request != other and @is_behind(request, other, waiting) and @is_behind(other, request, waiting)
}

pub spec fn Policy.is_stuck(self, request: Request, waiting: [Request]) -> Bool {
  opaque
  any member in waiting {
    any other in waiting {
      @is_behind(request, member, waiting) and @are_jammed(member, other, waiting)
    }
  }
}

pub spec fn Policy.is_gridlock(self, moving: [Request], waiting: [Request]) -> Bool {
  moving.is_empty()
    and not waiting.is_empty()
    and every request in waiting { @is_stuck(request, waiting) }
}

// Whether these are all the jams, in the tie-break order of their first members.
pub spec fn Policy.are_the_jams(self, found: [Jam], waiting: [Request]) -> Bool {
  (every jam in found { @is_jam(jam.members, waiting) })
    and (every member in waiting {
      every other in waiting {
        if @are_jammed(member, other, waiting) {
          any jam in found { jam.members.has(member.id) }
        }
      }
    })
    and every later in 0..found.size {
      every earlier in 0..later {
        @ranks_before(found[earlier].members[0], found[later].members[0], waiting)
      }
    }
}

pub spec fn Policy.is_jam(self, ids: [Text], waiting: [Request]) -> Bool {
  ids.size > 1 and @are_ranked(ids, waiting) and every member in waiting {
    every other in waiting {
      if ids.has(member.id) and other != member {
        ids.has(other.id) == @are_jammed(member, other, waiting)
      }
    }
  }
}

pub spec fn Policy.are_the_stuck(self, ids: [Text], waiting: [Request]) -> Bool {
  @are_ranked(ids, waiting)
    and every request in waiting { ids.has(request.id) == @is_stuck(request, waiting) }
}

// Whether these are the ids of some who wait, once each, in tie-break order.
pub spec fn Policy.are_ranked(self, ids: [Text], waiting: [Request]) -> Bool {
  (every id in ids {
    any request in waiting { request.id == id }
  })
    and every later in 0..ids.size {
      every earlier in 0..later { @ranks_before(ids[earlier], ids[later], waiting) }
    }
}

// Whether the one who waits with the first id is before the one with the second, by the tie-break.
pub spec fn Policy.ranks_before(self, first: Text, second: Text, waiting: [Request]) -> Bool {
  every request in waiting {
    every other in waiting {
      if request.id == first and other.id == second { @wins_tie(request, other) }
    }
  }
}

pub spec fn are_last(held: [Held], ids: [Text]) -> Bool {
  ids.size <= held.size and every at, id in ids { held[held.size - ids.size + at].request.id == id }
}
