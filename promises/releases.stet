// Who goes: nobody collides, nobody who is moving is revoked, and nobody who waits is lost.

part of yields

// No zone is given to two, or taken from someone who is moving and still holds it.
pub spec fn Decision.is_safe(self, policy: Policy, moving: [Request]) -> Bool {
  every request in @go {
    (every other in @go { not policy.clash(request, other) })
      and every other in moving { not policy.needs_remaining(request, other) }
  }
}

// Nobody is released into a zone where someone else stands.
pub spec fn Decision.runs_into_nobody(self, policy: Policy, everyone: [Request]) -> Bool {
  every request in @go {
    every other in everyone {
      every zone in policy.definition(request.movement).zones {
        other.id == request.id or not other.stands_in.has(zone)
      }
    }
  }
}

// Nothing is decided about anyone who is moving.
pub spec fn Decision.leaves_alone(self, moving: [Request]) -> Bool {
  every other in moving {
    (every request in @go { request.id != other.id })
      and every held in @held { held.request.id != other.id }
  }
}

// Everyone who waits is released or held, just once.
pub spec fn Decision.accounts_for(self, waiting: [Request]) -> Bool {
  @go.size + @held.size == waiting.size and every request in waiting {
    @go.has(request) != any held in @held { held.request == request }
  }
}
