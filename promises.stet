// The terms in which the package's claims are stated. None of this is compiled. The claims are at
// the top of each public function, and each promise in README.md has its terms in one file:
//
// - promises/valid.stet: which policies and requests are accepted
// - promises/releases.stet: who goes
// - promises/jams.stet: jams, the stuck and gridlock
// - promises/clearing.stet: the clearing order
// - promises/circles.stet: circles
// - promises/waits.stet: waits
// - promises/gaps.stet: conflicts and gaps
//
// This file has the words that those share. What each kind of rule and tie-break means is in
// rules.stet, as the claim on `Rule.tells_to_yield` and as `is_ahead`.

part of yields

// Zones: who needs, holds or stands in them.

// The movement as the policy defines it.
pub spec fn Policy.definition(self, name: Text) -> Movement {
  @movements.get(name) else Movement { name, zones: [] }
}

spec fn Policy.as_party(self, request: Request) -> Party {
  Party { request, movement: @definition(request.movement) }
}

// Whether two different requests need the same zone.
pub spec fn Policy.clash(self, first: Request, second: Request) -> Bool {
  first.id != second.id
    and zones.overlap(@definition(first.movement).zones, @definition(second.movement).zones)
}

// Whether `request` needs a zone that `other`, who is moving, still holds.
pub spec fn Policy.needs_remaining(self, request: Request, other: Request) -> Bool {
  request.id != other.id and @as_party(other).still_holds_any(@definition(request.movement).zones)
}

spec fn Party.still_holds_any(self, wanted: [Text]) -> Bool {
  any at, zone in @movement.zones { at >= @request.left_behind and wanted.has(zone) }
}

// Whether `other` stands in a zone of `request`'s movement.
pub spec fn Policy.has_in_way(self, request: Request, other: Request) -> Bool {
  request.id != other.id and zones.overlap(@definition(request.movement).zones, other.stands_in)
}

// Rules: between whom they apply, and what they say.

// Whether the two need the same zone, and neither is in the other's way.
pub spec fn Policy.contend(self, first: Request, second: Request) -> Bool {
  @clash(first, second) and not @has_in_way(first, second) and not @has_in_way(second, first)
}

// Whether the rules apply between two who wait: they contend, and neither is stuck.
pub spec fn Policy.are_rivals(self, first: Request, second: Request, waiting: [Request]) -> Bool {
  waiting.has(first)
    and waiting.has(second)
    and @contend(first, second)
    and not @is_stuck(first, waiting)
    and not @is_stuck(second, waiting)
}

// Whether the rule at this position is the first to tell the two apart, and has `request` yield.
pub spec fn Policy.must_yield(
  self,
  rule: Int,
  request: Request,
  other: Request,
  now: Moment,
) -> Bool {
  is_deciding(@rules, rule, @as_party(request), @as_party(other), now)
}

pub spec fn Policy.leaves_open(self, first: Request, second: Request, now: Moment) -> Bool {
  is_silent(@rules, @as_party(first), @as_party(second), now)
}

// Whether `request` is before `other` by the policy's tie-break.
pub spec fn Policy.wins_tie(self, request: Request, other: Request) -> Bool {
  is_ahead(@tie_break, @as_party(request), @as_party(other))
}

// Lists of requests.

// Some requests, one after another, such as a row, a circle or the clearing order. This has a type
// of its own so that `any` and `every` cover lists of any length.
pub spec data Sequence { members: List<Request> }

// Its earlier name, which a caller's own proofs may use.
pub type Round = Sequence
