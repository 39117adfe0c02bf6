// Refuses what a caller got wrong: first in a decision's requests, and then in a policy.

part of yields

// Refuses a bad request, or returns the moving and then the waiting, each in tie-break order. Of
// several faults, it reports the first that it comes to, so callers would notice a new order here.
fn Policy.check_requests(self, moving: [Request], waiting: [Request]) -> (List<Party>, List<Party>)
    fails RequestError {
  claim succeeds == @are_valid(moving, waiting)
  claim never fails :gridlock(_)
  claim if succeeds {
    @is_ranking_of(result.0, moving) and @is_ranking_of(result.1, waiting)
  }

  everyone = waiting + moving
  check_ids(everyone)
  @check_zones(everyone)
  ranked = @in_tie_break_order(@check_names(waiting))
  under_way = @in_tie_break_order(@check_names(moving))
  check_left_behind(under_way, waiting)
  proof @ranks_parties(under_way, moving)
  proof @ranks_parties(ranked, waiting)
  (under_way, ranked)
}

fn check_ids(requests: [Request]) fails RequestError {
  claim succeeds == requests.all_distinct(request => request.id)
  claim never fails :gridlock(_)

  var ids = Set<Text>()
  for request in requests {
    if not ids.add(request.id) { fail :repeated_id(request.id) }
  }
}

fn Policy.check_zones(self, requests: [Request]) fails RequestError {
  claim succeeds == every request in requests { @has_zones(request.stands_in) }
  claim never fails :gridlock(_)

  for request in requests {
    if request.stands_in.first_where(zone => not @zones.has(zone)) is some(zone) {
      fail :unknown_zone(request, zone)
    }
  }
}

// This returns what it looks up, so that a decision needn't look for each movement again.
fn Policy.check_names(self, requests: [Request]) -> List<Party> fails RequestError {
  claim succeeds == every request in requests { @knows(request) }
  claim never fails :gridlock(_)
  claim if succeeds {
    result.map(party => party.request) == requests and @are_looked_up(result)
  }

  requests.map(request => @party(request))
}

fn Policy.party(self, request: Request) -> Party fails RequestError {
  movement = @movements.get(request.movement) else fail :unknown_movement(request)
  if not @classes.has(request.class) { fail :unknown_class(request) }
  Party { request, movement }
}

fn check_left_behind(moving: [Party], waiting: [Request]) fails RequestError {
  claim succeeds
    == ((every request in waiting { request.left_behind == 0 })
      and every party in moving { party.has_left_none_to_all() })
  claim never fails :gridlock(_)

  for request in waiting {
    if request.left_behind != 0 { fail :bad_left_behind(request, request.left_behind) }
  }

  for party in moving {
    count = party.request.left_behind
    if count < 0 or count > party.movement.zones.size {
      fail :bad_left_behind(party.request, count)
    }
  }
}

// The rest of this file checks a policy. A rule that misspells a name would otherwise never apply,
// and nobody would be told.

pub type Kind = movement | class | approach

pub type PolicyError = unknown(Kind, Text) | repeated(Kind, Text) | negative_time(Duration)

PolicyError is Shown {
  fn text(self) -> Text {
    match self {
      :unknown(kind, name) => "the policy names the {kind.name} \"{name}\", which isn't defined"
      :repeated(kind, name) => "the {kind.name} \"{name}\" is listed twice"
      :negative_time(time) => "a rule has the negative time {time}"
    }
  }
}

fn by_name(movements: [Movement]) -> Map<Text, Movement> fails PolicyError {
  claim succeeds == movements.all_distinct(movement => movement.name)
  claim if succeeds {
    every movement in movements { result.get(movement.name) == movement }
  }

  claim if succeeds {
    every name, movement in result { movement.name == name and movements.has(movement) }
  }

  var named = Map<Text, Movement>()
  for at, movement in movements {
    invariant every name: Text {
      named.has(name) == any done in movements[..at] { done.name == name }
    }

    if named.has(movement.name) { fail :repeated(:movement, movement.name) }
    named[movement.name] = movement
  }

  named
}

fn zones_of(movements: Map<Text, Movement>) -> Set<Text> {
  claim every zone: Text { result.has(zone) == is_used(zone, movements) }

  var used = Set<Text>()
  for _, movement in movements { used.extend(movement.zones) }

  used
}

fn distinct_names(kind: Kind, names: [Text]) -> Set<Text> fails PolicyError {
  claim succeeds == names.all_distinct(name => name)
  claim if succeeds {
    every name: Text { result.has(name) == names.has(name) }
  }

  var seen = Set<Text>()
  for name in names {
    if not seen.add(name) { fail :repeated(kind, name) }
  }

  seen
}

// The names that a policy's rules may use.
type Vocabulary { movements: Set<Text>, classes: Set<Text>, approaches: Set<Text> }

fn Vocabulary.new(movements: [Movement], take classes: Set<Text>) -> Vocabulary {
  Vocabulary {
    movements: Set.of(movements.map(movement => movement.name)),
    classes,
    approaches: Set.of(movements.map(movement => movement.approach)),
  }
}

fn Vocabulary.check_rule(self, rule: Rule) fails PolicyError {
  match rule {
    :yields(lower, higher) => {
      @check_group(lower)
      @check_group(higher)
    }
    :by_class(order) => @check_order(:class, order)
    :by_approach(order) => @check_order(:approach, order)
    :first_come(time) | :overdue(time) => check_time(time)
  }
}

fn Vocabulary.check_tie_break(self, step: TieBreak) fails PolicyError {
  match step {
    :longest_wait => {}
    :by_class(order) => @check_order(:class, order)
    :by_approach(order) => @check_order(:approach, order)
  }
}

fn Vocabulary.check_group(self, group: Group) fails PolicyError {
  if group.classes is some(names) { @check_names(:class, names) }
  if group.approaches is some(names) { @check_names(:approach, names) }
  if group.movements is some(names) { @check_names(:movement, names) }
  check_time(group.waited_at_least)
}

fn Vocabulary.check_order(self, kind: Kind, order: [Text]) fails PolicyError {
  @check_names(kind, order)
  _ = distinct_names(kind, order)
}

fn Vocabulary.check_names(self, kind: Kind, names: [Text]) fails PolicyError {
  claim succeeds == every name in names { @has(kind, name) }

  for name in names {
    if not @has(kind, name) { fail :unknown(kind, name) }
  }
}

fn Vocabulary.has(self, kind: Kind, name: Text) -> Bool {
  match kind {
    :movement => @movements.has(name)
    :class => @classes.has(name)
    :approach => @approaches.has(name)
  }
}

fn check_time(time: Duration) fails PolicyError {
  if time < 0s { fail :negative_time(time) }
}
