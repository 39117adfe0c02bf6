// Small random policies and crowds. They draw on few names and times, so that conflicts, ties and
// circles are common.
import random { Rng }
import yields { Group, Movement, Policy, Request, Rule, TieBreak }

pub const classes: List<Text> = ["light", "heavy", "urgent"]
const zones: List<Text> = ["p", "q", "r", "s", "t"]

pub data World { movements: List<Movement>, rules: List<Rule>, tie_break: List<TieBreak> }

pub fn World.new(edit rng: Rng) -> World {
  var movements = List<Movement>(), rules = List<Rule>(), tie_break = List<TieBreak>()
  for i in 0..2 + rng.below(5) {
    movements.push(Movement { name: "m{i}", approach: "a{i % 4}", zones: some_of(edit rng, zones) })
  }

  for _ in 0..rng.below(7) { rules.push(any_rule(edit rng, movements)) }
  if rng.below(2) == 0 {
    // Rules that go round, among the others, since chance alone seldom makes a circle.
    for i, class in classes {
      next = classes[(i + 1) % classes.size]
      at = rng.below(rules.size + 1)
      rules.insert(at, :yields(Group { classes: [class] }, Group { classes: [next] }))
    }
  }

  for _ in 0..rng.below(3) {
    tie_break.push(match rng.below(3) {
      0 => :by_class(some_of(edit rng, classes))
      1 => :by_approach(some_of(edit rng, approaches(movements)))
      else => :longest_wait
    })
  }

  World { movements, rules, tie_break }
}

pub fn World.policy(self) -> Policy { Policy.new(@movements, @rules, @tie_break, classes) }

pub fn World.movement(self, name: Text) -> Movement {
  @movements.first_where(movement => movement.name == name) else panic("no movement {name}")
}

pub fn World.clash(self, a: Request, b: Request) -> Bool {
  others = @movement(b.movement).zones
  a.id != b.id and @movement(a.movement).zones.any(zone => others.has(zone))
}

// Whether a needs one of the zones that b, who is moving, hasn't left behind.
pub fn World.needs_remaining(self, a: Request, b: Request) -> Bool {
  needed = @movement(a.movement).zones
  any at, zone in @movement(b.movement).zones { at >= b.left_behind and needed.has(zone) }
}

pub fn World.has_in_way(self, a: Request, b: Request) -> Bool {
  a.id != b.id and @movement(a.movement).zones.any(zone => b.stands_in.has(zone))
}

pub fn World.request(self, edit rng: Rng, id: Text, arrived: Moment) -> Request {
  movement = @movements[rng.below(@movements.size)].name
  Request { id, movement, class: classes[rng.below(classes.size)], arrived }
}

// Fewer than `limit` requests, which arrive from 6 seconds before `now` until a second after it.
pub fn World.crowd(self, edit rng: Rng, prefix: Text, limit: Size, now: Moment) -> List<Request> {
  var crowd = List<Request>()
  for i in 0..rng.below(limit) {
    arrived = now + 1s - rng.below(8) * 1s
    crowd.push(@request(edit rng, "{prefix}{i}", arrived))
  }

  rng.shuffle(edit crowd)
  crowd
}

// Has about one in `rarity` of the crowd stand in one zone or two, which may be the same.
pub fn World.stand(self, edit rng: Rng, edit crowd: [Request], rarity: Int) {
  used = @movements.flat_map(movement => movement.zones)
  for edit request in crowd {
    if used.is_empty() or rng.below(rarity) != 0 { continue }
    for _ in 0..1 + rng.below(2) { request.stands_in.push(used[rng.below(used.size)]) }
  }
}

// Has the moving request leave any number of its remaining zones behind, from none to all.
pub fn World.advance(self, edit rng: Rng, edit request: Request) {
  remaining = @movement(request.movement).zones.size - request.left_behind
  request.left_behind += rng.below(remaining + 1)
}

fn approaches(movements: [Movement]) -> List<Text> {
  Set.of(movements.map(movement => movement.approach)).keys()
}

fn some_of(edit rng: Rng, names: [Text]) -> List<Text> {
  var chosen = copy names
  rng.shuffle(edit chosen)
  chosen.truncate(rng.below(4))
  chosen
}

fn any_rule(edit rng: Rng, movements: [Movement]) -> Rule {
  match rng.below(7) {
    0 => :by_class(some_of(edit rng, classes))
    1 => :by_approach(some_of(edit rng, approaches(movements)))
    2 => :first_come(rng.below(4) * 1s)
    3 => :overdue(rng.below(6) * 1s)
    else => :yields(any_group(edit rng, movements), any_group(edit rng, movements))
  }
}

fn any_group(edit rng: Rng, movements: [Movement]) -> Group {
  var group = Group {}
  if rng.below(3) == 0 { group.classes = some_of(edit rng, classes) }
  if rng.below(3) == 0 { group.approaches = some_of(edit rng, approaches(movements)) }
  if rng.below(3) == 0 {
    group.movements = some_of(edit rng, movements.map(each => each.name))
  }

  if rng.below(4) == 0 { group.waited_at_least = rng.below(6) * 1s }
  group
}
