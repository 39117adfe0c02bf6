// A slow, plain version of the package, which calls none of its code.
import random { Rng }
import yields { Circle, Decision, Group, Jam, Reason, Request, RequestError, Rule, Wait }
import ./worlds { World }

const now = Moment.epoch()

type Model {
  world: World,
  moving: List<Request>,
  waiting: List<Request>,
  jams: List<Jam> = [],
  stuck: List<Request> = [],
  order: List<Request> = [],
}

fn Model.new(take world: World, take moving: List<Request>, take waiting: List<Request>) -> Model {
  var model = Model { world, moving, waiting }
  var ranked = copy model.waiting
  ranked.sort_with((a, b) => model.wins_tie(a, b))
  model.waiting = ranked
  model.find_jams()
  for a in ranked {
    if not model.stuck.has(a) { model.take_in_turn(a) }
  }

  model
}

// All who wait in a's way, directly or through others.
fn Model.ahead_of(self, a: Request) -> List<Request> {
  var ahead = @waiting.filter(b => @world.has_in_way(a, b)), at = 0
  while at < ahead.size {
    for b in @waiting {
      if @world.has_in_way(ahead[at], b) { ahead.push_unique(b) }
    }

    at += 1
  }

  ahead
}

fn Model.find_jams(edit self) {
  ahead = Map.of(@waiting, a => (a.id, @ahead_of(a)))
  for a in @waiting {
    members = @waiting.filter(b => ahead[a.id].has(b) and ahead[b.id].has(a)).map(b => b.id)
    if members.size > 1 { @jams.push_unique(Jam { members }) }
    if ahead[a.id].any(b => ahead[b.id].has(b)) { @stuck.push(a) }
  }
}

fn Model.take_in_turn(edit self, a: Request) {
  if @order.has(a) { return }
  for b in @waiting.filter(b => @world.has_in_way(a, b)) { @take_in_turn(b) }
  @order.push(a)
}

fn Model.is_gridlock(self) -> Bool {
  @moving.is_empty() and not @waiting.is_empty() and @stuck == @waiting
}

fn Model.is_before(self, a: Request, b: Request) -> Bool {
  a != b and @order.first_where(c => c == a or c == b) == a
}

// Whether the rules apply between the two.
fn Model.compete(self, a: Request, b: Request) -> Bool {
  if @stuck.has(a) or @stuck.has(b) { return false }
  @world.clash(a, b) and not @world.has_in_way(a, b) and not @world.has_in_way(b, a)
}

fn Model.approach(self, who: Request) -> Text { @world.movement(who.movement).approach }

fn waited(who: Request) -> Duration {
  if who.arrived > now { 0s } else { now - who.arrived }
}

fn Model.is_in(self, who: Request, group: Group) -> Bool {
  if group.classes is some(names) and not names.has(who.class) { return false }
  if group.approaches is some(names) and not names.has(@approach(who)) { return false }
  if group.movements is some(names) and not names.has(who.movement) { return false }
  waited(who) >= group.waited_at_least
}

fn is_listed_before(order: [Text], a: Text, b: Text) -> Bool {
  a != b and order.first_where(name => name == a or name == b) == a
}

fn Model.favors(self, rule: Rule, a: Request, b: Request) -> Bool {
  match rule {
    :yields(lower, higher) => @is_in(a, higher) and @is_in(b, lower)
    :by_class(order) => is_listed_before(order, a.class, b.class)
    :by_approach(order) => is_listed_before(order, @approach(a), @approach(b))
    :first_come(margin) => a.arrived + margin < b.arrived
    :overdue(limit) => waited(a) >= limit and a.arrived < b.arrived
  }
}

// The rule by which a yields to b.
fn Model.yielding(self, a: Request, b: Request) -> Int? {
  if not @compete(a, b) { return none }
  at = try @world.rules.find_where(rule => @favors(rule, a, b) != @favors(rule, b, a))
  if @favors(@world.rules[at], b, a) { at } else { none }
}

fn Model.wins_tie(self, a: Request, b: Request) -> Bool {
  for step in @world.tie_break {
    rule: Rule = match step {
      :longest_wait => :first_come(0s)
      :by_class(order) => :by_class(order)
      :by_approach(order) => :by_approach(order)
    }

    if @favors(rule, a, b) { return true }
    if @favors(rule, b, a) { return false }
  }

  a.id < b.id
}

fn Model.is_step(self, a: Request, b: Request) -> Bool {
  @yielding(a, b) is not none or @world.has_in_way(a, b)
}

// Whether a's yielding to b is part of a circle whose other members are all after a in the order.
fn Model.passes(self, a: Request, b: Request) -> Bool {
  if @yielding(a, b) is none or not @is_before(a, b) { return false }

  var reached: List<Request> = [b]
  while @order.first_where(c => {
    not reached.has(c) and @is_before(a, c) and reached.any(d => @is_step(d, c))
  }) is some(next) {
    reached.push(next)
  }

  reached.any(c => @is_step(c, a))
}

fn Model.waits(self, a: Request, going: [Request]) -> List<Wait> {
  var waits = List<Wait>()
  for b in @moving + @waiting {
    if not @world.clash(a, b) and not @world.has_in_way(a, b) { continue }
    if @reason(a, b, going) is some(reason) { waits.push(Wait { id: b.id, reason }) }
  }

  waits.sorted_by(wait => wait.id[..])
}

fn Model.reason(self, a: Request, b: Request, going: [Request]) -> Reason? {
  if @moving.has(b) {
    return if @world.needs_remaining(a, b) or @world.has_in_way(a, b) { :under_way } else { none }
  }

  if @world.has_in_way(a, b) { return :in_the_way }
  if not @compete(a, b) { return none }
  if @yielding(a, b) is some(rule) {
    return if @passes(a, b) { none } else { :rule(rule) }
  }

  if @yielding(b, a) is some(rule) {
    return if @passes(b, a) { :circle(rule) } else { none }
  }

  if going.has(b) { :unsettled } else { none }
}

fn Model.expect_agreement(self, decision: Decision) {
  expect not @is_gridlock() and decision.jams == @jams and decision.stuck == @stuck.map(a => a.id)
  expect decision.held.last_items(@stuck.size).map(held => held.request) == @stuck

  queue = @order
  var going = List<Request>()
  for a in queue {
    if @waits(a, going).is_empty() { going.push(a) }
  }

  expect decision.go == going and decision.held.size == @waiting.size - going.size
  for a in @waiting.filter(a => not going.has(a)) {
    at = decision.held.find_where(held => held.request == a) else panic("{a.id} was lost")
    waits = decision.held[at].waits_for
    expect waits.sorted_by(wait => wait.id[..]) == @waits(a, going)
    if @stuck.has(a) { continue }
    expect not decision.held[at..].any(later => waits.any(wait => wait.id == later.request.id))
  }

  winners = queue.filter(a => queue.any(b => @passes(a, b)))
  expect decision.circles.map(circle => circle.members[0]) == winners.map(a => a.id)
  for at, circle in decision.circles {
    expect circle.passed == queue.filter(b => @passes(winners[at], b)).map(b => b.id)
    members = circle.members.flat_map(id => queue.filter(a => a.id == id))
    expect members.size == circle.members.size and @passes(members[0], members[1])
    for i, member in members { expect @is_step(member, members[(i + 1) % members.size]) }
  }
}

// A policy and its requests, to be decided by both the package and the plain version.
data Trial { world: World, moving: List<Request>, waiting: List<Request> }

fn Trial.new(edit rng: Rng, take world: World, moving_limit: Size) -> Trial {
  moving = world.crowd(edit rng, "moving", moving_limit, now)
  waiting = world.crowd(edit rng, "waiting", 13, now)
  Trial { world, moving, waiting }
}

fn Trial.stand(edit self, edit rng: Rng, rarity: Int) {
  @world.stand(edit rng, edit @moving, rarity)
  @world.stand(edit rng, edit @waiting, rarity)
}

fn Trial.decide(self) -> Decision { @world.policy().decide(@moving, @waiting, now) }

// The package's decision or its gridlock, which has to be the plain version's too.
fn Trial.compare(self) -> Decision {
  model = Model(@world, @moving, @waiting)
  policy = @world.policy()
  decision = policy.decide(@moving, @waiting, now) catch :gridlock(jams) {
    expect model.is_gridlock() and jams == model.jams
    fail RequestError.gridlock(jams)
  }

  model.expect_agreement(decision)
  expect policy.decide(@moving.reversed(), @waiting.reversed(), now) == decision
  decision
}

fn Trial.has_standing_step(self, circle: Circle) -> Bool {
  members = circle.members.flat_map(id => @waiting.filter(a => a.id == id))
  any i, member in members { @world.has_in_way(member, members[(i + 1) % members.size]) }
}

test "decisions agree with the plain version" {
  set_time_limit(120s)
  var rng = random.new(1), with_circles = 0, with_several = 0
  for _ in 0..10_000 {
    world = World(edit rng)
    decision = Trial(edit rng, world, moving_limit: 3).compare()
    with_circles += Int(decision.circles.size > 0)
    with_several += Int(decision.circles.size > 1)
  }

  // The comparison would mean little if circles were rare.
  expect with_circles >= 500 and with_several >= 100
}

test "decisions and gridlock agree with the plain version when requests stand somewhere" {
  set_time_limit(120s)
  var rng = random.new(2), gridlocks = 0, with_jams = 0, with_several = 0, with_mixed_circles = 0
  for _ in 0..20_000 {
    world = World(edit rng)
    var trial = Trial(edit rng, world, moving_limit: 3)
    rarity = 1 + rng.below(5)
    trial.stand(edit rng, rarity)
    decision = trial.compare() catch :gridlock(_) {
      gridlocks += 1
      continue
    }

    with_jams += Int(decision.jams.size > 0)
    with_several += Int(decision.jams.size > 1)
    with_mixed_circles += Int(decision.circles.any(circle => trial.has_standing_step(circle)))
  }

  expect gridlocks >= 100 and with_jams >= 1000 and with_several >= 50 and with_mixed_circles >= 100
}

test "decisions agree with the plain version when zones are left behind, and circles and jams stay" {
  set_time_limit(120s)
  var rng = random.new(3), with_freed = 0, with_circles = 0, with_jams = 0
  for _ in 0..20_000 {
    var world = World(edit rng)
    edit looping = world.movements[0].zones
    if looping.size > 1 and rng.below(2) == 0 { looping.push(looping[0]) }

    var trial = Trial(edit rng, world, moving_limit: 4)
    if trial.moving.is_empty() { continue }
    rarity = 2 + rng.below(20)
    trial.stand(edit rng, rarity)
    before = trial.decide()
    for edit request in trial.moving { trial.world.advance(edit rng, edit request) }
    decision = trial.compare()
    expect decision.circles == before.circles
    expect decision.jams == before.jams and decision.stuck == before.stuck
    if decision.held == before.held { continue }
    with_freed += Int(decision.go.size > before.go.size)
    with_circles += Int(decision.circles.size > 0)
    with_jams += Int(decision.jams.size > 0)
  }

  expect with_freed >= 1000 and with_circles >= 200 and with_jams >= 200
}

test "the order of the lists makes no difference" (seed: u32) {
  var rng = random.new(seed)
  world = World(edit rng)
  var trial = Trial(edit rng, world, moving_limit: 4)
  decision = trial.decide()
  rng.shuffle(edit trial.moving)
  rng.shuffle(edit trial.waiting)
  expect trial.decide() == decision
}
