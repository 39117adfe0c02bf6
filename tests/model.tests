// A slow, plain version of the package, which calls none of its code.
import random
import yields { Decision, Group, Reason, Request, Rule, Wait }
import ./worlds { World }

const now = Moment.epoch()

type Model { world: World, moving: List<Request>, waiting: List<Request> }

fn Model.approach(self, who: Request) -> Text { @world.movement(who.movement).approach }

fn waited(who: Request) -> Duration {
  if who.arrived > now { 0s } else { now - who.arrived }
}

fn Model.is_in(self, who: Request, group: Group) -> Bool {
  if group.classes is some(names) and not names.has(who.class) { return false }
  if group.approaches is some(names) and not names.has(@approach(who)) { return false }
  if group.movements is some(names) and not names.has(who.movement) { return false }
  waited(who) >= group.waited_at_least
}

fn is_listed_before(order: [Text], a: Text, b: Text) -> Bool {
  a != b and order.first_where(name => name == a or name == b) == a
}

fn Model.favors(self, rule: Rule, a: Request, b: Request) -> Bool {
  match rule {
    :yields(lower, higher) => @is_in(a, higher) and @is_in(b, lower)
    :by_class(order) => is_listed_before(order, a.class, b.class)
    :by_approach(order) => is_listed_before(order, @approach(a), @approach(b))
    :first_come(margin) => a.arrived + margin < b.arrived
    :overdue(limit) => waited(a) >= limit and a.arrived < b.arrived
  }
}

// The rule by which a yields to b.
fn Model.yielding(self, a: Request, b: Request) -> Int? {
  if not @world.clash(a, b) { return none }
  at = try @world.rules.find_where(rule => @favors(rule, a, b) != @favors(rule, b, a))
  if @favors(@world.rules[at], b, a) { at } else { none }
}

fn Model.wins_tie(self, a: Request, b: Request) -> Bool {
  for step in @world.tie_break {
    rule: Rule = match step {
      :longest_wait => :first_come(0s)
      :by_class(order) => :by_class(order)
      :by_approach(order) => :by_approach(order)
    }

    if @favors(rule, a, b) { return true }
    if @favors(rule, b, a) { return false }
  }

  a.id < b.id
}

// Whether a's yielding to b is part of a circle whose other members all lose the tie-break to a.
fn Model.passes(self, a: Request, b: Request) -> Bool {
  if @yielding(a, b) is none or not @wins_tie(a, b) { return false }

  var reached: List<Request> = [b]
  while @waiting.first_where(c => {
    not reached.has(c) and @wins_tie(a, c) and reached.any(d => @yielding(d, c) is not none)
  }) is some(next) {
    reached.push(next)
  }

  reached.any(c => @yielding(c, a) is not none)
}

fn Model.waits(self, a: Request, going: [Request]) -> List<Wait> {
  var waits = List<Wait>()
  for b in @moving + @waiting {
    if not @world.clash(a, b) { continue }
    if @reason(a, b, going) is some(reason) { waits.push(Wait { id: b.id, reason }) }
  }

  waits.sorted_by(wait => wait.id[..])
}

fn Model.reason(self, a: Request, b: Request, going: [Request]) -> Reason? {
  if @moving.has(b) { return :under_way }
  if @yielding(a, b) is some(rule) {
    return if @passes(a, b) { none } else { :rule(rule) }
  }

  if @yielding(b, a) is some(rule) {
    return if @passes(b, a) { :circle(rule) } else { none }
  }

  if going.has(b) { :unsettled } else { none }
}

fn Model.expect_agreement(self, decision: Decision) {
  var queue = copy @waiting, going = List<Request>()
  queue.sort_with((a, b) => @wins_tie(a, b))
  for a in queue {
    if @waits(a, going).is_empty() { going.push(a) }
  }

  expect decision.go == going and decision.held.size == queue.size - going.size
  for a in queue.filter(a => not going.has(a)) {
    at = decision.held.find_where(held => held.request == a) else panic("{a.id} was lost")
    waits = decision.held[at].waits_for
    expect waits.sorted_by(wait => wait.id[..]) == @waits(a, going)
    expect not decision.held[at..].any(later => waits.any(wait => wait.id == later.request.id))
  }

  winners = queue.filter(a => queue.any(b => @passes(a, b)))
  expect decision.circles.map(circle => circle.members[0]) == winners.map(a => a.id)
  for at, circle in decision.circles {
    expect circle.passed == queue.filter(b => @passes(winners[at], b)).map(b => b.id)
    members = circle.members.flat_map(id => queue.filter(a => a.id == id))
    for i, member in members {
      expect @yielding(member, members[(i + 1) % members.size]) is not none
    }
  }
}

test "decisions agree with the plain version" {
  set_time_limit(120s)
  var rng = random.new(1), with_circles = 0, with_several = 0
  for _ in 0..10_000 {
    world = World(edit rng)
    moving = world.crowd(edit rng, "moving", 3, now)
    waiting = world.crowd(edit rng, "waiting", 13, now)
    decision = world.policy().decide(moving, waiting, now)
    Model { world, moving, waiting }.expect_agreement(decision)
    with_circles += Int(decision.circles.size > 0)
    with_several += Int(decision.circles.size > 1)
  }

  // The comparison would mean little if circles were rare.
  expect with_circles >= 500 and with_several >= 100
}

test "the order of the lists makes no difference" (seed: u32) {
  var rng = random.new(seed)
  world = World(edit rng)
  var moving = world.crowd(edit rng, "moving", 4, now)
  var waiting = world.crowd(edit rng, "waiting", 13, now)
  decision = world.policy().decide(moving, waiting, now)
  rng.shuffle(edit moving)
  rng.shuffle(edit waiting)
  expect world.policy().decide(moving, waiting, now) == decision
}
