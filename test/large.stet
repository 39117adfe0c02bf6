// Times the package on large crowds, and checks what it can of each answer.
import crc
import random
import yields { Case, Decision, Group, Held, Movement, Policy, Request, Rule, Wait }
import ./common/floors { cell, classes, crowd, going_round, grid, now }
import ./common/timing { ample, time_of, within }

data WrongAnswer { job: Text }

fn warehouse(side: Size) {
  movements = grid(side)
  rules: List<Rule> = [:by_class(["urgent"]), :first_come(20s), :by_approach(["N", "E", "S", "W"])]
  policy = within(
    ample,
    "a policy of {movements.size} movements",
    () => Policy.new(movements, rules, [:longest_wait], classes),
  )
  gaps = within(ample, "its unsettled pairs", () => policy.unsettled())
  waiting = crowd(side * side, i => movements[4 * i + i * i / 7 % 4].name)
  decision =
    within(ample, "{waiting.size} robots on its grid", () => policy.decide([], waiting, now))
  if gaps.all(gap => gap.conflict.first == gap.conflict.second)
      or decision.go.is_empty()
      or decision.go.size + decision.held.size != waiting.size {
    fail WrongAnswer { job: "warehouse" }
  }
}

// One more movement takes the whole floor, and so conflicts with every other.
fn swept_warehouse(side: Size) {
  sweep = Movement {
    name: "sweep",
    zones: List.filled_by(side * side, i => cell(i / side, i % side)),
  }

  plain = Policy.new(grid(side), [], [])
  swept = Policy.new(grid(side) + [sweep], [], [])
  usual = time_of(() => { _ = plain.conflicts() })
  within(usual * 50, "its conflicts, with a sweep of the whole floor", () => {
    if swept.conflicts().count(conflict => conflict.second == "sweep") != 4 * side * side {
      fail WrongAnswer { job: "sweep" }
    }
  })
}

// There's a robot in every cell, and each yields to the right, so they make one tangle of
// circles.
fn tangle(side: Size) {
  movements = grid(side, reach: 4)
  to_the_right = going_round(["N", "W", "S", "E"])
  calm = Policy.new(movements, [:first_come(0s)], [:longest_wait], classes)
  tangled = Policy.new(movements, to_the_right + [:first_come(0s)], [:longest_wait], classes)
  var rng = random.new(1)
  waiting = crowd(side * side, i => movements[4 * i + rng.below(4)].name)
  usual = time_of(() => { _ = calm.decide([], waiting, now) })
  within(usual * 50, "{waiting.size} robots in a tangle", () => {
    if tangled.decide([], waiting, now).circles.size < waiting.size / 3 {
      fail WrongAnswer { job: "tangle" }
    }
  })
}

// Everyone wants the same machine, so every pair conflicts.
fn one_machine(job: Str, count: Size, rules: List<Rule>) -> Decision {
  policy =
    Policy.new([Movement { name: "press", zones: ["press"] }], rules, [:longest_wait], classes)
  waiting = crowd(count, _ => "press")
  decision =
    within(ample, "{count} jobs at one machine, {job}", () => policy.decide([], waiting, now))
  if decision.go.size != 1 or decision.held.size != count - 1 { fail WrongAnswer { job } }
  decision
}

fn shuttle_policy(trips: Size) -> Policy {
  zones: List<Text> = List.filled_by(2 * trips, step => if step % 2 == 0 { "a" } else { "b" })
  Policy.new([Movement { name: "shuttle", zones }], [:first_come(0s)], [:longest_wait])
}

// Everyone waits for a shuttle that goes back and forth between two zones, and arrived in turn.
fn shuttle(count: Size, trips: Size) {
  (once, repeated) = (shuttle_policy(1), shuttle_policy(trips))
  waiting = List.filled_by(count, i => Request {
    id: "robot {i}",
    movement: "shuttle",
    arrived: now - (count - i) * 1ms,
  })

  usual = time_of(() => { _ = once.decide([], waiting, now) })
  job = "{count} robots at a shuttle of {trips} trips"
  decision = within(usual * 15, job, () => repeated.decide([], waiting, now))
  waits = waiting.map(request => Wait { id: request.id, reason: :rule(0) })
  held = List.filled_by(count - 1, i => Held { request: waiting[i + 1], waits_for: waits[..i + 1] })
  if decision != (Decision { go: [waiting[0]], held, circles: [] }) {
    fail WrongAnswer { job: "shuttle" }
  }
}

// A right-of-way table with a row for each pair of neighbors, around a ring.
fn ring(size: Size) {
  movements =
    List.filled_by(size, i => Movement { name: "m{i}", zones: ["z{i}", "z{(i + 1) % size}"] })
  rules: List<Rule> = List.filled_by(
    size,
    i => :yields(Group { movements: ["m{i}"] }, Group { movements: ["m{(i + 1) % size}"] }),
  )
  policy = Policy.new(movements, rules, [:longest_wait], classes)
  waiting = crowd(size, i => "m{i}")
  gaps = within(ample, "unsettled pairs under {size} rules", () => policy.unsettled())
  decision =
    within(ample, "{size} robots under {size} rules", () => policy.decide([], waiting, now))

  // The table says nothing of classes, so just each movement against itself is open.
  open = gaps.map(gap => (gap.conflict.first, gap.conflict.second, gap.cases.size))
  if open != movements.map(movement => (movement.name, movement.name, 3))
      or decision.circles.map(circle => circle.members.size) != [size] {
    fail WrongAnswer { job: "ring" }
  }
}

// Each machine has a zone of its own, and the last two of the classes aren't ranked.
fn workshop(machines: Size, ranked: Size) {
  movements = List.filled_by(machines, i => Movement { name: "m{i}", zones: ["z{i}"] })
  ranking = List.filled_by(ranked, i => "class {i}")
  policy = Policy.new(movements, [:by_class(ranking)], [], ranking + ["routine", "trial"])
  gaps = within(ample, "unsettled classes at {machines} machines", () => policy.unsettled())
  open = Case { first_class: "routine", second_class: "trial", depends_on_timing: false }
  if gaps.size != machines or gaps.any(gap => gap.cases != [open]) {
    fail WrongAnswer { job: "workshop" }
  }
}

// Robot i has waited longer than the next, stands in `cell_of(i)`, and wants `zones_of(i)`.
fn standing_crowd(
  count: Size,
  cell_of: fn(Int) -> Int,
  zones_of: fn(Int) -> List<Int>,
) -> (Policy, List<Request>) {
  movements =
    List.filled_by(count, i => Movement { name: "m{i}", zones: zones_of(i).map(cell => "{cell}") })
  waiting = List.filled_by(count, i => Request {
    id: "robot {i}",
    movement: "m{i}",
    arrived: now - (count - i) * 1ms,
    stands_in: ["{cell_of(i)}"],
  })

  (Policy.new(movements, [], [:longest_wait]), waiting)
}

// Gridlock comes back as a decision with nobody held.
fn timed_decision(job: Str, policy: Policy, moving: [Request], waiting: [Request]) -> Decision {
  within(ample, job, () => policy.decide(moving, waiting, now) catch :gridlock(jams) {
    Decision { go: [], held: [], circles: [], jams }
  })
}

fn is_gridlock_of_all(decision: Decision, waiting: [Request]) -> Bool {
  decision.held.is_empty()
    and decision.jams.map(jam => jam.members) == [waiting.map(request => request.id)]
}

// Each robot wants its own cell and the next.
fn row(count: Size) {
  (policy, waiting) = standing_crowd(count, i => i, i => [i, i + 1])
  decision = timed_decision("{count} robots in a row", policy, [], waiting)
  if decision.go != [waiting[count - 1]] or decision.held.size != count - 1 {
    fail WrongAnswer { job: "row" }
  }

  for i, held in decision.held.reversed() {
    ahead = Wait { id: waiting[i + 1].id, reason: :in_the_way }
    if held.request != waiting[i] or held.waits_for != [ahead] { fail WrongAnswer { job: "row" } }
  }
}

fn closed_row(count: Size) {
  (policy, waiting) = standing_crowd(count, i => i, i => [i, (i + 1) % count])
  decision = timed_decision("{count} robots in a closed row", policy, [], waiting)
  if not is_gridlock_of_all(decision, waiting) { fail WrongAnswer { job: "closed row" } }
}

// Each is in every other's way, but the answer is just one jam.
fn heap(count: Size) {
  (policy, waiting) = standing_crowd(count, _ => 0, _ => [0])
  decision = timed_decision("{count} robots in one cell", policy, [], waiting)
  if not is_gridlock_of_all(decision, waiting) { fail WrongAnswer { job: "heap" } }
}

// The first two are a jam, the last is moving, and the rest all want the first one's cell. So every
// pair of them conflicts, but each waits for just one.
fn behind_a_jam(count: Size) {
  (policy, everyone) =
    standing_crowd(count + 1, i => i, i => [i, if i == 0 { 1 } else if i < count { 0 } else { i }])
  decision =
    timed_decision("{count} robots stuck at one cell", policy, everyone[count..], everyone[..count])
  if decision.stuck.size != count or decision.held.any(held => held.waits_for.size != 1) {
    fail WrongAnswer { job: "behind a jam" }
  }
}

// The first wants, over and over, the one cell in which everyone is parked.
fn car_park(count: Size) {
  (policy, waiting) =
    standing_crowd(count, _ => 0, i => List.filled(if i == 0 { count } else { 1 }, i))
  decision = timed_decision("{count} robots in one's way", policy, [], waiting)
  if decision.go != waiting[1..] or decision.held[0].waits_for.size != count - 1 {
    fail WrongAnswer { job: "car park" }
  }
}

// A robot waits for each cell of a lane. As many are moving through a gate and then a cell each,
// and the first half have left both behind. One more sweeps the lane, and has a quarter to go.
fn half_cleared_lane(count: Size) {
  cells = List.filled_by(count, i => "{i}")
  var movements: List<Movement> = [Movement { name: "sweep", zones: cells }]
  var moving: List<Request> = [
    Request { id: "sweeper", movement: "sweep", arrived: now, left_behind: count - count / 4 },
  ]
  var waiting = List<Request>()
  for i, cell in cells {
    movements.push(Movement { name: "enter {cell}", zones: ["gate", cell] })
    movements.push(Movement { name: cell, zones: [cell] })
    left_behind = if i < count / 2 { 2 } else { 1 }
    moving.push(Request { id: "cart {i}", movement: "enter {cell}", arrived: now, left_behind })
    waiting.push(Request { id: "robot {i}", movement: cell, arrived: now - (count - i) * 1ms })
  }

  policy = Policy.new(movements, [], [:longest_wait])
  decision = timed_decision("{count} robots behind as many moving", policy, moving, waiting)
  if decision.go != waiting[..count / 2]
      or decision.held.sum(held => held.waits_for.size) != count / 2 + count / 4 {
    fail WrongAnswer { job: "half-cleared lane" }
  }
}

// Each circle goes from its winner to a robot, to the one sweeper, to another robot and back.
fn circles_through_a_sweep(count: Size) {
  var movements = List<Movement>(), swept = List<Text>()
  for i in 0..count {
    movements.push(Movement { name: "winner {i}", approach: "winner", zones: ["a{i}", "d{i}"] })
    movements.push(Movement { name: "in {i}", approach: "in", zones: ["a{i}", "b{i}"] })
    movements.push(Movement { name: "out {i}", approach: "out", zones: ["c{i}", "d{i}"] })
    swept.append(["b{i}", "c{i}"])
  }

  movements.push(Movement { name: "sweep", approach: "sweep", zones: swept })
  rules = going_round(["winner", "in", "sweep", "out"])
  policy = Policy.new(movements, rules, [:by_approach(["winner"])])
  waiting = movements.map(each => Request { id: each.name, movement: each.name, arrived: now })
  calm = Policy.new(movements, rules[1..], [:by_approach(["winner"])])
  usual = time_of(() => { _ = calm.decide([], waiting, now) })
  within(usual * 8, "{count} circles through one sweep", () => {
    circles = policy.decide([], waiting, now).circles
    if circles.count(circle => circle.members.get(2) == "sweep") != count {
      fail WrongAnswer { job: "circles through a sweep" }
    }
  })
}

// Each class yields to the next, round in a circle.
fn classes_going_round() -> List<Rule> {
  List.filled_by(
    3,
    i => :yields(Group { classes: [classes[i]] }, Group { classes: [classes[(i + 1) % 3]] }),
  )
}

// Covers who goes, the waits, and each circle's winner, length and those that it passed. It leaves
// out a circle's other members, since any of the shortest may be reported.
fn checksum(decision: Decision) -> u32 {
  var text = ""
  for request in decision.go { text.add("{request.id} goes\n") }
  for held in decision.held {
    for wait in held.waits_for {
      reason = match wait.reason {
        :rule(rule) => "rule {rule}"
        :circle(rule) => "circle {rule}"
        :under_way | :unsettled | :in_the_way => "no rule"
      }

      text.add("{held.request.id} waits for {wait.id}, {reason}\n")
    }
  }

  for circle in decision.circles {
    text.add("{circle.members[0]} wins among {circle.members.size}, past {circle.passed}\n")
  }

  crc.crc32(0, text)
}

// Each job has a movement of its own, on a few machines that are drawn at random. The expected
// checksum comes from a plain breadth-first search for each winner's circle.
fn scattered_jobs(job: Str, machines: Size, per_job: Size, rules: List<Rule>, expected: u32) {
  var rng = random.new(1), movements = List<Movement>(), waiting = List<Request>()
  for i in 0..100_000 {
    zones = List.filled_by(per_job, _ => "machine {rng.below(machines)}")
    movements.push(Movement { name: "m{i}", zones })
    class = classes[rng.below(3)]
    arrived = now - rng.below(60_000) * 1ms
    waiting.push(Request { id: "job {i}", movement: "m{i}", class, arrived })
  }

  policy = Policy.new(movements, rules, [:longest_wait], classes)
  calm = Policy.new(movements, [:first_come(0s)], [:longest_wait], classes)
  usual = time_of(() => { _ = calm.decide([], waiting, now) })
  within(usual * 15, "{waiting.size} scattered jobs, {job}", () => {
    if checksum(policy.decide([], waiting, now)) != expected { fail WrongAnswer { job } }
  })
}

fn main() {
  row(100_000)
  closed_row(100_000)
  heap(100_000)
  behind_a_jam(100_000)
  car_park(100_000)
  half_cleared_lane(100_000)
  shuttle(1000, trips: 1000)
  ring(1000)
  workshop(10_000, ranked: 8)
  warehouse(100)
  swept_warehouse(100)
  tangle(150)
  circles_through_a_sweep(100_000)
  _ = one_machine("first come, first served", 1000, [:first_come(0s)])

  knotted = one_machine("nearly all in circles", 1000, classes_going_round())
  if knotted.circles.size < 900 { fail WrongAnswer { job: "circles" } }

  scattered_jobs(
    "classes in a circle",
    100_000,
    3,
    classes_going_round() + [:first_come(0s)],
    532470519,
  )
  by_margin: List<Rule> = [:first_come(30s), :by_class(classes), :first_come(0s)]
  scattered_jobs("a margin and then class", 50_000, 4, by_margin, 3221483235)
}
