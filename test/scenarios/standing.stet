// Robots that are in each other's way, or behind others who are moving.

part of large

// Robot i has waited longer than the next, stands in `cell_of(i)`, and wants `zones_of(i)`.
fn standing_crowd(
  count: Size,
  cell_of: fn(Int) -> Int,
  zones_of: fn(Int) -> List<Int>,
) -> (Policy, List<Request>) {
  movements =
    List.filled_by(count, i => Movement { name: "m{i}", zones: zones_of(i).map(cell => "{cell}") })
  waiting = List.filled_by(count, i => Request {
    id: "robot {i}",
    movement: "m{i}",
    arrived: now - (count - i) * 1ms,
    stands_in: ["{cell_of(i)}"],
  })

  (Policy.new(movements, [], [:longest_wait]), waiting)
}

// Gridlock comes back as a decision with nobody held.
fn timed_decision(job: Str, policy: Policy, moving: [Request], waiting: [Request]) -> Decision {
  within(ample, job, () => policy.decide(moving, waiting, now) catch :gridlock(jams) {
    Decision { go: [], held: [], circles: [], jams }
  })
}

fn is_gridlock_of_all(decision: Decision, waiting: [Request]) -> Bool {
  decision.held.is_empty()
    and decision.jams.map(jam => jam.members) == [waiting.map(request => request.id)]
}

// Each robot wants its own cell and the next.
fn row(count: Size) {
  (policy, waiting) = standing_crowd(count, i => i, i => [i, i + 1])
  decision = timed_decision("{count} robots in a row", policy, [], waiting)
  if decision.go != [waiting[count - 1]] or decision.held.size != count - 1 {
    fail WrongAnswer { job: "row" }
  }

  for i, held in decision.held.reversed() {
    ahead = Wait { id: waiting[i + 1].id, reason: :in_the_way }
    if held.request != waiting[i] or held.waits_for != [ahead] { fail WrongAnswer { job: "row" } }
  }
}

fn closed_row(count: Size) {
  (policy, waiting) = standing_crowd(count, i => i, i => [i, (i + 1) % count])
  decision = timed_decision("{count} robots in a closed row", policy, [], waiting)
  if not is_gridlock_of_all(decision, waiting) { fail WrongAnswer { job: "closed row" } }
}

// Each is in every other's way, but the answer is just one jam.
fn heap(count: Size) {
  (policy, waiting) = standing_crowd(count, _ => 0, _ => [0])
  decision = timed_decision("{count} robots in one cell", policy, [], waiting)
  if not is_gridlock_of_all(decision, waiting) { fail WrongAnswer { job: "heap" } }
}

// The first two are a jam, the last is moving, and the rest all want the first one's cell. So every
// pair of them conflicts, but each waits for just one.
fn behind_a_jam(count: Size) {
  (policy, everyone) =
    standing_crowd(count + 1, i => i, i => [i, if i == 0 { 1 } else if i < count { 0 } else { i }])
  decision =
    timed_decision("{count} robots stuck at one cell", policy, everyone[count..], everyone[..count])
  if decision.stuck.size != count or decision.held.any(held => held.waits_for.size != 1) {
    fail WrongAnswer { job: "behind a jam" }
  }
}

// The first wants, over and over, the one cell in which everyone is parked.
fn car_park(count: Size) {
  (policy, waiting) =
    standing_crowd(count, _ => 0, i => List.filled(if i == 0 { count } else { 1 }, i))
  decision = timed_decision("{count} robots in one's way", policy, [], waiting)
  if decision.go != waiting[1..] or decision.held[0].waits_for.size != count - 1 {
    fail WrongAnswer { job: "car park" }
  }
}

// A robot waits for each cell of a lane. As many are moving through a gate and then a cell each,
// and the first half have left both behind. One more sweeps the lane, and has a quarter to go.
fn half_cleared_lane(count: Size) {
  cells = List.filled_by(count, i => "{i}")
  var movements: List<Movement> = [Movement { name: "sweep", zones: cells }]
  var moving: List<Request> = [
    Request { id: "sweeper", movement: "sweep", arrived: now, left_behind: count - count / 4 },
  ]
  var waiting = List<Request>()
  for i, cell in cells {
    movements.push(Movement { name: "enter {cell}", zones: ["gate", cell] })
    movements.push(Movement { name: cell, zones: [cell] })
    left_behind = if i < count / 2 { 2 } else { 1 }
    moving.push(Request { id: "cart {i}", movement: "enter {cell}", arrived: now, left_behind })
    waiting.push(Request { id: "robot {i}", movement: cell, arrived: now - (count - i) * 1ms })
  }

  policy = Policy.new(movements, [], [:longest_wait])
  decision = timed_decision("{count} robots behind as many moving", policy, moving, waiting)
  if decision.go != waiting[..count / 2]
      or decision.held.sum(held => held.waits_for.size) != count / 2 + count / 4 {
    fail WrongAnswer { job: "half-cleared lane" }
  }
}
