// Draws large floors of many shapes, and checks that each call takes time in step with the size of
// its arguments and its answer. On floors this large, work that grows with their square stands out.
// common/timing.stet says which script a new check belongs in.
import random { Rng }
import yields { Conflict, Decision, Movement, Policy, Request, Rule, TieBreak }
import ./common/floors { cell, gives_way, going_round, grid, now }
import ./common/timing { TooSlow, judge, time_of }

const side = 70
const cells = side * side
const approaches: List<Text> = ["N", "E", "S", "W"]

// What this machine takes to make a million names and put them in sets, so that a slow machine is
// allowed more.
fn yardstick() -> Duration {
  time_of(() => {
    for _ in 0..100 {
      _ = Set.of(List.filled_by(10_000, i => cell(i / side, i % side)))
    }
  })
}

// `work` returns how many items it was given and answered with, each of which may take as long as
// `names` names do. It gets three tries, in case the machine is busy.
fn check<E>(floor: Int, call: Str, names: Int, work: fn() -> Int fails E) fails E | TooSlow {
  for attempt in 1..=3 {
    var items = 0
    took = time_of(() => { items = work() })
    judge("floor {floor}, {call}", took, yardstick() * names * items / 1_000_000) catch slow {
      if attempt < 3 { continue }
      fail slow
    }

    return
  }
}

// From each cell, a movement goes a short way in each direction. Up to two more, anywhere in the
// list, go far: they sweep much of the floor, or go back and forth many times.
fn any_grid(edit rng: Rng) -> List<Movement> {
  var movements = grid(side, reach: 2 + rng.below(2))
  for far in 0..rng.below(3) {
    covered = if rng.below(2) == 0 { cells - rng.below(cells / 2) } else { 2 }
    zones = List.filled_by(4 * cells, step => cell(step % covered / side, step % covered % side))
    movements.insert(rng.below(movements.size), Movement { name: "far {far}", zones })
  }

  movements
}

// Each movement takes a few zones from anywhere. So it has few rivals, as on a grid, but most of
// the floor is within a few steps of it.
fn any_scattering(edit rng: Rng) -> List<Movement> {
  count = 100_000
  reach = 2 + rng.below(3)
  rivals = 8 + rng.below(6)
  zone_count = count * reach * reach / rivals
  List.filled_by(count, i => Movement {
    name: "{i}",
    approach: approaches[i % 4],
    zones: List.filled_by(reach, _ => "{rng.below(zone_count)}"),
  })
}

// Each pair of approaches has a rule one way or the other, so the rules often go round.
fn any_rules(edit rng: Rng) -> List<Rule> {
  var rules = List<Rule>()
  for (a, b) in [("N", "E"), ("N", "S"), ("N", "W"), ("E", "S"), ("E", "W"), ("S", "W")] {
    (from, to) = if rng.below(2) == 0 { (a, b) } else { (b, a) }
    rules.push(gives_way(from, to))
  }

  rules.insert(rng.below(rules.size + 1), :first_come(rng.below(60) * 1s))
  rules + [:first_come(0s)]
}

// Three or four of the approaches each yield to the next, so that there are sure to be circles.
fn any_round(edit rng: Rng) -> List<Rule> { going_round(approaches[..3 + rng.below(2)]) }

fn size_of(conflicts: [Conflict]) -> Int { conflicts.sum(conflict => 1 + conflict.zones.size) }

fn answer_size(decision: Decision) -> Int {
  waits = decision.held.sum(held => held.waits_for.size)
  waits + decision.circles.sum(circle => circle.members.size + circle.passed.size)
}

fn check_floor(floor: Int, is_grid: Bool) {
  var rng = random.new(floor)
  movements = if is_grid { any_grid(edit rng) } else { any_scattering(edit rng) }
  given = movements.sum(movement => 1 + movement.zones.size)
  tie_break: List<TieBreak> = if rng.below(2) == 0 { [:longest_wait] } else { [] }
  rules = if is_grid { any_rules(edit rng) } else { any_round(edit rng) + any_rules(edit rng) }
  policy = Policy.new(movements, rules, tie_break)
  check(floor, "conflicts", 40, () => given + size_of(policy.conflicts()))

  // However few are unsettled, every conflict has to be looked at.
  conflicts = size_of(policy.conflicts())
  check(floor, "unsettled", 40, () => given + conflicts + policy.unsettled().size)

  var waiting = List<Request>()
  for movement in movements {
    arrived = now - rng.below(60_000) * 1ms
    waiting.push(Request { id: movement.name, movement: movement.name, arrived })
  }

  check(floor, "decide", 150, () => given + answer_size(policy.decide([], waiting, now)))

  // Some now stand where they start, so that there are rows, jams and circles through them.
  rarity = 5 + rng.below(40)
  for i, movement in movements {
    if rng.below(rarity) == 0 { waiting[i].stands_in = [movement.zones[0]] }
  }

  check(
    floor,
    "decide with standing",
    150,
    () => given + answer_size(policy.decide([], waiting, now)),
  )
}

// A crowd shares a few movements, each of which wanders among a few zones and so lists them many
// times. Some of it is moving, and some stand in a zone that they name many times too.
fn check_crowd(floor: Int, with_standing: Bool) {
  var rng = random.new(floor)
  zones = List.filled_by(2 + rng.below(3), i => cell(0, i))
  movements = List.filled_by(1 + rng.below(3), i => Movement {
    name: "{i}",
    zones: List.filled_by(2000, _ => zones[rng.below(zones.size)]),
  })

  parking = Movement { name: "parking", zones: ["bay"] }
  policy = Policy.new(movements + [parking], [:first_come(0s)], [:longest_wait])
  var moving = List<Request>(), waiting = List<Request>(), given = 0
  for i in 0..2000 {
    movement = movements[rng.below(movements.size)]
    var request = Request { id: "{i}", movement: movement.name, arrived: now - i * 1ms }
    if with_standing and rng.below(4) == 0 {
      request.stands_in = List.filled(500, parking.zones[0])
    }

    given += movement.zones.size + request.stands_in.size
    if rng.below(3) == 0 {
      request.left_behind = rng.below(movement.zones.size + 1)
      moving.push(request)
    } else {
      waiting.push(request)
    }
  }

  // Two who stand in the zones would be a jam, and no rule would apply to anyone behind it.
  if with_standing { waiting[0].stands_in = List.filled(500, zones[0]) }
  check(floor, "decide", 10, () => given + answer_size(policy.decide(moving, waiting, now)))
}

fn main() {
  for floor in 0..8 { check_floor(floor, is_grid: true) }
  for floor in 8..11 { check_floor(floor, is_grid: false) }
  for floor in 11..15 { check_crowd(floor, with_standing: floor % 2 == 1) }
}
