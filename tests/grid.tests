// Robots that stand in the cells of a grid, and wander over it a step at a time.
import random { Rng }
import yields { Decision, Movement, Policy, Request }

fn neighbors(cell: Int, side: Int) -> List<Int> {
  (x, y) = (cell / side, cell % side)
  [(x - 1, y), (x + 1, y), (x, y - 1), (x, y + 1)]
    .filter(((a, b)) => 0 <= a < side and 0 <= b < side)
    .map(((a, b)) => a * side + b)
}

fn grid(side: Int) -> Policy {
  var movements = List<Movement>()
  for from in 0..side * side {
    for to in neighbors(from, side) {
      movements.push(Movement { name: "{from} to {to}", zones: ["{from}", "{to}"] })
    }
  }

  Policy.new(movements, [:first_come(0s)], [:longest_wait])
}

type Robot { cell: Int, next: Int, arrived: Moment }

fn Robot.new(edit rng: Rng, side: Int, cell: Int, arrived: Moment) -> Robot {
  choices = neighbors(cell, side)
  Robot { cell, next: choices[rng.below(choices.size)], arrived }
}

fn Robot.request(self, id: Text) -> Request {
  Request { id, movement: "{@cell} to {@next}", arrived: @arrived, stands_in: ["{@cell}"] }
}

test "no robot runs into another, and rerouting each jam's last lets them all move" {
  side = each(15, 8)
  policy = grid(side)
  var rng = random.new(1), robots = Map<Text, Robot>(), jams = 0
  for i in 0..30 {
    robots["r{i}"] = Robot(edit rng, side, 2 * i, Moment.epoch())
  }

  for second in 0..300 {
    now = Moment.from_seconds(second)
    decision = policy.decide(
      [],
      robots.map((id, robot) => robot.request(id)),
      now,
    ) catch :gridlock(found) {
      Decision { go: [], held: [], circles: [], jams: found }
    }

    var taken = Set.of(robots.map((_, robot) => robot.cell))
    for request in decision.go {
      next = robots[request.id].next
      expect not taken.has(next)
      taken.add(next)
      robots[request.id] = Robot(edit rng, side, next, now + 1s)
    }

    for jam in decision.jams {
      edit last = robots[jam.members[jam.members.size - 1]]
      last = Robot(edit rng, side, last.cell, last.arrived)
      jams += 1
    }

    expect not decision.go.is_empty() or (decision.held.is_empty() and not decision.jams.is_empty())
  }

  expect jams >= 100 and robots.all((_, robot) => robot.arrived > Moment.epoch())
}
