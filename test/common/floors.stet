// The floors, crowds and rules that the scripts in test/ share.
import random
import yields { Group, Movement, Request, Rule }

pub const now = Moment.epoch()
pub const classes: List<Text> = ["picker", "forklift", "urgent"]

pub fn cell(x: Int, y: Int) -> Text { "{x},{y}" }

// A grid of cells, with a movement from each in each direction, which takes `reach` cells.
pub fn grid(side: Size, reach: Size = 2) -> List<Movement> {
  var movements = List<Movement>()
  for i in 0..side * side {
    for (approach, dx, dy) in [("N", 0, 1), ("E", -1, 0), ("S", 0, -1), ("W", 1, 0)] {
      zones = List.filled_by(reach, step => cell(i / side + step * dx, i % side + step * dy))
      movements.push(Movement { name: "{i} {approach}", approach, zones })
    }
  }

  movements
}

// Robots of each class in turn, who arrived at random in the last minute.
pub fn crowd(count: Size, movement_of: fn(Int) -> Text) -> List<Request> {
  var rng = random.new(1)
  List.filled_by(count, i => Request {
    id: "robot {i}",
    movement: movement_of(i),
    class: classes[i % 3],
    arrived: now - rng.below(60_000) * 1ms,
  })
}

pub fn gives_way(from: Text, to: Text) -> Rule {
  :yields(Group { approaches: [from] }, Group { approaches: [to] })
}

// Each approach yields to the next, and the last to the first.
pub fn going_round(approaches: [Text]) -> List<Rule> {
  count = approaches.size
  List.filled_by(count, i => gives_way(approaches[i], approaches[(i + 1) % count]))
}
