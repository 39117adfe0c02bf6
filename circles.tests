import graph { Graph }
import sim
import ./graphs { any_graph }

test "without a circle, everyone stands behind those that they yield to" {
  expect line_up([[2], [0, 2], []]) == Line { places: [1, 2, 0], circles: [] }
  expect line_up([]) == Line { places: [], circles: [] }
}

test "a circle's winner still yields to someone outside it" {
  line = line_up([[1, 3], [2], [0], []])
  expect line.places == [1, 3, 2, 0]
  expect line.circles == [Circle { members: [0, 1, 2], passed: [1] }]
}

test "a circle that's left when another is broken is broken too" {
  line = line_up([[1], [2], [0, 3], [1]])
  expect line.circles
    == [Circle { members: [0, 1, 2], passed: [1] }, Circle { members: [1, 2, 3], passed: [2] }]
}

test "one long circle is broken once" {
  line = line_up(List.filled_by(20_000, i => [(i + 1) % 20_000]))
  expect line.circles.size == 1 and line.circles[0].members.size == 20_000
}

// The fewest steps from `start` to `winner`, by way of higher numbers only.
fn distance_back(steps: [List<Int>], start: Int, winner: Int) -> Int? {
  var reached: List<Int> = [start]
  for distance in 0..steps.size {
    if reached.has(winner) { return distance }
    reached = Set.of(reached.filter(i => i > winner).flat_map(i => steps[i])).keys()
  }

  none
}

fn expect_exact_breaks(steps: [List<Int>]) {
  line = line_up(steps)
  expect line.places.sorted() == List.filled_by(steps.size, i => i)

  var reported = 0
  for i, others in steps {
    passed = others.filter(j => distance_back(steps, j, i) is not none)
    expect others.filter(j => line.places[i] < line.places[j]) == passed
    shortest = passed.filter_map(j => distance_back(steps, j, i)).min() else continue

    Circle { members, passed: said } = line.circles[reported]
    reported += 1
    expect said == passed and members[0] == i and members.min() == i
    expect members.size == shortest + 1
    for at, member in members { expect steps[member].has(members[(at + 1) % members.size]) }
  }

  expect line.circles.size == reported
}

// Each pair has three choices: one yields, the other does, or neither.
fn crowd(count: Size, choose: fn(Int) -> Int) -> List<List<Int>> {
  var steps = List.filled(count, List<Int>()), pair = 0
  for i in 0..count {
    for j in 0..i {
      choice = choose(pair)
      if choice == 0 { steps[i].push(j) } else if choice == 1 { steps[j].push(i) }
      pair += 1
    }
  }

  steps
}

test "every way that five can yield is broken exactly where a circle's lowest member yields" {
  set_time_limit(120s)
  for code in 0..3.pow(10) {
    expect_exact_breaks(crowd(5, pair => code / 3.pow(pair) % 3))
  }
}

test "larger crowds are too" (sparseness: u8) {
  expect_exact_breaks(crowd(14, _ => Sim.below(2 + sparseness % 12)))
}

test "a winner's circle is as short as the graph library's shortest path among higher numbers" (
  sparseness: u8,
) {
  steps = any_graph(20, sparseness)
  circles = line_up(steps).circles
  for winner in 0..steps.size {
    higher = Graph.of_lists(steps.map(others => others.filter(j => j >= winner)))
    circle = circles.first_where(each => each.members[0] == winner)
    expect higher.shortest_path(winner, i => i == winner).map(path => path.size - 1)
      == circle.map(each => each.members.size)
    members = circle?.members else []
    for at, member in members {
      expect member >= winner and steps[member].has(members[(at + 1) % members.size])
    }

    passed = steps[winner].filter(j => distance_back(steps, j, winner) is not none)
    expect (circle?.passed else []) == passed
  }
}
