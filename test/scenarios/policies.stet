// Large policies: many movements, rules or classes.

part of large

fn warehouse(side: Size) {
  movements = grid(side)
  rules: List<Rule> = [:by_class(["urgent"]), :first_come(20s), :by_approach(["N", "E", "S", "W"])]
  policy = within(
    ample,
    "a policy of {movements.size} movements",
    () => Policy.new(movements, rules, [:longest_wait], classes),
  )
  gaps = within(ample, "its unsettled pairs", () => policy.unsettled())
  waiting = crowd(side * side, i => movements[4 * i + i * i / 7 % 4].name)
  decision =
    within(ample, "{waiting.size} robots on its grid", () => policy.decide([], waiting, now))
  if gaps.all(gap => gap.conflict.first == gap.conflict.second)
      or decision.go.is_empty()
      or decision.go.size + decision.held.size != waiting.size {
    fail WrongAnswer { job: "warehouse" }
  }
}

// One more movement takes the whole floor, and so conflicts with every other.
fn swept_warehouse(side: Size) {
  sweep = Movement {
    name: "sweep",
    zones: List.filled_by(side * side, i => cell(i / side, i % side)),
  }

  plain = Policy.new(grid(side), [], [])
  swept = Policy.new(grid(side) + [sweep], [], [])
  usual = time_of(() => { _ = plain.conflicts() })
  within(usual * 50, "its conflicts, with a sweep of the whole floor", () => {
    if swept.conflicts().count(conflict => conflict.second == "sweep") != 4 * side * side {
      fail WrongAnswer { job: "sweep" }
    }
  })
}

// A right-of-way table with a row for each pair of neighbors, around a ring.
fn ring(size: Size) {
  movements =
    List.filled_by(size, i => Movement { name: "m{i}", zones: ["z{i}", "z{(i + 1) % size}"] })
  rules: List<Rule> = List.filled_by(
    size,
    i => :yields(Group { movements: ["m{i}"] }, Group { movements: ["m{(i + 1) % size}"] }),
  )
  policy = Policy.new(movements, rules, [:longest_wait], classes)
  waiting = crowd(size, i => "m{i}")
  gaps = within(ample, "unsettled pairs under {size} rules", () => policy.unsettled())
  decision =
    within(ample, "{size} robots under {size} rules", () => policy.decide([], waiting, now))

  // The table says nothing of classes, so just each movement against itself is open.
  open = gaps.map(gap => (gap.conflict.first, gap.conflict.second, gap.cases.size))
  if open != movements.map(movement => (movement.name, movement.name, 3))
      or decision.circles.map(circle => circle.members.size) != [size] {
    fail WrongAnswer { job: "ring" }
  }
}

// Each machine has a zone of its own, and the last two of the classes aren't ranked.
fn workshop(machines: Size, ranked: Size) {
  movements = List.filled_by(machines, i => Movement { name: "m{i}", zones: ["z{i}"] })
  ranking = List.filled_by(ranked, i => "class {i}")
  policy = Policy.new(movements, [:by_class(ranking)], [], ranking + ["routine", "trial"])
  gaps = within(ample, "unsettled classes at {machines} machines", () => policy.unsettled())
  open = Case { first_class: "routine", second_class: "trial", depends_on_timing: false }
  if gaps.size != machines or gaps.any(gap => gap.cases != [open]) {
    fail WrongAnswer { job: "workshop" }
  }
}
