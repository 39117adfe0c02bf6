// Floors with many circles, each of which has to be searched for.

part of large

// Each class yields to the next, round in a circle.
fn classes_going_round() -> List<Rule> {
  List.filled_by(
    3,
    i => :yields(Group { classes: [classes[i]] }, Group { classes: [classes[(i + 1) % 3]] }),
  )
}

fn crowd_in_circles(count: Size) {
  decision = one_machine("nearly all in circles", count, classes_going_round())
  if decision.circles.size < count * 9 / 10 { fail WrongAnswer { job: "circles" } }
}

// There's a robot in every cell, and each yields to the right, so they make one tangle of
// circles.
fn tangle(side: Size) {
  movements = grid(side, reach: 4)
  to_the_right = going_round(["N", "W", "S", "E"])
  calm = Policy.new(movements, [:first_come(0s)], [:longest_wait], classes)
  tangled = Policy.new(movements, to_the_right + [:first_come(0s)], [:longest_wait], classes)
  var rng = random.new(1)
  waiting = crowd(side * side, i => movements[4 * i + rng.below(4)].name)
  usual = time_of(() => { _ = calm.decide([], waiting, now) })
  within(usual * 50, "{waiting.size} robots in a tangle", () => {
    if tangled.decide([], waiting, now).circles.size < waiting.size / 3 {
      fail WrongAnswer { job: "tangle" }
    }
  })
}

// Each circle goes from its winner to a robot, to the one sweeper, to another robot and back.
fn circles_through_a_sweep(count: Size) {
  var movements = List<Movement>(), swept = List<Text>()
  for i in 0..count {
    movements.push(Movement { name: "winner {i}", approach: "winner", zones: ["a{i}", "d{i}"] })
    movements.push(Movement { name: "in {i}", approach: "in", zones: ["a{i}", "b{i}"] })
    movements.push(Movement { name: "out {i}", approach: "out", zones: ["c{i}", "d{i}"] })
    swept.append(["b{i}", "c{i}"])
  }

  movements.push(Movement { name: "sweep", approach: "sweep", zones: swept })
  rules = going_round(["winner", "in", "sweep", "out"])
  policy = Policy.new(movements, rules, [:by_approach(["winner"])])
  waiting = movements.map(each => Request { id: each.name, movement: each.name, arrived: now })
  calm = Policy.new(movements, rules[1..], [:by_approach(["winner"])])
  usual = time_of(() => { _ = calm.decide([], waiting, now) })
  within(usual * 8, "{count} circles through one sweep", () => {
    circles = policy.decide([], waiting, now).circles
    if circles.count(circle => circle.members.get(2) == "sweep") != count {
      fail WrongAnswer { job: "circles through a sweep" }
    }
  })
}

// Covers who goes, the waits, and each circle's winner, length and those that it passed. It leaves
// out a circle's other members, since any of the shortest may be reported.
fn checksum(decision: Decision) -> u32 {
  var text = ""
  for request in decision.go { text.add("{request.id} goes\n") }
  for held in decision.held {
    for wait in held.waits_for {
      reason = match wait.reason {
        :rule(rule) => "rule {rule}"
        :circle(rule) => "circle {rule}"
        :under_way | :unsettled | :in_the_way => "no rule"
      }

      text.add("{held.request.id} waits for {wait.id}, {reason}\n")
    }
  }

  for circle in decision.circles {
    text.add("{circle.members[0]} wins among {circle.members.size}, past {circle.passed}\n")
  }

  crc.crc32(0, text)
}

// Each job has a movement of its own, on a few machines that are drawn at random. The expected
// checksum comes from a plain breadth-first search for each winner's circle.
fn scattered_jobs(job: Str, machines: Size, per_job: Size, rules: List<Rule>, expected: u32) {
  var rng = random.new(1), movements = List<Movement>(), waiting = List<Request>()
  for i in 0..100_000 {
    zones = List.filled_by(per_job, _ => "machine {rng.below(machines)}")
    movements.push(Movement { name: "m{i}", zones })
    class = classes[rng.below(3)]
    arrived = now - rng.below(60_000) * 1ms
    waiting.push(Request { id: "job {i}", movement: "m{i}", class, arrived })
  }

  policy = Policy.new(movements, rules, [:longest_wait], classes)
  calm = Policy.new(movements, [:first_come(0s)], [:longest_wait], classes)
  usual = time_of(() => { _ = calm.decide([], waiting, now) })
  within(usual * 15, "{waiting.size} scattered jobs, {job}", () => {
    if checksum(policy.decide([], waiting, now)) != expected { fail WrongAnswer { job } }
  })
}
