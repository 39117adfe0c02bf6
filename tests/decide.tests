import yields { Circle, Decision, Request, Rule, TieBreak, Wait }
import ./answers { going, waits_of }
import ./crossroads { at, crossroads, gives_way, vehicle }

fn to_the_right() -> List<Rule> {
  [gives_way("N", "W"), gives_way("W", "S"), gives_way("S", "E"), gives_way("E", "N")]
}

test "with nobody waiting, there's nothing to decide" {
  decision = crossroads([]).decide([vehicle("north")], [], at(0))
  expect decision == Decision { go: [], held: [], circles: [] }
}

test "those who share no zone go together" {
  decision = crossroads(to_the_right()).decide([], [vehicle("south"), vehicle("north")], at(0))
  expect going(decision) == ["north", "south"] and decision.held.is_empty()
}

test "even an ambulance waits for someone under way" {
  policy = crossroads([:by_class(["ambulance"])])
  decision = policy.decide([vehicle("north")], [vehicle("west", 0, "ambulance")], at(0))
  expect decision.go.is_empty()
  expect waits_of(decision, "west") == [Wait { id: "north", reason: :under_way }]
}

test "two who are already in the same zone are left alone" {
  decision = crossroads([]).decide([vehicle("north"), vehicle("east")], [vehicle("south")], at(0))
  expect decision.held.size == 1
  expect waits_of(decision, "south") == [Wait { id: "east", reason: :under_way }]
}

test "right of way holds while its owner is held up" {
  policy = crossroads(to_the_right())
  decision = policy.decide([vehicle("south")], [vehicle("north"), vehicle("west")], at(0))
  expect decision.go.is_empty()
  expect waits_of(decision, "north") == [Wait { id: "west", reason: :rule(0) }]
}

test "without right of way, someone who is held up holds nobody else" {
  waiting = [vehicle("north", 5), vehicle("west", 0)]
  decision = crossroads([]).decide([vehicle("south")], waiting, at(9))
  expect going(decision) == ["north"]
  expect waits_of(decision, "west")
    == [Wait { id: "north", reason: :unsettled }, Wait { id: "south", reason: :under_way }]
}

test "four who all yield to the right are a circle, which the longest wait wins" {
  waiting = [vehicle("north", 3), vehicle("east", 2), vehicle("south", 1), vehicle("west", 4)]
  decision = crossroads(to_the_right()).decide([], waiting, at(9))
  expect going(decision) == ["south"]
  expect decision.circles
    == [Circle { members: ["south", "east", "north", "west"], passed: ["east"] }]
  expect decision.held.map(held => held.request.id) == ["west", "north", "east"]
  expect waits_of(decision, "east")
    == [Wait { id: "south", reason: :circle(2) }, Wait { id: "north", reason: :rule(3) }]
}

test "a circle is broken and reported even while its members are held up" {
  waiting = [vehicle("north"), vehicle("east"), vehicle("south"), vehicle("west")]
  moving = [Request { ..vehicle("east"), id: "earlier" }]
  decision = crossroads(to_the_right()).decide(moving, waiting, at(0))
  expect decision.go.is_empty() and decision.circles.map(circle => circle.members[0]) == ["east"]
}

fn winner(tie_break: List<TieBreak>) -> List<Text> {
  waiting = [
    vehicle("north", 3, "bus"),
    vehicle("east", 4),
    vehicle("south", 1),
    vehicle("west", 2, "bus"),
  ]
  going(crossroads(to_the_right(), tie_break).decide([], waiting, at(9)))
}

test "the declared tie-break picks a circle's winner, and then the lowest id does" {
  expect winner([:by_approach(["N"]), :longest_wait]) == ["north"]
  expect winner([:by_class(["bus"]), :longest_wait]) == ["west"]
  expect winner([:longest_wait, :by_class(["bus"])]) == ["south"]
  expect winner([:by_class(["bus"])]) == ["north"]
  expect winner([]) == ["east"]
}

test "the tie-break never overrules a rule outside a circle" {
  waiting = [vehicle("north", 0), vehicle("west", 9)]
  expect going(crossroads(to_the_right()).decide([], waiting, at(9))) == ["west"]
}

test "two who want the same movement take turns" {
  waiting = [Request { ..vehicle("north", 1), id: "a" }, Request { ..vehicle("north", 0), id: "b" }]
  expect going(crossroads(to_the_right()).decide([], waiting, at(9))) == ["b"]
}

test "a bad request is refused, whether it's moving or waiting" {
  policy = crossroads([])
  north = vehicle("north")
  expect policy.decide([north], [north], at(0)) fails :repeated_id("north")
  expect policy.decide([], [north, north], at(0)) fails :repeated_id("north")
  expect policy.decide([north, north], [], at(0)) fails :repeated_id("north")
  expect policy.decide([vehicle("up")], [north], at(0)) fails :unknown_movement(_)
  expect policy.decide([], [vehicle("east", 0, "tram")], at(0)) fails :unknown_class(_)
}
