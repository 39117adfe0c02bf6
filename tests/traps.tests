// The traps that README.md warns of, and the cures that it gives.
import yields { Circle, Group, Held, Movement, Policy, Request, Rule, TieBreak, Wait }
import ./answers { going }
import ./floors { classes, floor, forklift, letters, medic, mover, now, picker }

// A policy whose movements have these names and zones, so that a name can change its zones.
fn policy_of(routes: [(Text, Text)]) -> Policy {
  movements = routes.map(((name, zones)) => Movement { name, zones: letters(zones) })
  Policy.new(movements, [], [:longest_wait], classes)
}

test "a new policy can't tell that a moving request was released on other zones, or in another order" {
  ada = picker("Ada", "out", 9s)
  bo = picker("Bo", "a", 2s)
  rerouted = policy_of([("out", "b"), ("a", "a")])
  expect going(rerouted.decide([ada], [bo], now)) == ["Bo"]

  // She was released on "ba", and has left b.
  reordered = policy_of([("out", "ab"), ("a", "a")])
  expect going(reordered.decide([mover("Ada", "out", 1)], [bo], now)) == ["Bo"]
}

test "a moving request keeps its zones under a new policy that gives the changed route a new name" {
  ada = picker("Ada", "out", 9s)
  bo = picker("Bo", "a", 2s)
  expect policy_of([("out", "a"), ("a", "a")]).decide([], [ada], now).go == [ada]

  policy = policy_of([("out", "a"), ("detour", "b"), ("a", "a")])
  decision = policy.decide([ada], [bo], now)
  expect decision.go.is_empty()
  expect decision.held
    == [Held { request: bo, waits_for: [Wait { id: "Ada", reason: :under_way }] }]
}

// The second at which Bo, who arrives at 1 for bc, is released between two streams of carts. A cart
// takes a second for each of its two zones.
fn turn_among_carts(rules: List<Rule>, carts_report: Bool) -> Int? {
  policy = floor(["ab", "ac", "bc"], rules)
  var moving = List<Request>(), waiting = List<Request>()
  for second in 0..300 {
    time = Moment.from_seconds(second)
    if second == 1 {
      waiting.push(Request { ..picker("Bo", "bc", 0s), arrived: time })
    }

    for name in ["ab", "ac"] {
      if not waiting.any(cart => cart.movement == name) {
        waiting.push(Request { ..picker("cart {name} {second}", name, 0s), arrived: time })
      }
    }

    decision = policy.decide(moving, waiting, time)
    if going(decision).has("Bo") { return second }

    // In a second, those who were moving are gone, and those just released have left one zone.
    moving = decision.go.map(cart => Request { ..cart, left_behind: Int(carts_report) })
    waiting = decision.held.map(held => held.request)
  }

  none
}

test "reporting zones left behind can starve someone, unless overdue is the first rule" {
  expect turn_among_carts([], carts_report: false) == 4
  expect turn_among_carts([], carts_report: true) is none
  expect turn_among_carts([:overdue(5s)], carts_report: true) == 7
}

fn ward(tie_break: List<TieBreak>) -> Policy {
  rules: List<Rule> = [
    :yields(Group { classes: ["picker"] }, Group { classes: ["medic"] }),
    :by_approach(["ab", "ac", "ad"]),
  ]
  floor(["ab", "ac", "ad", "e"], rules, tie_break)
}

fn picker_forklift_and_medic() -> List<Request> {
  [picker("Ada", "ab", 9s), forklift("Bo", "ac", 1s), medic("Cy", "ad", 2s)]
}

test "a circle can set aside even the first rule" {
  decision = ward([:longest_wait]).decide([], picker_forklift_and_medic(), now)
  expect going(decision) == ["Ada"]
  expect decision.circles == [Circle { members: ["Ada", "Cy", "Bo"], passed: ["Cy"] }]
}

test "a class that's first in the tie-break wins its circles" {
  policy = ward([:by_class(["medic"]), :longest_wait])
  decision = policy.decide([], picker_forklift_and_medic(), now)
  expect going(decision) == ["Cy"]
  expect decision.circles == [Circle { members: ["Cy", "Bo", "Ada"], passed: ["Bo"] }]
}

test "standing can still bring another ahead of the class that's first in the tie-break" {
  var waiting = picker_forklift_and_medic() + [medic("Di", "e", 5s)]
  waiting[0].stands_in = ["e"]
  decision = ward([:by_class(["medic"]), :longest_wait]).decide([], waiting, now)
  expect going(decision) == ["Ada"]
  expect decision.circles == [Circle { members: ["Ada", "Cy", "Bo"], passed: ["Cy"] }]
}
