// The traps that README.md warns of, and the cures that it gives. Each zone is a letter.
import yields { Circle, Decision, Group, Held, Movement, Policy, Request, Rule, TieBreak, Wait }

const now = Moment.epoch()

fn letters(text: Str) -> List<Text> { text.char_list().map(letter => "{letter}") }

fn movement(name: Text, zones: Str) -> Movement {
  Movement { name, approach: name, zones: letters(zones) }
}

fn request(id: Text, movement: Text, waited: Duration, class: Text = "") -> Request {
  Request { id, movement, class, arrived: now - waited }
}

fn going(decision: Decision) -> List<Text> { decision.go.map(each => each.id) }

fn policy_of(movements: [Movement]) -> Policy { Policy.new(movements, [], [:longest_wait]) }

test "a new policy can't tell that a moving request was released on other zones, or in another order" {
  ada = request("Ada", "out", 9s)
  bo = request("Bo", "a", 2s)
  rerouted = policy_of([movement("out", "b"), movement("a", "a")])
  expect going(rerouted.decide([ada], [bo], now)) == ["Bo"]

  // She was released on "ba", and has left b.
  reordered = policy_of([movement("out", "ab"), movement("a", "a")])
  expect going(reordered.decide([Request { ..ada, left_behind: 1 }], [bo], now)) == ["Bo"]
}

test "a moving request keeps its zones under a new policy that gives the changed route a new name" {
  ada = request("Ada", "out", 9s)
  bo = request("Bo", "a", 2s)
  expect policy_of([movement("out", "a"), movement("a", "a")]).decide([], [ada], now).go == [ada]

  policy = policy_of([movement("out", "a"), movement("detour", "b"), movement("a", "a")])
  decision = policy.decide([ada], [bo], now)
  expect decision.go.is_empty()
  expect decision.held
    == [Held { request: bo, waits_for: [Wait { id: "Ada", reason: :under_way }] }]
}

// The second at which Bo, who arrives at 1 for bc, is released between two streams of carts. A cart
// takes a second for each of its two zones.
fn turn_among_carts(rules: List<Rule>, carts_report: Bool) -> Int? {
  policy = Policy.new(["ab", "ac", "bc"].map(name => movement(name, name)), rules, [:longest_wait])
  var moving = List<Request>(), waiting = List<Request>()
  for second in 0..300 {
    time = Moment.from_seconds(second)
    if second == 1 {
      waiting.push(Request { id: "Bo", movement: "bc", arrived: time })
    }

    for name in ["ab", "ac"] {
      if not waiting.any(cart => cart.movement == name) {
        waiting.push(Request { id: "cart {name} {second}", movement: name, arrived: time })
      }
    }

    decision = policy.decide(moving, waiting, time)
    if going(decision).has("Bo") { return second }

    // In a second, those who were moving are gone, and those just released have left one zone.
    moving = decision.go.map(cart => Request { ..cart, left_behind: Int(carts_report) })
    waiting = decision.held.map(held => held.request)
  }

  none
}

test "reporting zones left behind can starve someone, unless overdue is the first rule" {
  expect turn_among_carts([], carts_report: false) == 4
  expect turn_among_carts([], carts_report: true) is none
  expect turn_among_carts([:overdue(5s)], carts_report: true) == 7
}

fn ward(tie_break: List<TieBreak>) -> Policy {
  Policy.new(
    movements: ["ab", "ac", "ad", "e"].map(name => movement(name, name)),
    rules: [
      :yields(Group { classes: ["picker"] }, Group { classes: ["medic"] }),
      :by_approach(["ab", "ac", "ad"]),
    ],
    tie_break: tie_break,
    classes: ["picker", "forklift", "medic"],
  )
}

fn picker_forklift_and_medic() -> List<Request> {
  [
    request("Ada", "ab", 9s, "picker"),
    request("Bo", "ac", 1s, "forklift"),
    request("Cy", "ad", 2s, "medic"),
  ]
}

test "a circle can set aside even the first rule" {
  decision = ward([:longest_wait]).decide([], picker_forklift_and_medic(), now)
  expect going(decision) == ["Ada"]
  expect decision.circles == [Circle { members: ["Ada", "Cy", "Bo"], passed: ["Cy"] }]
}

test "a class that's first in the tie-break wins its circles" {
  policy = ward([:by_class(["medic"]), :longest_wait])
  decision = policy.decide([], picker_forklift_and_medic(), now)
  expect going(decision) == ["Cy"]
  expect decision.circles == [Circle { members: ["Cy", "Bo", "Ada"], passed: ["Bo"] }]
}

test "standing can still bring another ahead of the class that's first in the tie-break" {
  var waiting = picker_forklift_and_medic() + [request("Di", "e", 5s, "medic")]
  waiting[0].stands_in = ["e"]
  decision = ward([:by_class(["medic"]), :longest_wait]).decide([], waiting, now)
  expect going(decision) == ["Ada"]
  expect decision.circles == [Circle { members: ["Ada", "Cy", "Bo"], passed: ["Cy"] }]
}
