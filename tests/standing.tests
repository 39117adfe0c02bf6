// Requests that stand somewhere.
import yields { Circle, Decision, Jam, Policy, Request }
import ./answers { going, waits }
import ./floors { floor, forklift, forklifts_first, now, picker }

const names: List<Text> = ["ab", "ad", "ba", "bc", "bd", "c", "ca", "cd", "d", "ef", "fe"]

fn aisles() -> Policy { floor(names, forklifts_first) }

// The members of each jam, if the decision fails with gridlock.
fn gridlock(waiting: [Request]) -> List<List<Text>>? {
  _ = aisles().decide([], waiting, now) catch :gridlock(jams) {
    return jams.map(jam => jam.members)
  }

  none
}

test "several may stand in one zone, and name it twice" {
  waiting = [picker("Ada", "c", 2s, stands_in: "aa"), picker("Bo", "d", 1s, stands_in: "a")]
  expect going(aisles().decide([], waiting, now)) == ["Ada", "Bo"]
}

test "nobody is in their own way" {
  expect going(aisles().decide([], [picker("Ada", "ab", 2s, stands_in: "a")], now)) == ["Ada"]
}

test "nobody can stand in a zone that no movement has" {
  ada = picker("Ada", "ab", 2s, stands_in: each("q", "aq"))
  expect aisles().decide([], [ada], now) fails :unknown_zone(Request { id: "Ada", .. }, "q")
  expect aisles().decide([ada], [], now) fails :unknown_zone(Request { id: "Ada", .. }, "q")
}

test "a ruling ignores standing" {
  ada = forklift("Ada", "ab", 9s, stands_in: "q")
  expect aisles().ruling(ada, picker("Bo", "bc", 2s, stands_in: "b"), now) == :second_yields(0)
}

test "no rule applies to someone in the way" {
  waiting = [forklift("Ada", "ab", 9s, stands_in: "a"), picker("Bo", "bc", 2s, stands_in: "b")]
  decision = aisles().decide([], waiting, now)
  expect going(decision) == ["Bo"] and waits(decision) == [("Ada", "Bo", :in_the_way)]
  expect decision.circles.is_empty() and decision.jams.is_empty() and decision.stuck.is_empty()
}

test "someone who is moving and in the way is named once, as under way" {
  bo = picker("Bo", each("bc", "c"), 2s, stands_in: "b")
  decision = aisles().decide([bo], [forklift("Ada", "ab", 9s, stands_in: "a")], now)
  expect decision.go.is_empty() and waits(decision) == [("Ada", "Bo", :under_way)]
}

test "right of way holds while someone is in its owner's way" {
  waiting = [
    forklift("Ada", "bd", 9s, stands_in: "a"),
    picker("Bo", "c", 2s, stands_in: "b"),
    picker("Cy", "d", 5s),
  ]
  decision = aisles().decide([], waiting, now)
  expect going(decision) == ["Bo"] and decision.circles.is_empty()
  expect waits(decision) == [("Ada", "Bo", :in_the_way), ("Cy", "Ada", :rule(0))]
}

test "whoever is in the way of the longest wait is taken first" {
  waiting = [
    picker("Ada", "ab", 9s, stands_in: "a"),
    picker("Bo", "c", 2s, stands_in: "b"),
    picker("Cy", "c", 5s),
  ]
  decision = aisles().decide([], waiting, now)
  expect going(decision) == ["Bo"] and decision.circles.is_empty()
  expect waits(decision) == [("Ada", "Bo", :in_the_way), ("Cy", "Bo", :unsettled)]
  expect going(aisles().decide([], waiting[1..], now)) == ["Cy"]
}

fn in_a_circle(ada_waited: Duration) -> Decision {
  ada = forklift("Ada", "bd", ada_waited, stands_in: "a")
  waiting = [ada, picker("Bo", "c", 2s, stands_in: "b"), picker("Cy", "cd", 5s)]
  floor(names, forklifts_first + [:first_come(0s)]).decide([], waiting, now)
}

test "a circle can be won by the one in the way" {
  decision = in_a_circle(ada_waited: 9s)
  expect going(decision) == ["Bo"]
  expect decision.circles == [Circle { members: ["Bo", "Cy", "Ada"], passed: ["Cy"] }]
  expect waits(decision)
    == [("Ada", "Bo", :in_the_way), ("Cy", "Bo", :circle(1)), ("Cy", "Ada", :rule(0))]
}

test "a circle's winner sets a rule aside, and whoever is in the way is still waited for" {
  decision = in_a_circle(ada_waited: 1s)
  expect going(decision) == ["Cy"]
  expect decision.circles == [Circle { members: ["Cy", "Ada", "Bo"], passed: ["Ada"] }]
  expect waits(decision)
    == [("Bo", "Cy", :rule(1)), ("Ada", "Cy", :circle(0)), ("Ada", "Bo", :in_the_way)]
}

fn jammed() -> List<Request> {
  [
    picker("Ada", "ab", 2s, stands_in: "a"),
    picker("Bo", "ba", 5s, stands_in: "b"),
    forklift("Cy", "ad", 9s, stands_in: "c"),
  ]
}

test "a jam is reported, and nobody yields to those who are stuck" {
  decision = aisles().decide([], jammed() + [picker("Di", "d", 1s)], now)
  expect going(decision) == ["Di"] and decision.circles.is_empty()
  expect decision.jams == [Jam { members: ["Bo", "Ada"] }] and decision.stuck == ["Cy", "Bo", "Ada"]
  expect waits(decision)
    == [("Cy", "Ada", :in_the_way), ("Bo", "Ada", :in_the_way), ("Ada", "Bo", :in_the_way)]
}

test "it isn't gridlock while someone is moving" {
  decision = aisles().decide([picker("Di", "d", 1s)], jammed(), now)
  expect decision.go.is_empty() and decision.circles.is_empty()
  expect decision.jams == [Jam { members: ["Bo", "Ada"] }] and decision.stuck == ["Cy", "Bo", "Ada"]
  expect waits(decision) == [
    ("Cy", "Ada", :in_the_way),
    ("Cy", "Di", :under_way),
    ("Bo", "Ada", :in_the_way),
    ("Ada", "Bo", :in_the_way),
  ]
}

test "it's gridlock when nothing is moving and all who wait are stuck" {
  expect gridlock(jammed()) == [["Bo", "Ada"]]
  expect gridlock([]) is none
}

test "gridlock carries every jam, in tie-break order" {
  waiting = [
    picker("Ada", "ab", 1s, stands_in: "a"),
    picker("Bo", "bc", 3s, stands_in: "b"),
    picker("Cy", "ca", 2s, stands_in: "c"),
    picker("Di", "ef", 9s, stands_in: "e"),
    picker("Ed", "fe", 0s, stands_in: "f"),
  ]
  expect gridlock(waiting) == [["Di", "Ed"], ["Bo", "Cy", "Ada"]]
}

test "a bad request is reported ahead of gridlock" {
  expect gridlock(jammed() + [picker("Di", "ab", 1s, stands_in: "q")]) fails :unknown_zone(_, "q")
}

test "even overdue as the first rule lets a request starve while others keep standing in its way" {
  policy = floor(["a", "b"], [:overdue(1s)])
  for second in 0..10 {
    passer = picker("passer {second}", "b", 0s, stands_in: "a")
    decision = policy.decide([], [picker("Ada", "a", second * 1s), passer], now)
    expect decision.go == [passer] and decision.stuck.is_empty()
  }
}
