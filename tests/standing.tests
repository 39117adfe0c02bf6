// Requests that stand somewhere. Each zone is a letter, and each movement is named by its zones.
import yields { Circle, Decision, Jam, Movement, Policy, Reason, Request, RequestError, Rule }

const now = Moment.epoch()
const names: List<Text> = ["ab", "ad", "ba", "bc", "bd", "c", "ca", "cd", "d", "ef", "fe"]

fn letters(text: Str) -> List<Text> { text.char_list().map(letter => "{letter}") }

fn floor(more_rules: [Rule] = []) -> Policy {
  forklifts_first: List<Rule> = [:by_class(["forklift"])]
  Policy.new(
    movements: names.map(name => Movement { name, zones: letters(name) }),
    rules: forklifts_first + more_rules,
    tie_break: [:longest_wait],
    classes: ["forklift", "picker"],
  )
}

fn picker(id: Text, movement: Text, stands_in: Str, waited: Duration) -> Request {
  Request { id, movement, class: "picker", arrived: now - waited, stands_in: letters(stands_in) }
}

fn forklift(id: Text, movement: Text, stands_in: Str, waited: Duration) -> Request {
  Request { ..picker(id, movement, stands_in, waited), class: "forklift" }
}

fn going(decision: Decision) -> List<Text> { decision.go.map(request => request.id) }

// Each wait in the decision, as who waits, for whom, and why.
fn waits(decision: Decision) -> List<(Text, Text, Reason)> {
  decision.held.flat_map(
    held => held.waits_for.map(wait => (held.request.id, wait.id, wait.reason))
  )
}

// The members of each jam, if the decision fails with gridlock.
fn gridlock(waiting: [Request]) -> List<List<Text>>? {
  _ = floor().decide([], waiting, now) catch :gridlock(jams) { return jams.map(jam => jam.members) }
  none
}

test "several may stand in one zone, and name it twice" {
  waiting = [picker("Ada", "c", "aa", 2s), picker("Bo", "d", "a", 1s)]
  expect going(floor().decide([], waiting, now)) == ["Ada", "Bo"]
}

test "nobody is in their own way" {
  expect going(floor().decide([], [picker("Ada", "ab", "a", 2s)], now)) == ["Ada"]
}

test "nobody can stand in a zone that no movement has" {
  ada = picker("Ada", "ab", each("q", "aq"), 2s)
  expect floor().decide([], [ada], now) fails :unknown_zone(Request { id: "Ada", .. }, "q")
  expect floor().decide([ada], [], now) fails :unknown_zone(Request { id: "Ada", .. }, "q")
}

test "a ruling ignores standing" {
  ada = forklift("Ada", "ab", "q", 9s)
  expect floor().ruling(ada, picker("Bo", "bc", "b", 2s), now) == :second_yields(0)
}

test "no rule applies to someone in the way" {
  waiting = [forklift("Ada", "ab", "a", 9s), picker("Bo", "bc", "b", 2s)]
  decision = floor().decide([], waiting, now)
  expect going(decision) == ["Bo"] and waits(decision) == [("Ada", "Bo", :in_the_way)]
  expect decision.circles.is_empty() and decision.jams.is_empty() and decision.stuck.is_empty()
}

test "someone who is moving and in the way is named once, as under way" {
  bo = picker("Bo", each("bc", "c"), "b", 2s)
  decision = floor().decide([bo], [forklift("Ada", "ab", "a", 9s)], now)
  expect decision.go.is_empty() and waits(decision) == [("Ada", "Bo", :under_way)]
}

test "right of way holds while someone is in its owner's way" {
  waiting = [forklift("Ada", "bd", "a", 9s), picker("Bo", "c", "b", 2s), picker("Cy", "d", "", 5s)]
  decision = floor().decide([], waiting, now)
  expect going(decision) == ["Bo"] and decision.circles.is_empty()
  expect waits(decision) == [("Ada", "Bo", :in_the_way), ("Cy", "Ada", :rule(0))]
}

test "whoever is in the way of the longest wait is taken first" {
  waiting = [picker("Ada", "ab", "a", 9s), picker("Bo", "c", "b", 2s), picker("Cy", "c", "", 5s)]
  decision = floor().decide([], waiting, now)
  expect going(decision) == ["Bo"] and decision.circles.is_empty()
  expect waits(decision) == [("Ada", "Bo", :in_the_way), ("Cy", "Bo", :unsettled)]
  expect going(floor().decide([], waiting[1..], now)) == ["Cy"]
}

fn in_a_circle(ada_waited: Duration) -> Decision {
  ada = forklift("Ada", "bd", "a", ada_waited)
  waiting = [ada, picker("Bo", "c", "b", 2s), picker("Cy", "cd", "", 5s)]
  floor([:first_come(0s)]).decide([], waiting, now)
}

test "a circle can be won by the one in the way" {
  decision = in_a_circle(ada_waited: 9s)
  expect going(decision) == ["Bo"]
  expect decision.circles == [Circle { members: ["Bo", "Cy", "Ada"], passed: ["Cy"] }]
  expect waits(decision)
    == [("Ada", "Bo", :in_the_way), ("Cy", "Bo", :circle(1)), ("Cy", "Ada", :rule(0))]
}

test "a circle's winner sets a rule aside, and whoever is in the way is still waited for" {
  decision = in_a_circle(ada_waited: 1s)
  expect going(decision) == ["Cy"]
  expect decision.circles == [Circle { members: ["Cy", "Ada", "Bo"], passed: ["Ada"] }]
  expect waits(decision)
    == [("Bo", "Cy", :rule(1)), ("Ada", "Cy", :circle(0)), ("Ada", "Bo", :in_the_way)]
}

fn jammed() -> List<Request> {
  [picker("Ada", "ab", "a", 2s), picker("Bo", "ba", "b", 5s), forklift("Cy", "ad", "c", 9s)]
}

test "a jam is reported, and nobody yields to those who are stuck" {
  decision = floor().decide([], jammed() + [picker("Di", "d", "", 1s)], now)
  expect going(decision) == ["Di"] and decision.circles.is_empty()
  expect decision.jams == [Jam { members: ["Bo", "Ada"] }] and decision.stuck == ["Cy", "Bo", "Ada"]
  expect waits(decision)
    == [("Cy", "Ada", :in_the_way), ("Bo", "Ada", :in_the_way), ("Ada", "Bo", :in_the_way)]
}

test "it isn't gridlock while someone is moving" {
  decision = floor().decide([picker("Di", "d", "", 1s)], jammed(), now)
  expect decision.go.is_empty() and decision.circles.is_empty()
  expect decision.jams == [Jam { members: ["Bo", "Ada"] }] and decision.stuck == ["Cy", "Bo", "Ada"]
  expect waits(decision) == [
    ("Cy", "Ada", :in_the_way),
    ("Cy", "Di", :under_way),
    ("Bo", "Ada", :in_the_way),
    ("Ada", "Bo", :in_the_way),
  ]
}

test "it's gridlock when nothing is moving and all who wait are stuck" {
  expect gridlock(jammed()) == [["Bo", "Ada"]]
  expect gridlock([]) is none
}

test "gridlock carries every jam, in tie-break order" {
  waiting = [
    picker("Ada", "ab", "a", 1s),
    picker("Bo", "bc", "b", 3s),
    picker("Cy", "ca", "c", 2s),
    picker("Di", "ef", "e", 9s),
    picker("Ed", "fe", "f", 0s),
  ]
  expect gridlock(waiting) == [["Di", "Ed"], ["Bo", "Cy", "Ada"]]
}

test "a bad request is reported ahead of gridlock" {
  expect gridlock(jammed() + [picker("Di", "ab", "q", 1s)]) fails :unknown_zone(_, "q")
}

test "even overdue as the first rule lets a request starve while others keep standing in its way" {
  movements = ["a", "b"].map(name => Movement { name, zones: [name] })
  policy = Policy.new(movements, [:overdue(1s)], [:longest_wait], ["picker"])
  for second in 0..10 {
    passer = picker("passer {second}", "b", "a", 0s)
    decision = policy.decide([], [picker("Ada", "a", "", second * 1s), passer], now)
    expect decision.go == [passer] and decision.stuck.is_empty()
  }
}
