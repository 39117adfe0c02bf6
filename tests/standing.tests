// Requests that stand somewhere. Each zone is a letter, and each movement is named by its zones.
import yields { Decision, Movement, Policy, Request, Rule }

const now = Moment.epoch()
const names: List<Text> = ["ab", "ad", "ba", "bc", "bd", "c", "ca", "cd", "d", "ef", "fe"]

fn letters(text: Str) -> List<Text> { text.char_list().map(letter => "{letter}") }

fn floor(more_rules: [Rule] = []) -> Policy {
  forklifts_first: List<Rule> = [:by_class(["forklift"])]
  Policy.new(
    movements: names.map(name => Movement { name, zones: letters(name) }),
    rules: forklifts_first + more_rules,
    tie_break: [:longest_wait],
    classes: ["forklift", "picker"],
  )
}

fn picker(id: Text, movement: Text, stands_in: Str, waited: Duration) -> Request {
  Request { id, movement, class: "picker", arrived: now - waited, stands_in: letters(stands_in) }
}

fn forklift(id: Text, movement: Text, stands_in: Str, waited: Duration) -> Request {
  Request { ..picker(id, movement, stands_in, waited), class: "forklift" }
}

fn going(decision: Decision) -> List<Text> { decision.go.map(request => request.id) }

test "several may stand in one zone, and name it twice" {
  waiting = [picker("Ada", "c", "aa", 2s), picker("Bo", "d", "a", 1s)]
  expect going(floor().decide([], waiting, now)) == ["Ada", "Bo"]
}

test "nobody is in their own way" {
  expect going(floor().decide([], [picker("Ada", "ab", "a", 2s)], now)) == ["Ada"]
}

test "nobody can stand in a zone that no movement has" {
  ada = picker("Ada", "ab", each("q", "aq"), 2s)
  expect floor().decide([], [ada], now) fails :unknown_zone(Request { id: "Ada", .. }, "q")
  expect floor().decide([ada], [], now) fails :unknown_zone(Request { id: "Ada", .. }, "q")
}

test "a ruling ignores standing" {
  ada = forklift("Ada", "ab", "q", 9s)
  expect floor().ruling(ada, picker("Bo", "bc", "b", 2s), now) == :second_yields(0)
}
