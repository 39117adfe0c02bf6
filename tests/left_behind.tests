// Moving requests that have left zones behind. Each zone is a letter, and each movement is named by
// its zones in order.
import yields { Movement, Policy, Request }

const now = Moment.epoch()
const names: List<Text> = ["a", "abc", "b", "c", "cba", "de", "ed"]

fn letters(text: Str) -> List<Text> { text.char_list().map(letter => "{letter}") }

fn floor(more_names: [Text] = []) -> Policy {
  Policy.new(
    movements: (names + more_names).map(name => Movement { name, zones: letters(name) }),
    rules: [:by_class(["forklift"])],
    tie_break: [:longest_wait],
    classes: ["forklift", "picker"],
  )
}

fn picker(id: Text, movement: Text, waited: Duration, stands_in: Str = "") -> Request {
  Request { id, movement, class: "picker", arrived: now - waited, stands_in: letters(stands_in) }
}

fn forklift(id: Text, movement: Text, waited: Duration) -> Request {
  Request { ..picker(id, movement, waited), class: "forklift" }
}

fn mover(id: Text, movement: Text, left_behind: Int, stands_in: Str = "") -> Request {
  Request { ..picker(id, movement, 9s, stands_in), left_behind }
}

fn jammed() -> List<Request> {
  [picker("Bo", "de", 5s, stands_in: "d"), picker("Cy", "ed", 2s, stands_in: "e")]
}

// The id and the number that the decision refuses, if it does.
fn refused(moving: [Request], waiting: [Request]) -> (Text, Int)? {
  _ = floor(["", "aba"]).decide(moving, waiting, now) catch :bad_left_behind(request, count) {
    return (request.id, count)
  }

  none
}

test "a moving request can't have left a negative number of zones, or more than it has" {
  count = each(4, -1, Int.max_value(), Int.min_value())
  expect refused([mover("Ada", "abc", count)], []) == ("Ada", count)
  expect refused([mover("Ada", "", 1)], []) == ("Ada", 1)
}

test "a moving request can have left as many zones as its movement lists, repeats and all" {
  expect refused([mover("Ada", each("abc", "aba"), each(0..=3)), mover("Bo", "", 0)], []) is none
}

test "a waiting request can't have left any zone" {
  count = each(1, -1)
  expect refused([], [Request { ..picker("Bo", "abc", 3s), left_behind: count }]) == ("Bo", count)
}

test "a bad number is reported ahead of gridlock" {
  var waiting = jammed()
  expect refused([], waiting) fails :gridlock(_)
  waiting[1].left_behind = 1
  expect refused([], waiting) == ("Cy", 1)
}

test "a ruling ignores the number, even a bad one" {
  bo = Request { ..picker("Bo", "abc", 3s), left_behind: each(1, 4, -1) }
  cy = forklift("Cy", "a", 2s)
  expect floor().ruling(bo, cy, now) == :first_yields(0)
  expect floor().ruling(cy, bo, now) == :second_yields(0)
}
