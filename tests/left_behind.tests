// Moving requests that have left zones behind.
import yields { Jam, Policy, Request, Wait }
import ./answers { going, waits }
import ./floors { floor, forklift, forklifts_first, mover, now, picker }

const names: List<Text> = ["a", "abc", "b", "c", "cba", "de", "ed"]

fn lanes(more_names: [Text] = []) -> Policy { floor(names + more_names, forklifts_first) }

fn jammed() -> List<Request> {
  [picker("Bo", "de", 5s, stands_in: "d"), picker("Cy", "ed", 2s, stands_in: "e")]
}

test "each zone is free as soon as it's left behind" {
  count = each(0..=3)
  waiting = [picker("Bo", "a", 3s), picker("Cy", "b", 2s), picker("Di", "c", 1s)]
  decision = lanes().decide([mover("Ada", "abc", count)], waiting, now)
  expect decision.go == waiting[..count]
  expect decision.held.size == 3 - count
  for held in decision.held {
    expect held.waits_for == [Wait { id: "Ada", reason: :under_way }]
  }
}

test "zones are counted in the order that the movement lists them" {
  waiting = [picker("Bo", "a", 3s), picker("Di", "c", 1s)]
  decision = lanes().decide([mover("Ada", "cba", 1)], waiting, now)
  expect going(decision) == ["Di"] and waits(decision) == [("Bo", "Ada", :under_way)]
}

test "whoever needs a remaining zone waits, once" {
  decision = lanes().decide([mover("Ada", "abc", each(2, 1))], [picker("Bo", "cba", 3s)], now)
  expect decision.go.is_empty() and waits(decision) == [("Bo", "Ada", :under_way)]
}

test "a zone that one has left behind can still be held by another" {
  moving = [mover("Ada", "abc", 1), mover("Bo", "a", 0)]
  decision = lanes().decide(moving, [picker("Cy", "a", 3s)], now)
  expect decision.go.is_empty() and waits(decision) == [("Cy", "Bo", :under_way)]
}

test "the rules say who gets a freed zone" {
  waiting = [picker("Bo", "a", 5s), forklift("Cy", "a", 2s)]
  decision = lanes().decide([mover("Ada", "abc", 1)], waiting, now)
  expect going(decision) == ["Cy"] and waits(decision) == [("Bo", "Cy", :rule(0))]
}

test "right of way over a freed zone holds while its owner waits for a remaining one" {
  waiting = [picker("Bo", "a", 5s), forklift("Cy", "cba", 2s)]
  decision = lanes().decide([mover("Ada", "abc", 1)], waiting, now)
  expect decision.go.is_empty()
  expect waits(decision) == [("Cy", "Ada", :under_way), ("Bo", "Cy", :rule(0))]
}

test "someone who has left every zone behind is still moving, so it isn't gridlock" {
  decision = lanes().decide([mover("Ada", "abc", 3)], jammed(), now)
  expect decision.go.is_empty() and decision.jams == [Jam { members: ["Bo", "Cy"] }]
}

test "someone who has left every zone behind still has their id" {
  waiting = [picker("Ada", "a", 1s)]
  expect lanes().decide([mover("Ada", "abc", 3)], waiting, now) fails :repeated_id("Ada")
}

test "a zone that the movement comes back to is held until it's left for the last time" {
  waiting = [picker("Bo", "a", 3s), picker("Cy", "b", 2s)]
  policy = lanes(["aba"])
  expect going(policy.decide([mover("Ada", "aba", 1)], waiting, now)).is_empty()
  expect going(policy.decide([mover("Ada", "aba", 2)], waiting, now)) == ["Cy"]
  expect going(policy.decide([mover("Ada", "aba", 3)], waiting, now)) == ["Bo", "Cy"]
}

test "nobody is released into a zone where someone still stands, even if they've left it behind" {
  waiting = [picker("Bo", "a", 3s), picker("Cy", "b", 2s)]
  decision = lanes().decide([mover("Ada", "abc", each(2, 3), stands_in: "a")], waiting, now)
  expect going(decision) == ["Cy"] and waits(decision) == [("Bo", "Ada", :under_way)]
}

test "a zone that's left behind is held while the request stands in it" {
  decision = lanes().decide([mover("Ada", "abc", 1, stands_in: "a")], [picker("Bo", "a", 2s)], now)
  expect decision.go.is_empty() and waits(decision) == [("Bo", "Ada", :under_way)]
}

test "a shuttle holds both of its zones until its last trip" {
  (count, freed) = each((1998, 0), (1999, 1), (2000, 2))
  shuttle = "ab".repeat(1000)
  waiting = [picker("Bo", "a", 2s), picker("Cy", "b", 1s)]
  decision = lanes([shuttle]).decide([mover("Ada", shuttle, count)], waiting, now)
  expect decision.go == waiting[..freed]
  expect decision.held.size == 2 - freed
  for held in decision.held {
    expect held.waits_for == [Wait { id: "Ada", reason: :under_way }]
  }
}

// The id and the number that the decision refuses, if it does.
fn refused(moving: [Request], waiting: [Request]) -> (Text, Int)? {
  _ = lanes(["", "aba"]).decide(moving, waiting, now) catch :bad_left_behind(request, count) {
    return (request.id, count)
  }

  none
}

test "a moving request can't have left a negative number of zones, or more than it has" {
  count = each(4, -1, Int.max_value(), Int.min_value())
  expect refused([mover("Ada", "abc", count)], []) == ("Ada", count)
  expect refused([mover("Ada", "", 1)], []) == ("Ada", 1)
}

test "a moving request can have left as many zones as its movement lists, repeats and all" {
  expect refused([mover("Ada", each("abc", "aba"), each(0..=3)), mover("Bo", "", 0)], []) is none
}

test "a waiting request can't have left any zone" {
  count = each(1, -1)
  expect refused([], [Request { ..picker("Bo", "abc", 3s), left_behind: count }]) == ("Bo", count)
}

test "a bad number is reported ahead of gridlock" {
  var waiting = jammed()
  expect refused([], waiting) fails :gridlock(_)
  waiting[1].left_behind = 1
  expect refused([], waiting) == ("Cy", 1)
}

test "a ruling ignores the number, even a bad one" {
  bo = Request { ..picker("Bo", "abc", 3s), left_behind: each(1, 4, -1) }
  cy = forklift("Cy", "a", 2s)
  expect lanes().ruling(bo, cy, now) == :first_yields(0)
  expect lanes().ruling(cy, bo, now) == :second_yields(0)
}
