// Corners of a decision that a user could be surprised by.
import yields { Jam, Request }
import ./answers { going, waits }
import ./floors { floor, mover, now, picker }

test "ids are ordered as text" {
  decision = floor(["a"]).decide([], [picker("r2", "a", 2s), picker("r10", "a", 2s)], now)
  expect going(decision) == ["r10"] and waits(decision) == [("r2", "r10", :unsettled)]
}

test "names are compared exactly" {
  decision = floor(["a", "A"]).decide([], [picker("Ada", "a", 2s), picker("Bo", "A", 1s)], now)
  expect going(decision) == ["Ada", "Bo"]
}

test "whether rerouting one member clears a jam depends on which" {
  policy = floor(["ab", "bac", "cb", "ce", "be"])
  ada = picker("Ada", "ab", 9s, stands_in: "a")
  bo = picker("Bo", "bac", 5s, stands_in: "b")
  cy = picker("Cy", "cb", 1s, stands_in: "c")
  expect policy.decide([], [ada, bo, cy], now) fails :gridlock([
    Jam { members: ["Ada", "Bo", "Cy"] },
  ])

  without_cy = policy.decide([], [ada, bo, Request { ..cy, movement: "ce" }], now)
  expect going(without_cy) == ["Cy"] and without_cy.jams == [Jam { members: ["Ada", "Bo"] }]

  without_bo = policy.decide([], [ada, Request { ..bo, movement: "be" }, cy], now)
  expect going(without_bo) == ["Bo"] and without_bo.jams.is_empty()
  expect waits(without_bo) == [("Ada", "Bo", :in_the_way), ("Cy", "Bo", :in_the_way)]
}

test "someone who is parked can hold everyone up, with no jam and no error" {
  policy = floor(["", "ab", "b"], [:overdue(1s)])
  parked = mover("Di", "", 0, stands_in: "a")
  decision = policy.decide([parked], [picker("Bo", "ab", 9s), picker("Cy", "b", 5s)], now)
  expect waits(decision) == [("Bo", "Di", :under_way), ("Cy", "Bo", :rule(0))]
  expect decision.go.is_empty() and decision.jams.is_empty() and decision.stuck.is_empty()
}

test "being in the way of someone who is moving or stuck brings nobody forward" {
  policy = floor(["c", "e", "ac", "ab", "ba"])
  rivals: List<Request> = [picker("Bo", "e", 2s, stands_in: "c"), picker("Cy", "e", 5s)]
  ada = picker("Ada", "c", 9s)
  expect going(policy.decide([], rivals + [ada], now)) == ["Bo"]
  expect going(policy.decide([ada], rivals, now)) == ["Cy"]

  stuck = [
    picker("Ada", "ac", 9s),
    picker("Di", "ab", 1s, stands_in: "a"),
    picker("Ed", "ba", 0s, stands_in: "b"),
  ]
  decision = policy.decide([], rivals + stuck, now)
  expect going(decision) == ["Cy"] and decision.stuck == ["Ada", "Di", "Ed"]
}

test "an arrival that's dated ahead is later than one that isn't" {
  policy = floor(["a"], [:overdue(1s)])
  ada = Request { ..picker("Ada", "a", 0s), arrived: now + 1h }
  fresh = policy.decide([], [ada, picker("Bo", "a", 0s)], now)
  expect going(fresh) == ["Bo"] and waits(fresh) == [("Ada", "Bo", :unsettled)]

  overdue = policy.decide([], [ada, picker("Bo", "a", 1s)], now)
  expect going(overdue) == ["Bo"] and waits(overdue) == [("Ada", "Bo", :rule(0))]
}
