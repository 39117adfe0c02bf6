import yields { Jam, PolicyError, Request, RequestError }
import ./crossroads { vehicle }
import ./floors { floor, mover, now, picker }

test "an error says what's wrong, and names the culprit" {
  expect "{PolicyError.unknown(:class, "tram")}"
    == "the policy names the class \"tram\", which isn't defined"
  expect "{PolicyError.repeated(:movement, "up")}" == "the movement \"up\" is listed twice"
  expect "{PolicyError.negative_time(-2s)}" == "a rule has the negative time -2s"
  expect "{RequestError.repeated_id("a")}" == "two requests have the id \"a\""

  stray = vehicle("up", 0, "tram")
  expect "{RequestError.unknown_movement(stray)}" == "\"up\" asks for the unknown movement \"up\""
  expect "{RequestError.unknown_class(stray)}" == "\"up\" has the unknown class \"tram\""
  expect "{RequestError.unknown_zone(stray, "q")}" == "\"up\" stands in the unknown zone \"q\""
  expect "{RequestError.bad_left_behind(stray, 4)}"
    == "\"up\" can't have left 4 of its zones behind"
}

test "gridlock names each jam's members" {
  expect "{RequestError.gridlock([Jam { members: ["b", "a"] }, Jam { members: ["c", "d"] }])}"
    == `gridlock: all who wait are stuck, because of the jam of "b", "a" and the jam of "c", "d"`
}

// Why a policy whose only movement is "a" refuses these requests, if it does.
fn refusal(moving: [Request], waiting: [Request]) -> RequestError? {
  policy = floor(["a"])
  _ = policy.decide(moving, waiting, now) catch error { return error }
  none
}

test "of several faults, ids come first, then zones, then movements, and then zones left behind" {
  ada = picker("Ada", "up", 0s)
  bo = Request { ..picker("Bo", "a", 0s), left_behind: 1 }
  cy = picker("Cy", "down", 0s)
  di = picker("Di", "a", 0s, stands_in: "q")
  expect refusal([ada], [bo, cy, di, picker("Ada", "a", 0s)]) == :repeated_id("Ada")
  expect refusal([ada], [bo, cy, di]) == :unknown_zone(di, "q")
  expect refusal([ada], [bo, cy]) == :unknown_movement(cy)
  expect refusal([ada], [bo]) == :unknown_movement(ada)
  expect refusal([], [bo]) == :bad_left_behind(bo, 1)
}

test "an unknown class and an unknown movement are refused in the order of their requests" {
  tram = Request { ..picker("Bo", "a", 0s), class: "tram" }
  lost = Request { ..picker("Ada", "up", 9s), class: "tram" }
  expect refusal([], [tram, lost]) == :unknown_class(tram)
  expect refusal([], [lost, tram]) == :unknown_movement(lost)
}

test "bad numbers are refused among the waiting as given, and then the moving in tie-break order" {
  ada = mover("Ada", "a", 2)
  bo = mover("Bo", "a", 3)
  expect refusal([], [bo, ada]) == :bad_left_behind(bo, 3)
  expect refusal([ada], [bo]) == :bad_left_behind(bo, 3)
  expect refusal([bo, ada], []) == :bad_left_behind(ada, 2)
}
