import yields { Jam, PolicyError, RequestError }
import ./crossroads { vehicle }

test "an error says what's wrong, and names the culprit" {
  expect "{PolicyError.unknown(:class, "tram")}"
    == "the policy names the class \"tram\", which isn't defined"
  expect "{PolicyError.repeated(:movement, "up")}" == "the movement \"up\" is listed twice"
  expect "{PolicyError.negative_time(-2s)}" == "a rule has the negative time -2s"
  expect "{RequestError.repeated_id("a")}" == "two requests have the id \"a\""

  stray = vehicle("up", 0, "tram")
  expect "{RequestError.unknown_movement(stray)}" == "\"up\" asks for the unknown movement \"up\""
  expect "{RequestError.unknown_class(stray)}" == "\"up\" has the unknown class \"tram\""
  expect "{RequestError.unknown_zone(stray, "q")}" == "\"up\" stands in the unknown zone \"q\""
  expect "{RequestError.bad_left_behind(stray, 4)}"
    == "\"up\" can't have left 4 of its zones behind"
}

test "gridlock names each jam's members" {
  expect "{RequestError.gridlock([Jam { members: ["b", "a"] }, Jam { members: ["c", "d"] }])}"
    == `gridlock: all who wait are stuck, because of the jam of "b", "a" and the jam of "c", "d"`
}
