import yields { Group, Movement, Policy, Request, Rule, Ruling }
import ./crossroads { at, crossroads, gives_way, movements, vehicle }

// The ruling at 100 seconds, which has to be the same whichever of the two is named first.
fn ruling(rules: List<Rule>, first: Request, second: Request) -> Ruling {
  policy = crossroads(rules)
  forward = policy.ruling(first, second, at(100))
  expect policy.ruling(second, first, at(100)) == match forward {
    :first_yields(rule) => Ruling.second_yields(rule)
    :second_yields(rule) => Ruling.first_yields(rule)
    :unsettled => Ruling.unsettled
  }

  forward
}

test "the first rule that tells two apart decides" {
  rules: List<Rule> = [:by_class(["ambulance"]), gives_way("N", "W"), :first_come(0s)]
  expect ruling(rules, vehicle("north", 9, "ambulance"), vehicle("west")) == :second_yields(0)
  expect ruling(rules, vehicle("north"), vehicle("west", 9)) == :first_yields(1)
  expect ruling(rules, vehicle("north", 9), vehicle("east")) == :first_yields(2)
  expect ruling(rules, vehicle("north"), vehicle("east")) == :unsettled
}

test "a ranking puts the unlisted last, and level with each other" {
  rules: List<Rule> = [:by_approach(["S", "N"])]
  expect ruling(rules, vehicle("north"), vehicle("south")) == :first_yields(0)
  expect ruling(rules, vehicle("east"), vehicle("north")) == :first_yields(0)
  expect ruling(rules, vehicle("east"), vehicle("west")) == :unsettled
}

test "a rule that has each yield to the other decides nothing" {
  rules: List<Rule> = [:yields(Group {}, Group { classes: ["bus"] }), gives_way("N", "W")]
  expect ruling(rules, vehicle("north", 0, "bus"), vehicle("west")) == :second_yields(0)
  expect ruling(rules, vehicle("north", 0, "bus"), vehicle("west", 0, "bus")) == :first_yields(1)
}

test "a group admits only those who meet all of its conditions" {
  late_bus = Group { classes: ["bus"], movements: ["east", "south"], waited_at_least: 30s }
  rules: List<Rule> = [:yields(Group {}, late_bus)]
  expect ruling(rules, vehicle("north"), vehicle("east", 70, "bus")) == :first_yields(0)
  expect ruling(rules, vehicle("north"), vehicle("east", 71, "bus")) == :unsettled
  expect ruling(rules, vehicle("north"), vehicle("west", 70, "bus")) == :unsettled
  expect ruling(rules, vehicle("north"), vehicle("east", 70)) == :unsettled
}

test "an empty list admits nobody" {
  rules: List<Rule> = [:yields(Group { classes: [] }, Group { approaches: ["W"] })]
  expect ruling(rules, vehicle("north"), vehicle("west")) == :unsettled
}

test "arrivals within the margin count as together" {
  expect ruling([:first_come(2s)], vehicle("north", 2), vehicle("west")) == :unsettled
  expect ruling([:first_come(2s)], vehicle("north", 3), vehicle("west")) == :first_yields(0)
}

test "whoever is overdue goes before later arrivals, overdue or not" {
  rules: List<Rule> = [:overdue(30s)]
  expect ruling(rules, vehicle("north", 99), vehicle("west", 71)) == :unsettled
  expect ruling(rules, vehicle("north", 99), vehicle("west", 70)) == :first_yields(0)
  expect ruling(rules, vehicle("north", 5), vehicle("west", 4)) == :first_yields(0)
  expect ruling(rules, vehicle("north", 4), vehicle("west", 4)) == :unsettled
}

test "an arrival in the future hasn't waited, and is still bound by the rules" {
  far = 500_000_000_000
  expect ruling([gives_way("N", "W")], vehicle("north", far), vehicle("west")) == :first_yields(0)
  expect ruling([:overdue(1s)], vehicle("north", far), vehicle("west", far - 9)) == :unsettled
  expect ruling([:first_come(0s)], vehicle("north", far), vehicle("west", -far)) == :first_yields(0)
}

test "a policy can't misspell a name" {
  expect crossroads([gives_way("N", "w")]) fails :unknown(:approach, "w")
  expect crossroads([:by_approach(["N", "X"])]) fails :unknown(:approach, "X")
  expect crossroads([], [:by_class(["tram"])]) fails :unknown(:class, "tram")
  expect crossroads([], [:by_approach(["X"])]) fails :unknown(:approach, "X")
  expect crossroads([:by_class(["tram"])]) fails :unknown(:class, "tram")
  expect crossroads([:yields(Group { classes: ["van"] }, Group {})]) fails :unknown(:class, "van")
  expect crossroads([:yields(Group {}, Group { movements: ["up"] })]) fails :unknown(
    :movement,
    "up",
  )
}

test "a policy can't repeat a name" {
  expect Policy.new(movements + [movements[1]], [], []) fails :repeated(:movement, "east")
  expect Policy.new(movements, [], [], classes: ["car", "car"]) fails :repeated(:class, "car")
  expect crossroads([:by_class(["bus", "car", "bus"])]) fails :repeated(:class, "bus")
}

test "a policy can't have a negative time" {
  rule: Rule =
    each(:first_come(-1s), :overdue(-1s), :yields(Group { waited_at_least: -1s }, Group {}))
  expect crossroads([rule]) fails :negative_time(_)
}

test "a request has to name a known movement and class" {
  expect ruling([], vehicle("north"), vehicle("up")) fails :unknown_movement(_)
  expect ruling([], vehicle("north", 0, ""), vehicle("west")) fails :unknown_class(_)
}

test "a policy needs no classes" {
  request = Request { id: "a", movement: "north", arrived: at(0) }
  expect Policy.new(movements, [], []).ruling(request, request, at(0)) == :unsettled
}
