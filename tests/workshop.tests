// Gaps between classes that want the same movement. Each machine is a movement with its own zone.
import yields { Case, Conflict, Gap, Group, Movement, Policy, Rule }

const machines: List<Movement> = [
  Movement { name: "press", zones: ["press"] },
  Movement { name: "lathe", zones: ["lathe"] },
]

fn workshop(rules: List<Rule>, classes: [Text] = ["rush", "routine"]) -> Policy {
  Policy.new(machines, rules, [:longest_wait], classes)
}

fn case(first_class: Text, second_class: Text, depends_on_timing: Bool = false) -> Case {
  Case { first_class, second_class, depends_on_timing }
}

fn gap_at(machine: Text, cases: List<Case>) -> Gap {
  Gap { conflict: Conflict { first: machine, second: machine, zones: [machine] }, cases }
}

fn at_both(cases: List<Case>) -> List<Gap> { [gap_at("press", cases), gap_at("lathe", cases)] }

test "a forgotten rule between classes is found at each machine" {
  expect workshop([]).unsettled() == at_both([case("rush", "routine")])
  expect workshop([]).conflicts().is_empty()
}

test "a ranking of classes leaves just the unlisted ones level" {
  rush_first: List<Rule> = [:by_class(["rush"])]
  expect workshop(rush_first).unsettled().is_empty()
  expect workshop(rush_first, ["rush", "routine", "trial"]).unsettled()
    == at_both([case("routine", "trial")])
}

test "first come, first served leaves two classes that reach a machine together" {
  expect workshop([:first_come(0s)]).unsettled()
    == at_both([case("rush", "routine", depends_on_timing: true)])
}

test "a rule for one machine leaves the other open" {
  rule: Rule =
    :yields(Group { classes: ["routine"], movements: ["press"] }, Group { classes: ["rush"] })
  expect workshop([rule]).unsettled() == [gap_at("lathe", [case("rush", "routine")])]
}

test "a movement has no gap with itself unless it has a zone and there are two classes" {
  expect workshop([], classes: []).unsettled().is_empty()
  expect workshop([], classes: ["rush"]).unsettled().is_empty()

  zoneless = Policy.new([Movement { name: "think", zones: [] }], [], [], ["rush", "routine"])
  expect zoneless.unsettled().is_empty()
}

test "a movement's gap with itself comes just before its gaps with later ones" {
  policy = Policy.new(
    [Movement { name: "a", zones: ["x", "y", "x"] }, Movement { name: "b", zones: ["y"] }],
    rules: [],
    tie_break: [],
    classes: ["q", "p"],
  )

  a_with_b = Conflict { first: "a", second: "b", zones: ["y"] }
  expect policy.conflicts() == [a_with_b]
  expect policy.unsettled() == [
    Gap {
      conflict: Conflict { first: "a", second: "a", zones: ["x", "y"] },
      cases: [case("q", "p")],
    },
    Gap {
      conflict: a_with_b,
      cases: [case("q", "q"), case("q", "p"), case("p", "q"), case("p", "p")],
    },
    Gap { conflict: Conflict { first: "b", second: "b", zones: ["y"] }, cases: [case("q", "p")] },
  ]
}
