// Four robots reach a warehouse crossing, and each has another on its right. An emergency cart
// comes a little later. Whoever is released is still moving a second later, and gone after two.
import yields { Decision, Group, Movement, Policy, Request, Rule, Wait }

fn gives_way(from: Text, to: Text) -> Rule {
  :yields(Group { approaches: [from] }, Group { approaches: [to] })
}

fn crossing() -> Policy {
  Policy.new(
    movements: [
      Movement { name: "southbound", approach: "north", zones: ["nw", "sw"] },
      Movement { name: "westbound", approach: "east", zones: ["ne", "nw"] },
      Movement { name: "northbound", approach: "south", zones: ["se", "ne"] },
      Movement { name: "eastbound", approach: "west", zones: ["sw", "se"] },
      Movement { name: "right turn", approach: "west", zones: ["sw"] },
    ],
    rules: [
      :by_class(["emergency"]),
      gives_way("north", "west"),
      gives_way("west", "south"),
      gives_way("south", "east"),
      gives_way("east", "north"),
    ],
    tie_break: [:longest_wait],
    classes: ["picker", "emergency"],
  )
}

fn at(second: Int) -> Moment { Moment.from_seconds(second) }

fn arrivals() -> List<Request> {
  [
    Request { id: "Ada", movement: "southbound", class: "picker", arrived: at(0) },
    Request { id: "Bo", movement: "westbound", class: "picker", arrived: at(0) },
    Request { id: "Cy", movement: "northbound", class: "picker", arrived: at(0) },
    Request { id: "Di", movement: "eastbound", class: "picker", arrived: at(0) },
    Request { id: "Medic", movement: "right turn", class: "emergency", arrived: at(2) },
  ]
}

fn explain(wait: Wait) -> Text {
  match wait.reason {
    :under_way => "{wait.id} (under way)"
    :rule(rule) => "{wait.id} (rule {rule})"
    :circle(rule) => "{wait.id} (who won a circle, despite rule {rule})"
    :unsettled => "{wait.id} (no rule applies)"
    :in_the_way => "{wait.id} (in the way)"
  }
}

fn report(decision: Decision) {
  for circle in decision.circles {
    Console.print("  circle: {circle.members.join(", ")}, won by {circle.members[0]}")
  }

  for request in decision.go { Console.print("  {request.id} goes") }
  for held in decision.held {
    Console.print("  {held.request.id} waits for {held.waits_for.map(explain).join(" and ")}")
  }
}

fn main() {
  policy = crossing()
  for gap in policy.unsettled() {
    pairs = gap.cases.map(case => "{case.first_class}/{case.second_class}").join(", ")
    Console.print("No rule settles {gap.conflict.first} and {gap.conflict.second} for {pairs}")
  }

  var moving = List<Request>(), waiting = List<Request>()
  for second in 0..7 {
    now = at(second)
    waiting += arrivals().filter(request => request.arrived == now)
    decision = policy.decide(moving, waiting, now)
    Console.print("At {second}s:")
    report(decision)

    // Those who were moving finish, and those who were released take their place.
    moving = decision.go
    waiting = decision.held.map(held => held.request)
  }
}
