// A crossroads for the tests. Traffic keeps right, and each quarter of the junction is a zone.
import yields { Group, Movement, Policy, Request, Rule, TieBreak }

pub const movements: List<Movement> = [
  Movement { name: "north", approach: "N", zones: ["nw", "sw"] },
  Movement { name: "east", approach: "E", zones: ["ne", "nw"] },
  Movement { name: "south", approach: "S", zones: ["se", "ne"] },
  Movement { name: "west", approach: "W", zones: ["sw", "se"] },
]

pub fn crossroads(rules: List<Rule>, tie_break: List<TieBreak> = [:longest_wait]) -> Policy {
  Policy.new(movements, rules, tie_break, classes: ["car", "bus", "ambulance"])
}

pub fn gives_way(from: Text, to: Text) -> Rule {
  :yields(Group { approaches: [from] }, Group { approaches: [to] })
}

pub fn at(seconds: Int) -> Moment { Moment.from_seconds(seconds) }

// A vehicle whose id is its movement's name.
pub fn vehicle(movement: Text, arrived: Int = 0, class: Text = "car") -> Request {
  Request { id: movement, movement, class, arrived: at(arrived) }
}
