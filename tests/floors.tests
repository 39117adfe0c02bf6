// Small floors for the tests. Each zone is a letter, and a movement is named by its zones in order,
// so `picker("Bo", "ab", 2s, stands_in: "a")` wants a and b, has waited 2 seconds, and stands in a.
import yields { Movement, Policy, Request, Rule, TieBreak }

pub const now = Moment.epoch()
pub const forklifts_first: List<Rule> = [:by_class(["forklift"])]
pub const classes: List<Text> = ["forklift", "picker", "medic"]

pub fn letters(text: Str) -> List<Text> { text.char_list().map(letter => "{letter}") }

// Each movement has an approach of its own, with the same name.
pub fn floor(
  names: [Text],
  rules: List<Rule> = [],
  tie_break: List<TieBreak> = [:longest_wait],
) -> Policy {
  movements = names.map(name => Movement { name, approach: name, zones: letters(name) })
  Policy.new(movements, rules, tie_break, classes)
}

pub fn picker(id: Text, movement: Text, waited: Duration, stands_in: Str = "") -> Request {
  Request { id, movement, class: "picker", arrived: now - waited, stands_in: letters(stands_in) }
}

pub fn forklift(id: Text, movement: Text, waited: Duration, stands_in: Str = "") -> Request {
  Request { ..picker(id, movement, waited, stands_in), class: "forklift" }
}

pub fn medic(id: Text, movement: Text, waited: Duration) -> Request {
  Request { ..picker(id, movement, waited), class: "medic" }
}

// A picker to pass as moving.
pub fn mover(id: Text, movement: Text, left_behind: Int, stands_in: Str = "") -> Request {
  Request { ..picker(id, movement, 9s, stands_in), left_behind }
}
