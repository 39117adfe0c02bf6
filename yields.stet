// Picks which waiting movements may proceed together, from the zones that they occupy and ordered
// rules of right of way.

pub module

part rules, checks

import ./zones

// A way through the shared space, or a kind of job. It holds all of its zones from its release
// until it ends. Its approach is where it comes from, which rules can name.
pub data Movement { name: Text, zones: List<Text>, approach: Text = "" }

// Two different movements, in the order they were defined, and the zones that they share.
pub data Conflict { first: Text, second: Text, zones: List<Text> }

// Someone's wish to make a movement. `arrived` is when they began to wait for it.
pub data Request { id: Text, movement: Text, class: Text = "", arrived: Moment }

pub type RequestError = unknown_movement(Request) | unknown_class(Request)

RequestError is Shown {
  fn text(self) -> Text {
    match self {
      :unknown_movement(request) =>
        "\"{request.id}\" asks for the unknown movement \"{request.movement}\""
      :unknown_class(request) => "\"{request.id}\" has the unknown class \"{request.class}\""
    }
  }
}

pub type Policy { movements: Map<Text, Movement>, classes: Set<Text>, rules: List<Rule> }

// With no classes, there's just the unnamed one that a Request has by default.
pub fn Policy.new(movements: [Movement], take rules: List<Rule>, classes: [Text] = []) -> Policy
    fails PolicyError {
  named = by_name(movements)
  known_classes = if classes.is_empty() {
    Set<Text>.of([""])
  } else {
    distinct_names(:class, classes)
  }

  vocabulary = Vocabulary(movements, known_classes)
  for rule in rules { vocabulary.check_rule(rule) }

  Policy { movements: named, classes: known_classes, rules }
}

// Says which of two requests the rules would have yield, whether or not their movements conflict.
pub fn Policy.ruling(self, first: Request, second: Request, now: Moment) -> Ruling
    fails RequestError {
  ruling_between(@rules, @party(first), @party(second), now)
}

fn Policy.party(self, request: Request) -> Party fails RequestError {
  movement = @movements.get(request.movement) else fail :unknown_movement(request)
  if not @classes.has(request.class) { fail :unknown_class(request) }
  Party { request, movement }
}

// Lists each pair of different movements that share a zone.
pub fn Policy.conflicts(self) -> List<Conflict> {
  movements = @movements.values()
  var conflicts = List<Conflict>()
  for i, rivals in zones.rivals(movements.map(movement => movement.zones[..])) {
    for j in rivals {
      if i < j { conflicts.push(conflict_between(movements[i], movements[j])) }
    }
  }

  conflicts
}

fn conflict_between(first: Movement, second: Movement) -> Conflict {
  shared = Set.of(first.zones).intersection(Set.of(second.zones))
  Conflict { first: first.name, second: second.name, zones: shared.into_list() }
}
