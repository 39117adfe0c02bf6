// Picks which waiting movements may proceed together, from the zones that they occupy and ordered
// rules of right of way.

pub module

import ./zones

// A way through the shared space, or a kind of job. It holds all of its zones from its release
// until it ends. Its approach is where it comes from, which rules can name.
pub data Movement { name: Text, zones: List<Text>, approach: Text = "" }

// Two different movements, in the order they were defined, and the zones that they share.
pub data Conflict { first: Text, second: Text, zones: List<Text> }

pub type PolicyError = duplicate_movement(Text)

PolicyError is Shown {
  fn text(self) -> Text {
    match self {
      :duplicate_movement(name) => "the movement \"{name}\" is defined twice"
    }
  }
}

pub type Policy { movements: Map<Text, Movement> }

pub fn Policy.new(movements: [Movement]) -> Policy fails PolicyError {
  Policy { movements: by_name(movements) }
}

fn by_name(movements: [Movement]) -> Map<Text, Movement> fails PolicyError {
  var named = Map<Text, Movement>()
  for movement in movements {
    if named.has(movement.name) { fail :duplicate_movement(movement.name) }
    named[movement.name] = movement
  }

  named
}

// Lists each pair of different movements that share a zone.
pub fn Policy.conflicts(self) -> List<Conflict> {
  movements = @movements.values()
  var conflicts = List<Conflict>()
  for i, rivals in zones.rivals(movements.map(movement => movement.zones[..])) {
    for j in rivals {
      if i < j { conflicts.push(conflict_between(movements[i], movements[j])) }
    }
  }

  conflicts
}

fn conflict_between(first: Movement, second: Movement) -> Conflict {
  shared = Set.of(first.zones).intersection(Set.of(second.zones))
  Conflict { first: first.name, second: second.name, zones: shared.into_list() }
}
