// Which requests `decide` accepts, and which policies `Policy.new` does.

part of yields

// Whether no id is repeated, no name is unknown, and no number of zones left behind is bad.
pub spec fn Policy.are_valid(self, moving: [Request], waiting: [Request]) -> Bool {
  everyone = waiting + moving
  everyone.all_distinct(request => request.id)
    and @can_have_left(moving, waiting)
    and every request in everyone { @knows(request) and @has_zones(request.stands_in) }
}

pub spec fn Policy.knows(self, request: Request) -> Bool {
  @movements.has(request.movement) and @classes.has(request.class)
}

pub spec fn Policy.has_zone(self, zone: Text) -> Bool { is_used(zone, @movements) }

pub spec fn Policy.has_zones(self, names: [Text]) -> Bool {
  every zone in names { @has_zone(zone) }
}

spec fn is_used(zone: Text, movements: Map<Text, Movement>) -> Bool {
  any _, movement in movements { movement.zones.has(zone) }
}

// Whether nobody who waits has left a zone behind, and each who is moving has left from none to
// all.
pub spec fn Policy.can_have_left(self, moving: [Request], waiting: [Request]) -> Bool {
  (every request in waiting { request.left_behind == 0 }) and every request in moving {
    0 <= request.left_behind <= @definition(request.movement).zones.size
  }
}

// Whether no name is undefined, or is defined or ranked twice, and no time is negative.
pub spec fn is_valid_policy(
  movements: [Movement],
  rules: [Rule],
  tie_break: [TieBreak],
  classes: [Text],
) -> Bool {
  movements.all_distinct(movement => movement.name)
    and classes.all_distinct(class => class)
    and (every rule in rules { rule.is_valid(movements, classes) })
    and every step in tie_break { step.is_valid(movements, classes) }
}

spec fn Rule.is_valid(self, movements: [Movement], classes: [Text]) -> Bool {
  match self {
    :yields(lower, higher) =>
      lower.is_valid(movements, classes) and higher.is_valid(movements, classes)
    :by_class(order) => is_ranking(:class, order, movements, classes)
    :by_approach(order) => is_ranking(:approach, order, movements, classes)
    :first_come(time) | :overdue(time) => time >= 0s
  }
}

spec fn TieBreak.is_valid(self, movements: [Movement], classes: [Text]) -> Bool {
  match self {
    :longest_wait => true
    :by_class(order) => is_ranking(:class, order, movements, classes)
    :by_approach(order) => is_ranking(:approach, order, movements, classes)
  }
}

spec fn Group.is_valid(self, movements: [Movement], classes: [Text]) -> Bool {
  (if @classes is some(names) { are_defined(:class, names, movements, classes) })
    and (if @approaches is some(names) { are_defined(:approach, names, movements, classes) })
    and (if @movements is some(names) { are_defined(:movement, names, movements, classes) })
    and @waited_at_least >= 0s
}

spec fn is_ranking(kind: Kind, order: [Text], movements: [Movement], classes: [Text]) -> Bool {
  are_defined(kind, order, movements, classes) and order.all_distinct(name => name)
}

spec fn are_defined(kind: Kind, names: [Text], movements: [Movement], classes: [Text]) -> Bool {
  every name in names { is_defined(kind, name, movements, classes) }
}

spec fn is_defined(kind: Kind, name: Text, movements: [Movement], classes: [Text]) -> Bool {
  match kind {
    :movement => movements.any(movement => movement.name == name)
    :approach => movements.any(movement => movement.approach == name)
    :class => if classes.is_empty() { name == "" } else { classes.has(name) }
  }
}
