// Picks which waiting movements may proceed together, from the zones that they occupy and ordered
// rules of right of way.

pub module

// A controller that stopped here would release nobody, so every call has to come back. Each
// public function also claims that it terminates.
must not panic

part rules, checks, standing, scene, in_way, positions, gaps
part promises, promises/valid, promises/releases, promises/jams, promises/clearing
part promises/circles, promises/waits, promises/gaps
part proofs/standing, proofs/scene, proofs/ties, proofs/rounds, proofs/waits, proofs/gaps
part proofs/moving, proofs/decide

import ./circles { Line }
import ./clearing
import ./jams
import ./walks { Walk }
import ./zones

// A way through the shared space, or a kind of job. It holds each of its zones from its release
// until it ends, or its request has left that zone behind, for which they have to be in the order
// of travel. Its approach is where it comes from, which rules can name.
pub data Movement { name: Text, zones: List<Text>, approach: Text = "" }

// Two movements, in the order they were defined, and the zones that they share. Only in a Gap can
// they be the same movement.
pub data Conflict { first: Text, second: Text, zones: List<Text> }

// Someone's wish to make a movement. `arrived` is when they began to wait for it. `stands_in` has
// the zones that they take up now, which needn't be the movement's. Once they're moving,
// `left_behind` is how many of the movement's zones they have left, counted from its first.
pub data Request {
  id: Text,
  movement: Text,
  class: Text = "",
  arrived: Moment,
  stands_in: List<Text> = [],
  left_behind: Int = 0,
}

// Each waiting request is in `go` or in `held`. The clearing order takes those who aren't stuck in
// tie-break order, but before each, in the same manner, everyone not yet taken who is in its way.
pub data Decision {
  go: List<Request>,       // These are in the clearing order.
  held: List<Held>,        // The stuck are last. No other comes before one that it waits for.
  circles: List<Circle>,   // These are in their winners' clearing order.
  jams: List<Jam> = [],    // These are in their first members' tie-break order.
  stuck: List<Text> = [],  // The ids of all who are in a jam or behind one, in tie-break order.
}

pub data Held { request: Request, waits_for: List<Wait> }

// The id of someone who needs or stands in a held request's zone, and why they come first.
pub data Wait { id: Text, reason: Reason }

pub type Reason =
  // They're already moving, and still hold or stand in one of its zones.
  | under_way
  // The rule at this position gives them right of way.
  | rule(Int)
  // The rule at this position has them yield, but it was set aside because they won a circle.
  | circle(Int)
  // No rule settles the pair, and they go now.
  | unsettled
  // They're waiting too, and stand in one of its zones. They may have been released just now.
  | in_the_way

// Circular yielding that was broken. Each member yields to the next or has it in its way, and so
// does the last with the first, who is the winner. The winner no longer yields to those in
// `passed`: the second member, and the next member of any other circle that it wins.
pub data Circle { members: List<Text>, passed: List<Text> }

// A largest group of two or more who wait, each in every other's way, directly or through other
// members. Their ids are in tie-break order. None of them can go until one is rerouted.
pub data Jam { members: List<Text> }

pub type RequestError =
  | unknown_movement(Request)
  | unknown_class(Request)
  | repeated_id(Text)
  // The request stands in this zone, which no movement has.
  | unknown_zone(Request, Text)
  // This number is negative, or more than the movement lists, or the request is still waiting.
  | bad_left_behind(Request, Int)
  // Nothing is moving, and all who wait are in these jams or stuck behind them.
  | gridlock(List<Jam>)

RequestError is Shown {
  fn text(self) -> Text {
    match self {
      :unknown_movement(request) =>
        "\"{request.id}\" asks for the unknown movement \"{request.movement}\""
      :unknown_class(request) => "\"{request.id}\" has the unknown class \"{request.class}\""
      :repeated_id(id) => "two requests have the id \"{id}\""
      :unknown_zone(request, zone) => "\"{request.id}\" stands in the unknown zone \"{zone}\""
      :bad_left_behind(request, count) =>
        "\"{request.id}\" can't have left {count} of its zones behind"
      :gridlock(found) => {
        groups = found.map(jam => jam.members.map(id => "\"{id}\"").join(", "))
        "gridlock: all who wait are stuck, because of the jam of {groups.join(" and the jam of ")}"
      }
    }
  }
}

pub type Policy {
  movements: Map<Text, Movement>,
  zones: Set<Text>,
  classes: Set<Text>,
  rules: List<Rule>,
  tie_break: List<TieBreak>,
}
  claim every name, movement in @movements { movement.name == name }
  claim every zone: Text { @zones.has(zone) == is_used(zone, @movements) }
  claim every rule in @rules { rule.asks_no_negative_wait() }

// With no classes, there's just the unnamed one that a Request has by default.
pub fn Policy.new(
  movements: [Movement],
  take rules: List<Rule>,
  take tie_break: List<TieBreak>,
  classes: [Text] = [],
) -> Policy fails PolicyError {
  claim terminates
  claim succeeds == is_valid_policy(movements, old rules, old tie_break, classes)
  claim if succeeds {
    every movement in movements { result.definition(movement.name) == movement }
  }

  claim if succeeds {
    result.rules == old rules and result.tie_break == old tie_break
  }

  claim if succeeds {
    every request: Request {
      result.knows(request)
        == (movements.any(movement => movement.name == request.movement)
          and if classes.is_empty() { request.class == "" } else { classes.has(request.class) })
    }
  }

  claim if succeeds {
    every zone: Text {
      result.has_zone(zone) == any movement in movements { movement.zones.has(zone) }
    }
  }

  named = by_name(movements)
  known_classes = if classes.is_empty() {
    Set<Text>.of([""])
  } else {
    distinct_names(:class, classes)
  }

  vocabulary = Vocabulary(movements, known_classes)
  prove every kind: Kind {
    every name: Text {
      vocabulary.has(kind, name) == is_defined(kind, name, movements, classes)
    }
  }

  for rule in rules { vocabulary.check_rule(rule) }
  for step in tie_break { vocabulary.check_tie_break(step) }

  Policy { zones: zones_of(named), movements: named, classes: known_classes, rules, tie_break }
}

// Says who may go now, and whom each of the others is waiting for. The order of the two lists
// makes no difference to a decision.
pub fn Policy.decide(self, moving: [Request], waiting: [Request], now: Moment) -> Decision
    fails RequestError {
  spec is_valid = @are_valid(moving, waiting)

  // Every call comes back, and only a bad request or gridlock makes it fail.
  claim terminates
  claim succeeds == (is_valid and not @is_gridlock(moving, waiting))
  claim (fails :gridlock(_)) == (is_valid and @is_gridlock(moving, waiting))

  // Who goes: nobody collides, is revoked or is lost, and someone is released.
  claim if succeeds {
    result.is_safe(self, moving) and result.runs_into_nobody(self, waiting + moving)
  }

  claim if succeeds { result.leaves_alone(moving) and result.accounts_for(waiting) }
  claim if succeeds and moving.is_empty() and not waiting.is_empty() { result.go.size > 0 }

  // Jams: they and the stuck are reported exactly.
  claim if fails :gridlock(found) { @are_the_jams(found, waiting) }
  claim if succeeds {
    @are_the_jams(result.jams, waiting) and @are_the_stuck(result.stuck, waiting)
  }

  claim if succeeds { are_last(result.held, result.stuck) }

  // Circles: the clearing order breaks them and the ties, whoever is moving.
  claim if succeeds { result.clears_the_way(self, waiting, now) }
  claim if succeeds { result.comes_from_the_waiting(self, waiting, now) }

  // Waits: they're true, leave out nobody, and only go round within a jam. `follows_rules` overlaps
  // `clears_the_way` on purpose, and its comment says why.
  claim if succeeds { result.is_explained(self, moving, waiting, now) }
  claim if succeeds { result.names_everyone_in_the_way(self, moving, waiting, now) }
  claim if succeeds { result.follows_rules(self, waiting, now) }
  claim if succeeds {
    has_no_circle(result.held, result.held.size - result.stuck.size)
  }

  claim if succeeds { @only_jams_go_round(result.held, waiting) }

  // A bad request is refused first, and then gridlock.
  (under_way, ranked) = @check_requests(moving, waiting)
  spec parties = ranked
  queue = @queue(ranked, waiting)
  if moving.is_empty() and not waiting.is_empty() and queue.free.is_empty() {
    fail :gridlock(queue.jams)
  }

  // Find who comes after whom, break the circles, and release all who then have nobody to wait for.
  scene = Scene(queue, under_way, @rules, now)
  steps = scene.steps()
  line = circles.line_up(steps)
  goes = scene.releases(line)
  decision = Decision {
    go: scene.released(goes),
    held: scene.held(line, goes),
    circles: scene.report_all(line.circles),
    jams: copy queue.jams,
    stuck: queue.stuck.map(party => party.request.id),
  }

  proof scene.keeps_promises(self, moving, waiting, queue, under_way, steps, line, goes, decision)
  prove decision.comes_from(self, parties, waiting, now)
  decision
}

// Says which of two requests the rules would have yield, whether or not their movements conflict.
pub fn Policy.ruling(self, first: Request, second: Request, now: Moment) -> Ruling
    fails RequestError {
  claim terminates
  claim succeeds == (@knows(first) and @knows(second))
  claim if succeeds {
    match result {
      :first_yields(rule) => @must_yield(rule, first, second, now)
      :second_yields(rule) => @must_yield(rule, second, first, now)
      :unsettled => @leaves_open(first, second, now)
    }
  }

  ruling_between(@rules, @party(first), @party(second), now)
}

// Lists each pair of different movements that share a zone.
pub fn Policy.conflicts(self) -> List<Conflict> {
  claim terminates
  claim every conflict in result { @conflict(conflict.first, conflict.second) }
  claim every first: Text {
    every second: Text {
      if @conflict(first, second) {
        lists_conflict(result, first, second) or lists_conflict(result, second, first)
      }
    }
  }

  @find_conflicts(with_itself: false)
}

// If `with_itself` is true, a movement that has a zone conflicts with itself too.
fn Policy.find_conflicts(self, with_itself: Bool) -> List<Conflict> {
  claim every conflict in result {
    @share_a_zone(conflict.first, conflict.second)
      and (with_itself or conflict.first != conflict.second)
  }

  claim @lists_every_conflict(result, with_itself)

  movements = @movements.values()
  overlaps = zones.overlaps(movements.map(movement => movement.zones[..]), with_itself)
  conflicts = overlaps.map(overlap => Conflict {
    first: movements[overlap.pair.0].name,
    second: movements[overlap.pair.1].name,
    zones: overlap.zones,
  })

  proof @conflicts_are_complete(
    movements,
    overlaps.map(overlap => overlap.pair),
    conflicts,
    with_itself,
  )
  conflicts
}
