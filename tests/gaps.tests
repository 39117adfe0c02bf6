import random
import yields { Case, Conflict, Gap, Group, Policy, Request, Rule, Wait }
import ./crossroads { at, gives_way, movements }
import ./worlds { World, classes }

fn three_sides() -> List<Rule> {
  [gives_way("N", "W"), gives_way("W", "S"), gives_way("S", "E")]
}

test "a forgotten rule is found" {
  expect Policy.new(movements, three_sides(), []).unsettled() == [
    Gap {
      conflict: Conflict { first: "north", second: "east", zones: ["nw"] },
      cases: [Case { first_class: "", second_class: "", depends_on_timing: false }],
    },
  ]
}

test "rules that settle every pair leave no gap, even if they go round" {
  expect Policy.new(movements, three_sides() + [gives_way("E", "N")], []).unsettled().is_empty()
}

test "first come, first served leaves those who arrive together" {
  policy =
    Policy.new(movements, three_sides() + [:by_class(["bus"]), :first_come(0s)], [], ["car", "bus"])
  expect policy.unsettled().flat_map(gap => gap.cases) == [
    Case { first_class: "car", second_class: "car", depends_on_timing: true },
    Case { first_class: "bus", second_class: "bus", depends_on_timing: true },
  ]
}

test "a wait that's asked of both alike settles nothing" {
  patient = Group { waited_at_least: 5s }
  gaps = Policy.new(movements, [:yields(patient, patient)], []).unsettled()
  expect gaps.size == 4 and gaps.all(gap => not gap.cases[0].depends_on_timing)
}

// Tries every pair of waits, up to one that's longer than any time in a world's rules.
fn case_by_trial(
  policy: Policy,
  first: Text,
  first_class: Text,
  second: Text,
  second_class: Text,
) -> Case? {
  var is_settled = List<Bool>()
  for first_wait in -1..=6 {
    for second_wait in -1..=6 {
      one = Request { id: "a", movement: first, class: first_class, arrived: at(-first_wait) }
      other = Request { id: "b", movement: second, class: second_class, arrived: at(-second_wait) }
      is_settled.push(policy.ruling(one, other, at(0)) is not :unsettled)
    }
  }

  if not is_settled.has(false) { return none }
  Case { first_class, second_class, depends_on_timing: is_settled.has(true) }
}

test "the gaps are those that trying every timing finds" (seed: u32) {
  var rng = random.new(seed)
  world = World(edit rng)
  policy = world.policy()
  var expected = List<Gap>()
  for i, first in world.movements {
    for second in world.movements[i..] {
      zones = first.zones.filter(zone => second.zones.has(zone))
      if zones.is_empty() { continue }

      var cases = List<Case>()
      for a, first_class in classes {
        for b, second_class in classes {
          if first == second and a >= b { continue }
          if case_by_trial(policy, first.name, first_class, second.name, second_class)
              is some(case) {
            cases.push(case)
          }
        }
      }

      conflict = Conflict { first: first.name, second: second.name, zones }
      if not cases.is_empty() { expected.push(Gap { conflict, cases }) }
    }
  }

  expect policy.unsettled() == expected
}

test "the tie-break never picks between two who differ, unless their case is listed" (seed: u32) {
  var rng = random.new(seed)
  world = World(edit rng)
  policy = world.policy()
  gaps = policy.unsettled()
  decision = policy.decide([], world.crowd(edit rng, "waiting", 13, at(0)), at(0))
  for held in decision.held {
    loser = held.request
    for winner in decision.go {
      if held.waits_for.has(Wait { id: winner.id, reason: :unsettled })
          and (winner.movement, winner.class) != (loser.movement, loser.class) {
        expect is_listed(gaps, winner, loser) or is_listed(gaps, loser, winner)
      }
    }
  }
}

fn is_listed(gaps: [Gap], first: Request, second: Request) -> Bool {
  gaps.any(gap => {
    (gap.conflict.first, gap.conflict.second) == (first.movement, second.movement)
      and gap.cases.any(
        case => (case.first_class, case.second_class) == (first.class, second.class)
      )
  })
}

const longest: Duration = (1 << 60) * 1us
const earliest: Moment = Moment.epoch() - longest / 2
const latest: Moment = Moment.epoch() + longest / 2

test "these are the ends of time" {
  expect Duration.checked_from_micros(longest.micros() + 1) is none
  expect Moment.checked_from_micros(earliest.micros() - 1) is none
  expect Moment.checked_from_micros(latest.micros() + 1) is none
}

fn cases_under(rule: Rule) -> List<Case> {
  Policy.new(movements[..2], [rule], []).unsettled().flat_map(gap => gap.cases)
}

test "a margin that no two arrivals can exceed settles nothing" {
  open = Case { first_class: "", second_class: "", depends_on_timing: false }
  timed = Case { ..open, depends_on_timing: true }
  expect cases_under(:first_come(longest - 1us)) == [timed]
  expect cases_under(:overdue(longest)) == [timed]
  expect cases_under(:first_come(longest)) == [open]
}
