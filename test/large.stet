// Times the package on particular large floors, and checks what it can of each answer.
// common/timing.stet says which script a new check belongs in, and how to choose its limit.

part scenarios/policies, scenarios/crowds, scenarios/circles, scenarios/standing

import crc
import random
import yields { Case, Decision, Group, Held, Movement, Policy, Request, Rule, Wait }
import ./common/floors { cell, classes, crowd, going_round, grid, now }
import ./common/timing { ample, time_of, within }

data WrongAnswer { job: Text }

fn main() {
  // Large policies.
  warehouse(100)
  swept_warehouse(100)
  ring(1000)
  workshop(10_000, ranked: 8)

  // Crowds on one movement.
  _ = one_machine("first come, first served", 1000, [:first_come(0s)])
  shuttle(1000, trips: 1000)

  // Circles.
  crowd_in_circles(1000)
  tangle(150)
  circles_through_a_sweep(100_000)
  by_class = classes_going_round() + [:first_come(0s)]
  scattered_jobs("classes in a circle", 100_000, 3, by_class, 532470519)
  by_margin: List<Rule> = [:first_come(30s), :by_class(classes), :first_come(0s)]
  scattered_jobs("a margin and then class", 50_000, 4, by_margin, 3221483235)

  // Standing, and zones left behind.
  row(100_000)
  closed_row(100_000)
  heap(100_000)
  behind_a_jam(100_000)
  car_park(100_000)
  half_cleared_lane(100_000)
}
