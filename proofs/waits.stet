// Why waits only go round among one jam's members.

part of yields

// Once a way round has come to someone who isn't stuck, it only goes to earlier entries.
proof fn only_descends(held: [Held], count: Int, stops: [Int], from: Int, to: Int) {
  require has_no_circle(held, count), goes_round(held, stops)
  require 0 <= from <= to < stops.size, stops[from] < count
  claim stops[to] <= stops[from] - (to - from)
  decreases to

  if from < to { only_descends(held, count, stops, from, to - 1) }
}

proof fn goes_round_the_stuck(held: [Held], count: Int, stops: [Int], at: Int) {
  require has_no_circle(held, count), goes_round(held, stops), 0 <= at < stops.size
  claim stops[at] >= count

  if stops[at] < count { only_descends(held, count, stops, 0, stops.size - 1) }
}

// Whether the held from `count` on are stuck, and only wait for each other by being in the way.
spec fn Policy.are_stuck_from(self, held: [Held], count: Int, waiting: [Request]) -> Bool {
  0 <= count and every at in count..held.size {
    waiting.has(held[at].request)
      and @is_stuck(held[at].request, waiting)
      and every next in count..held.size {
        every wait in held[at].waits_for {
          if wait.id == held[next].request.id { @has_in_way(held[at].request, held[next].request) }
        }
      }
  }
}

proof fn Policy.waits_make_row(
  self,
  held: [Held],
  count: Int,
  waiting: [Request],
  stops: [Int],
  from: Int,
  to: Int,
) {
  require @are_stuck_from(held, count, waiting), goes_round(held, stops)
  require 0 <= from <= to < stops.size, every stop in stops { stop >= count }
  claim @is_behind(held[stops[from]].request, held[stops[to]].request, waiting)
  decreases to

  @rows_grow(held[stops[from]].request, waiting)
  if from < to { @waits_make_row(held, count, waiting, stops, from, to - 1) }
}

proof fn Policy.rounds_are_jams(self, held: [Held], count: Int, waiting: [Request]) {
  require has_no_circle(held, count), @are_stuck_from(held, count, waiting)
  claim @only_jams_go_round(held, waiting)

  prove every walk: Walk {
    every at in 0..walk.stops.size {
      if goes_round(held, walk.stops) { walk.stops[at] >= count }
    }
  } by {
    goes_round_the_stuck(held, count, walk.stops, at)
  }

  prove every walk: Walk {
    every at in 0..walk.stops.size {
      if goes_round(held, walk.stops) {
        @is_behind(held[walk.stops[0]].request, held[walk.stops[at]].request, waiting)
          and @is_behind(held[walk.stops[at]].request, held[walk.stops[0]].request, waiting)
      }
    }
  } by {
    @waits_make_row(held, count, waiting, walk.stops, 0, at)
    @waits_make_row(held, count, waiting, walk.stops, at, walk.stops.size - 1)
  }
}

proof fn Scene.only_jams_go_round(
  self,
  policy: Policy,
  moving: [Request],
  waiting: [Request],
  line: Line,
  goes: [Bool],
  held: [Held],
) {
  require @is_for(policy, moving, waiting), @lists_held(held, line, goes), @ends_with_stuck(held)
  require has_no_circle(held, goes.count_of(false))
  claim policy.only_jams_go_round(held, waiting)

  policy.rounds_are_jams(held, goes.count_of(false), waiting)
}
