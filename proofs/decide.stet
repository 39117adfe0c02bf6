// Why the steps of `decide` keep its promises. The lemmas that this calls are in the other files.

part of yields

// This requires what the steps claim of their results, in the order that `decide` takes them.
proof fn Scene.keeps_promises(
  self,
  policy: Policy,
  moving: [Request],
  waiting: [Request],
  queue: Queue,
  under_way: [Party],
  steps: [List<Int>],
  line: Line,
  goes: [Bool],
  decision: Decision,
) {
  require (waiting + moving).all_distinct(request => request.id)
  require policy.are_all_of(under_way, moving), queue.is_for(policy, waiting)
  require if moving.is_empty() and not waiting.is_empty() { not queue.free.is_empty() }
  require identical(@rules, policy.rules[..]),
    identical(@parties, queue.free + queue.stuck + under_way)
  require @free_count == queue.free.size, @waiting_count == queue.free.size + queue.stuck.size
  require @are_steps(steps), line.is_for(steps)
  require @is_settled(line, goes), @favors_earlier(line, goes)
  require @lists_released(decision.go, goes), @keeps_order(decision.go)
  require @lists_held(decision.held, line, goes), @ends_with_stuck(decision.held)
  require if @has_distinct_ids() and @is_behind_blockers(line) {
    has_no_circle(decision.held, goes.count_of(false))
  }

  require decision.circles.size == line.circles.size
  require every at, entry in decision.circles { @is_report_of(entry, line.circles[at]) }
  claim decision.is_safe(policy, moving)
  claim decision.runs_into_nobody(policy, waiting + moving)
  claim decision.leaves_alone(moving)
  claim decision.accounts_for(waiting)
  claim if moving.is_empty() and not waiting.is_empty() { decision.go.size > 0 }
  claim decision.clears_the_way(policy, waiting, @now)
  claim decision.follows_rules(policy, waiting, @now)
  claim decision.is_explained(policy, moving, waiting, @now)
  claim decision.names_everyone_in_the_way(policy, moving, waiting, @now)
  claim has_no_circle(decision.held, goes.count_of(false))
  claim policy.only_jams_go_round(decision.held, waiting)

  // The scene's positions stand for the requests, with the free in the clearing order.
  order = queue.free.map(party => party.request)
  queue.has_the_free(policy, waiting)
  @is_for_its_parties(policy, moving, waiting, queue, under_way)
  @ranks_by_position(policy, moving, waiting, order)
  @stands_behind_blockers(steps, line)

  // Who goes.
  @is_safe(policy, moving, waiting, line, goes, decision)
  @releases_someone(line, goes)
  prove goes.count_of(true) + goes.count_of(false) == goes.size

  // Waits.
  @is_explained(policy, moving, waiting, line, goes, decision)
  @names_everyone(policy, moving, waiting, line, goes, decision)
  @only_jams_go_round(policy, moving, waiting, line, goes, decision.held)

  // Circles and ties.
  @follows_rules(policy, moving, waiting, line, goes, decision)
  @follows_order(policy, moving, waiting, order, line, goes, decision)
  @agrees_on_passing(policy, moving, waiting, order, steps)
  @breaks_just_the_circles(policy, moving, waiting, order, steps, line, goes, decision)
  @reports_circles(policy, order, steps, line, decision.circles)
}

// For someone who has left nothing behind, the promises are about all of their movement's zones.
// Nothing here needs this, but the proofs of a caller that never reports such zones may.
pub proof fn Policy.holds_all_at_first(self, request: Request, other: Request) {
  require other.left_behind == 0
  claim @needs_remaining(request, other) == @clash(request, other)
}
