// Works out one decision. Everyone is known here by their position in the scene.

part of yields

// The free come first, in the clearing order, then the stuck, and then those who are moving.
// `blockers` and `rivals` have a list, in rising order, for each who waits.
type Scene {
  parties: List<Party>,
  free_count: Size,
  waiting_count: Size,
  blockers: List<List<Int>>,
  rivals: List<List<Int>>,
  rules: [Rule],
  now: Moment,
}
  claim @free_count <= @waiting_count <= @parties.size
  claim @blockers.size == @waiting_count and are_blockers(@parties, @blockers)
  claim @rivals.size == @waiting_count and are_rival_lists(@parties, @free_count, @rivals)

spec fn are_rival_lists(parties: [Party], free_count: Int, rivals: [List<Int>]) -> Bool {
  every i, others in rivals {
    others.strictly_sorted((j, k) => j < k)
      and every j: Int { others.has(j) == are_rivals(parties, free_count, i, j) }
  }
}

// Whether the rules apply: both are free and need one zone, and neither is in the other's way.
spec fn are_rivals(parties: [Party], free_count: Int, i: Int, j: Int) -> Bool {
  0 <= i < free_count <= parties.size
    and 0 <= j < free_count
    and i != j
    and zones.overlap(parties[i].movement.zones, parties[j].movement.zones)
    and not zones.overlap(parties[i].movement.zones, parties[j].request.stands_in)
    and not zones.overlap(parties[j].movement.zones, parties[i].request.stands_in)
}

spec fn Party.has_left_none_to_all(self) -> Bool {
  0 <= @request.left_behind <= @movement.zones.size
}

fn Scene.new(queue: Queue, moving: [Party], rules: [Rule], now: Moment) -> Scene {
  proved require every party in moving { party.has_left_none_to_all() }
  claim identical(result.parties, queue.free + queue.stuck + moving)
  claim result.free_count == queue.free.size
  claim result.waiting_count == queue.free.size + queue.stuck.size
  claim identical(result.rules, rules) and result.now == now

  free_count = queue.free.size
  waiting_count = free_count + queue.stuck.size
  parties = queue.free + queue.stuck + moving
  blockers = find_blockers(parties, waiting_count)
  rivals = find_rivals(parties, free_count, blockers)
  Scene { parties, free_count, waiting_count, blockers, rivals, rules, now }
}

fn find_rivals(parties: [Party], free_count: Size, blockers: [List<Int>]) -> List<List<Int>> {
  proved require free_count <= blockers.size <= parties.size and are_blockers(parties, blockers)
  claim result.size == blockers.size and are_rival_lists(parties, free_count, result)

  free = parties[..free_count]
  wanted = wanted_zones(free)
  sharing = zones.occupiers(wanted, wanted)

  // If none of the free stands anywhere, none is in another's way. Sifting would then only copy the
  // lists, which have an entry for every conflicting pair, so it's skipped for speed.
  var rivals = if free.all(party => party.request.stands_in.is_empty()) {
    sharing
  } else {
    List.filled_by(free_count, i => clear_of(i, sharing[i], blockers))
  }

  rivals.grow_to(blockers.size, [])
  rivals
}

// Those of `others` who neither block i nor are blocked by it.
fn clear_of(i: Int, others: [Int], blockers: [List<Int>]) -> List<Int> {
  proved require 0 <= i < blockers.size and every j in others { 0 <= j < blockers.size }
  proved require every listed in blockers { listed.sorted((j, k) => j < k) }
  claim if others.strictly_sorted((j, k) => j < k) { result.strictly_sorted((j, k) => j < k) }
  claim every j: Int {
    result.has(j) == (others.has(j) and not blockers[i].has(j) and not blockers[j].has(i))
  }

  var clear = List<Int>()
  clear.reserve(others.size)
  for j in others {
    if not is_listed(blockers[i], j) and not is_listed(blockers[j], i) { clear.push(j) }
  }

  clear
}

// Lists, for each who is free, the steps that a circle could take: to those whom the rules have it
// yield to, and to those who wait in its way.
fn Scene.steps(self) -> List<List<Int>> {
  claim @are_steps(result)
  claim are_steps_among(@parties[..@free_count], @rules, @now, result)

  List.filled_by(@free_count, i => @steps_from(i))
}

fn Scene.steps_from(self, i: Int) -> List<Int> {
  proved require 0 <= i < @free_count
  claim every j: Int { result.has(j) == @is_step(i, j) }
  claim result == steps_among(@parties[..@free_count], @rules, @now, i)

  proof @steps_among_the_free(i, @yields_to(i), @blockers[i].filter(j => j < @free_count))
  @yields_to(i) + @blockers[i].filter(j => j < @free_count)
}

fn Scene.yields_to(self, i: Int) -> List<Int> {
  proved require 0 <= i < @free_count
  claim every j: Int { result.has(j) == @must_yield(i, j) }
  claim result.strictly_sorted((j, k) => j < k)

  @rivals[i].filter(j => @has_to_yield(i, j))
}

fn Scene.has_to_yield(self, i: Int, j: Int) -> Bool {
  proved require @are_rivals(i, j)
  claim result == @must_yield(i, j)

  @ruling(i, j) is :first_yields(_)
}

// Says for each who is free whether they go. They're taken in the clearing order, which is what
// picks between two who could both go and whom no rule tells apart.
fn Scene.releases(self, line: Line) -> List<Bool> {
  proved require line.places.size == @free_count
  claim result.size == @free_count and @is_settled(line, result)
  claim @favors_earlier(line, result)

  var goes = List<Bool>()
  for i in 0..@free_count {
    // A later release never holds an earlier one, since the earlier would have held it first.
    invariant goes.size == i and @is_settled(line, goes) and @favors_earlier(line, goes)

    may_go = @blockers[i].is_empty() and @rivals[i].all(j => @reason(i, j, line, goes) is none)
    proof @settle_next(line, goes, may_go)
    goes.push(may_go)
  }

  goes
}

fn Scene.released(self, goes: [Bool]) -> List<Request> {
  proved require goes.size == @free_count
  claim @lists_released(result, goes) and @keeps_order(result)

  positions(goes, true).map(i => @parties[i].request)
}

fn Scene.held(self, line: Line, goes: [Bool]) -> List<Held> {
  proved require goes.size == @free_count == line.places.size
  claim @lists_held(result, line, goes) and @ends_with_stuck(result)
  claim if @has_distinct_ids() and @is_behind_blockers(line) {
    has_no_circle(result, goes.count_of(false))
  }

  var order = held_in_line(line, goes)
  spec free = order
  order.append(List.filled_by(@waiting_count - @free_count, at => @free_count + at))
  held = order.map(i => Held { request: @parties[i].request, waits_for: @waits(i, line, goes) })
  proof @holds_everyone(held, free, line, goes)
  proof @waits_lead_forward(held, free, line, goes)
  held
}

fn held_in_line(line: Line, goes: [Bool]) -> List<Int> {
  proved require goes.size == line.places.size
  claim is_held_in_line(result, line, goes)

  positions(goes, false).sorted_by(i => line.place(i))
}

fn Scene.waits(self, i: Int, line: Line, goes: [Bool]) -> List<Wait> {
  proved require 0 <= i < @waiting_count and @free_count == line.places.size
  claim @lists_waits(result, i, line, goes)

  others = if @blockers[i].is_empty() { @rivals[i] } else { (@rivals[i] + @blockers[i]).sorted() }
  prove every j: Int { others.has(j) == (@are_rivals(i, j) or @is_blocked_by(i, j)) }
  others.filter_map(j => Wait { id: @parties[j].request.id, reason: try @reason(i, j, line, goes) })
}

// Why i has to wait for j, if it has to. `goes` covers those who are decided so far.
fn Scene.reason(self, i: Int, j: Int, line: Line, goes: [Bool]) -> Reason? {
  proved require @free_count == line.places.size and (@are_rivals(i, j) or @is_blocked_by(i, j))
  claim if result is some(reason) {
    @is_held_by(i, j, line, goes) and @explains(reason, i, j)
  } else {
    not @is_held_by(i, j, line, goes)
  }

  if j >= @waiting_count { return :under_way }
  if is_listed(@blockers[i], j) { return :in_the_way }

  is_behind = line.place(j) < line.place(i)
  match @ruling(i, j) {
    :first_yields(rule) if is_behind => :rule(rule)
    :second_yields(rule) if is_behind => :circle(rule)
    :unsettled if j < goes.size and goes[j] => :unsettled
    else => none
  }
}

fn Scene.ruling(self, i: Int, j: Int) -> Ruling {
  proved require @are_rivals(i, j)

  ruling_between(@rules, @parties[i], @parties[j], @now)
}

fn Scene.report_all(self, found: [circles.Circle]) -> List<Circle> {
  proved require every circle in found { @has_all_of(circle) }
  claim result.size == found.size and every at, entry in result { @is_report_of(entry, found[at]) }

  found.map(circle => @report(circle))
}

fn Scene.report(self, circle: circles.Circle) -> Circle {
  proved require @has_all_of(circle)
  claim @is_report_of(result, circle)

  Circle { members: ids_at(@parties, circle.members), passed: ids_at(@parties, circle.passed) }
}
