// Works out one decision. Everyone is known here by their position in the scene.

part of yields

// Those who wait come first, in tie-break order, and then those who are moving.
type Scene {
  parties: List<Party>,
  waiting_count: Size,
  rivals: List<List<Int>>,
  rules: [Rule],
  now: Moment,
}
  claim @waiting_count <= @parties.size and @rivals.size == @parties.size
  claim every i, others in @rivals {
    every j: Int { others.has(j) == are_rivals(@parties, i, j) }
  }

spec fn are_rivals(parties: [Party], i: Int, j: Int) -> Bool {
  0 <= i < parties.size
    and 0 <= j < parties.size
    and i != j
    and zones.overlap(parties[i].movement.zones, parties[j].movement.zones)
}

fn Scene.new(take queue: List<Party>, moving: [Party], rules: [Rule], now: Moment) -> Scene {
  claim identical(result.parties, old queue + moving) and result.waiting_count == old queue.size
  claim identical(result.rules, rules) and result.now == now

  waiting_count = queue.size
  parties = queue + moving
  rivals = zones.rivals(parties.map(party => party.movement.zones[..]))
  Scene { parties, waiting_count, rivals, rules, now }
}

// Lists, for each who waits, the others whom the rules have them yield to.
fn Scene.yielding(self) -> List<List<Int>> {
  claim @is_yielding(result)

  List.filled_by(@waiting_count, i => @yields_to(i))
}

fn Scene.yields_to(self, i: Int) -> List<Int> {
  proved require 0 <= i < @waiting_count
  claim every j: Int { result.has(j) == @must_yield(i, j) }

  @rivals[i].filter(j => @has_to_yield(i, j))
}

fn Scene.has_to_yield(self, i: Int, j: Int) -> Bool {
  proved require i < @waiting_count and are_rivals(@parties, i, j)
  claim result == @must_yield(i, j)

  j < @waiting_count and @ruling(i, j) is :first_yields(_)
}

// Says for each who waits whether they go. They're taken in tie-break order, which is what picks
// between two who could both go and whom no rule tells apart.
fn Scene.releases(self, line: Line) -> List<Bool> {
  proved require line.places.size == @waiting_count
  claim result.size == @waiting_count and @is_settled(line, result)
  claim @favors_earlier(line, result)

  var goes = List<Bool>()
  for i in 0..@waiting_count {
    // A later release never holds an earlier one, since the earlier would have held it first.
    invariant goes.size == i and @is_settled(line, goes) and @favors_earlier(line, goes)

    is_free = @rivals[i].all(j => @reason(i, j, line, goes) is none)
    proof @settle_next(line, goes, is_free)
    goes.push(is_free)
  }

  goes
}

fn Scene.released(self, goes: [Bool]) -> List<Request> {
  proved require goes.size == @waiting_count
  claim @lists_released(result, goes) and @keeps_order(result)

  positions(goes, true).map(i => @parties[i].request)
}

fn Scene.held(self, line: Line, goes: [Bool]) -> List<Held> {
  proved require goes.size == @waiting_count == line.places.size
  claim @lists_held(result, line, goes)
  claim if @has_distinct_ids() { has_no_circle(result) }

  order = held_in_line(line, goes)
  held = order.map(i => Held { request: @parties[i].request, waits_for: @waits(i, line, goes) })
  proof @waits_lead_forward(held, order, line, goes)
  held
}

fn held_in_line(line: Line, goes: [Bool]) -> List<Int> {
  proved require goes.size == line.places.size
  claim is_held_in_line(result, line, goes)

  positions(goes, false).sorted_by(i => line.place(i))
}

fn positions(flags: [Bool], wanted: Bool) -> List<Int> {
  claim result.size == flags.count_of(wanted) and result.strictly_sorted((i, j) => i < j)
  claim every i: Int {
    result.has(i) == (0 <= i < flags.size and flags[i] == wanted)
  }

  var found = List<Int>()
  for i, flag in flags {
    if flag == wanted { found.push(i) }
  }

  found
}

fn Scene.waits(self, i: Int, line: Line, goes: [Bool]) -> List<Wait> {
  proved require 0 <= i < @waiting_count == line.places.size
  claim @lists_waits(result, i, line, goes)

  @rivals[i].filter_map(j => Wait {
    id: @parties[j].request.id,
    reason: try @reason(i, j, line, goes),
  })
}

// Why i has to wait for its rival j, if it has to. `goes` covers those who are decided so far.
fn Scene.reason(self, i: Int, j: Int, line: Line, goes: [Bool]) -> Reason? {
  proved require 0 <= i < @waiting_count <= line.places.size and are_rivals(@parties, i, j)
  claim if result is some(reason) {
    @is_held_by(i, j, line, goes) and @explains(reason, i, j)
  } else {
    not @is_held_by(i, j, line, goes)
  }

  if j >= @waiting_count { return :under_way }

  is_behind = line.place(j) < line.place(i)
  match @ruling(i, j) {
    :first_yields(rule) if is_behind => :rule(rule)
    :second_yields(rule) if is_behind => :circle(rule)
    :unsettled if j < goes.size and goes[j] => :unsettled
    else => none
  }
}

fn Scene.ruling(self, i: Int, j: Int) -> Ruling {
  proved require are_rivals(@parties, i, j)

  ruling_between(@rules, @parties[i], @parties[j], @now)
}

fn Scene.report(self, circle: circles.Circle) -> Circle {
  proved require @has_all(circle.members) and @has_all(circle.passed)
  claim @is_report_of(result, circle)

  Circle { members: @ids(circle.members), passed: @ids(circle.passed) }
}

fn Scene.ids(self, positions: [Int]) -> List<Text> {
  proved require @has_all(positions)

  positions.map(i => @parties[i].request.id)
}
