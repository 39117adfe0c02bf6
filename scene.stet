// Works out one decision. Everyone is known here by their position in the scene.

part of yields

// Those who wait come first, in tie-break order, and then those who are moving.
type Scene {
  parties: List<Party>,
  waiting_count: Size,
  rivals: List<List<Int>>,
  rules: [Rule],
  now: Moment,
}

fn Scene.new(take queue: List<Party>, moving: [Party], rules: [Rule], now: Moment) -> Scene {
  waiting_count = queue.size
  parties = queue + moving
  rivals = zones.rivals(parties.map(party => party.movement.zones[..]))
  Scene { parties, waiting_count, rivals, rules, now }
}

fn Scene.decide(self) -> Decision {
  line = circles.line_up(List.filled_by(@waiting_count, i => @yields_to(i)))
  goes = @releases(line)
  positions = List.filled_by(@waiting_count, i => i)
  held = positions.filter(i => not goes[i]).sorted_by(i => line.place(i))
  Decision {
    go: positions.filter(i => goes[i]).map(i => @parties[i].request),
    held: held.map(i => Held { request: @parties[i].request, waits_for: @waits(i, line, goes) }),
    circles: line.circles.map(circle => Circle {
      members: @ids(circle.members),
      passed: @ids(circle.passed),
    }),
  }
}

fn Scene.yields_to(self, i: Int) -> List<Int> {
  @rivals[i].filter(j => j < @waiting_count and @ruling(i, j) is :first_yields(_))
}

// Says for each who waits whether they go. They're taken in tie-break order, which is what picks
// between two who could both go and whom no rule tells apart.
fn Scene.releases(self, line: Line) -> List<Bool> {
  var goes = List<Bool>()
  for i in 0..@waiting_count {
    is_free = @rivals[i].all(j => @reason(i, j, line, goes) is none)
    goes.push(is_free)
  }

  goes
}

fn Scene.waits(self, i: Int, line: Line, goes: [Bool]) -> List<Wait> {
  @rivals[i].filter_map(j => Wait {
    id: @parties[j].request.id,
    reason: try @reason(i, j, line, goes),
  })
}

// Why i has to wait for its rival j, if it has to. `goes` covers those who are decided so far.
fn Scene.reason(self, i: Int, j: Int, line: Line, goes: [Bool]) -> Reason? {
  if j >= @waiting_count { return :under_way }

  is_behind = line.place(j) < line.place(i)
  match @ruling(i, j) {
    :first_yields(rule) if is_behind => :rule(rule)
    :second_yields(rule) if is_behind => :circle(rule)
    :unsettled if j < goes.size and goes[j] => :unsettled
    else => none
  }
}

fn Scene.ruling(self, i: Int, j: Int) -> Ruling {
  ruling_between(@rules, @parties[i], @parties[j], @now)
}

fn Scene.ids(self, positions: [Int]) -> List<Text> { positions.map(i => @parties[i].request.id) }
