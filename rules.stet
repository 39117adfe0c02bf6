// The rules of right of way, and which of two requests they tell to yield.

part of yields

// The requests that meet all of these conditions. One that's left out admits everyone.
pub data Group {
  classes: List<Text>? = none,
  approaches: List<Text>? = none,
  movements: List<Text>? = none,
  waited_at_least: Duration = 0s,
}

// Of two conflicting requests, the first rule that tells one to yield, and not the other, decides.
pub type Rule =
  // Anyone in the first group yields to anyone in the second.
  | yields(Group, Group)
  // Each class yields to those listed before it, and an unlisted one to all that are listed.
  | by_class(List<Text>)
  // The same, for approaches.
  | by_approach(List<Text>)
  // Whoever arrived later, by more than this margin, yields.
  | first_come(Duration)
  // Anyone who has waited this long goes before all who arrived after them.
  | overdue(Duration)

// What decides who wins a circle, and who goes when no rule settles a pair. A policy has a list of
// these, each of which only matters if those before it tie. After them all, the lower id wins.
pub type TieBreak = longest_wait | by_class(List<Text>) | by_approach(List<Text>)

// Which of two requests yields, and the position of the rule that says so.
pub type Ruling = first_yields(Int) | second_yields(Int) | unsettled

// A request, with its movement looked up.
type Party { request: read Request, movement: read Movement }

fn ruling_between(rules: [Rule], first: Party, second: Party, now: Moment) -> Ruling {
  claim match result {
    :first_yields(at) => is_deciding(rules, at, first, second, now)
    :second_yields(at) => is_deciding(rules, at, second, first, now)
    :unsettled => is_silent(rules, first, second, now)
  }

  for at, rule in rules {
    first_yields = rule.tells_to_yield(first, second, now)
    if first_yields != rule.tells_to_yield(second, first, now) {
      return if first_yields { :first_yields(at) } else { :second_yields(at) }
    }
  }

  :unsettled
}

// Whether the rule at `at` is the first to tell the two apart, and has `party` yield to `other`.
spec fn is_deciding(rules: [Rule], at: Int, party: Party, other: Party, now: Moment) -> Bool {
  0 <= at < rules.size
    and is_silent(rules[..at], party, other, now)
    and rules[at].tells_to_yield(party, other, now)
    and not rules[at].tells_to_yield(other, party, now)
}

spec fn is_silent(rules: [Rule], first: Party, second: Party, now: Moment) -> Bool {
  every rule in rules {
    rule.tells_to_yield(first, second, now) == rule.tells_to_yield(second, first, now)
  }
}

fn Rule.tells_to_yield(self, party: Party, other: Party, now: Moment) -> Bool {
  // The other claims are stated with this function, so this one says what each rule means.
  claim result == match self {
    :yields(lower, higher) => lower.has(party, now) and higher.has(other, now)
    :by_class(order) => is_listed_before(order, other.request.class, party.request.class)
    :by_approach(order) => is_listed_before(order, other.movement.approach, party.movement.approach)
    :first_come(margin) =>
      other.request.arrived.micros() + margin.micros() < party.request.arrived.micros()
    :overdue(limit) => other.request.micros_waited(now) >= limit.micros()
      and other.request.arrived < party.request.arrived
  }

  match self {
    :yields(lower, higher) => lower.admits(party, now) and higher.admits(other, now)
    :by_class(order) => rank(order, party.request.class) > rank(order, other.request.class)
    :by_approach(order) =>
      rank(order, party.movement.approach) > rank(order, other.movement.approach)
    :first_come(margin) => party.request.arrived - other.request.arrived > margin
    :overdue(limit) =>
      other.request.has_waited(limit, now) and party.request.arrived > other.request.arrived
  }
}

spec fn Group.has(self, party: Party, now: Moment) -> Bool {
  (if @classes is some(names) { names.has(party.request.class) })
    and (if @approaches is some(names) { names.has(party.movement.approach) })
    and (if @movements is some(names) { names.has(party.request.movement) })
    and party.request.micros_waited(now) >= @waited_at_least.micros()
}

spec fn Request.micros_waited(self, now: Moment) -> Int { max(now.micros() - @arrived.micros(), 0) }

fn Group.admits(self, party: Party, now: Moment) -> Bool {
  @describes(party) and party.request.has_waited(@waited_at_least, now)
}

// Whether the party meets the conditions that time can't change.
fn Group.describes(self, party: Party) -> Bool {
  is_among(@classes, party.request.class)
    and is_among(@approaches, party.movement.approach)
    and is_among(@movements, party.request.movement)
}

fn is_among(names: List<Text>?, name: Text) -> Bool {
  if names is some(listed) { listed.has(name) } else { true }
}

// Whether `party` wins a tie against `other`. This says what a tie-break means without the scores
// that the code sorts by.
spec fn is_ahead(tie_break: [TieBreak], party: Party, other: Party) -> Bool {
  opaque
  deciding = tie_break.first_where(step => step.prefers(party, other) or step.prefers(other, party))
  if deciding is some(step) {
    step.prefers(party, other)
  } else {
    party.request.id < other.request.id
  }
}

spec fn TieBreak.prefers(self, party: Party, other: Party) -> Bool {
  match self {
    :longest_wait => party.request.arrived < other.request.arrived
    :by_class(order) => is_listed_before(order, party.request.class, other.request.class)
    :by_approach(order) => is_listed_before(order, party.movement.approach, other.movement.approach)
  }
}

spec fn is_listed_before(order: [Text], name: Text, other: Text) -> Bool {
  any at in 0..order.size { order[at] == name and not order[..at + 1].has(other) }
}

fn Policy.in_tie_break_order(self, take parties: List<Party>) -> List<Party> {
  claim is_permutation(old parties, result) and is_in_order(@tie_break, result)

  parties.sort_by(party => (scores(@tie_break, party), party.request.id[..]))
  proof sorting_follows_tie_break(@tie_break, parties)
  parties
}

fn scores(tie_break: [TieBreak], party: Party) -> List<Int> {
  tie_break.map(step => step.score(party))
}

// The lower score wins.
fn TieBreak.score(self, party: Party) -> Int {
  match self {
    :longest_wait => party.request.arrived.micros()
    :by_class(order) => rank(order, party.request.class)
    :by_approach(order) => rank(order, party.movement.approach)
  }
}

fn rank(order: [Text], name: Text) -> Int { order.find(name) else order.size }

// Everyone has waited 0s, so that a clock which runs ahead doesn't put its owner outside every
// group.
fn Request.has_waited(self, time: Duration, now: Moment) -> Bool {
  time <= 0s or now - @arrived >= time
}
