// Searches a graph for those who lead to each other. order.stet uses it on the steps between
// requests, and jams.stet on the links between requests and zones. The `graph` library has such
// searches, but claims nothing of their answers and may panic, so nothing could be proved with it.

part proofs/knots

import ./walks { Walk, has_step, is_well_formed, reaches }

// The members of a knot all lead to each other, directly or not, and are in rising order. Someone
// who is in no circle is a knot of one.
pub type Knot = List<Int>

pub spec fn is_knot(steps: [List<Int>], knot: [Int]) -> Bool {
  knot.size > 0 and knot.strictly_sorted((i, j) => i < j) and every i in knot {
    0 <= i < steps.size and every j in knot { reaches(steps, knot, i, j) }
  }
}

// Whether these are separate knots, none of which has a step to an earlier one.
pub spec fn are_stacked(steps: [List<Int>], knots: [Knot]) -> Bool {
  (every knot in knots { is_knot(steps, knot) }) and every later in 0..knots.size {
    every earlier in 0..later { is_clear_of(steps, knots[later], knots[earlier]) }
  }
}

pub spec fn is_clear_of(steps: [List<Int>], knot: [Int], other: [Int]) -> Bool {
  every i in knot {
    every j in other { i != j and not has_step(steps, i, j) }
  }
}

pub spec fn has_member(knots: [Knot], i: Int) -> Bool {
  any knot in knots { knot.has(i) }
}

// Where someone stands in a search. `:outside` is for all whom it ignores or has finished with.
type Mark = outside | unseen | at(Size)

// The marks are kept between searches, so that a small knot in a large crowd costs only its own
// size.
pub type Finder { pub readonly steps: [List<Int>], marks: List<Mark> }
  claim is_well_formed(@steps) and @marks.size == @steps.size
  claim every mark in @marks { mark == :outside }

pub fn Finder.new(steps: [List<Int>]) -> Finder {
  proved require is_well_formed(steps)
  claim identical(result.steps, steps)

  Finder { steps, marks: List.filled(steps.size, Mark.outside) }
}

// Splits the members into knots, each of which comes before those that it leads to.
pub fn Finder.knots(edit self, members: [Int]) -> List<Knot> {
  proved require every i in members { 0 <= i < @steps.size }
  claim identical(@steps, old @steps) and are_stacked(@steps, result)
  claim every i: Int { has_member(result, i) == members.has(i) }

  mark_all(edit @marks, members, :unseen)
  var search = Search { steps: @steps, marks: replace(edit @marks, []) }
  for at, member in members {
    invariant search.is_sound(members) and search.path.is_empty()
    invariant every done in members[..at] { search.marks[done] == :outside }

    if search.marks[member] == :unseen { search.explore(member, members) }
  }

  Search { marks, knots, .. } = take search
  @marks = marks
  knots.reversed()
}

fn mark_all(edit marks: [Mark], members: [Int], mark: Mark) {
  proved require every i in members { 0 <= i < marks.size }
  claim every i in 0..marks.size {
    marks[i] == if members.has(i) { mark } else { (old marks)[i] }
  }

  for member in members { marks[member] = mark }
}

// Tarjan's depth-first search. `open` has those who were seen and aren't in a knot yet, each of
// whom is marked with their position there. Its methods take `members` only for their claims.
type Search {
  steps: [List<Int>],
  marks: List<Mark>,
  open: List<Int> = [],
  path: List<Frame> = [],
  knots: List<Knot> = [],
}

// A member on the search's path, who is at `at` in `open`. The first `followed` of its steps
// have been searched, and `low` is the lowest position that any of them led back to.
data Frame { member: Int, at: Size, followed: Size, low: Size }

// Puts `root`, and everyone unseen that it leads to, in knots.
fn Search.explore(edit self, root: Int, members: [Int]) {
  proved require @is_sound(members) and @path.is_empty() and @can_enter(root)
  claim @is_sound(members) and @path.is_empty() and @follows(old self)
  claim @marks[root] == :outside

  @enter(root, members)
  while not @path.is_empty() {
    invariant @is_sound(members) and @follows(old self) and @marks[root] != :unseen
    decreases (@marks.count_of(:unseen), @path.size)

    if @next_unseen(members) is some(next) {
      @enter(next, members)
    } else if @path[@path.size - 1].low == @path[@path.size - 1].at {
      @close_knot(members)
    } else {
      @go_back(members)
    }
  }
}

fn Search.enter(edit self, member: Int, members: [Int]) {
  proved require @is_sound(members) and @can_enter(member)
  claim @is_sound(members) and @follows(old self) and @marks[member] != :unseen
  claim @marks.count_of(:unseen) < (old @marks).count_of(:unseen)

  proof @all_reach(member, members)
  at = @open.size
  @marks[member] = :at(at)
  @open.push(member)
  @path.push(Frame { member, at, followed: 0, low: at })
}

// Goes on through the steps from the path's last member, as far as the next who is unseen.
fn Search.next_unseen(edit self, members: [Int]) -> Int? {
  proved require @is_sound(members) and @path.size > 0
  claim @is_sound(members) and @path.size == old @path.size
  claim identical(self, Search { ..old self, path: @path })
  claim if result is some(next) { @can_enter(next) } else { @has_followed_all() }

  var frame = @path[@path.size - 1]
  others = @steps[frame.member]
  while frame.followed < others.size {
    invariant @is_frame(frame, @open.size, members) and frame.at == @path[@path.size - 1].at

    match @marks[others[frame.followed]] {
      :unseen => break
      :at(at) => {
        proof walks.reaches_directly(@steps, members, frame.member, @open[at])
        frame.low = min(frame.low, at)
      }
      :outside => {}
    }

    frame.followed += 1
  }

  @path[@path.size - 1] = frame
  others.get(frame.followed)
}

// The path's last member leads back to nobody earlier, so it and all since are a knot.
fn Search.close_knot(edit self, members: [Int]) {
  proved require @is_sound(members) and @has_followed_all() and @last().low == @last().at
  claim @is_sound(members) and @follows(old self) and @path.size < old @path.size
  claim @marks.count_of(:unseen) == (old @marks).count_of(:unseen)

  spec before = self
  frame = @path.remove(@path.size - 1)
  knot = @open.split_off(frame.at).sorted()
  proof before.closes_knot(knot, members)
  mark_all(edit @marks, knot, :outside)
  @knots.push(knot)
}

// The path's last member leads back to someone earlier, so it's in a knot with the one before it.
fn Search.go_back(edit self, members: [Int]) {
  proved require @is_sound(members) and @has_followed_all() and @last().low != @last().at
  claim @is_sound(members) and @path.size < old @path.size
  claim identical(self, Search { ..old self, path: @path })

  proof @joins_previous(members)
  frame = @path.remove(@path.size - 1)
  edit previous = @path[@path.size - 1]
  previous.low = min(previous.low, frame.low)
}
