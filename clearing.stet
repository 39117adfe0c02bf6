// Puts those who aren't stuck in the order that clears the way. Those who wait are numbered from 0
// in tie-break order, and `in_way` lists for each who is in its way, in rising order.

// Takes the members in turn, but before each, everyone not yet taken who is in its way. A row can
// be as long as the crowd, so the path through it is kept in a list, and not on the stack.
pub fn order(in_way: [List<Int>], members: [Int]) -> List<Int> {
  var search = Search {
    in_way,
    is_taken: List.filled(in_way.size, false),
    skipped: List.filled(in_way.size, Size(0)),
  }

  for member in members {
    if not search.is_taken[member] { search.clear(member) }
  }

  take search.taken
}

// `skipped` says for each how many of the first in its way are known to be taken.
type Search {
  in_way: [List<Int>],
  is_taken: List<Bool>,
  skipped: List<Size>,
  taken: List<Int> = [],
}

// Takes `first`, after all who are in its way, directly or not.
fn Search.clear(edit self, first: Int) {
  var path: List<Int> = [first]
  while not path.is_empty() {
    if @next_in_way(path[path.size - 1]) is some(next) {
      path.push(next)
    } else {
      last = path.remove(path.size - 1)
      @is_taken[last] = true
      @taken.push(last)
    }
  }
}

// The first in i's way who isn't taken yet.
fn Search.next_in_way(edit self, i: Int) -> Int? {
  others = @in_way[i]
  var at = @skipped[i]
  while at < others.size and @is_taken[others[at]] { at += 1 }

  @skipped[i] = at
  others.get(at)
}
