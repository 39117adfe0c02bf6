import graph { Graph }
import ./graphs { any_graph }

test "a knot comes before those that it leads to" {
  steps: List<List<Int>> = [[3], [4], [0, 1], [2], [], [2]]
  var finder = Finder(steps)
  expect finder.knots([0, 1, 2, 3, 4, 5]) == [[5], [0, 2, 3], [1], [4]]
}

test "a search ignores those who aren't its members, whatever was searched before" {
  steps: List<List<Int>> = [[1], [2], [0]]
  var finder = Finder(steps)
  expect finder.knots([0, 1, 2]) == [[0, 1, 2]]
  expect finder.knots([1, 2]) == [[1], [2]]
  expect finder.knots([]).is_empty()
}

test "the knots are the graph library's components" (sparseness: u8) {
  steps = any_graph(20, sparseness)
  components = Graph.of_lists(steps).strongly_connected_components().to_lists()
  var finder = Finder(steps)
  expect finder.knots(List.filled_by(20, i => i))
    == components.reversed().map(each => each.sorted())
}
