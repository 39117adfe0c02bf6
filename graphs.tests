// A random graph, for the tests of knots and of circles.
import sim

// For each of `count` members, the others that it has a step to.
pub fn any_graph(count: Size, sparseness: u8) -> List<List<Int>> {
  everyone = List.filled_by(count, i => i)
  everyone.map(i => everyone.filter(j => j != i and Sim.below(2 + sparseness % 30) == 0))
}
