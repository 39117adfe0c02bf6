// Why the two searches meet, and why the circle where they first do is a shortest one.

part of shortest

spec fn is_reverse_of(reverse_steps: [List<Int>], steps: [List<Int>]) -> Bool {
  reverse_steps.size == steps.size and every i: Int {
    every j: Int { yields(reverse_steps, j, i) == yields(steps, i, j) }
  }
}
