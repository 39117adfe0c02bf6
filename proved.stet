// Claims about several calls. With no `pub module` line, the package's users can't import this.
import ./yields { Policy, Request }

// Who is moving, and so how many zones they've left behind, never changes the circles, the jams or
// who is stuck.
pub fn same_circles_and_jams(
  policy: Policy,
  moving: [Request],
  others: [Request],
  waiting: [Request],
  now: Moment,
) -> Bool {
  claim if succeeds { result }

  one = policy.decide(moving, waiting, now)
  other = policy.decide(others, waiting, now)
  proof one.agrees_with(other, policy, waiting, now)
  one.circles == other.circles and one.jams == other.jams and one.stuck == other.stuck
}
