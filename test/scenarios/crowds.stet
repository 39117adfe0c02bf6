// Crowds that all want one movement, so that every pair conflicts.

part of large

// Everyone wants the same machine, so every pair conflicts.
fn one_machine(job: Str, count: Size, rules: List<Rule>) -> Decision {
  policy =
    Policy.new([Movement { name: "press", zones: ["press"] }], rules, [:longest_wait], classes)
  waiting = crowd(count, _ => "press")
  decision =
    within(ample, "{count} jobs at one machine, {job}", () => policy.decide([], waiting, now))
  if decision.go.size != 1 or decision.held.size != count - 1 { fail WrongAnswer { job } }
  decision
}

fn shuttle_policy(trips: Size) -> Policy {
  zones: List<Text> = List.filled_by(2 * trips, step => if step % 2 == 0 { "a" } else { "b" })
  Policy.new([Movement { name: "shuttle", zones }], [:first_come(0s)], [:longest_wait])
}

// Everyone waits for a shuttle that goes back and forth between two zones, and arrived in turn.
fn shuttle(count: Size, trips: Size) {
  (once, repeated) = (shuttle_policy(1), shuttle_policy(trips))
  waiting = List.filled_by(count, i => Request {
    id: "robot {i}",
    movement: "shuttle",
    arrived: now - (count - i) * 1ms,
  })

  usual = time_of(() => { _ = once.decide([], waiting, now) })
  job = "{count} robots at a shuttle of {trips} trips"
  decision = within(usual * 15, job, () => repeated.decide([], waiting, now))
  waits = waiting.map(request => Wait { id: request.id, reason: :rule(0) })
  held = List.filled_by(count - 1, i => Held { request: waiting[i + 1], waits_for: waits[..i + 1] })
  if decision != (Decision { go: [waiting[0]], held, circles: [] }) {
    fail WrongAnswer { job: "shuttle" }
  }
}
