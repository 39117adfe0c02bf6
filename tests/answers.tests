// Short forms of a decision, for tests to compare with.
import yields { Decision, Reason, Wait }

pub fn going(decision: Decision) -> List<Text> { decision.go.map(request => request.id) }

// Each wait in the decision, as who waits, for whom, and why.
pub fn waits(decision: Decision) -> List<(Text, Text, Reason)> {
  decision.held.flat_map(
    held => held.waits_for.map(wait => (held.request.id, wait.id, wait.reason))
  )
}

pub fn waits_of(decision: Decision, id: Text) -> List<Wait> {
  held = decision.held.first_where(held => held.request.id == id) else panic("{id} isn't held")
  held.waits_for
}
