// Proves that asking for a pour tells an outsider nothing about it. Nothing calls this code.
import error
import server/private_rows { Private }
import ./access { Action }
import ./pour { Pour }
import ./state { Role, State }

type Outcome = given(Pour) | refused(error.Error)

// This is how every route gets a pour.
fn ask(state: State, member_id: Str, pour_id: Str, action: Action) -> Outcome {
  permit = access.permit(state, member_id, pour_id, action) catch refusal {
    return :refused(refusal)
  }

  :given(permit.pour(state))
}

// Planning or changing a pour, and changing a seat on its crew, make no difference to what someone
// outside that crew is given or how they're refused, whichever pour they ask for.
pub fn hides_a_pour_from_outsiders(
  edit state: State,
  outsider: Str,
  asked_id: Str,
  action: Action,
  hidden_id: Str,
  hidden: Pour,
  insider: Str,
  role: Role?,
) -> ProofOnly<Bool> fails nothing {
  claim result

  if insider == outsider or state.crew.has((hidden_id, outsider)) { return proof_only(true) }
  before = ask(state, outsider, asked_id, action)
  state.pours.put(hidden_id, Private(hidden_id, hidden))
  if role is some(given) {
    state.crew.put((hidden_id, insider), given)
  } else {
    state.crew.remove((hidden_id, insider))
  }

  proof_only(identical(before, ask(state, outsider, asked_id, action)))
}
