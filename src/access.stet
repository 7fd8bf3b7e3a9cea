// Who may do what. Handlers look inside a pour only through these functions.
import error
import server/http { Request, Response, SignedIn }
import server/private_rows { Private, Reader }
import server/saved_state { Tx }
import ./pour { Pour }
import ./refusal { Refusal }
import ./safety
import ./state { database, Role, State }

pub type Action =
  | watch
  | choose_crew
  | receive_or_correct
  | give_verdict
  | handle_concrete
  | make_engineer_entry

table may(role: Role, action: Action) -> Bool {
  _                   | :watch                               => true
  :engineer           | :choose_crew or :make_engineer_entry => true
  :tester or :foreman | :receive_or_correct                  => true
  :tester             | :give_verdict                        => true
  :foreman            | :handle_concrete                     => true
  _                   | _                                    => false
}

// Shows that a member is on one pour's crew, in a role that allows what they asked to do.
pub check Permit { reader: Reader }

// Someone who isn't on the crew gets 404, as if the pour didn't exist.
pub fn permit(state: State, member_id: Str, pour_id: Str, action: Action) -> Permit {
  claim succeeds == (state.crew.row((pour_id, member_id)) is some(role) and may(role, action))
  claim if succeeds { result.reader.owner == pour_id }

  role = error.found(state.crew.get((pour_id, member_id)))
  if not may(role, action) {
    fail error.forbidden("That isn't the {role}'s job.", code: "wrong_role")
  }

  Permit { reader: private_rows.read_as(pour_id) }
}

pub fn Permit.pour(self, state: State) -> Pour {
  stored = state.pours.get(@reader.owner) else panic("a pour is saved along with its crew")
  stored.read(@reader) else panic("a pour's owner is its id")
}

// The server's time, in whole milliseconds as a change is dated.
pub fn read_clock() -> Moment { Clock.now().round_down(1ms) }

// Shows a pour as it stands at this moment, to one of its crew whose role allows the action. `show`
// is also given the server's time, which is before the pour's if the clock has been set back.
pub fn read_pour<View: Owned + Copy>(
  request: Request,
  caller: SignedIn<Text>,
  pour_id: Str,
  action: Action,
  show: fn(Pour, Moment) -> View,
) -> View {
  clock = read_clock()
  database.read(request, state => {
    var pour = permit(state, caller.id, pour_id, action).pour(state)
    pour.advance_to(clock)
    show(pour, clock)
  })
}

// Every change to a pour goes through here. `change` is given the pour as it stands at this moment,
// and the caller's name to sign with. If it fails, nothing is saved. The caller opens the write,
// because the proof of State.rules only knows which action it is if that's named inside the write.
pub fn change_pour(
  edit state: State,
  tx: Tx,
  pour_id: Str,
  action: Action,
  change: fn(edit Pour, Str) -> Response fails Refusal,
) -> Response {
  var pour = permit(state, tx.user_id, pour_id, action).pour(state)
  member = tx.members.get(tx.user_id) else panic("an account is never deleted")
  spec saved = pour
  pour.advance_to(tx.now)
  spec current = pour
  response = change(edit pour, member.name) catch refusal { fail refusal.to_error() }
  proof safety.waiting_changes_nothing(saved, current, pour)
  state.pours.put(pour_id, Private(pour_id, pour))
  response
}
