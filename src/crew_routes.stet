// The routes by which an engineer chooses who works on a pour.
import error
import json { Json }
import server/http { Request, Response, SignedIn }
import server/saved_state { Tx }
import server/verbs { Verbs }
import ./access
import ./state { database, Role }

pub fn add_routes(edit router: http.Router<Text>) {
  router.read("GET /pours/:id/crew", list)
  router.write("PUT /pours/:id/crew/:name", give_role)
  router.write("DELETE /pours/:id/crew/:name", dismiss)
}

data CrewMember is Json { name: Text, role: Role }
data Crew is Json { crew: List<CrewMember> }

fn list(caller: SignedIn<Text>, id: Str) -> Crew {
  state = database.state()
  _ = access.permit(state, caller.id, id, :watch)

  // This is taken after the state, so it has everyone who is in that.
  members = database.members()
  var crew = List<CrewMember>()
  for row in state.crew.all().under(id) {
    member = members.get(row.key().1) else panic("an account is never deleted")
    crew.push(CrewMember { name: member.name, role: row.value() })
  }

  Crew { crew: crew.sorted_by(member => member.name[..]) }
}

data NewRole is Json { role: Role }

fn give_role(
  caller: SignedIn<Text>,
  request: Request,
  id: Str,
  name: Str,
  new: NewRole,
) -> Response {
  database.write(request, caller, (state, tx) => {
    _ = access.permit(state, tx.user_id, id, :choose_crew)
    member_id = someone_else(tx, name)
    state.crew.put((id, member_id), new.role)
    http.empty(204)
  })
}

fn dismiss(caller: SignedIn<Text>, request: Request, id: Str, name: Str) -> Response {
  database.write(request, caller, (state, tx) => {
    _ = access.permit(state, tx.user_id, id, :choose_crew)
    member_id = someone_else(tx, name)
    state.crew.remove((id, member_id))
    http.empty(204)
  })
}

// Returns the id of the member with that name, who mustn't be the caller.
fn someone_else(tx: Tx, name: Str) -> Text {
  // `by_name` skips a name with an @ until that address is confirmed. This service confirms none,
  // and trusts such a name no more than any other.
  member = tx.members.any_by_name(name) else fail error.not_found("Nobody has that name.")
  if member.id == tx.user_id {
    fail error.conflict("Another engineer has to change your role.", code: "own_role")
  }

  member.id
}
