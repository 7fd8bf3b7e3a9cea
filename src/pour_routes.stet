// The routes for a pour as a whole.
import json { Json }
import server/http { Created, Reply, Request, Response, SignedIn }
import server/private_rows { Private }
import server/verbs { Verbs }
import ./plan { Plan }
import ./pour { Pour }
import ./state { database }

pub fn add_routes(edit router: http.Router<Text>) { router.write("POST /pours", create) }

data PourSummary is Json { id: Text, name: Text }

fn create(caller: SignedIn<Text>, request: Request, plan: Plan) -> Response {
  database.write(request, caller, (state, tx) => {
    id = tx.new_id()
    state.pours.insert(id, Private(id, Pour(plan)))
    Created(PourSummary { id, name: plan.name }).respond()
  })
}
