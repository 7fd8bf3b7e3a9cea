// The routes for a pour as a whole.
import error
import json { Json }
import server/http { Created, Reply, Request, Response, SignedIn }
import server/private_rows { Private }
import server/verbs { Verbs }
import ./access
import ./plan { Liters, Minutes, Name, Plan }
import ./pour { Pour }
import ./record { Record }
import ./refusal { Refusal }
import ./signature { Note }
import ./state { database, Role }
import ./status { Status }

pub fn add_routes(edit router: http.Router<Text>) {
  router.write("POST /pours", create)
  router.read("GET /pours", list)
  router.read("GET /pours/:id", show_status)
  router.read("GET /pours/:id/record", show_record)
  router.write("POST /pours/:id/decisions", decide)
  router.write("POST /pours/:id/volumes", revise)
  router.write("POST /pours/:id/stop", stop)
}

data PourSummary is Json { id: Text, name: Text, role: Role }

fn create(caller: SignedIn<Text>, request: Request, plan: Plan) -> Response {
  database.write(request, caller, (state, tx) => {
    if plan.has_thick_layer() {
      fail error.bad_request(
        "a layer is thicker than one hour's permitted rise, so split the layer"
      )
    }

    id = tx.new_id()
    state.pours.insert(id, Private(id, Pour(plan, tx.now)))
    state.crew.insert((id, tx.user_id), :engineer)
    state.pours_planned.put(tx.user_id, (state.pours_planned.get(tx.user_id) else 0) + 1)
    Created(PourSummary { id, name: plan.name, role: :engineer }).respond()
  })
}

data Wanted is http.Query { from: Text = "" }
data Pours is Json { pours: List<PourSummary>, next: Text? }

fn list(caller: SignedIn<Text>, request: Request, wanted: Wanted) -> Pours {
  database.read(request, state => {
    seats = state.crew.all_with_key(it => it.member, caller.id).reversed()
    page = seats.page(wanted.from, 50, ((id, _), role) => (copy id, role))
    pours = page.items.map(((id, role)) => {
      name = access.permit(state, caller.id, id, :watch).pour(state).plan.name
      PourSummary { id, name, role }
    })

    Pours { pours, next: page.next }
  })
}

fn show_status(caller: SignedIn<Text>, request: Request, id: Str) -> Status {
  access.read_pour(request, caller, id, :watch, (pour, clock) => status.show(pour, clock))
}

fn show_record(caller: SignedIn<Text>, request: Request, id: Str) -> Record {
  access.read_pour(request, caller, id, :watch, (pour, _) => record.show(pour))
}

type LayerNumber = Int where it >= 1
data NewDecision is Json { zone: Name, layer: LayerNumber, cover_minutes: Minutes, note: Note }

fn decide(caller: SignedIn<Text>, request: Request, id: Str, new: NewDecision) -> Response {
  database.write(request, caller, (state, tx) => {
    access.change_pour(edit state, tx, id, :make_engineer_entry, (pour, by) => {
      zone = pour.plan.find_zone(new.zone) else fail Refusal.no_such_patch
      pour.decide(zone, new.layer - 1, new.cover_minutes, by, new.note)
      http.empty(204)
    })
  })
}

data NewRevision is Json { zone: Name, layer: LayerNumber, liters: Liters, note: Note }

fn revise(caller: SignedIn<Text>, request: Request, id: Str, new: NewRevision) -> Response {
  database.write(request, caller, (state, tx) => {
    access.change_pour(edit state, tx, id, :make_engineer_entry, (pour, by) => {
      zone = pour.plan.find_zone(new.zone) else fail Refusal.no_such_patch
      pour.revise(zone, new.layer - 1, new.liters, by, new.note)
      http.empty(204)
    })
  })
}

data Stop is Json { note: Note }

fn stop(caller: SignedIn<Text>, request: Request, id: Str, why: Stop) -> Response {
  database.write(request, caller, (state, tx) => {
    access.change_pour(edit state, tx, id, :make_engineer_entry, (pour, by) => {
      pour.stop(by, why.note)
      http.empty(204)
    })
  })
}
