// The routes that take a truck from its arrival until it's empty.
import json { Json }
import server/http { Request, Response, SignedIn }
import server/verbs { Verbs }
import ./access
import ./load { Delivery }
import ./plan { Liters }
import ./signature { Note }
import ./state { database }
import ./views

pub fn add_routes(edit router: http.Router<Text>) {
  router.write("POST /pours/:id/loads", deliver)
  router.write("POST /pours/:id/loads/:load/test", record_test)
  router.write("POST /pours/:id/loads/:load/assignments", assign)
  router.write("POST /pours/:id/loads/:load/placements", report)
  router.write("POST /pours/:id/loads/:load/discards", discard)
}

type LoadNumber = Int where it >= 1

fn deliver(caller: SignedIn<Text>, request: Request, id: Str, delivery: Delivery) -> Response {
  database.write(request, caller, (state, tx) => {
    access.change_pour(edit state, tx, id, :receive, (pour, by) => {
      position = pour.deliver(delivery, by)
      http.json_of(201, views.show_load(pour, position))
    })
  })
}

type Verdict = approved | rejected
data TestResult is Json { verdict: Verdict, note: Note? }

fn record_test(
  caller: SignedIn<Text>,
  request: Request,
  id: Str,
  load: LoadNumber,
  tested: TestResult,
) -> Response {
  database.write(request, caller, (state, tx) => {
    access.change_pour(edit state, tx, id, :give_verdict, (pour, by) => {
      match tested.verdict {
        :approved => pour.approve(load - 1, by, tested.note)
        :rejected => pour.reject(load - 1, by, tested.note)
      }

      http.json_of(200, views.show_load(pour, load - 1))
    })
  })
}

fn assign(caller: SignedIn<Text>, request: Request, id: Str, load: LoadNumber) -> Response {
  database.write(request, caller, (state, tx) => {
    access.change_pour(edit state, tx, id, :handle_concrete, (pour, by) => {
      pour.assign(load - 1, by)
      http.json_of(200, views.show_load(pour, load - 1))
    })
  })
}

data Report is Json { assignment: Int, liters: Size, note: Note? }

fn report(
  caller: SignedIn<Text>,
  request: Request,
  id: Str,
  load: LoadNumber,
  new: Report,
) -> Response {
  database.write(request, caller, (state, tx) => {
    access.change_pour(edit state, tx, id, :handle_concrete, (pour, by) => {
      pour.report(load - 1, new.assignment, new.liters, by, new.note)
      http.json_of(200, views.show_load(pour, load - 1))
    })
  })
}

data NewDiscard is Json { liters: Liters, note: Note? }

fn discard(
  caller: SignedIn<Text>,
  request: Request,
  id: Str,
  load: LoadNumber,
  new: NewDiscard,
) -> Response {
  database.write(request, caller, (state, tx) => {
    access.change_pour(edit state, tx, id, :handle_concrete, (pour, by) => {
      pour.discard(load - 1, new.liters, by, new.note)
      http.json_of(200, views.show_load(pour, load - 1))
    })
  })
}
