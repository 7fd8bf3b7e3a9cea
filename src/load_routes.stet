// The routes for one truckload, from its arrival on.
import json { Json }
import server/http { Request, Response, SignedIn }
import server/verbs { Verbs }
import ./access { Action }
import ./load { Delivery }
import ./plan { Liters, LitersToFill }
import ./signature { Note }
import ./state { database }
import ./views

pub fn add_routes(edit router: http.Router<Text>) {
  router.write("POST /pours/:id/loads", deliver)
  router.write("POST /pours/:id/loads/:load/test", record_test)
  router.write("POST /pours/:id/loads/:load/assignments", assign)
  router.write("POST /pours/:id/loads/:load/placements", report)
  router.write("POST /pours/:id/loads/:load/discards", discard)
  router.write("POST /pours/:id/loads/:load/corrections", correct)
  router.write("POST /pours/:id/loads/:load/acceptance", accept)
}

type LoadNumber = Int where it >= 1

fn deliver(caller: SignedIn<Text>, request: Request, id: Str, delivery: Delivery) -> Response {
  reply = database.write(request, caller, (state, tx) => {
    access.change_pour(edit state, tx, id, :receive_or_correct, (pour, by) => {
      position = pour.deliver(delivery, by)
      http.json_of(201, views.show_load(pour, position))
    })
  })

  refresh_repeat(reply, request, caller, id, :receive_or_correct)
}

type Verdict = approved | rejected
data TestResult is Json { verdict: Verdict, note: Note? }

fn record_test(
  caller: SignedIn<Text>,
  request: Request,
  id: Str,
  load: LoadNumber,
  tested: TestResult,
) -> Response {
  reply = database.write(request, caller, (state, tx) => {
    access.change_pour(edit state, tx, id, :give_verdict, (pour, by) => {
      match tested.verdict {
        :approved => pour.approve(load - 1, by, tested.note)
        :rejected => pour.reject(load - 1, by, tested.note)
      }

      http.json_of(200, views.show_load(pour, load - 1))
    })
  })

  refresh_repeat(reply, request, caller, id, :give_verdict)
}

fn assign(caller: SignedIn<Text>, request: Request, id: Str, load: LoadNumber) -> Response {
  // `tx.now` stands still through a step back of up to a minute, so it may be ahead of the clock.
  clock = access.read_clock()
  reply = database.write(request, caller, (state, tx) => {
    access.change_pour(edit state, tx, id, :handle_concrete, (pour, by) => {
      pour.assign(load - 1, by, min(clock, tx.now))
      http.json_of(200, views.show_load(pour, load - 1))
    })
  })

  refresh_repeat(reply, request, caller, id, :handle_concrete)
}

data Report is Json { assignment: Int, liters: Size, liters_to_fill: LitersToFill?, note: Note? }

fn report(
  caller: SignedIn<Text>,
  request: Request,
  id: Str,
  load: LoadNumber,
  new: Report,
) -> Response {
  reply = database.write(request, caller, (state, tx) => {
    access.change_pour(edit state, tx, id, :handle_concrete, (pour, by) => {
      pour.report(load - 1, new.assignment, new.liters, by, new.note, new.liters_to_fill)
      http.json_of(200, views.show_load(pour, load - 1))
    })
  })

  refresh_repeat(reply, request, caller, id, :handle_concrete)
}

data NewDiscard is Json { liters: Liters, note: Note? }

fn discard(
  caller: SignedIn<Text>,
  request: Request,
  id: Str,
  load: LoadNumber,
  new: NewDiscard,
) -> Response {
  reply = database.write(request, caller, (state, tx) => {
    access.change_pour(edit state, tx, id, :handle_concrete, (pour, by) => {
      pour.discard(load - 1, new.liters, by, new.note)
      http.json_of(200, views.show_load(pour, load - 1))
    })
  })

  refresh_repeat(reply, request, caller, id, :handle_concrete)
}

data NewCorrection is Json { liters: Liters, note: Note }

fn correct(
  caller: SignedIn<Text>,
  request: Request,
  id: Str,
  load: LoadNumber,
  new: NewCorrection,
) -> Response {
  reply = database.write(request, caller, (state, tx) => {
    access.change_pour(edit state, tx, id, :receive_or_correct, (pour, by) => {
      pour.correct(load - 1, new.liters, by, new.note)
      http.json_of(200, views.show_load(pour, load - 1))
    })
  })

  refresh_repeat(reply, request, caller, id, :receive_or_correct)
}

data NewAcceptance is Json { note: Note }

fn accept(
  caller: SignedIn<Text>,
  request: Request,
  id: Str,
  load: LoadNumber,
  new: NewAcceptance,
) -> Response {
  reply = database.write(request, caller, (state, tx) => {
    access.change_pour(edit state, tx, id, :make_engineer_entry, (pour, by) => {
      pour.accept(load - 1, by, new.note)
      http.json_of(200, views.show_load(pour, load - 1))
    })
  })

  refresh_repeat(reply, request, caller, id, :make_engineer_entry)
}

data StoredReply is Json { load: LoadNumber }

// The reply that was stored for a repeated request could tell the foreman to place a load that has
// since been rejected. So a repeat gets that load as it stands now, if its caller may still do
// that job.
fn refresh_repeat(
  take reply: Response,
  request: Request,
  caller: SignedIn<Text>,
  id: Str,
  action: Action,
) -> Response {
  if not reply.is_repeat { return reply }
  body = reply.bytes() else panic("a stored reply has its body")
  stored = json.decode<StoredReply>(body) catch _ { panic("a stored reply shows a load") }
  view = access.read_pour(
    request,
    caller,
    id,
    action,
    (pour, _) => views.show_load(pour, stored.load - 1),
  )
  http.json_of(reply.status, view).as_repeat()
}
