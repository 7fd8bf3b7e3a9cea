// The routes for one truckload, from its arrival on.
import json { Json }
import server/http { Request, Response, SignedIn }
import server/verbs { Verbs }
import ./access { Action }
import ./load { Delivery }
import ./plan { Liters, LitersToFill }
import ./pour { Pour }
import ./refusal { Refusal }
import ./signature { Note }
import ./state { database }
import ./views

pub fn add_routes(edit router: http.Router<Text>) {
  router.write("POST /pours/:id/loads", deliver)
  router.write("POST /pours/:id/loads/:load/test", record_test)
  router.write("POST /pours/:id/loads/:load/assignments", assign)
  router.write("POST /pours/:id/loads/:load/placements", report)
  router.write("POST /pours/:id/loads/:load/discards", discard)
  router.write("POST /pours/:id/loads/:load/corrections", correct)
  router.write("POST /pours/:id/loads/:load/acceptance", accept)
}

type LoadNumber = Int where it >= 1

fn deliver(caller: SignedIn<Text>, request: Request, id: Str, delivery: Delivery) -> Response {
  write_load(caller, request, id, () => :receive_or_correct, 201, (pour, by, _) => {
    pour.deliver(delivery, by)
  })
}

type Verdict = approved | rejected
data TestResult is Json { verdict: Verdict, note: Note? }

fn record_test(
  caller: SignedIn<Text>,
  request: Request,
  id: Str,
  load: LoadNumber,
  tested: TestResult,
) -> Response {
  write_load(caller, request, id, () => :give_verdict, 200, (pour, by, _) => {
    match tested.verdict {
      :approved => pour.approve(load - 1, by, tested.note)
      :rejected => pour.reject(load - 1, by, tested.note)
    }

    load - 1
  })
}

fn assign(caller: SignedIn<Text>, request: Request, id: Str, load: LoadNumber) -> Response {
  // The write's `now` stands still through a step back of up to a minute, so it may be ahead of the
  // clock.
  clock = access.read_clock()
  write_load(caller, request, id, () => :handle_concrete, 200, (pour, by, now) => {
    pour.assign(load - 1, by, min(clock, now))
    load - 1
  })
}

data Report is Json { assignment: Int, liters: Size, liters_to_fill: LitersToFill?, note: Note? }

fn report(
  caller: SignedIn<Text>,
  request: Request,
  id: Str,
  load: LoadNumber,
  new: Report,
) -> Response {
  write_load(caller, request, id, () => :handle_concrete, 200, (pour, by, _) => {
    pour.report(load - 1, new.assignment, new.liters, by, new.note, new.liters_to_fill)
    load - 1
  })
}

data NewDiscard is Json { liters: Liters, note: Note? }

fn discard(
  caller: SignedIn<Text>,
  request: Request,
  id: Str,
  load: LoadNumber,
  new: NewDiscard,
) -> Response {
  write_load(caller, request, id, () => :handle_concrete, 200, (pour, by, _) => {
    pour.discard(load - 1, new.liters, by, new.note)
    load - 1
  })
}

data NewCorrection is Json { liters: Liters, note: Note }

fn correct(
  caller: SignedIn<Text>,
  request: Request,
  id: Str,
  load: LoadNumber,
  new: NewCorrection,
) -> Response {
  write_load(caller, request, id, () => :receive_or_correct, 200, (pour, by, _) => {
    pour.correct(load - 1, new.liters, by, new.note)
    load - 1
  })
}

data NewAcceptance is Json { note: Note }

fn accept(
  caller: SignedIn<Text>,
  request: Request,
  id: Str,
  load: LoadNumber,
  new: NewAcceptance,
) -> Response {
  write_load(caller, request, id, () => :make_engineer_entry, 200, (pour, by, _) => {
    pour.accept(load - 1, by, new.note)
    load - 1
  })
}

// Saves a change to one load, and replies with that load. `change` is given the pour, the caller's
// name and the time of the write, and returns the load's position.
//
// `action` is a function for the sake of the proof of State.rules, which has to see which action
// goes with each change. It reads the functions that a handler passes in, but not the values.
fn write_load(
  caller: SignedIn<Text>,
  request: Request,
  id: Str,
  action: fn() -> Action,
  status: u16,
  change: fn(edit Pour, Str, Moment) -> Int fails Refusal,
) -> Response {
  reply = database.write(request, caller, (state, tx) => {
    access.change_pour(edit state, tx, id, action(), (pour, by) => {
      position = change(edit pour, by, tx.now)
      http.json_of(status, views.show_load(pour, position))
    })
  })

  refresh_repeat(reply, request, caller, id, action())
}

data StoredReply is Json { load: LoadNumber }

// The reply that was stored for a repeated request could tell the foreman to place a load that has
// since been rejected. So a repeat gets that load as it stands now, if its caller may still do
// that job.
fn refresh_repeat(
  take reply: Response,
  request: Request,
  caller: SignedIn<Text>,
  id: Str,
  action: Action,
) -> Response {
  if not reply.is_repeat { return reply }
  body = reply.bytes() else panic("a stored reply has its body")
  stored = json.decode<StoredReply>(body) catch _ { panic("a stored reply shows a load") }
  view = access.read_pour(
    request,
    caller,
    id,
    action,
    (pour, _) => views.show_load(pour, stored.load - 1),
  )
  http.json_of(reply.status, view).as_repeat()
}
