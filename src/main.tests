// A scene runs the real server on a simulated network, disk and clock. Those here try every route
// at once, and src/scenes has a file of them for each subject.
import server/access_test { Customer }
import server/request_search
import server/scenarios { anonymous, move_clock }
import server/two_worlds
import ./scenes/forms { PlanForm }
import ./scenes/site {
  Site, acceptance, correction, decision, open_site, revision, send_plan, sign_up, stop_for_rain,
}

pub fn with_server(scene: fn()) { scenarios.run(main, scene) }

// The scene starts the server itself, so that it can put files on the disk first.
pub fn with_unstarted_server(scene: fn()) { scenarios.run(main, autostart: false, scene) }

fn set_up_customer(name: Str) -> Customer {
  // Each set-up moves the clock, so the loads have to last for long enough to be tried afterward.
  site = open_site(name, PlanForm { load_life_minutes: 10_000 })
  Site { path, engineer, tester, foreman } = site
  retested = site.pour_truck("{name}-0", 1000)
  load = site.approved_load("{name}-1", 8000)
  site.place(load, 1, 4000)
  expect site.discard(load, 1).status() == 200
  site.reject(retested)
  move_clock(3h)
  site.decide_north()
  expect site.accept(retested).status() == 200
  expect site.revise("south", 2, 3100).status() == 204

  spare = sign_up("{name}-sam")
  site.seat("{name}-sam", :engineer)
  Customer {
    people: [engineer, tester, foreman],
    refused: [
      (engineer, "POST /pours/:id/loads/* except /pours/:id/loads/:load/acceptance"),
      (
        tester,
        "POST PUT DELETE /pours/:id/* except /pours/:id/loads /pours/:id/loads/:load/test /pours/:id/loads/:load/corrections",
      ),
      (foreman, "PUT DELETE /pours/:id/crew/*"),
      (foreman, "POST /pours/:id/loads/:load/acceptance /pours/:id/volumes"),
      (foreman, "POST /pours/:id/loads/:load/test /pours/:id/decisions /pours/:id/stop"),
    ],
    leavers: [(spare, engineer.new_request("DELETE", "{path}/crew/{name}-sam", ""))],
  }
}

// This finds each route by itself, and fails if one crew can see or change another's pour.
test "each route keeps crews apart" with scenarios {
  set_time_limit(5m)

  // An engineer may put any member on their own crew.
  access_test.run(with_server, set_up_customer, [:shared_input("/pours/:id/crew/:name", "name")])
}

// Each of these runs a scene with its secret and without, and compares all that outsiders are sent.
test "an outsider can't tell what has happened in a pour" with scenarios {
  two_worlds.run(with_server, worlds => {
    (site, rival) = (open_site(), open_site("rival"))
    _ = worlds.secretly(owner: site.engineer, outsiders: [rival.engineer, anonymous()], () => {
      load = site.approved_load("T1", 8000)
      site.place(load, 1, 5000)
      expect site.correct(load, 7000).status() == 200
      site.reject(load)
      site.engineer.post("{site.path}/stop", stop_for_rain)
    })

    expect rival.engineer.post("{site.path}/decisions", decision).status() == 404
    expect anonymous().post("{site.path}/decisions", decision).status() == 401
    expect rival.engineer.post("{site.path}/loads/1/acceptance", acceptance).status() == 404
    expect anonymous().post("{site.path}/loads/1/acceptance", acceptance).status() == 401
    expect rival.engineer.post("{site.path}/loads/1/corrections", correction(1)).status() == 404
    expect anonymous().post("{site.path}/loads/1/corrections", correction(1)).status() == 401
    expect rival.engineer.post("{site.path}/volumes", revision("north", 1, 1)).status() == 404
    expect anonymous().post("{site.path}/volumes", revision("north", 1, 1)).status() == 401
  })
}

test "an outsider can't tell that a pour has been planned" with scenarios {
  two_worlds.run(with_server, worlds => {
    (ann, bo) = (sign_up("ann"), sign_up("bo"))
    planned = worlds.secretly(owner: ann, outsiders: [bo, anonymous()], () => send_plan(ann))
    decisions = "/pours/{planned.text_at("id")}/decisions"
    expect bo.post(decisions, decision).status() == 404
    expect anonymous().post(decisions, decision).status() == 401
    expect send_plan(bo, PlanForm { name: "Abutment 4" }).status() == 201
  })
}

// This sends thousands of generated requests, and fails if one breaks a rule in state.stet, causes
// a panic or gets a 500.
test "no sequence of requests breaks a rule" (seed: request_search.Seed) with scenarios {
  set_time_limit(120s)
  request_search.run(with_server, seed, set_up_customer)
}
