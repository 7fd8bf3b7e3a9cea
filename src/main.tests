// These tests run the real server on a simulated network, disk and clock.
import tasks
import server/access_test { Customer }
import server/request_search
import server/scenarios { Reply, anonymous, move_clock, start }
import server/two_worlds
import ./scenes/forms { PlanForm }
import ./scenes/site {
  Site, acceptance, approval, correction, corrections_at, decision, delivery, log_in, now,
  open_site, restart, revision, send_plan, sign_up, stop_for_rain, time_at,
}
import ./state { Role }

pub fn with_server(scene: fn()) { scenarios.run(main, scene) }

test "a repeated acceptance is answered only while its caller is an engineer" with scenarios {
  with_server(() => {
    site = open_site()
    load = site.pour_truck("T1", 8000)
    site.reject(load)
    deputy = Site { ..site, engineer: sign_up("sam").with_header("idempotency-key", "k") }
    site.seat("sam", :engineer)
    accepted = deputy.accept(load)
    expect accepted.status() == 200 and deputy.accept(load).body == accepted.body
    site.seat("sam", :foreman)
    expect deputy.accept(load).status() == 403
  })
}

// A scene saved these before loads could be accepted. Its plan is `PlanForm {}`, but with a first
// layer of 3,000 mm. T1 put 1,000 liters in north and was rejected, and T2 was then assigned over
// it.
const old_data: [(Str, [u8])] = embed "../test/old_data/"

// Starts the server on these files, and returns their one pour.
fn reopen_site(files: [(Str, [u8])]) -> Site {
  for (name, bytes) in files { scenarios.write_file("data/{name}", bytes) }
  start([])
  move_clock(10m)
  engineer = log_in("acme-eve")
  path = "/pours/{engineer.get("/pours").text_at("pours.0.id")}"
  Site { path, engineer, tester: log_in("acme-tom"), foreman: log_in("acme-fay") }
}

test "a pour that an earlier release saved is held for its rejected load, and then goes on"
    with scenarios {
  scenarios.run(main, autostart: false, () => {
    site = reopen_site(old_data)
    expect site.record().int_at("plan.layers.0.thickness_mm") == 3000
    expect site.zone_states() == ["held", "open"]
    expect site.warnings_of("rejected_in_pier") == [
      `{"kind":"rejected_in_pier","load":1,"ticket":"T1","zone":"north","layer":1,"liters":1000}`,
    ]

    expect site.accept("{site.path}/loads/1").status() == 200
    expect site.report("{site.path}/loads/2", 1, 1000).json_at("placements.0.is_late") == "true"
    expect site.destination(site.approved_load("T3", 8000)) == ("north", 1, 3000)
  })
}

// The last release before tolerances saved these. Its plan is `PlanForm {}`. T1 filled north's
// first layer, and was then assigned to south's.
const old_full_patch: [(Str, [u8])] = embed "../test/old_full_patch/"

test "the record of a pour that an earlier release saved has its patches" with scenarios {
  scenarios.run(main, autostart: false, () => {
    site = reopen_site(old_full_patch)
    record = site.record()
    filled_at = record.json_at("loads.0.placements.0.reported.at")
    expect List.filled_by(record.int_at("patches.size"), i => record.json_at("patches.{i}")) == [
      `{"zone":"north","layer":1,"planned":5000,"approved":5000,"placed":5000,"filled_at":`
        + filled_at
        + `,"revisions":[]}`,
      `{"zone":"north","layer":2,"planned":5000,"approved":5000,"placed":0,"revisions":[]}`,
      `{"zone":"south","layer":1,"planned":3000,"approved":3000,"placed":0,"revisions":[]}`,
      `{"zone":"south","layer":2,"planned":3000,"approved":3000,"placed":0,"revisions":[]}`,
    ]

    // It has no tolerance.
    expect site.report("{site.path}/loads/1", 2, 2999, to_fill: 0).status() == 200
    expect site.zone_states() == ["waiting_for_layer", "held"]
    expect site.revise("south", 1, 2999).status() == 204
    expect site.zone_states() == ["resting", "resting"]
  })
}

test "a load that an earlier release saved has no corrections, and can be corrected"
    with scenarios {
  scenarios.run(main, autostart: false, () => {
    site = reopen_site(each(old_data, old_full_patch))
    before = site.record()
    for i in 0..before.int_at("loads.size") {
      expect before.json_at("loads.{i}.corrections") == "[]"
      expect site.correct("{site.path}/loads/{i + 1}", 9500).int_at("liters.delivered") == 9500
    }

    restart()
    expect corrections_at(site.record(), "loads.0")
      == [(before.int_at("loads.0.liters.delivered"), 9500)]
  })
}

// This runs many times, with a crash, a power loss or a disk fault at each write in turn.
test "whatever fails, an acknowledged report is kept, and a retry isn't counted twice"
    with scenarios {
  with_server(() => {
    site = open_site()
    loads = ["T1", "T2"].map(ticket => site.approved_load(ticket, 2000))
    for load in loads { expect site.assign(load).status() == 200 }

    replies = simulate(() => tasks.map_index(2, i => site.report_with_key(loads[i])))
    record = site.record()
    for i, reply in replies {
      if reply.end is :status(200) { expect record.int_at("loads.{i}.liters.placed") == 1500 }
    }

    for load in loads { expect site.report_with_key(load).status() == 200 }
    status = site.status()
    expect status.int_at("liters.placed") == 3000
    expect status.int_at("zones.0.liters_to_fill") == 3500
    expect status.int_at("zones.1.liters_to_fill") == 1500
  })
}

fn Site.report_with_key(self, load: Str) -> Reply {
  Site { ..self, foreman: @foreman.with_header("idempotency-key", load) }.report(load, 1, 1500)
}

test "a repeated request doesn't show its reply to someone who has lost that role" with scenarios {
  with_server(() => {
    site = open_site()
    load = site.approved_load("T1", 8000)
    expect site.assign(load).status() == 200 and site.report_with_key(load).contains("T1")
    site.seat("acme-fay", if each(false, true) { none } else { :tester })
    expect not site.report_with_key(load).contains("T1")
    expect site.engineer.get(site.path).int_at("liters.placed") == 1500
  })
}

test "a foreman who asks again for an assignment isn't told to place a load that's been rejected"
    with scenarios {
  with_server(() => {
    site = open_site()
    load = site.approved_load("T1", 8000)
    retrying = Site { ..site, foreman: site.foreman.with_header("idempotency-key", "k") }
    expect retrying.assign(load).status() == 200  // This reply is lost on its way.
    site.reject(load)

    told = retrying.assign(load)
    expect told.text_at("condition") == "rejected"
    expect time_at(told, "open_assignment.place_by") <= now()
  })
}

// Takes a truck through each of a load's routes, as load 2. Sending these again repeats them.
fn Site.send_with_keys(self, ticket: Str) -> List<Reply> {
  steps = [
    (@tester, "loads", copy ticket),
    (@tester, "loads/2/test", copy approval),
    (@foreman, "loads/2/discards", `{"liters":500}`),
    (@foreman, "loads/2/assignments", ""),
    (@foreman, "loads/2/placements", `{"assignment":1,"liters":700}`),
    (@foreman, "loads/2/assignments", ""),
  ]

  List.filled_by(steps.size, key => {
    (client, route, body) = steps[key]
    client.with_header("idempotency-key", "{key}").post("{@path}/{route}", body)
  })
}

// Returns the ticket that `send_with_keys` was given.
fn Site.send_first_time(self) -> Text {
  _ = @deliver("T1", 8000)
  ticket = delivery("T2", 8000)
  expect @send_with_keys(ticket).map(reply => Int(reply.status())) == first_statuses
  _ = @deliver("T3", 8000)
  ticket
}

const first_statuses: List<Int> = [201, 200, 200, 200, 200, 200]

fn Site.expect_true_repeats(self, ticket: Str) {
  recorded = @record().json_at("loads.1")
  for key, repeat in @send_with_keys(ticket) {
    expect repeat.status() == first_statuses[key] and repeat.body == recorded
  }
}

type Meanwhile = nothing | rejection | expiry | stop

test "a repeated request changes nothing, and shows its load as the record does" with scenarios {
  with_server(() => {
    site = open_site()
    ticket = site.send_first_time()
    match each(Meanwhile.all) {
      :nothing => {}
      :rejection => site.reject("{site.path}/loads/2")
      :expiry => move_clock(90m)
      :stop => site.stop()
    }

    site.expect_true_repeats(ticket)
  })
}

const seats: List<Role?> = [none, :engineer, :tester, :foreman]

test "a repeat is answered just if its caller may still do that job in that pour" with scenarios {
  with_server(() => {
    (site, other) = (open_site(), open_site("other"))
    ticket = site.send_first_time()
    role = each(seats)

    // Each of them is given that seat in another pour, and then loses it.
    for seat in [role, none] {
      for name in ["acme-tom", "acme-fay"] { other.seat(name, seat) }
      site.expect_true_repeats(ticket)
    }

    for name in ["acme-tom", "acme-fay"] { site.seat(name, role) }
    (is_tester, is_foreman) = (role == :tester, role == :foreman)
    expect site.send_with_keys(ticket).map(reply => reply.contains("T2"))
      == [is_tester or is_foreman, is_tester, is_foreman, is_foreman, is_foreman, is_foreman]
  })
}

test "a stranger who dismisses the foreman from another pour doesn't spoil the foreman's retry"
    with scenarios {
  with_server(() => {
    site = open_site()
    load = site.approved_load("T1", 8000)
    expect site.assign(load).status() == 200 and site.report_with_key(load).status() == 200

    stranger = sign_up("mal")
    other = send_plan(stranger).text_at("id")
    expect stranger.delete("/pours/{other}/crew/acme-fay").status() == 204
    expect site.report_with_key(load).status() == 200
  })
}

fn set_up_customer(name: Str) -> Customer {
  // Each set-up moves the clock, so the loads have to last for long enough to be tried afterward.
  site = open_site(name, PlanForm { load_life_minutes: 10_000 })
  Site { path, engineer, tester, foreman } = site
  retested = site.pour_truck("{name}-0", 1000)
  load = site.approved_load("{name}-1", 8000)
  site.place(load, 1, 4000)
  expect site.discard(load, 1).status() == 200
  site.reject(retested)
  move_clock(3h)
  site.decide_north()
  expect site.accept(retested).status() == 200
  expect site.revise("south", 2, 3100).status() == 204

  spare = sign_up("{name}-sam")
  site.seat("{name}-sam", :engineer)
  Customer {
    people: [engineer, tester, foreman],
    refused: [
      (engineer, "POST /pours/:id/loads/* except /pours/:id/loads/:load/acceptance"),
      (
        tester,
        "POST PUT DELETE /pours/:id/* except /pours/:id/loads /pours/:id/loads/:load/test /pours/:id/loads/:load/corrections",
      ),
      (foreman, "PUT DELETE /pours/:id/crew/*"),
      (foreman, "POST /pours/:id/loads/:load/acceptance /pours/:id/volumes"),
      (foreman, "POST /pours/:id/loads/:load/test /pours/:id/decisions /pours/:id/stop"),
    ],
    leavers: [(spare, engineer.new_request("DELETE", "{path}/crew/{name}-sam", ""))],
  }
}

// This finds each route by itself, and fails if one crew can see or change another's pour.
test "each route keeps crews apart" with scenarios {
  set_time_limit(5m)

  // An engineer may put any member on their own crew.
  access_test.run(with_server, set_up_customer, [:shared_input("/pours/:id/crew/:name", "name")])
}

// Each of these runs a scene with its secret and without, and compares all that outsiders are sent.
test "an outsider can't tell what has happened in a pour" with scenarios {
  two_worlds.run(with_server, worlds => {
    (site, rival) = (open_site(), open_site("rival"))
    _ = worlds.secretly(owner: site.engineer, outsiders: [rival.engineer, anonymous()], () => {
      load = site.approved_load("T1", 8000)
      site.place(load, 1, 5000)
      expect site.correct(load, 7000).status() == 200
      site.reject(load)
      site.engineer.post("{site.path}/stop", stop_for_rain)
    })

    expect rival.engineer.post("{site.path}/decisions", decision).status() == 404
    expect anonymous().post("{site.path}/decisions", decision).status() == 401
    expect rival.engineer.post("{site.path}/loads/1/acceptance", acceptance).status() == 404
    expect anonymous().post("{site.path}/loads/1/acceptance", acceptance).status() == 401
    expect rival.engineer.post("{site.path}/loads/1/corrections", correction(1)).status() == 404
    expect anonymous().post("{site.path}/loads/1/corrections", correction(1)).status() == 401
    expect rival.engineer.post("{site.path}/volumes", revision("north", 1, 1)).status() == 404
    expect anonymous().post("{site.path}/volumes", revision("north", 1, 1)).status() == 401
  })
}

test "an outsider can't tell that a pour has been planned" with scenarios {
  two_worlds.run(with_server, worlds => {
    (ann, bo) = (sign_up("ann"), sign_up("bo"))
    planned = worlds.secretly(owner: ann, outsiders: [bo, anonymous()], () => send_plan(ann))
    decisions = "/pours/{planned.text_at("id")}/decisions"
    expect bo.post(decisions, decision).status() == 404
    expect anonymous().post(decisions, decision).status() == 401
    expect send_plan(bo, PlanForm { name: "Abutment 4" }).status() == 201
  })
}

// This sends thousands of generated requests, and fails if one breaks a rule in state.stet, causes
// a panic or gets a 500.
test "no sequence of requests breaks a rule" (seed: request_search.Seed) with scenarios {
  set_time_limit(120s)
  request_search.run(with_server, seed, set_up_customer)
}
