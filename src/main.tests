// These tests run the real server on a simulated network, disk and clock.
import tasks
import server/access_test { Customer }
import server/request_search
import server/scenarios { Reply, anonymous, move_clock, start }
import server/two_worlds
import ./scenes/forms { PlanForm }
import ./scenes/site {
  Site, acceptance, approval, correction, corrections_at, decision, delivery, log_in, now,
  open_site, restart, revision, send_plan, sign_up, stop_for_rain, time_at,
}
import ./state { Role }

pub fn with_server(scene: fn()) { scenarios.run(main, scene) }

test "a repeated acceptance is answered only while its caller is an engineer" with scenarios {
  with_server(() => {
    site = open_site()
    load = site.pour_truck("T1", 8000)
    site.reject(load)
    deputy = Site { ..site, engineer: sign_up("sam").with_header("idempotency-key", "k") }
    site.seat("sam", :engineer)
    accepted = deputy.accept(load)
    expect accepted.status() == 200 and deputy.accept(load).body == accepted.body
    site.seat("sam", :foreman)
    expect deputy.accept(load).status() == 403
  })
}

test "only the engineer revises a volume, with a note, and the record keeps each revision"
    with scenarios {
  with_server(() => {
    site = open_site()
    (route, wider) = ("{site.path}/volumes", revision("north", 2, 6000))
    for client in [site.foreman, site.tester] { expect client.post(route, wider).status() == 403 }
    expect site.engineer.post(route, `{"zone":"north","layer":2,"liters":6000}`).status() == 400
    for liters in [-1, 0, 100_000_001] { expect site.revise("north", 2, liters).status() == 400 }
    for refused in [site.revise("west", 1, 6000), site.revise("north", 3, 6000)] {
      expect refused.status() == 404 and refused.text_at("error") == "no_such_patch"
    }

    retrying = site.engineer.with_header("idempotency-key", "k")
    for _ in 0..2 { expect retrying.post(route, wider).status() == 204 }
    expect site.revise("NORTH", 2, 5500).status() == 204
    restart()

    record = site.record()
    expect record.json_at("plan.zones.0.liters") == "[5000,5000]"
    expect (record.int_at("patches.1.planned"), record.int_at("patches.1.approved")) == (5000, 5500)
    expect record.int_at("patches.1.revisions.size") == 2
    for i, liters in [6000, 5500] {
      expect record.int_at("patches.1.revisions.{i}.liters") == liters
      expect record.text_at("patches.1.revisions.{i}.signed.by") == "acme-eve"
      expect record.text_at("patches.1.revisions.{i}.signed.note") == "resurveyed"
    }
  })
}

test "a truck that asks as its patch is revised gets the new volume, or keeps the revision out"
    with scenarios {
  with_server(() => {
    site = open_site()
    load = site.approved_load("T1", 8000)
    (told, revised) = simulate(
      only: [],
      () => tasks.all(() => site.destination(load), () => site.revise("north", 1, 4000)),
    )

    if revised.status() == 204 {
      expect told == ("north", 1, 4000)
    } else {
      expect revised.text_at("error") == "report_awaited" and told == ("north", 1, 5000)
    }
  })
}

test "a measure fills a patch at its planned volume, and holds the zone at any other"
    with scenarios {
  with_server(() => {
    site = open_site()
    load = site.approved_load("T1", 8000)
    expect site.destination(load) == ("north", 1, 5000)
    for to_fill in [-1, 100_000_001] { expect site.report(load, 1, 5000, to_fill).status() == 400 }

    liters = each(4999, 5000, 5001)
    expect site.report(load, 1, liters, to_fill: 0).int_at("placements.0.liters_to_fill") == 0
    restart()
    expect site.zone_states() == [if liters == 5000 { "waiting_for_layer" } else { "held" }, "open"]
    expect site.record().int_at("loads.0.placements.0.liters_to_fill") == 0
  })
}

// Its tolerance is 5 percent, and T1 has been sent to north's first layer for 5,000 liters.
fn tolerant_site() -> (Site, Text) {
  site = open_site(plan: PlanForm { tolerance_percent: 5.0 })
  load = site.approved_load("T1", 8000)
  expect site.destination(load) == ("north", 1, 5000)
  (site, load)
}

fn Site.expect_doubt(self, measured: Int) {
  start = `{"kind":"volume_in_doubt","zone":"north","layer":1,"approved":5000,"measured":`
  expect @warnings_of("volume_in_doubt") == ["{start}{measured}}"]
}

test "a patch that takes less than was planned is full within tolerance, and else is held"
    with scenarios {
  with_server(() => {
    (site, load) = tolerant_site()
    move_clock(10m)
    liters = each(4750, 4749, 0)
    reported = site.report(load, 1, liters, to_fill: 0)
    expect reported.int_at("liters.waiting") == 8000 - liters
    if liters == 4750 {
      expect site.north() == ("waiting_for_layer", 1, 5000) and site.warnings() == []
      status = site.status()
      expect time_at(status, "zones.0.ready_at")
        == time_at(reported, "placements.0.reported.at") + 30m
      expect time_at(status, "zones.0.due") == time_at(reported, "placements.0.assigned.at") + 2h
    } else {
      expect site.north() == ("held", 0, 0)
      site.expect_doubt(measured: liters)
    }

    expect site.destination(load) == ("south", 1, 3000)
  })
}

test "a patch can take more than was assigned, but only with a measure" with scenarios {
  with_server(() => {
    (site, load) = tolerant_site()
    expect site.report(load, 1, 5250).text_at("error") == "more_than_assigned"
    expect site.report(load, 1, 8001, to_fill: 0).text_at("error") == "more_than_waiting"
    liters = each(5250, 5251)
    expect site.report(load, 1, liters, to_fill: 0).int_at("liters.placed") == liters
    expect site.north()
      == if liters == 5250 { ("waiting_for_layer", 1, 5000) } else { ("held", 0, 0) }
    expect site.destination(load) == ("south", 1, 8000 - liters)
  })
}

test "a patch that's measured as needing more is sent that much" with scenarios {
  with_server(() => {
    (site, load) = tolerant_site()
    expect site.report(load, 1, 5000, to_fill: 200).int_at("placements.0.liters_to_fill") == 200
    expect site.north() == ("open", 0, 200) and site.destination(load) == ("north", 1, 200)
    if each(false, true) {
      expect not site.report(load, 2, 200).json_at("placements.1").contains("liters_to_fill")
      expect site.north() == ("waiting_for_layer", 1, 5000)
      expect site.first_patch() == (5000, 5000, 5200)
    } else {
      expect site.report(load, 2, 200, to_fill: 100).status() == 200
      expect site.north() == ("held", 0, 100)
      site.expect_doubt(measured: 5300)
    }
  })
}

// What the record has as planned, approved and placed in north's first layer.
fn Site.first_patch(self) -> (Int, Int, Int) {
  record = @record()
  (
    record.int_at("patches.0.planned"),
    record.int_at("patches.0.approved"),
    record.int_at("patches.0.placed"),
  )
}

// T1 reports that much for north's first layer, and fills south's.
fn Site.finish_first_truck(self, load: Str, north: Int, to_fill: Int) {
  expect @report(load, 1, north, to_fill).status() == 200
  expect @destination(load) == ("south", 1, 3000) and @report(load, 2, 3000).status() == 200
}

test "a volume in doubt holds up the next layer until it's revised" with scenarios {
  with_server(() => {
    (site, first) = tolerant_site()
    move_clock(10m)
    site.finish_first_truck(first, north: 4000, to_fill: 0)
    move_clock(35m)
    second = site.approved_load("T2", 8000)
    expect site.assign(second).text_at("error") == "needs_decision"
    expect site.zone_states() == ["held", "waiting_for_layer"]
    expect site.revise("north", 1, 3999).text_at("error") == "less_than_placed"

    move_clock(5m)
    (liters, asked) = (each(4000, 4600), now())
    expect site.revise("north", 1, liters).status() == 204
    expect site.warnings_of("volume_in_doubt") == []
    if liters == 4600 {
      expect site.destination(second) == ("north", 1, 600)
      return
    }

    expect site.revise("north", 1, 4000).text_at("error") == "already_full"
    expect site.destination(second) == ("south", 2, 3000)
    restart()
    record = site.record()
    revised = time_at(record, "patches.0.revisions.0.signed.at")
    expect site.first_patch() == (5000, 4000, 4000)
      and record.int_at("patches.0.revisions.size") == 1
    expect asked <= revised < asked + 1s and time_at(record, "patches.0.filled_at") == revised
    expect time_at(site.status(), "zones.0.ready_at") == revised + 30m
  })
}

test "the forecast, the assignment and the tolerance go by a revised volume" with scenarios {
  with_server(() => {
    (site, first) = tolerant_site()
    expect site.revise("north", 1, 6000).text_at("error") == "report_awaited"
    expect site.revise("north", 2, 6000).status() == 204
    site.finish_first_truck(first, north: 5000, to_fill: 0)
    move_clock(65m)
    expect site.warnings() == ["deliveries_behind", "deliveries_behind"]
    status = site.status()
    for i, (zone, needed) in [("north", 6000), ("south", 9000)] {
      expect status.text_at("warnings.{i}.zone") == zone
      expect status.int_at("warnings.{i}.liters_needed") == needed
    }

    move_clock(5m)
    second = site.approved_load("T2", 8000)
    expect site.destination(second) == ("north", 2, 6000)
    expect site.report(second, 1, 5700, to_fill: 0).status() == 200
      and site.north() == ("done", 2, 0)
  })
}

test "neither a measure nor a revision covers an overdue patch before it's decided" with scenarios {
  with_server(() => {
    (site, first) = tolerant_site()
    site.finish_first_truck(first, north: 5000, to_fill: 0)
    move_clock(40m)
    second = site.approved_load("T2", 8000)
    expect site.destination(second) == ("north", 2, 5000)
    expect site.report(second, 1, 4900).status() == 200
    move_clock(70m)
    expect site.destination(second) == ("north", 2, 100)
    move_clock(11m)
    expect site.report(second, 2, 0, to_fill: 0).text_at("error") == "needs_decision"
    expect site.revise("south", 2, 3100).text_at("error") == "needs_decision"

    site.decide_north()
    expect site.report(second, 2, 0, to_fill: 0).json_at("placements.1.is_late") == "false"
    expect site.north() == ("done", 2, 0)
    record = site.record()
    expect record.text_at("missed_deadlines.0.zone") == "north"
    expect time_at(record, "missed_deadlines.0.due")
      == time_at(record, "loads.0.placements.0.assigned.at") + 2h
  })
}

test "rejected concrete whose volume is in doubt needs both an acceptance and a revision"
    with scenarios {
  with_server(() => {
    (site, load) = tolerant_site()
    expect site.report(load, 1, 4000, to_fill: 0).status() == 200
    site.reject(load)
    steps = [
      ("{load}/acceptance", copy acceptance),
      ("{site.path}/volumes", revision("north", 1, 4500)),
    ]
    first = each(0, 1)
    for (path, body) in [steps[first], steps[1 - first]] {
      expect site.zone_states() == ["held", "open"]
      expect site.engineer.post(path, body).status() < 300
    }

    expect site.north() == ("open", 0, 500)
  })
}

test "a revision that's sent along with a measure is refused, or ends its doubt" with scenarios {
  with_server(() => {
    (site, load) = tolerant_site()
    (reported, revised) = simulate(
      only: [],
      () => tasks.all(
        () => site.report(load, 1, 4000, to_fill: 0),
        () => site.revise("north", 1, 4500),
      ),
    )

    expect reported.status() == 200
    if revised.status() == 204 {
      expect site.north() == ("open", 0, 500)
    } else {
      expect revised.text_at("error") == "report_awaited" and site.north() == ("held", 0, 0)
    }
  })
}

// A scene saved these before loads could be accepted. Its plan is `PlanForm {}`, but with a first
// layer of 3,000 mm. T1 put 1,000 liters in north and was rejected, and T2 was then assigned over
// it.
const old_data: [(Str, [u8])] = embed "../test/old_data/"

// Starts the server on these files, and returns their one pour.
fn reopen_site(files: [(Str, [u8])]) -> Site {
  for (name, bytes) in files { scenarios.write_file("data/{name}", bytes) }
  start([])
  move_clock(10m)
  engineer = log_in("acme-eve")
  path = "/pours/{engineer.get("/pours").text_at("pours.0.id")}"
  Site { path, engineer, tester: log_in("acme-tom"), foreman: log_in("acme-fay") }
}

test "a pour that an earlier release saved is held for its rejected load, and then goes on"
    with scenarios {
  scenarios.run(main, autostart: false, () => {
    site = reopen_site(old_data)
    expect site.record().int_at("plan.layers.0.thickness_mm") == 3000
    expect site.zone_states() == ["held", "open"]
    expect site.warnings_of("rejected_in_pier") == [
      `{"kind":"rejected_in_pier","load":1,"ticket":"T1","zone":"north","layer":1,"liters":1000}`,
    ]

    expect site.accept("{site.path}/loads/1").status() == 200
    expect site.report("{site.path}/loads/2", 1, 1000).json_at("placements.0.is_late") == "true"
    expect site.destination(site.approved_load("T3", 8000)) == ("north", 1, 3000)
  })
}

// The last release before tolerances saved these. Its plan is `PlanForm {}`. T1 filled north's
// first layer, and was then assigned to south's.
const old_full_patch: [(Str, [u8])] = embed "../test/old_full_patch/"

test "the record of a pour that an earlier release saved has its patches" with scenarios {
  scenarios.run(main, autostart: false, () => {
    site = reopen_site(old_full_patch)
    record = site.record()
    filled_at = record.json_at("loads.0.placements.0.reported.at")
    expect List.filled_by(record.int_at("patches.size"), i => record.json_at("patches.{i}")) == [
      `{"zone":"north","layer":1,"planned":5000,"approved":5000,"placed":5000,"filled_at":`
        + filled_at
        + `,"revisions":[]}`,
      `{"zone":"north","layer":2,"planned":5000,"approved":5000,"placed":0,"revisions":[]}`,
      `{"zone":"south","layer":1,"planned":3000,"approved":3000,"placed":0,"revisions":[]}`,
      `{"zone":"south","layer":2,"planned":3000,"approved":3000,"placed":0,"revisions":[]}`,
    ]

    // It has no tolerance.
    expect site.report("{site.path}/loads/1", 2, 2999, to_fill: 0).status() == 200
    expect site.zone_states() == ["waiting_for_layer", "held"]
    expect site.revise("south", 1, 2999).status() == 204
    expect site.zone_states() == ["resting", "resting"]
  })
}

test "a load that an earlier release saved has no corrections, and can be corrected"
    with scenarios {
  scenarios.run(main, autostart: false, () => {
    site = reopen_site(each(old_data, old_full_patch))
    before = site.record()
    for i in 0..before.int_at("loads.size") {
      expect before.json_at("loads.{i}.corrections") == "[]"
      expect site.correct("{site.path}/loads/{i + 1}", 9500).int_at("liters.delivered") == 9500
    }

    restart()
    expect corrections_at(site.record(), "loads.0")
      == [(before.int_at("loads.0.liters.delivered"), 9500)]
  })
}

// This runs many times, with a crash, a power loss or a disk fault at each write in turn.
test "whatever fails, an acknowledged report is kept, and a retry isn't counted twice"
    with scenarios {
  with_server(() => {
    site = open_site()
    loads = ["T1", "T2"].map(ticket => site.approved_load(ticket, 2000))
    for load in loads { expect site.assign(load).status() == 200 }

    replies = simulate(() => tasks.map_index(2, i => site.report_with_key(loads[i])))
    record = site.record()
    for i, reply in replies {
      if reply.end is :status(200) { expect record.int_at("loads.{i}.liters.placed") == 1500 }
    }

    for load in loads { expect site.report_with_key(load).status() == 200 }
    status = site.status()
    expect status.int_at("liters.placed") == 3000
    expect status.int_at("zones.0.liters_to_fill") == 3500
    expect status.int_at("zones.1.liters_to_fill") == 1500
  })
}

fn Site.report_with_key(self, load: Str) -> Reply {
  Site { ..self, foreman: @foreman.with_header("idempotency-key", load) }.report(load, 1, 1500)
}

test "a repeated request doesn't show its reply to someone who has lost that role" with scenarios {
  with_server(() => {
    site = open_site()
    load = site.approved_load("T1", 8000)
    expect site.assign(load).status() == 200 and site.report_with_key(load).contains("T1")
    site.seat("acme-fay", if each(false, true) { none } else { :tester })
    expect not site.report_with_key(load).contains("T1")
    expect site.engineer.get(site.path).int_at("liters.placed") == 1500
  })
}

test "a foreman who asks again for an assignment isn't told to place a load that's been rejected"
    with scenarios {
  with_server(() => {
    site = open_site()
    load = site.approved_load("T1", 8000)
    retrying = Site { ..site, foreman: site.foreman.with_header("idempotency-key", "k") }
    expect retrying.assign(load).status() == 200  // This reply is lost on its way.
    site.reject(load)

    told = retrying.assign(load)
    expect told.text_at("condition") == "rejected"
    expect time_at(told, "open_assignment.place_by") <= now()
  })
}

// Takes a truck through each of a load's routes, as load 2. Sending these again repeats them.
fn Site.send_with_keys(self, ticket: Str) -> List<Reply> {
  steps = [
    (@tester, "loads", copy ticket),
    (@tester, "loads/2/test", copy approval),
    (@foreman, "loads/2/discards", `{"liters":500}`),
    (@foreman, "loads/2/assignments", ""),
    (@foreman, "loads/2/placements", `{"assignment":1,"liters":700}`),
    (@foreman, "loads/2/assignments", ""),
  ]

  List.filled_by(steps.size, key => {
    (client, route, body) = steps[key]
    client.with_header("idempotency-key", "{key}").post("{@path}/{route}", body)
  })
}

// Returns the ticket that `send_with_keys` was given.
fn Site.send_first_time(self) -> Text {
  _ = @deliver("T1", 8000)
  ticket = delivery("T2", 8000)
  expect @send_with_keys(ticket).map(reply => Int(reply.status())) == first_statuses
  _ = @deliver("T3", 8000)
  ticket
}

const first_statuses: List<Int> = [201, 200, 200, 200, 200, 200]

fn Site.expect_true_repeats(self, ticket: Str) {
  recorded = @record().json_at("loads.1")
  for key, repeat in @send_with_keys(ticket) {
    expect repeat.status() == first_statuses[key] and repeat.body == recorded
  }
}

type Meanwhile = nothing | rejection | expiry | stop

test "a repeated request changes nothing, and shows its load as the record does" with scenarios {
  with_server(() => {
    site = open_site()
    ticket = site.send_first_time()
    match each(Meanwhile.all) {
      :nothing => {}
      :rejection => site.reject("{site.path}/loads/2")
      :expiry => move_clock(90m)
      :stop => site.stop()
    }

    site.expect_true_repeats(ticket)
  })
}

const seats: List<Role?> = [none, :engineer, :tester, :foreman]

test "a repeat is answered just if its caller may still do that job in that pour" with scenarios {
  with_server(() => {
    (site, other) = (open_site(), open_site("other"))
    ticket = site.send_first_time()
    role = each(seats)

    // Each of them is given that seat in another pour, and then loses it.
    for seat in [role, none] {
      for name in ["acme-tom", "acme-fay"] { other.seat(name, seat) }
      site.expect_true_repeats(ticket)
    }

    for name in ["acme-tom", "acme-fay"] { site.seat(name, role) }
    (is_tester, is_foreman) = (role == :tester, role == :foreman)
    expect site.send_with_keys(ticket).map(reply => reply.contains("T2"))
      == [is_tester or is_foreman, is_tester, is_foreman, is_foreman, is_foreman, is_foreman]
  })
}

test "a stranger who dismisses the foreman from another pour doesn't spoil the foreman's retry"
    with scenarios {
  with_server(() => {
    site = open_site()
    load = site.approved_load("T1", 8000)
    expect site.assign(load).status() == 200 and site.report_with_key(load).status() == 200

    stranger = sign_up("mal")
    other = send_plan(stranger).text_at("id")
    expect stranger.delete("/pours/{other}/crew/acme-fay").status() == 204
    expect site.report_with_key(load).status() == 200
  })
}

fn set_up_customer(name: Str) -> Customer {
  // Each set-up moves the clock, so the loads have to last for long enough to be tried afterward.
  site = open_site(name, PlanForm { load_life_minutes: 10_000 })
  Site { path, engineer, tester, foreman } = site
  retested = site.pour_truck("{name}-0", 1000)
  load = site.approved_load("{name}-1", 8000)
  site.place(load, 1, 4000)
  expect site.discard(load, 1).status() == 200
  site.reject(retested)
  move_clock(3h)
  site.decide_north()
  expect site.accept(retested).status() == 200
  expect site.revise("south", 2, 3100).status() == 204

  spare = sign_up("{name}-sam")
  site.seat("{name}-sam", :engineer)
  Customer {
    people: [engineer, tester, foreman],
    refused: [
      (engineer, "POST /pours/:id/loads/* except /pours/:id/loads/:load/acceptance"),
      (
        tester,
        "POST PUT DELETE /pours/:id/* except /pours/:id/loads /pours/:id/loads/:load/test /pours/:id/loads/:load/corrections",
      ),
      (foreman, "PUT DELETE /pours/:id/crew/*"),
      (foreman, "POST /pours/:id/loads/:load/acceptance /pours/:id/volumes"),
      (foreman, "POST /pours/:id/loads/:load/test /pours/:id/decisions /pours/:id/stop"),
    ],
    leavers: [(spare, engineer.new_request("DELETE", "{path}/crew/{name}-sam", ""))],
  }
}

// This finds each route by itself, and fails if one crew can see or change another's pour.
test "each route keeps crews apart" with scenarios {
  set_time_limit(5m)

  // An engineer may put any member on their own crew.
  access_test.run(with_server, set_up_customer, [:shared_input("/pours/:id/crew/:name", "name")])
}

// Each of these runs a scene with its secret and without, and compares all that outsiders are sent.
test "an outsider can't tell what has happened in a pour" with scenarios {
  two_worlds.run(with_server, worlds => {
    (site, rival) = (open_site(), open_site("rival"))
    _ = worlds.secretly(owner: site.engineer, outsiders: [rival.engineer, anonymous()], () => {
      load = site.approved_load("T1", 8000)
      site.place(load, 1, 5000)
      expect site.correct(load, 7000).status() == 200
      site.reject(load)
      site.engineer.post("{site.path}/stop", stop_for_rain)
    })

    expect rival.engineer.post("{site.path}/decisions", decision).status() == 404
    expect anonymous().post("{site.path}/decisions", decision).status() == 401
    expect rival.engineer.post("{site.path}/loads/1/acceptance", acceptance).status() == 404
    expect anonymous().post("{site.path}/loads/1/acceptance", acceptance).status() == 401
    expect rival.engineer.post("{site.path}/loads/1/corrections", correction(1)).status() == 404
    expect anonymous().post("{site.path}/loads/1/corrections", correction(1)).status() == 401
    expect rival.engineer.post("{site.path}/volumes", revision("north", 1, 1)).status() == 404
    expect anonymous().post("{site.path}/volumes", revision("north", 1, 1)).status() == 401
  })
}

test "an outsider can't tell that a pour has been planned" with scenarios {
  two_worlds.run(with_server, worlds => {
    (ann, bo) = (sign_up("ann"), sign_up("bo"))
    planned = worlds.secretly(owner: ann, outsiders: [bo, anonymous()], () => send_plan(ann))
    decisions = "/pours/{planned.text_at("id")}/decisions"
    expect bo.post(decisions, decision).status() == 404
    expect anonymous().post(decisions, decision).status() == 401
    expect send_plan(bo, PlanForm { name: "Abutment 4" }).status() == 201
  })
}

// This sends thousands of generated requests, and fails if one breaks a rule in state.stet, causes
// a panic or gets a 500.
test "no sequence of requests breaks a rule" (seed: request_search.Seed) with scenarios {
  set_time_limit(120s)
  request_search.run(with_server, seed, set_up_customer)
}
