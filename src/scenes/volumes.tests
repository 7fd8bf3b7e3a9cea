// Patches that don't take what was planned: the foreman's measures and the engineer's revisions.
import tasks
import server/scenarios { move_clock }
import ../main { with_server }
import ./forms { PlanForm }
import ./site { Site, acceptance, now, open_site, restart, revision, time_at }

// Its tolerance is 5 percent, and T1 has been sent to north's first layer for 5,000 liters.
fn tolerant_site() -> (Site, Text) {
  site = open_site(plan: PlanForm { tolerance_percent: 5.0 })
  load = site.approved_load("T1", 8000)
  expect site.destination(load) == ("north", 1, 5000)
  (site, load)
}

// T1 reports that much for north's first layer, and fills south's.
fn Site.finish_first_truck(self, load: Str, north: Int, to_fill: Int) {
  expect @report(load, 1, north, to_fill).status() == 200
  expect @destination(load) == ("south", 1, 3000) and @report(load, 2, 3000).status() == 200
}

// What the record has as planned, approved and placed in north's first layer.
fn Site.first_patch(self) -> (Int, Int, Int) {
  record = @record()
  (
    record.int_at("patches.0.planned"),
    record.int_at("patches.0.approved"),
    record.int_at("patches.0.placed"),
  )
}

fn Site.expect_doubt(self, measured: Int) {
  start = `{"kind":"volume_in_doubt","zone":"north","layer":1,"approved":5000,"measured":`
  expect @warnings_of("volume_in_doubt") == ["{start}{measured}}"]
}

test "a measure fills a patch at its planned volume, and holds the zone at any other"
    with scenarios {
  with_server(() => {
    site = open_site()
    load = site.approved_load("T1", 8000)
    expect site.destination(load) == ("north", 1, 5000)
    for to_fill in [-1, 100_000_001] { expect site.report(load, 1, 5000, to_fill).status() == 400 }

    liters = each(4999, 5000, 5001)
    expect site.report(load, 1, liters, to_fill: 0).int_at("placements.0.liters_to_fill") == 0
    restart()
    expect site.zone_states() == [if liters == 5000 { "waiting_for_layer" } else { "held" }, "open"]
    expect site.record().int_at("loads.0.placements.0.liters_to_fill") == 0
  })
}

test "a patch that takes less than was planned is full within tolerance, and else is held"
    with scenarios {
  with_server(() => {
    (site, load) = tolerant_site()
    move_clock(10m)
    liters = each(4750, 4749, 0)
    reported = site.report(load, 1, liters, to_fill: 0)
    expect reported.int_at("liters.waiting") == 8000 - liters
    if liters == 4750 {
      expect site.north() == ("waiting_for_layer", 1, 5000) and site.warnings() == []
      status = site.status()
      expect time_at(status, "zones.0.ready_at")
        == time_at(reported, "placements.0.reported.at") + 30m
      expect time_at(status, "zones.0.due") == time_at(reported, "placements.0.assigned.at") + 2h
    } else {
      expect site.north() == ("held", 0, 0)
      site.expect_doubt(measured: liters)
    }

    expect site.destination(load) == ("south", 1, 3000)
  })
}

test "a patch can take more than was assigned, but only with a measure" with scenarios {
  with_server(() => {
    (site, load) = tolerant_site()
    expect site.report(load, 1, 5250).text_at("error") == "more_than_assigned"
    expect site.report(load, 1, 8001, to_fill: 0).text_at("error") == "more_than_waiting"
    liters = each(5250, 5251)
    expect site.report(load, 1, liters, to_fill: 0).int_at("liters.placed") == liters
    expect site.north()
      == if liters == 5250 { ("waiting_for_layer", 1, 5000) } else { ("held", 0, 0) }
    expect site.destination(load) == ("south", 1, 8000 - liters)
  })
}

test "a patch that's measured as needing more is sent that much" with scenarios {
  with_server(() => {
    (site, load) = tolerant_site()
    expect site.report(load, 1, 5000, to_fill: 200).int_at("placements.0.liters_to_fill") == 200
    expect site.north() == ("open", 0, 200) and site.destination(load) == ("north", 1, 200)
    if each(false, true) {
      expect not site.report(load, 2, 200).json_at("placements.1").contains("liters_to_fill")
      expect site.north() == ("waiting_for_layer", 1, 5000)
      expect site.first_patch() == (5000, 5000, 5200)
    } else {
      expect site.report(load, 2, 200, to_fill: 100).status() == 200
      expect site.north() == ("held", 0, 100)
      site.expect_doubt(measured: 5300)
    }
  })
}

test "only the engineer revises a volume, with a note, and the record keeps each revision"
    with scenarios {
  with_server(() => {
    site = open_site()
    (route, wider) = ("{site.path}/volumes", revision("north", 2, 6000))
    for client in [site.foreman, site.tester] { expect client.post(route, wider).status() == 403 }
    expect site.engineer.post(route, `{"zone":"north","layer":2,"liters":6000}`).status() == 400
    for liters in [-1, 0, 100_000_001] { expect site.revise("north", 2, liters).status() == 400 }
    for refused in [site.revise("west", 1, 6000), site.revise("north", 3, 6000)] {
      expect refused.status() == 404 and refused.text_at("error") == "no_such_patch"
    }

    retrying = site.engineer.with_header("idempotency-key", "k")
    for _ in 0..2 { expect retrying.post(route, wider).status() == 204 }
    expect site.revise("NORTH", 2, 5500).status() == 204
    restart()

    record = site.record()
    expect record.json_at("plan.zones.0.liters") == "[5000,5000]"
    expect (record.int_at("patches.1.planned"), record.int_at("patches.1.approved")) == (5000, 5500)
    expect record.int_at("patches.1.revisions.size") == 2
    for i, liters in [6000, 5500] {
      expect record.int_at("patches.1.revisions.{i}.liters") == liters
      expect record.text_at("patches.1.revisions.{i}.signed.by") == "acme-eve"
      expect record.text_at("patches.1.revisions.{i}.signed.note") == "resurveyed"
    }
  })
}

test "a volume in doubt holds up the next layer until it's revised" with scenarios {
  with_server(() => {
    (site, first) = tolerant_site()
    move_clock(10m)
    site.finish_first_truck(first, north: 4000, to_fill: 0)
    move_clock(35m)
    second = site.approved_load("T2", 8000)
    expect site.assign(second).text_at("error") == "needs_decision"
    expect site.zone_states() == ["held", "waiting_for_layer"]
    expect site.revise("north", 1, 3999).text_at("error") == "less_than_placed"

    move_clock(5m)
    (liters, asked) = (each(4000, 4600), now())
    expect site.revise("north", 1, liters).status() == 204
    expect site.warnings_of("volume_in_doubt") == []
    if liters == 4600 {
      expect site.destination(second) == ("north", 1, 600)
      return
    }

    expect site.revise("north", 1, 4000).text_at("error") == "already_full"
    expect site.destination(second) == ("south", 2, 3000)
    restart()
    record = site.record()
    revised = time_at(record, "patches.0.revisions.0.signed.at")
    expect site.first_patch() == (5000, 4000, 4000)
      and record.int_at("patches.0.revisions.size") == 1
    expect asked <= revised < asked + 1s and time_at(record, "patches.0.filled_at") == revised
    expect time_at(site.status(), "zones.0.ready_at") == revised + 30m
  })
}

test "the forecast, the assignment and the tolerance go by a revised volume" with scenarios {
  with_server(() => {
    (site, first) = tolerant_site()
    expect site.revise("north", 1, 6000).text_at("error") == "report_awaited"
    expect site.revise("north", 2, 6000).status() == 204
    site.finish_first_truck(first, north: 5000, to_fill: 0)
    move_clock(65m)
    expect site.warnings() == ["deliveries_behind", "deliveries_behind"]
    status = site.status()
    for i, (zone, needed) in [("north", 6000), ("south", 9000)] {
      expect status.text_at("warnings.{i}.zone") == zone
      expect status.int_at("warnings.{i}.liters_needed") == needed
    }

    move_clock(5m)
    second = site.approved_load("T2", 8000)
    expect site.destination(second) == ("north", 2, 6000)
    expect site.report(second, 1, 5700, to_fill: 0).status() == 200
      and site.north() == ("done", 2, 0)
  })
}

test "neither a measure nor a revision covers an overdue patch before it's decided" with scenarios {
  with_server(() => {
    (site, first) = tolerant_site()
    site.finish_first_truck(first, north: 5000, to_fill: 0)
    move_clock(40m)
    second = site.approved_load("T2", 8000)
    expect site.destination(second) == ("north", 2, 5000)
    expect site.report(second, 1, 4900).status() == 200
    move_clock(70m)
    expect site.destination(second) == ("north", 2, 100)
    move_clock(11m)
    expect site.report(second, 2, 0, to_fill: 0).text_at("error") == "needs_decision"
    expect site.revise("south", 2, 3100).text_at("error") == "needs_decision"

    site.decide_north()
    expect site.report(second, 2, 0, to_fill: 0).json_at("placements.1.is_late") == "false"
    expect site.north() == ("done", 2, 0)
    record = site.record()
    expect record.text_at("missed_deadlines.0.zone") == "north"
    expect time_at(record, "missed_deadlines.0.due")
      == time_at(record, "loads.0.placements.0.assigned.at") + 2h
  })
}

test "rejected concrete whose volume is in doubt needs both an acceptance and a revision"
    with scenarios {
  with_server(() => {
    (site, load) = tolerant_site()
    expect site.report(load, 1, 4000, to_fill: 0).status() == 200
    site.reject(load)
    steps = [
      ("{load}/acceptance", copy acceptance),
      ("{site.path}/volumes", revision("north", 1, 4500)),
    ]
    first = each(0, 1)
    for (path, body) in [steps[first], steps[1 - first]] {
      expect site.zone_states() == ["held", "open"]
      expect site.engineer.post(path, body).status() < 300
    }

    expect site.north() == ("open", 0, 500)
  })
}

test "a truck that asks as its patch is revised gets the new volume, or keeps the revision out"
    with scenarios {
  with_server(() => {
    site = open_site()
    load = site.approved_load("T1", 8000)
    (told, revised) = simulate(
      only: [],
      () => tasks.all(() => site.destination(load), () => site.revise("north", 1, 4000)),
    )

    if revised.status() == 204 {
      expect told == ("north", 1, 4000)
    } else {
      expect revised.text_at("error") == "report_awaited" and told == ("north", 1, 5000)
    }
  })
}

test "a revision that's sent along with a measure is refused, or ends its doubt" with scenarios {
  with_server(() => {
    (site, load) = tolerant_site()
    (reported, revised) = simulate(
      only: [],
      () => tasks.all(
        () => site.report(load, 1, 4000, to_fill: 0),
        () => site.revise("north", 1, 4500),
      ),
    )

    expect reported.status() == 200
    if revised.status() == 204 {
      expect site.north() == ("open", 0, 500)
    } else {
      expect revised.text_at("error") == "report_awaited" and site.north() == ("held", 0, 0)
    }
  })
}
