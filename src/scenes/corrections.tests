// Correcting the liters on a mistyped ticket.
import tasks
import server/scenarios { move_clock }
import ../main { with_server }
import ./site { Site, correction, corrections_at, now, open_site, restart, time_at }

test "a corrected load has its new liters, and keeps its verdict and its expiry" with scenarios {
  with_server(() => {
    site = open_site()
    load = site.approved_load("T1", 800)
    before = site.record()
    expect before.json_at("loads.0.corrections") == "[]"
    move_clock(5m)
    asked = now()
    corrected = site.correct(load, 8000)
    expect corrected.status() == 200
    expect corrected.json_at("liters")
      == `{"delivered":8000,"placed":0,"waiting":8000,"discarded":0}`
    for kept in ["load", "ticket", "condition", "batched_at", "expires_at", "arrival", "approval"] {
      expect corrected.json_at(kept) == before.json_at("loads.0.{kept}")
    }

    expect asked <= time_at(corrected, "corrections.0.signed.at") <= now()
    expect corrected.json_at("corrections")
      == `[{"from":800,"to":8000,"signed":{"by":"acme-tom","at":`
        + corrected.json_at("corrections.0.signed.at")
        + `,"note":"mistyped"}}]`
    expect site.destination(load) == ("north", 1, 5000)
  })
}

test "a ticket that was entered too large silences the warnings until it's corrected"
    with scenarios {
  with_server(() => {
    site = open_site()
    load = site.approved_load("T1", 80_000)
    for number, liters in [5000, 3000] { site.place(load, number + 1, liters) }

    move_clock(20m)
    expect site.status().int_at("delivered_per_hour") == 160_000
    if each(false, true) {
      move_clock(45m)
      expect site.warnings() == []
      return
    }

    expect site.foreman.post("{load}/corrections", correction(8000)).status() == 200
    corrected = site.status()
    expect corrected.int_at("delivered_per_hour") == 16_000
    expect corrected.json_at("liters")
      == `{"delivered":8000,"placed":8000,"waiting":0,"discarded":0}`
    expect site.assign(load).text_at("error") == "load_empty"

    move_clock(45m)
    expect site.warnings() == ["deliveries_behind", "deliveries_behind"]
    status = site.status()
    for i, (zone, needed) in [("north", 5000), ("south", 8000)] {
      expect status.text_at("warnings.{i}.zone") == zone
      expect status.int_at("warnings.{i}.liters_needed") == needed
      expect status.int_at("warnings.{i}.liters_expected") == 0
    }
  })
}

test "a correction leaves an open assignment as it was given" with scenarios {
  with_server(() => {
    site = open_site()
    load = site.approved_load("T1", 800)
    told = site.assign(load)
    expect told.int_at("open_assignment.liters") == 800
    expect site.correct(load, 8000).json_at("open_assignment") == told.json_at("open_assignment")
    expect site.report(load, 1, 5000).text_at("error") == "more_than_assigned"
    expect site.report(load, 1, 5000, to_fill: 0).int_at("liters.waiting") == 3000
    expect site.north() == ("waiting_for_layer", 1, 5000)
  })
}

test "a load that was turned away as empty is assigned once it's corrected" with scenarios {
  with_server(() => {
    site = open_site()
    load = site.pour_truck("T1", 800)
    expect site.assign(load).text_at("error") == "load_empty"
    refused = site.correct(load, 799)
    expect refused.status() == 409 and refused.text_at("error") == "less_than_used"
    expect site.correct(load, 8000).status() == 200
    expect site.destination(load) == ("north", 1, 4200)
  })
}

test "correcting a rejected or expired load changes what's discarded, and doesn't revive it"
    with scenarios {
  with_server(() => {
    site = open_site()
    load = site.approved_load("T1", 8000)
    if each(false, true) {
      site.reject(load)
      expect site.correct(load, 9000).json_at("liters")
        == `{"delivered":9000,"placed":0,"waiting":0,"discarded":9000}`
      expect site.assign(load).text_at("error") == "rejected"
    } else {
      site.place(load, 1, 5000)
      move_clock(90m)
      expect site.correct(load, 7000).json_at("liters")
        == `{"delivered":7000,"placed":5000,"waiting":0,"discarded":2000}`
      expect site.assign(load).text_at("error") == "expired"
    }
  })
}

test "the record keeps each correction, even in a stopped pour" with scenarios {
  with_server(() => {
    site = open_site()
    load = site.approved_load("T1", 8000)
    expect site.discard(load, 1000).status() == 200
    expect site.correct(load, 7500).status() == 200
    site.stop()
    expect site.correct(load, 7800).status() == 200
    restart()

    record = site.record()
    expect record.json_at("liters")
      == `{"delivered":7800,"placed":0,"waiting":6800,"discarded":1000}`
    expect corrections_at(record, "loads.0") == [(8000, 7500), (7500, 7800)]
  })
}

test "a correction needs a tester or a foreman, a note and new liters, and is recorded once"
    with scenarios {
  with_server(() => {
    site = open_site()
    load = site.approved_load("T1", 8000)
    route = "{load}/corrections"
    expect site.engineer.post(route, correction(7000)).status() == 403
    for body in [`{"liters":7000}`, `{"liters":7000,"note":"typo","ticket":"T2"}`] {
      expect site.tester.post(route, body).status() == 400
    }

    for liters in [0, 100_000_001] { expect site.correct(load, liters).status() == 400 }
    (missing, same) = (site.correct("{site.path}/loads/2", 7000), site.correct(load, 8000))
    expect missing.status() == 404 and missing.text_at("error") == "no_such_load"
    expect same.status() == 409 and same.text_at("error") == "no_change"

    retrying = Site { ..site, tester: site.tester.with_header("idempotency-key", "k") }
    for _ in 0..2 { expect retrying.correct(load, 7000).status() == 200 }
    expect corrections_at(site.record(), "loads.0") == [(8000, 7000)]

    // A late repeat doesn't undo a newer correction.
    expect site.correct(load, 7500).status() == 200
    expect retrying.correct(load, 7000).int_at("liters.delivered") == 7500
    site.seat("acme-tom", :engineer)
    expect retrying.correct(load, 7000).status() == 403
  })
}

test "a truck that asks as it's being corrected is never assigned more than it has" with scenarios {
  with_server(() => {
    site = open_site()
    load = site.approved_load("T1", 8000)
    (told, corrected) = simulate(
      only: [],
      () => tasks.all(() => site.destination(load), () => site.correct(load, 800)),
    )

    if corrected.status() == 200 {
      expect told == ("north", 1, 800)
    } else {
      expect corrected.text_at("error") == "report_awaited" and told == ("north", 1, 5000)
    }
  })
}

test "two people who make the same correction at once have it recorded once" with scenarios {
  with_server(() => {
    site = open_site()
    route = "{site.approved_load("T1", 800)}/corrections"
    crew = [site.tester, site.foreman]
    statuses = simulate(
      only: [],
      () => tasks.map_index(2, i => crew[i].post(route, correction(8000)).status()),
    )
    expect statuses.sorted() == [200, 409]
    expect corrections_at(site.record(), "loads.0") == [(800, 8000)]
  })
}
