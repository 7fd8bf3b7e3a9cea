// Rejected concrete that's already in the pier, and the engineer's acceptance of it.
import tasks
import server/scenarios { move_clock }
import ../main { with_server }
import ./site { acceptance, decision, now, open_site, restart, time_at }

test "a load that's rejected once it's in the pier is warned of, and isn't built over until it's accepted"
    with scenarios {
  with_server(() => {
    site = open_site()
    first = site.pour_truck("T1", 8000)
    move_clock(20m)
    site.reject(first)
    move_clock(20m)
    second = site.approved_load("T2", 8000)
    refused = site.assign(second)
    expect refused.status() == 409 and refused.text_at("error") == "needs_decision"
    expect site.zone_states() == ["held", "held"]
    expect site.warnings_of("rejected_in_pier") == [
      `{"kind":"rejected_in_pier","load":1,"ticket":"T1","zone":"north","layer":1,"liters":5000}`,
      `{"kind":"rejected_in_pier","load":1,"ticket":"T1","zone":"south","layer":1,"liters":3000}`,
    ]

    for client in [site.foreman, site.tester] {
      expect client.post("{first}/acceptance", acceptance).status() == 403
    }

    expect site.engineer.post("{first}/acceptance", `{}`).status() == 400
    accepted = site.accept(first)
    expect accepted.status() == 200 and accepted.text_at("condition") == "rejected"
    expect accepted.text_at("acceptance.by") == "acme-eve"
    expect accepted.text_at("acceptance.note") == "cores are sound"
    expect now() - 1s < time_at(accepted, "acceptance.at") <= now()
    expect site.accept(first).text_at("error") == "already_accepted"

    restart()
    expect site.record().json_at("loads.0.acceptance") == accepted.json_at("acceptance")
    expect site.warnings_of("rejected_in_pier") == []
    expect site.destination(second) == ("north", 2, 5000)
  })
}

test "a truck that's on its way over a load has to stop when that load is rejected" with scenarios {
  with_server(() => {
    site = open_site()
    first = site.pour_truck("T1", 8000)
    move_clock(40m)
    second = site.approved_load("T2", 8000)
    expect site.assign(second).text_at("open_assignment.zone") == "north"
    move_clock(5m)
    site.reject(first)
    move_clock(5m)
    if each(false, true) { expect site.accept(first).status() == 200 }

    record = site.record()
    expect record.text_at("loads.1.open_assignment.place_by")
      == record.text_at("loads.0.rejection.at")
    expect site.warnings_of("report_overdue")
      == [`{"kind":"report_overdue","load":2,"ticket":"T2"}`]
    move_clock(5m)
    expect site.report(second, 1, 5000).json_at("placements.0.is_late") == "true"
  })
}

test "other zones go on while rejected concrete holds one" with scenarios {
  with_server(() => {
    site = open_site()
    site.reject(site.pour_truck("T1", 5000))
    move_clock(5m)
    second = site.approved_load("T2", 8000)
    expect site.destination(second) == ("south", 1, 3000)
    expect site.report(second, 1, 3000).status() == 200
    move_clock(35m)
    expect site.destination(second) == ("south", 2, 3000)
    expect site.accept(second).text_at("error") == "not_rejected"
    expect site.accept("{site.path}/loads/3").text_at("error") == "no_such_load"
  })
}

test "a load that's rejected before its report holds the zone if any of it went in" with scenarios {
  with_server(() => {
    site = open_site()
    load = site.approved_load("T1", 8000)
    expect site.destination(load) == ("north", 1, 5000)
    move_clock(5m)
    site.reject(load)
    expect site.accept(load).text_at("error") == "report_awaited"

    if each(false, true) {
      reported = site.report(load, 1, 2000)
      expect reported.json_at("placements.0.is_late") == "true"
      expect reported.json_at("liters")
        == `{"delivered":8000,"placed":2000,"waiting":0,"discarded":6000}`
      expect site.zone_states() == ["held", "open"]
      expect site.warnings_of("rejected_in_pier") == [
        `{"kind":"rejected_in_pier","load":1,"ticket":"T1","zone":"north","layer":1,"liters":2000}`,
      ]
    } else {
      expect site.report(load, 1, 0).status() == 200
      expect site.zone_states() == ["open", "open"] and site.warnings() == []
      expect site.accept(load).text_at("error") == "nothing_placed"
    }
  })
}

test "an overdue patch of rejected concrete needs both a decision and an acceptance"
    with scenarios {
  with_server(() => {
    site = open_site()
    load = site.pour_truck("T1", 8000)
    site.reject(load)
    move_clock(121m)
    expect site.warnings()
      == ["needs_decision", "needs_decision", "rejected_in_pier", "rejected_in_pier"]

    steps = [("{load}/acceptance", acceptance), ("{site.path}/decisions", decision)]
    first = each(0, 1)
    for (path, body) in [steps[first], steps[1 - first]] {
      expect site.zone_states() == ["held", "held"]
      expect site.engineer.post(path, body).status() < 300
    }

    expect site.zone_states() == ["open", "held"]
  })
}

test "a complete pour warns of rejected concrete until it's accepted" with scenarios {
  with_server(() => {
    site = open_site()
    _ = site.pour_truck("T1", 8000)
    move_clock(40m)
    second = site.pour_truck("T2", 8000)
    site.reject(second)
    expect site.status().text_at("phase") == "complete"
    expect site.zone_states() == ["done", "done"]
    expect site.warnings_of("rejected_in_pier") == [
      `{"kind":"rejected_in_pier","load":2,"ticket":"T2","zone":"north","layer":2,"liters":5000}`,
      `{"kind":"rejected_in_pier","load":2,"ticket":"T2","zone":"south","layer":2,"liters":3000}`,
    ]

    expect site.accept(second).status() == 200 and site.warnings() == []
  })
}

test "a truck that asks as the load below is rejected and accepted only goes ahead after both"
    with scenarios {
  with_server(() => {
    site = open_site()
    first = site.pour_truck("T1", 8000)
    move_clock(40m)
    second = site.approved_load("T2", 8000)
    (told, accepted) = simulate(
      only: [],
      () => tasks.all(
        () => site.assign(second),
        () => {
          site.reject(first)
          site.accept(first)
        },
      ),
    )

    expect accepted.status() == 200
    if told.status() == 200 {
      (assigned, rejected) =
        (time_at(told, "open_assignment.signed.at"), time_at(accepted, "rejection.at"))
      has_lapsed = site.warnings().has("report_overdue")
      expect if has_lapsed {
        assigned <= rejected
      } else {
        assigned >= time_at(accepted, "acceptance.at")
      }
    } else {
      expect told.text_at("error") == "needs_decision"
    }
  })
}
