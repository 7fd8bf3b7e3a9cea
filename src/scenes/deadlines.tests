// Missed deadlines, and the engineer's decisions about them.
import server/scenarios { kill, move_clock, start }
import ../main { with_server }
import ./site { decision, now, open_site, set_clock, time_at }

test "a deadline that passes while the server is down needs the engineer" with scenarios {
  with_server(() => {
    site = open_site()
    first = site.approved_load("T1", 8000)
    for number, liters in [5000, 3000] { site.place(first, number + 1, liters) }

    kill()
    move_clock(3h)
    start([])
    second = site.approved_load("T2", 8000)
    expect site.assign(second).text_at("error") == "needs_decision"
    expect site.foreman.post("{site.path}/decisions", decision).status() == 403
    site.decide_north()
    expect site.assign(second).int_at("open_assignment.layer") == 2
  })
}

test "a decision is for the patch and the time that it names, and outlasts a clock that's set back"
    with scenarios {
  with_server(() => {
    site = open_site()
    for ticket, second_liters in [3000, 1000] {
      load = site.approved_load("T{ticket}", 8000)
      site.place(load, 1, 5000)
      site.place(load, 2, second_liters)
      move_clock(40m)
    }

    // Both of south's patches are overdue by now.
    move_clock(2h)
    upper = `{"zone":"south","layer":2,"cover_minutes":45,"note":"joint prepared"}`
    expect site.engineer.post("{site.path}/decisions", upper).status() == 204
    asked = now()
    record = site.record()
    expect asked <= time_at(record, "at") <= now()
    expect record.int_at("missed_deadlines.size") == 2
    expect not record.json_at("missed_deadlines.0").contains("decision")
    expect record.text_at("missed_deadlines.1.zone") == "south"
    expect record.int_at("missed_deadlines.1.layer") == 2
    expect time_at(record, "missed_deadlines.1.new_due")
      == time_at(record, "missed_deadlines.1.decision.at") + 45m

    move_clock(-3h)
    expect site.record().json_at("missed_deadlines") == record.json_at("missed_deadlines")
  })
}

test "the record has where each load went, and misses whether or not they're decided"
    with scenarios {
  with_server(() => {
    site = open_site()
    load = site.approved_load("T1", 9000)
    site.place(load, 1, 5000)
    site.place(load, 2, 3000)
    move_clock(3h)
    site.decide_north()
    site.stop()

    record = site.record()
    expect record.text_at("phase") == "stopped"
    expect record.json_at("liters")
      == `{"delivered":9000,"placed":8000,"waiting":0,"discarded":1000}`
    expect record.text_at("loads.0.placements.1.zone") == "south"
    expect record.int_at("loads.0.placements.1.layer") == 1
    expect record.int_at("loads.0.placements.1.liters") == 3000
    expect record.text_at("loads.0.placements.1.reported.by") == "acme-fay"
    expect record.int_at("missed_deadlines.size") == 2
    expect record.text_at("missed_deadlines.0.decision.by") == "acme-eve"
    expect record.text_at("missed_deadlines.1.zone") == "south"
    expect not record.json_at("missed_deadlines.1").contains("decision")
  })
}

test "concrete misses no deadline until it's reported" with scenarios {
  with_server(() => {
    site = open_site()
    load = site.approved_load("T1", 8000)
    assigned = time_at(site.assign(load), "open_assignment.signed.at")
    set_clock(assigned + 89m)
    expect site.warnings() == []
    set_clock(assigned + 130m)
    expect site.warnings() == ["report_overdue"]
    expect site.record().json_at("missed_deadlines") == "[]"

    expect site.report(load, 1, 5000).json_at("placements.0.is_late") == "true"
    expect site.zone_states() == ["held", "open"]
    record = site.record()
    expect record.int_at("missed_deadlines.size") == 1
    expect time_at(record, "missed_deadlines.0.due") == assigned + 2h
  })
}

test "a late report can miss a second deadline, just after the decision that it waited for"
    with scenarios {
  with_server(() => {
    site = open_site()
    _ = site.pour_truck("T1", 1000)
    move_clock(10m)
    load = site.approved_load("T2", 4000)
    expect site.destination(load) == ("north", 1, 4000)
    move_clock(130m)
    expect site.report(load, 1, 4000).text_at("error") == "needs_decision"
    site.decide_north()
    expect site.report(load, 1, 4000).json_at("placements.0.is_late") == "true"
    expect site.zone_states() == ["held", "open"]

    record = site.record()
    expect record.int_at("missed_deadlines.size") == 2
    for i in 0..2 {
      expect time_at(record, "missed_deadlines.{i}.due")
        == time_at(record, "loads.{i}.placements.0.assigned.at") + 2h
    }

    expect record.text_at("missed_deadlines.0.decision.by") == "acme-eve"
    expect not record.json_at("missed_deadlines.1").contains("decision")
  })
}
