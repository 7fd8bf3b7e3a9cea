// Sending a truck to a zone, and reporting what went in.
import tasks
import server/scenarios { move_clock }
import ../main { with_server }
import ./site { open_site }

test "the foreman is told to finish before the load expires, and a later report is marked late"
    with scenarios {
  with_server(() => {
    site = open_site()
    load = site.approved_load("T1", 8000)
    told = site.assign(load)
    expect told.text_at("open_assignment.place_by") == told.text_at("expires_at")
    expect site.report(load, 1, 1000).json_at("placements.0.is_late") == "false"

    expect site.assign(load).int_at("open_assignment.assignment") == 2
    move_clock(90m)
    expect site.report(load, 2, 1000).json_at("placements.1.is_late") == "true"
  })
}

test "trucks that ask at the same time are sent to different zones" with scenarios {
  with_server(() => {
    site = open_site()
    loads = ["T1", "T2", "T3"].map(ticket => site.approved_load(ticket, 8000))
    replies = simulate(only: [], () => tasks.map_index(3, i => site.assign(loads[i])))
    sent = replies.filter(reply => reply.status() == 200)
    expect sent.map(reply => reply.text_at("open_assignment.zone")).sorted() == ["north", "south"]
    expect replies.count(reply => reply.contains("zones_in_use")) == 1
  })
}

test "a load that's rejected as it's being assigned is refused, or its assignment lapses"
    with scenarios {
  with_server(() => {
    site = open_site()
    _ = site.approved_load("T1", 8000)
    load = site.approved_load("T2", 8000)
    (told, rejected) =
      simulate(only: [], () => tasks.all(() => site.assign(load), () => site.try_to_reject(load)))

    expect rejected.text_at("condition") == "rejected"
    if told.status() == 200 {
      expect told.text_at("condition") == "approved" and site.warnings() == ["report_overdue"]
    } else {
      expect told.text_at("error") == "rejected" and site.warnings() == []
    }
  })
}

test "a report that's sent twice at once is counted once" with scenarios {
  with_server(() => {
    site = open_site()
    load = site.approved_load("T1", 8000)
    expect site.assign(load).int_at("open_assignment.liters") == 5000
    statuses =
      simulate(only: [], () => tasks.map_index(2, _ => site.report(load, 1, 2000).status()))
    expect statuses.sorted() == [200, 409]
    expect site.assign(load).int_at("liters.placed") == 2000
  })
}

test "when no zone is open, a stop is blamed before a hold, and a hold before a rest"
    with scenarios {
  with_server(() => {
    site = open_site()
    first = site.pour_truck("T1", 5000)
    move_clock(20m)
    _ = site.pour_truck("T2", 3000)
    move_clock(15m)
    (third, fourth) = (site.approved_load("T3", 5000), site.approved_load("T4", 5000))
    expect site.destination(third) == ("north", 2, 5000)
    expect site.zone_states() == ["in_use", "resting"]
    expect site.assign(fourth).text_at("error") == "rise_limit"
    site.reject(first)
    expect site.assign(fourth).text_at("error") == "needs_decision"
    site.stop()
    expect site.assign(fourth).text_at("error") == "pour_stopped"
  })
}
