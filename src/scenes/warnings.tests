// The warnings that come before a deadline is missed.
import server/scenarios { move_clock }
import ../main { with_server }
import ./forms { one_zone_plan }
import ./site { delivery, now, open_site, set_clock, time_at }

test "the status warns before a deadline is missed, and after" with scenarios {
  with_server(() => {
    site = open_site()
    load = site.approved_load("T1", 8000)
    site.place(load, 1, 5000)
    expect site.status().text_at("next_zone") == "south"
    expect site.assign(load).status() == 200 and site.warnings() == []

    move_clock(65m)
    expect site.warnings() == ["deliveries_behind"]
    status = site.status()
    expect status.int_at("warnings.0.liters_needed") == 8000
    expect status.int_at("warnings.0.liters_expected") == 3000
    expect status.int_at("loads_waiting.0.open_assignment.liters") == 3000

    move_clock(1h)
    expect site.warnings() == ["needs_decision", "report_overdue"]
  })
}

test "trucks that are too slow to leave the zone its rest are warned of until it's too late"
    with scenarios {
  with_server(() => {
    site = open_site(plan: one_zone_plan([88_000, 8000]))
    began = now()
    for truck in 0..9 {
      set_clock(began + 10m * truck)
      _ = site.pour_truck("T{truck}", 8000)

      // Just after these two, the first hour's rate is about 60,000 liters, which would be enough.
      if truck is 3 | 4 {
        expect site.warnings() == []
        continue
      }

      expect site.warnings() == ["deliveries_behind"]
      status = site.status()
      due = time_at(status, "zones.0.due")
      expect time_at(status, "warnings.0.due") == due
      (by, cover) = if truck < 2 { (due, 8000) } else { (due - 30m, 0) }
      expect time_at(status, "warnings.0.needed_by") == by
      expect status.int_at("warnings.0.liters_needed")
        == status.int_at("zones.0.liters_to_fill") + cover
    }

    set_clock(began + 90m)
    _ = site.pour_truck("T9", 8000)
    set_clock(began + 91m)
    expect site.warnings() == ["blocked_by_rise"]
  })
}

test "a deadline is warned of in its last 20 minutes, though enough concrete stands on site"
    with scenarios {
  with_server(() => {
    site = open_site()
    began = now()
    _ = site.pour_truck("T1", 8000)
    set_clock(began + 40m)
    _ = site.deliver("T2", 8000)
    set_clock(began + 99m)
    expect site.warnings() == []

    for minute in [101, 119] {
      set_clock(began + 1m * minute)
      status = site.status()
      expect site.warnings() == ["deadline_near", "deadline_near"]
      for i, zone in ["north", "south"] {
        start = `{"kind":"deadline_near","zone":"` + zone + `","layer":1,"due":`
        expect status.json_at("warnings.{i}") == start + status.json_at("zones.{i}.due") + "}"
      }
    }

    set_clock(began + 121m)
    expect site.warnings() == ["needs_decision", "needs_decision"]
  })
}

test "a truck that's rejected or expires once it's assigned doesn't hide that more is needed"
    with scenarios {
  with_server(() => {
    site = open_site(plan: one_zone_plan([8000]))
    began = now()
    _ = site.pour_truck("T1", 1000)
    set_clock(began + 20m)
    load = site.approved_load("T2", 7000)
    expect site.destination(load) == ("north", 1, 7000) and site.warnings() == []

    is_rejected = each(true, false)
    if is_rejected {
      site.reject(load)
      expect site.warnings() == ["deliveries_behind", "report_overdue"]
    } else {
      set_clock(began + 111m)
      expect site.warnings() == ["deliveries_behind", "deadline_near", "report_overdue"]
    }

    status = site.status()
    expect status.int_at("warnings.0.liters_needed") == 7000
    expect status.int_at("warnings.0.liters_expected") == if is_rejected { 3333 } else { 0 }
    expect site.report(load, 1, 7000).json_at("placements.0.is_late") == "true"
  })
}

test "a load that expires on site stays in the delivery rate for its hour" with scenarios {
  with_server(() => {
    site = open_site()
    expect site.tester.post("{site.path}/loads", delivery("T1", 8000, age: 80m)).status() == 201
    move_clock(20m)
    status = site.status()
    expect status.int_at("liters.discarded") == 8000
    expect status.int_at("delivered_per_hour") == 16_000
    move_clock(41m)
    expect site.status().int_at("delivered_per_hour") == 0
  })
}
