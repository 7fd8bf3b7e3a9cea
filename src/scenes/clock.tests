// The pour's time, and a server's clock that's wrong.
import server/scenarios { move_clock }
import ../main { with_server }
import ./site { now, open_site, set_clock, time_at }

test "a read sees the pour as it is at that moment" with scenarios {
  with_server(() => {
    site = open_site()
    move_clock(1h)
    asked = now()
    expect asked <= time_at(site.status(), "at") <= now()
  })
}

test "a clock that's set back is warned of, and nothing is assigned until it catches up"
    with scenarios {
  with_server(() => {
    site = open_site()
    first = site.approved_load("T1", 8000)
    move_clock(80m)
    second = site.approved_load("T2", 8000)
    changed = time_at(site.record(), "loads.1.approval.at")

    set_clock(changed - 20m)
    refused = site.assign(first)
    expect refused.status() == 409 and refused.text_at("error") == "clock_behind"
    asked = now()
    status = site.status()
    expect site.warnings() == ["clock_behind"]
    expect asked <= time_at(status, "warnings.0.clock") <= now()
    expect time_at(status, "at") == changed and status.text_at("next_zone") == "north"
    expect site.zone_states() == ["open", "open"]

    rejected = site.try_to_reject(second)
    expect time_at(rejected, "rejection.at") == changed
    expect site.assign(second).text_at("error") == "rejected"

    set_clock(changed - 60s)
    expect site.warnings() == [] and site.destination(first) == ("north", 1, 5000)
  })
}

// The store's own time stands still through a step back of up to a minute.
test "a clock that falls over a minute behind by a small step stops assignments too"
    with scenarios {
  with_server(() => {
    site = open_site()
    load = site.approved_load("T1", 8000)
    changed = now()
    for behind in [10m, 50s] {
      set_clock(changed - behind)
      site.seat("acme-fay", :foreman)
    }

    set_clock(changed - 80s)
    refused = site.assign(load)
    expect refused.status() == 409 and refused.text_at("error") == "clock_behind"
    expect site.warnings() == ["clock_behind"]
  })
}
