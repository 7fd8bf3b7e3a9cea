// Requests that are sent again under the same Idempotency-Key.
import tasks
import server/scenarios { Reply, move_clock, wait }
import ../main { with_server }
import ../state { Role }
import ./site { Site, approval, delivery, now, open_site, send_plan, sign_up, time_at }

type Meanwhile = nothing | rejection | expiry | stop

const seats: List<Role?> = [none, :engineer, :tester, :foreman]

const first_statuses: List<Int> = [201, 200, 200, 200, 200, 200]

fn Site.report_with_key(self, load: Str) -> Reply {
  Site { ..self, foreman: @foreman.with_header("idempotency-key", load) }.report(load, 1, 1500)
}

// Takes a truck through each of a load's routes, as load 2. Sending these again repeats them.
fn Site.send_with_keys(self, ticket: Str) -> List<Reply> {
  steps = [
    (@tester, "loads", copy ticket),
    (@tester, "loads/2/test", copy approval),
    (@foreman, "loads/2/discards", `{"liters":500}`),
    (@foreman, "loads/2/assignments", ""),
    (@foreman, "loads/2/placements", `{"assignment":1,"liters":700}`),
    (@foreman, "loads/2/assignments", ""),
  ]

  List.filled_by(steps.size, key => {
    (client, route, body) = steps[key]
    client.with_header("idempotency-key", "{key}").post("{@path}/{route}", body)
  })
}

// Returns the ticket that `send_with_keys` was given.
fn Site.send_first_time(self) -> Text {
  _ = @deliver("T1", 8000)
  ticket = delivery("T2", 8000)
  expect @send_with_keys(ticket).map(reply => Int(reply.status())) == first_statuses
  _ = @deliver("T3", 8000)
  ticket
}

fn Site.expect_true_repeats(self, ticket: Str) {
  recorded = @record().json_at("loads.1")
  for key, repeat in @send_with_keys(ticket) {
    expect repeat.status() == first_statuses[key] and repeat.body == recorded
  }
}

// This runs many times, with a crash, a power loss or a disk fault at each write in turn.
test "whatever fails, an acknowledged report is kept, and a retry isn't counted twice"
    with scenarios {
  with_server(() => {
    site = open_site()
    loads = ["T1", "T2"].map(ticket => site.approved_load(ticket, 2000))
    for load in loads { expect site.assign(load).status() == 200 }

    replies = simulate(() => tasks.map_index(2, i => site.report_with_key(loads[i])))
    record = site.record()
    for i, reply in replies {
      if reply.end is :status(200) { expect record.int_at("loads.{i}.liters.placed") == 1500 }
    }

    for load in loads { expect site.report_with_key(load).status() == 200 }
    status = site.status()
    expect status.int_at("liters.placed") == 3000
    expect status.int_at("zones.0.liters_to_fill") == 3500
    expect status.int_at("zones.1.liters_to_fill") == 1500
  })
}

test "a repeated request changes nothing, and shows its load as the record does" with scenarios {
  with_server(() => {
    site = open_site()
    ticket = site.send_first_time()
    match each(Meanwhile.all) {
      :nothing => {}
      :rejection => site.reject("{site.path}/loads/2")
      :expiry => move_clock(90m)
      :stop => site.stop()
    }

    site.expect_true_repeats(ticket)
  })
}

test "a foreman who asks again for an assignment isn't told to place a load that's been rejected"
    with scenarios {
  with_server(() => {
    site = open_site()
    load = site.approved_load("T1", 8000)
    retrying = Site { ..site, foreman: site.foreman.with_header("idempotency-key", "k") }
    expect retrying.assign(load).status() == 200  // This reply is lost on its way.
    site.reject(load)

    told = retrying.assign(load)
    expect told.text_at("condition") == "rejected"
    expect time_at(told, "open_assignment.place_by") <= now()
  })
}

test "a repeated request doesn't show its reply to someone who has lost that role" with scenarios {
  with_server(() => {
    site = open_site()
    load = site.approved_load("T1", 8000)
    expect site.assign(load).status() == 200 and site.report_with_key(load).contains("T1")
    site.seat("acme-fay", if each(false, true) { none } else { :tester })
    expect not site.report_with_key(load).contains("T1")
    expect site.engineer.get(site.path).int_at("liters.placed") == 1500
  })
}

test "a repeat is answered just if its caller may still do that job in that pour" with scenarios {
  with_server(() => {
    (site, other) = (open_site(), open_site("other"))
    ticket = site.send_first_time()
    role = each(seats)

    // Each of them is given that seat in another pour, and then loses it.
    for seat in [role, none] {
      for name in ["acme-tom", "acme-fay"] { other.seat(name, seat) }
      site.expect_true_repeats(ticket)
    }

    for name in ["acme-tom", "acme-fay"] { site.seat(name, role) }
    (is_tester, is_foreman) = (role == :tester, role == :foreman)
    expect site.send_with_keys(ticket).map(reply => reply.contains("T2"))
      == [is_tester or is_foreman, is_tester, is_foreman, is_foreman, is_foreman, is_foreman]
  })
}

test "a repeated acceptance is answered only while its caller is an engineer" with scenarios {
  with_server(() => {
    site = open_site()
    load = site.pour_truck("T1", 8000)
    site.reject(load)
    deputy = Site { ..site, engineer: sign_up("sam").with_header("idempotency-key", "k") }
    site.seat("sam", :engineer)
    accepted = deputy.accept(load)
    expect accepted.status() == 200 and deputy.accept(load).body == accepted.body
    site.seat("sam", :foreman)
    expect deputy.accept(load).status() == 403
  })
}

test "a stranger who dismisses the foreman from another pour doesn't spoil the foreman's retry"
    with scenarios {
  with_server(() => {
    site = open_site()
    load = site.approved_load("T1", 8000)
    expect site.assign(load).status() == 200 and site.report_with_key(load).status() == 200

    stranger = sign_up("mal")
    other = send_plan(stranger).text_at("id")
    expect stranger.delete("/pours/{other}/crew/acme-fay").status() == 204
    expect site.report_with_key(load).status() == 200
  })
}

test "a key is only remembered for about a day" with scenarios {
  with_server(() => {
    site = open_site()
    load = site.approved_load("T1", 8000)
    retrying = Site { ..site, tester: site.tester.with_header("idempotency-key", "k") }
    expect retrying.correct(load, 7000).status() == 200 and site.correct(load, 7500).status() == 200
    wait(23h)
    expect retrying.correct(load, 7000).int_at("liters.delivered") == 7500
    wait(3h)
    expect retrying.correct(load, 7000).int_at("liters.delivered") == 7000
  })
}
