// Receiving a truck, testing it and discarding from it.
import json
import server/scenarios
import ../main { with_server }
import ./site { Site, approval, delivery, open_site, restart, set_clock, time_at }

test "a tester judges a truck, and the foreman discards from it" with scenarios {
  with_server(() => {
    site = open_site()
    load = site.deliver("T1", 8000)
    expect site.foreman.post("{load}/test", approval).status() == 403
    expect site.tester.post("{load}/test", approval).text_at("approval.by") == "acme-tom"
    expect site.tester.post("{load}/test", approval).text_at("error") == "already_approved"
    expect site.tester.post("{site.path}/loads/2/test", approval).status() == 404
    expect site.discard(load, 500).json_at("liters")
      == `{"delivered":8000,"placed":0,"waiting":7500,"discarded":500}`
  })
}

test "the foreman can receive a truck too, but the engineer can't" with scenarios {
  with_server(() => {
    site = open_site()
    expect site.engineer.post("{site.path}/loads", delivery("T1", 8000)).status() == 403
    expect site.foreman.post("{site.path}/loads", delivery("T1", 8000)).text_at("arrival.by")
      == "acme-fay"
  })
}

test "a load from long ago arrives expired, and one from the future is refused" with scenarios {
  with_server(() => {
    site = open_site()
    ancient = `{"ticket":"T1","liters":8000,"batched_at":"0001-01-01T00:00:00+23:59"}`
    expect site.tester.post("{site.path}/loads", ancient).int_at("liters.discarded") == 8000
    expect site.tester.post("{site.path}/loads", ancient.replace("0001", "9999")).text_at("error")
      == "batched_in_future"
    expect site.record().text_at("loads.0.condition") == "expired"
  })
}

test "a load that was batched in the present millisecond isn't from the future" with scenarios {
  with_server(() => {
    site = open_site()
    loads = "{site.path}/loads"
    present = time_at(site.tester.post(loads, delivery("T1", 8000)), "arrival.at")
    set_clock(present - 30s)  // The pour's time now stands still.
    ticket = json.object().put("ticket", "T2").put("liters", 8000)

    refused = site.tester.post(loads, ticket.put("batched_at", present + 1ms).finish())
    expect refused.status() == 400 and refused.text_at("error") == "batched_in_future"
    taken = site.tester.post(loads, ticket.put("batched_at", present + 900us).finish())
    expect taken.status() == 201 and time_at(taken, "batched_at") == present + 900us
    restart()
    expect site.record().json_at("loads.1") == taken.body
  })
}

test "a time that RFC 3339 can't give in UTC is kept out of the record" with scenarios {
  with_server(() => {
    site = open_site()
    ticket = `{"ticket":"T1","liters":8000,"batched_at":"0000-01-01T00:00:00+00:01"}`
    expect site.tester.post("{site.path}/loads", ticket).status() == 400
  })
}

test "the record has each note and verdict, and a rejected load's discards" with scenarios {
  with_server(() => {
    site = open_site()
    Site { path, tester, foreman, .. } = site
    expect tester.post("{path}/loads", delivery("T1", 8000)).status() == 201
    steps = [
      (tester, "loads/1/test", `{"verdict":"approved","note":"slump 90"}`),
      (foreman, "loads/1/discards", `{"liters":500,"note":"primed the pump"}`),
      (foreman, "loads/1/assignments", ""),
      (foreman, "loads/1/placements", `{"assignment":1,"liters":700,"note":"hose split"}`),
      (tester, "loads/1/test", `{"verdict":"rejected","note":"too wet"}`),
    ]

    for (client, route, body) in steps {
      expect client.post("{path}/{route}", body).status() == 200
    }

    site.stop()
    restart()

    record = site.record()
    expect record.int_at("loads.0.discards.0.liters") == 500
    for (entry, by, note) in [
      ("loads.0.approval", "acme-tom", "slump 90"),
      ("loads.0.discards.0.signed", "acme-fay", "primed the pump"),
      ("loads.0.placements.0.reported", "acme-fay", "hose split"),
      ("loads.0.rejection", "acme-tom", "too wet"),
      ("stopped", "acme-eve", "rain"),
    ] {
      expect record.text_at("{entry}.by") == by and record.text_at("{entry}.note") == note
    }
  })
}

test "a ticket is only a duplicate within its own pour" with scenarios {
  with_server(() => {
    (site, other) = (open_site(), open_site("other"))
    site.reject(site.deliver("T1", 8000))
    other.seat("acme-tom", :tester)
    again = site.tester.post("{other.path}/loads", delivery("T1", 8000))
    expect again.status() == 201 and again.text_at("condition") == "untested"
    expect site.tester.post("{site.path}/loads", delivery("t1", 8000)).text_at("error")
      == "duplicate_ticket"
  })
}
