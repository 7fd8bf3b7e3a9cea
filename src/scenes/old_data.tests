// Pours that earlier releases saved.
import server/scenarios { move_clock, start }
import ../main { with_unstarted_server }
import ./site { Site, corrections_at, log_in, restart }

// A scene saved these before loads could be accepted. Its plan is `PlanForm {}`, but with a first
// layer of 3,000 mm. T1 put 1,000 liters in north and was rejected, and T2 was then assigned over
// it.
const old_data: [(Str, [u8])] = embed "../../test/old_data/"

// The last release before tolerances saved these. Its plan is `PlanForm {}`. T1 filled north's
// first layer, and was then assigned to south's.
const old_full_patch: [(Str, [u8])] = embed "../../test/old_full_patch/"

// Starts the server on these files, and returns their one pour.
fn reopen_site(files: [(Str, [u8])]) -> Site {
  for (name, bytes) in files { scenarios.write_file("data/{name}", bytes) }
  start([])
  move_clock(10m)
  engineer = log_in("acme-eve")
  path = "/pours/{engineer.get("/pours").text_at("pours.0.id")}"
  Site { path, engineer, tester: log_in("acme-tom"), foreman: log_in("acme-fay") }
}

test "a pour that an earlier release saved is held for its rejected load, and then goes on"
    with scenarios {
  with_unstarted_server(() => {
    site = reopen_site(old_data)
    expect site.record().int_at("plan.layers.0.thickness_mm") == 3000
    expect site.zone_states() == ["held", "open"]
    expect site.warnings_of("rejected_in_pier") == [
      `{"kind":"rejected_in_pier","load":1,"ticket":"T1","zone":"north","layer":1,"liters":1000}`,
    ]

    expect site.accept("{site.path}/loads/1").status() == 200
    expect site.report("{site.path}/loads/2", 1, 1000).json_at("placements.0.is_late") == "true"
    expect site.destination(site.approved_load("T3", 8000)) == ("north", 1, 3000)
  })
}

test "the record of a pour that an earlier release saved has its patches" with scenarios {
  with_unstarted_server(() => {
    site = reopen_site(old_full_patch)
    record = site.record()
    filled_at = record.json_at("loads.0.placements.0.reported.at")
    expect List.filled_by(record.int_at("patches.size"), i => record.json_at("patches.{i}")) == [
      `{"zone":"north","layer":1,"planned":5000,"approved":5000,"placed":5000,"filled_at":`
        + filled_at
        + `,"revisions":[]}`,
      `{"zone":"north","layer":2,"planned":5000,"approved":5000,"placed":0,"revisions":[]}`,
      `{"zone":"south","layer":1,"planned":3000,"approved":3000,"placed":0,"revisions":[]}`,
      `{"zone":"south","layer":2,"planned":3000,"approved":3000,"placed":0,"revisions":[]}`,
    ]

    // It has no tolerance.
    expect site.report("{site.path}/loads/1", 2, 2999, to_fill: 0).status() == 200
    expect site.zone_states() == ["waiting_for_layer", "held"]
    expect site.revise("south", 1, 2999).status() == 204
    expect site.zone_states() == ["resting", "resting"]
  })
}

test "a load that an earlier release saved has no corrections, and can be corrected"
    with scenarios {
  with_unstarted_server(() => {
    site = reopen_site(each(old_data, old_full_patch))
    before = site.record()
    for i in 0..before.int_at("loads.size") {
      expect before.json_at("loads.{i}.corrections") == "[]"
      expect site.correct("{site.path}/loads/{i + 1}", 9500).int_at("liters.delivered") == 9500
    }

    restart()
    expect corrections_at(site.record(), "loads.0")
      == [(before.int_at("loads.0.liters.delivered"), 9500)]
  })
}
