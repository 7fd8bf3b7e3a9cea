// Planning a pour, and listing a member's pours.
import json
import server/scenarios { anonymous, stored_rows }
import ../main { with_server }
import ./forms { PlanForm }
import ./site { restart, send_plan, sign_up }

test "a plan is saved, unless it can't be followed" with scenarios {
  with_server(() => {
    ann = sign_up("ann")
    expect send_plan(anonymous()).status() == 401
    expect send_plan(ann).status() == 201

    refused = send_plan(ann, PlanForm { max_rise_mm_per_hour: 100 })
    expect refused.status() == 400 and refused.contains("at this rise")

    restart()
    expect stored_rows("pours").size == 1
  })
}

test "a layer that's thicker than an hour's rise has to be split" with scenarios {
  with_server(() => {
    ann = sign_up("ann")
    for layer in 0..2 {
      var plan = PlanForm {}
      plan.layers[layer].thickness_mm = 600
      expect send_plan(ann, plan).status() == 201
      for thickness_mm in [3000, 601] {
        plan.layers[layer].thickness_mm = thickness_mm
        refused = send_plan(ann, plan)
        expect refused.status() == 400 and refused.text_at("message").contains("split the layer")
      }
    }
  })
}

test "a tolerance is a whole percent up to 20, and the record has the plan as it was entered"
    with scenarios {
  with_server(() => {
    ann = sign_up("ann")
    for percent in [21.0, -1.0, 2.5] {
      expect send_plan(ann, PlanForm { tolerance_percent: percent }).status() == 400
    }

    for plan in [
      PlanForm {},
      PlanForm { tolerance_percent: 0.0 },
      PlanForm { tolerance_percent: 20.0 },
    ] {
      record = ann.get("/pours/{send_plan(ann, plan).text_at("id")}/record")
      expect record.json_at("plan") == json.encode(plan)
    }
  })
}

test "a member's pours are listed newest first, 50 at a time, and count toward their quota"
    with scenarios {
  with_server(() => {
    ann = sign_up("ann")
    ids = List.filled_by(51, _ => send_plan(ann).text_at("id"))
    first = ann.get("/pours")
    expect first.int_at("pours.size") == 50 and first.text_at("pours.0.id") == ids[50]
    last = ann.get("/pours?from={first.text_at("next").percent_encode()}")
    expect last.int_at("pours.size") == 1 and last.text_at("pours.0.id") == ids[0]
    expect stored_rows("pours_planned").map(row => copy row.value) == ["51"]
  })
}
