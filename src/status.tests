import sim { Sim }
import ./plan { Layer, Liters, Plan, ZonePlan }
import ./sample { at, fresh_load, pier, pour_truck, report, send }

test "a zone shows when it's ready for its next layer, and when that's due" {
  var pour = pier()
  pour_truck(edit pour, 10, 5000)
  expect show(pour, pour.now).zones[0] == ZoneView {
    zone: "north",
    state: :waiting_for_layer,
    layers_full: 1,
    liters_to_fill: 5000,
    ready_at: at(40),
    due: at(130),
  }
}

test "a patch that the permitted rise won't let be covered is warned of" {
  var pour = pier()
  pour_truck(edit pour, 0, 1000)
  pour_truck(edit pour, 91, 4000)
  expect show(pour, pour.now).warnings
    .has(:blocked_by_rise(PatchView { zone: "north", layer: 1, due: at(120) }))
}

// Up to three zones of two layers. The first few have been begun, none is full, and nothing is
// overdue. Its loads don't expire, so only the rate at which they come can make a patch miss.
fn random_begun_pour() -> Pour {
  layer = Layer { thickness_mm: 50 + 50 * Sim.below(12), cover_minutes: 120 }
  zones = List.filled_by(1 + Sim.below(3), zone => ZonePlan {
    name: "zone {zone}",
    liters: [Liters(41 + Sim.below(60)), Liters(1 + Sim.below(20))],
  })

  plan = Plan { ..pier().plan, load_life_minutes: 1000, layers: [layer, layer], zones }
  var pour = Pour(plan, at(0))
  begun = 1 + Sim.below(zones.size)
  for _ in 0..begun {
    _ = send(edit pour, fresh_load(edit pour, 1 + Sim.below(40)))
    pour.advance_to(pour.now + 5m * Sim.below(3))
  }

  for load in 0..begun { report(edit pour, load, pour.loads[load].delivery.liters) }
  pour.advance_to(pour.now + 5m * Sim.below(16))
  if Sim.below(2) == 0 { _ = fresh_load(edit pour, 1 + Sim.below(60)) }
  pour
}

// Concrete comes each minute at that rate, and is placed as soon as a zone can take it.
fn keep_pouring(edit pour: Pour, per_hour: Int, minutes: Int) {
  var load = 0, came = 0
  for minute in 0..=minutes {
    more = per_hour * minute / 60 - came
    if more > 0 { _ = fresh_load(edit pour, more) }
    came += more
    while load < pour.loads.size and pour.next_zone() is not none {
      if pour.loads[load].tally(pour.now).waiting == 0 {
        load += 1
      } else {
        report(edit pour, load, send(edit pour, load).2)
      }
    }

    pour.advance_to(pour.now + 1m)
  }
}

test "a miss is forecast just if one comes when the trucks keep to their rate" (_run: u16) {
  var pour = random_begun_pour()
  shown = show(pour, pour.now)
  begun = shown.zones.count(zone => zone.due is not none)
  keep_pouring(edit pour, shown.delivered_per_hour, minutes: 120)
  expect shown.warnings.any(it => it is :deliveries_behind(_) | :blocked_by_rise(_))
    == pour.zones[..begun].any(zone => zone.patches[0].is_overdue(pour.now))
}
