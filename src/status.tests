import sim { Sim }
import ./plan { Layer, Liters, Plan, ZonePlan }
import ./sample { at, fresh_load, pier, pour_truck, report, send, truck }

test "a zone shows when it's ready for its next layer, and when that's due" {
  var pour = pier()
  pour_truck(edit pour, 10, 5000)
  expect show(pour, pour.now).zones[0] == ZoneView {
    zone: "north",
    state: :waiting_for_layer,
    layers_full: 1,
    liters_to_fill: 5000,
    ready_at: at(40),
    due: at(130),
  }
}

test "a patch that the permitted rise won't let be covered is warned of" {
  var pour = pier()
  pour_truck(edit pour, 0, 1000)
  pour_truck(edit pour, 91, 4000)
  expect show(pour, pour.now).warnings
    .has(:blocked_by_rise(PatchView { zone: "north", layer: 1, due: at(120) }))
}

// The pier with two layers, and these volumes for north and perhaps south.
fn two_layers(volumes: List<List<Liters>>) -> Pour {
  plan = pier().plan
  zones =
    List.filled_by(volumes.size, i => ZonePlan { name: plan.zones[i].name, liters: volumes[i] })
  Pour(Plan { ..plan, layers: plan.layers[..2], zones }, at(0))
}

fn warnings_at(edit pour: Pour, minute: Int) -> List<Warning> {
  pour.advance_to(at(minute))
  show(pour, pour.now).warnings
}

// These are about a zone's first layer, which is due at minute 120.
fn first_patch(zone: Str) -> PatchView { PatchView { zone, layer: 1, due: at(120) } }

fn behind(zone: Str, needed: Int, expected: Int, by: Int) -> Warning {
  :deliveries_behind(Shortfall {
    zone,
    layer: 1,
    due: at(120),
    needed_by: at(by),
    liters_needed: needed,
    liters_expected: expected,
  })
}

test "a patch has to be full one rest before its deadline" {
  var pour = two_layers([[88_000, 8000]])
  for minute in 0..=90 by 10 {
    pour_truck(edit pour, minute, 8000)
    warned = warnings_at(edit pour, minute)
    match minute {
      0 => expect warned == [behind("north", needed: 88_000, expected: 32_000, by: 120)]
      20 => expect warned == [behind("north", needed: 64_000, expected: 56_000, by: 90)]
      // The first hour's rate counts the first truck, so just after these two it looks fast enough.
      30 | 40 => expect warned == []
      60 => expect warned == [behind("north", needed: 32_000, expected: 24_000, by: 90)]
      90 => expect warned == [behind("north", needed: 8000, expected: 0, by: 90)]
      else => expect warned is [:deliveries_behind(_)]
    }
  }

  expect warnings_at(edit pour, 91) == [:blocked_by_rise(first_patch("north"))]
}

test "that rest goes by the thickness of the layer above" {
  layers = [150, 600].map(thickness_mm => Layer { thickness_mm, cover_minutes: 120 })
  var pour = Pour(Plan { ..two_layers([[30_000, 1000]]).plan, layers }, at(0))
  pour_truck(edit pour, 0, 8000)
  expect warnings_at(edit pour, 10) == [behind("north", needed: 22_000, expected: 13_333, by: 60)]
}

test "trucks that fill a patch in time for its rest get no warning, and miss nothing" {
  var pour = two_layers([[88_000, 8000]])
  for minute in 0..=80 by 8 {
    pour_truck(edit pour, minute, 8000)
    if minute == 56 { expect warnings_at(edit pour, 60) == [] }
  }

  expect pour.zones[0].patches[0].filled_at == at(80)
  pour.advance_to(at(88))
  last = fresh_load(edit pour, 8000)
  pour.advance_to(at(110))
  report(edit pour, last, send(edit pour, last).2)
  expect pour.phase() is :complete and warnings_at(edit pour, 121) == []
}

// Each zone takes 40,000 liters and then 1,000. North gets its first 10,000 at minute 0.
fn two_begun_zones(south_begun: Int) -> Pour {
  var pour = two_layers([[40_000, 1000], [40_000, 1000]])
  _ = send(edit pour, fresh_load(edit pour, 10_000))
  pour.advance_to(at(south_begun))
  _ = send(edit pour, fresh_load(edit pour, 10_000))
  for load in [0, 1] { report(edit pour, load, 10_000) }
  pour
}

test "when two rests have to start at once, the later zone in the plan needs the liters of both" {
  var pour = two_begun_zones(south_begun: 0)
  expect warnings_at(edit pour, 10) == [behind("south", needed: 60_000, expected: 53_333, by: 90)]
}

test "a rest that can no longer start in time isn't counted toward another zone's" {
  var pour = two_begun_zones(south_begun: 20)
  pour.advance_to(at(90))
  _ = fresh_load(edit pour, 40_000)
  minute = each(90, 91)
  south = warnings_at(edit pour, minute).filter_map(it => {
    if it is :deliveries_behind(short) and short.zone == "south" {
      short.liters_needed
    } else {
      none
    }
  })

  expect south == if minute == 90 { [60_000] } else { [] }
}

fn near(zone: Str) -> Warning { :deadline_near(first_patch(zone)) }

// Both zones' first layers were filled at minute 0, and load 1 has stood untested since minute 40.
fn untested_truck_on_site() -> Pour {
  var pour = two_layers([[5000, 5000], [3000, 3000]])
  pour_truck(edit pour, 0, 8000)
  pour.advance_to(at(40))
  _ = pour.deliver(truck("T2", 8000, 40), "tom")
  pour
}

test "a deadline is near from exactly 20 minutes before it until it has passed" {
  var pour = untested_truck_on_site()
  pour.advance_to(at(100) - 1ms)
  expect show(pour, pour.now).warnings == []
  for minute in [100, 120] {
    expect warnings_at(edit pour, minute) == [near("north"), near("south")]
  }

  pour.advance_to(at(120) + 1ms)
  expect show(pour, pour.now).warnings
    == [:needs_decision(first_patch("north")), :needs_decision(first_patch("south"))]
}

test "a near deadline is warned of until its patch is covered, or the pour is stopped" {
  var pour = untested_truck_on_site()
  pour.advance_to(at(105))
  pour.approve(1, "tom", none)
  expect send(edit pour, 1) == (0, 1, 5000)
  expect warnings_at(edit pour, 105) == [near("north"), near("south")]
  report(edit pour, 1, 5000)
  expect warnings_at(edit pour, 105) == [near("south")]
  pour.stop("eve", "rain")
  expect warnings_at(edit pour, 105) == []
}

// Up to three zones of two layers. The first few have been begun, none is full, and nothing is
// overdue. Its loads don't expire, so only the rate at which they come can make a patch miss.
fn random_begun_pour() -> Pour {
  layer = Layer { thickness_mm: 50 + 50 * Sim.below(12), cover_minutes: 120 }
  zones = List.filled_by(1 + Sim.below(3), zone => ZonePlan {
    name: "zone {zone}",
    liters: [Liters(41 + Sim.below(60)), Liters(1 + Sim.below(20))],
  })

  plan = Plan { ..pier().plan, load_life_minutes: 1000, layers: [layer, layer], zones }
  var pour = Pour(plan, at(0))
  begun = 1 + Sim.below(zones.size)
  for _ in 0..begun {
    _ = send(edit pour, fresh_load(edit pour, 1 + Sim.below(40)))
    pour.advance_to(pour.now + 5m * Sim.below(3))
  }

  for load in 0..begun { report(edit pour, load, pour.loads[load].delivery.liters) }
  pour.advance_to(pour.now + 5m * Sim.below(16))
  if Sim.below(2) == 0 { _ = fresh_load(edit pour, 1 + Sim.below(60)) }
  pour
}

// Concrete comes each minute at that rate, and is placed as soon as a zone can take it.
fn keep_pouring(edit pour: Pour, per_hour: Int, minutes: Int) {
  var load = 0, came = 0
  for minute in 0..=minutes {
    more = per_hour * minute / 60 - came
    if more > 0 { _ = fresh_load(edit pour, more) }
    came += more
    while load < pour.loads.size and pour.next_zone() is not none {
      if pour.loads[load].tally(pour.now).waiting == 0 {
        load += 1
      } else {
        report(edit pour, load, send(edit pour, load).2)
      }
    }

    pour.advance_to(pour.now + 1m)
  }
}

test "a miss is forecast just if one comes when the trucks keep to their rate" (_run: u16) {
  var pour = random_begun_pour()
  shown = show(pour, pour.now)
  begun = shown.zones.count(zone => zone.due is not none)
  keep_pouring(edit pour, shown.delivered_per_hour, minutes: 120)
  expect shown.warnings.any(it => it is :deliveries_behind(_) | :blocked_by_rise(_))
    == pour.zones[..begun].any(zone => zone.patches[0].is_overdue(pour.now))
}
