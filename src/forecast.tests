import ./plan { Layer, Plan }
import ./sample { at, fresh_load, pier, pour_truck, report, send, truck }

expect forecasts(pier()).is_empty()

test "a deadline needs the rest of its layer, its cover, and the covers that are due sooner" {
  var pour = pier()
  pour_truck(edit pour, 0, 5000)
  pour_truck(edit pour, 10, 1000)
  expect forecasts(pour).map(it => (it.deadline.zone, it.deadline.due, it.outlook.needed))
    == [(0, at(120), 2000 + 5000), (1, at(130), 2000 + 5000 + 3000)]
}

test "a top patch only needs its own concrete" {
  var pour = pier()
  pour_truck(edit pour, 0, 8000)
  pour_truck(edit pour, 30, 6000)
  expect forecasts(pour).map(it => (it.deadline.zone, it.deadline.layer, it.outlook.needed))
    == [(1, 0, 2000), (0, 1, 2000 + 2000), (1, 1, 2000 + 2000)]
}

fn short_zones(pour: Pour) -> List<Int> {
  forecasts(pour).filter(it => it.outlook.is_short()).map(it => Int(it.deadline.zone))
}

test "deliveries fall behind when trucks stop coming, and catch up when one does" {
  var pour = pier()
  pour_truck(edit pour, 0, 8000)
  expect liters_per_hour(pour) == 16_000 and short_zones(pour) == []
  pour.advance_to(at(59))
  expect liters_per_hour(pour) == 8135 and short_zones(pour) == []
  pour.advance_to(at(60))
  expect liters_per_hour(pour) == 0 and short_zones(pour) == [0, 1]

  pour.advance_to(at(90))
  load = fresh_load(edit pour, 5000)
  expect forecasts(pour)[1].outlook.expected == 5000 + 2500 and short_zones(pour) == [1]

  // Neither a rejected truck nor one that came too late is any help.
  pour.reject(load, "tom", none)
  _ = pour.deliver(truck("stale", 9000, 0), "tom")
  expect forecasts(pour)[0].outlook.expected == 0
}

test "a patch that's filled too slowly can't be covered within the permitted rise" {
  var pour = pier()
  pour_truck(edit pour, 0, 1000)
  pour.advance_to(at(90))
  expect not forecasts(pour)[0].is_blocked_by_rise
  pour.advance_to(at(91))
  expect forecasts(pour)[0].is_blocked_by_rise
  pour_truck(edit pour, 91, 4000)
  expect forecasts(pour)[0].is_blocked_by_rise
}

test "a patch can't be covered while another zone rests below its cover" {
  // The middle layer sets in 20 minutes, and the top one can go on 10 minutes after it.
  layers = [
    Layer { thickness_mm: 300, cover_minutes: 120 },
    Layer { thickness_mm: 300, cover_minutes: 20 },
    Layer { thickness_mm: 100, cover_minutes: 120 },
  ]

  // North's middle patch is due at 50. South has to fill its own first, and rests until 50 or 51.
  south_filled = each(20, 21)
  var pour = Pour(Plan { ..pier().plan, layers }, at(0))
  pour_truck(edit pour, 0, 5000)
  pour_truck(edit pour, south_filled, 3000)
  pour_truck(edit pour, 30, 5000)
  first = forecasts(pour)[0]
  expect first.deadline == Deadline { due: at(50), zone: 0, layer: 1 }
  expect first.is_blocked_by_rise == (south_filled == 21)
}

test "none of a spoiled load counts as on site, not even its open assignment" {
  var pour = pier()
  load = fresh_load(edit pour, 8000)
  _ = send(edit pour, load)
  expect liters_on_site(pour, heights: [1, 1]) == 8000
  if each(false, true) { pour.reject(load, "tom", none) } else { pour.advance_to(at(90)) }
  expect liters_on_site(pour, heights: [1, 1]) == 0
  report(edit pour, load, 0)
  expect liters_on_site(pour, heights: [1, 1]) == 0
}

test "liters that were entered by mistake, and discarded, don't hide that deliveries are behind" {
  var pour = pier()
  pour_truck(edit pour, 0, 8000)
  pour.advance_to(at(70))
  load = pour.deliver(truck("800 liters", 80_000, 70), "tom")
  pour.discard(load, 79_200, "fay", "entered by mistake")
  expect short_zones(pour) == [0, 1]
}

test "corrected liters count as having come when their truck did" {
  var pour = pier()
  load = fresh_load(edit pour, 800)
  pour.advance_to(at(40))
  pour.correct(load, 8000, "tom", "typo")
  expect liters_per_hour(pour) == 12_000 and liters_on_site(pour, heights: [1, 1]) == 8000
  pour.advance_to(at(60))
  expect liters_per_hour(pour) == 0
}

test "a load that will expire while the zones rest won't cover them" {
  var pour = pier()
  load = fresh_load(edit pour, 16_000)

  // The load expires at 90, and the zones rest until 89 or 90.
  filled = each(59, 60)
  pour.advance_to(at(filled))
  for _ in pour.plan.zones { report(edit pour, load, send(edit pour, load).2) }
  pour.advance_to(at(60))
  expect short_zones(pour) == if filled == 59 { [] } else { [0, 1] }
}

test "concrete that's going into one zone won't cover another" {
  var pour = pier()
  pour_truck(edit pour, 0, 8000)
  pour.advance_to(at(30))
  expect send(edit pour, fresh_load(edit pour, 1000)) == (0, 1, 1000)
  expect send(edit pour, fresh_load(edit pour, 4000)) == (1, 1, 3000)

  pour.advance_to(at(90))
  north = forecasts(pour)[0]
  expect (north.deadline.zone, north.outlook.needed, north.outlook.expected)
    == (0, 5000, 1000 + 1000)
}
