// What several modules' tests start from. Times are in minutes from the start of the pour.
import ./load { Delivery }
import ./plan { Layer, Liters, Name, Plan, ZonePlan }
import ./pour { Pour }

pub fn at(minutes: Int) -> Moment { Moment.from_seconds(1_800_000_000) + 1m * minutes }

// A load lasts 90 minutes, a patch 120, and a zone rests for 30 between its layers. South stops a
// layer below north.
pub fn pier() -> Pour {
  layer = Layer { thickness_mm: 300, cover_minutes: 120 }
  plan = Plan {
    name: "Pier 4",
    load_life_minutes: 90,
    max_rise_mm_per_hour: 600,
    layers: [layer, layer, layer],
    zones: [
      ZonePlan { name: "north", liters: [5000, 5000, 2000] },
      ZonePlan { name: "south", liters: [3000, 3000] },
    ],
  }

  Pour(plan, at(0))
}

pub fn truck(ticket: Name, liters: Liters, batched: Int) -> Delivery {
  Delivery { ticket, liters, batched_at: at(batched) }
}

// Delivers a truck that has just been batched, approves it, and returns its position.
pub fn fresh_load(edit pour: Pour, liters: Liters) -> Int {
  load = pour.deliver(
    Delivery { ticket: "fresh {pour.loads.size}", liters, batched_at: pour.now },
    "tom",
  )
  pour.approve(load, "tom", none)
  load
}

// Assigns a load, and returns the zone, the layer and the liters.
pub fn send(edit pour: Pour, load: Int) -> (Int, Int, Int) {
  pour.assign(load, "fay")
  assignment = pour.loads[load].assignment else panic("it was just assigned")
  (assignment.zone, assignment.layer, assignment.liters)
}

pub fn report(edit pour: Pour, load: Int, liters: Size) {
  pour.report(load, pour.loads[load].assignment_number(), liters, "fay", none)
}

// At that minute, a truck comes and is emptied wherever it's sent.
pub fn pour_truck(edit pour: Pour, minute: Int, liters: Liters) {
  pour.advance_to(at(minute))
  load = fresh_load(edit pour, liters)
  while pour.loads[load].tally(pour.now).waiting > 0 {
    (_, _, assigned) = send(edit pour, load)
    report(edit pour, load, assigned)
  }
}
