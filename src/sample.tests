// What several modules' tests start from. Times are in minutes from the start of the pour.
import ./load { Delivery }
import ./plan { Layer, Liters, LitersToFill, Name, Plan, ZonePlan }
import ./pour { Pour }

pub fn at(minutes: Int) -> Moment { Moment.from_seconds(1_800_000_000) + 1m * minutes }

// A load lasts 90 minutes, a patch 120, and a zone rests for 30 between its layers. South stops a
// layer below north.
pub fn pier() -> Pour {
  layer = Layer { thickness_mm: 300, cover_minutes: 120 }
  plan = Plan {
    name: "Pier 4",
    load_life_minutes: 90,
    max_rise_mm_per_hour: 600,
    layers: [layer, layer, layer],
    zones: [
      ZonePlan { name: "north", liters: [5000, 5000, 2000] },
      ZonePlan { name: "south", liters: [3000, 3000] },
    ],
  }

  Pour(plan, at(0))
}

pub fn truck(ticket: Name, liters: Liters, batched: Int) -> Delivery {
  Delivery { ticket, liters, batched_at: at(batched) }
}

// Delivers a truck that has just been batched, approves it, and returns its position.
pub fn fresh_load(edit pour: Pour, liters: Liters) -> Int {
  load = pour.deliver(
    Delivery { ticket: "fresh {pour.loads.size}", liters, batched_at: pour.now },
    "tom",
  )
  pour.approve(load, "tom", none)
  load
}

// Assigns a load, and returns the zone, the layer and the liters.
pub fn send(edit pour: Pour, load: Int) -> (Int, Int, Int) {
  pour.assign(load, "fay", pour.now)
  assignment = pour.loads[load].assignment else panic("it was just assigned")
  (assignment.zone, assignment.layer, assignment.liters)
}

pub fn report(edit pour: Pour, load: Int, liters: Size, to_fill: LitersToFill? = none) {
  pour.report(load, pour.loads[load].assignment_number(), liters, "fay", none, to_fill)
}

// At that minute, a truck comes and is emptied wherever it's sent.
pub fn pour_truck(edit pour: Pour, minute: Int, liters: Liters) {
  pour.advance_to(at(minute))
  load = fresh_load(edit pour, liters)
  while pour.loads[load].tally(pour.now).waiting > 0 {
    (_, _, assigned) = send(edit pour, load)
    report(edit pour, load, assigned)
  }
}

// North has a patch that's overdue, and load 0 in it has been rejected. Load 1 is untested, 2 is
// approved, and 3 is assigned to south.
pub fn busy_pour() -> Pour {
  var pour = pier()
  pour_truck(edit pour, 0, 1000)
  pour.reject(0, "tom", none)
  pour.advance_to(at(121))
  _ = pour.deliver(truck("untested", 1000, 121), "tom")
  _ = fresh_load(edit pour, 1000)
  _ = send(edit pour, fresh_load(edit pour, 1000))
  pour
}

pub type Entry =
  | delivery
  | approval
  | rejection
  | discard
  | assignment
  | placement
  | measure
  | stop
  | decision
  | acceptance
  | revision
  | correction

// The busy pour, after `by` has made one more entry.
pub fn with_entry(entry: Entry, by: Str) -> Pour {
  var pour = busy_pour()
  match entry {
    :delivery => { _ = pour.deliver(truck("new", 1000, 121), by) }
    :approval => pour.approve(1, by, none)
    :rejection => pour.reject(2, by, none)
    :discard => pour.discard(2, 10, by, none)
    :assignment => {
      report(edit pour, 3, 0)
      pour.assign(2, by, pour.now)
    }
    :placement => pour.report(3, 1, 0, by, none)
    :measure => pour.report(3, 1, 0, by, none, liters_to_fill: 2000)
    :stop => pour.stop(by, "rain")
    :decision => pour.decide(0, 0, 30, by, "still plastic")
    :acceptance => pour.accept(0, by, "cores are sound")
    :revision => pour.revise(1, 1, 3100, by, "wider form")
    :correction => pour.correct(2, 1200, by, "mistyped")
  }

  pour
}
