// Compares a pour with a slow model that's written from SPEC.md and NOTES.md. The model keeps only
// what happened, in whole minutes, and works everything out again from that.
import sim { Sim }
import ./plan { Layer, Plan, ZonePlan }
import ./pour { Pour }
import ./record
import ./refusal
import ./sample { at, truck }
import ./status

const zone_names: List<Text> = ["a", "b", "c"]
const volumes: List<List<Int>> = [[4, 3, 2], [2, 5, 1], [3]]
const cover_minutes: List<Int> = [60, 90, 40]
const rest_minutes: List<Int> = [0, 10, 20]
const life_minutes = 45

fn small_pour() -> Pour {
  plan = Plan {
    name: "small",
    load_life_minutes: life_minutes,
    max_rise_mm_per_hour: 600,
    layers: [
      Layer { thickness_mm: 500, cover_minutes: 60 },
      Layer { thickness_mm: 100, cover_minutes: 90 },
      Layer { thickness_mm: 200, cover_minutes: 40 },
    ],
    zones: [
      ZonePlan { name: "a", liters: [4, 3, 2] },
      ZonePlan { name: "b", liters: [2, 5, 1] },
      ZonePlan { name: "c", liters: [3] },
    ],
  }

  Pour(plan, at(0))
}

data Sent { load: Int, zone: Int, layer: Int, liters: Int, minute: Int }
data Poured { sent: Sent, liters: Int, minute: Int }
data Decided { zone: Int, layer: Int, missed: Int, new_due: Int, placements_before: Int }

data Truck {
  liters: Int,
  batched: Int,
  arrived: Int,
  thrown_out: Int = 0,
  is_approved: Bool,
  is_rejected: Bool = false,
}

type Model {
  minute: Int = 0,
  trucks: List<Truck> = [],
  open: List<Sent> = [],
  poured: List<Poured> = [],
  decided: List<Decided> = [],
}

fn Poured.is_in(self, zone: Int, layer: Int) -> Bool {
  @liters > 0 and @sent.zone == zone and @sent.layer == layer
}

fn Model.room(self, zone: Int, layer: Int) -> Int {
  volumes[zone][layer] - @poured.filter(it => it.is_in(zone, layer)).sum(it => it.liters)
}

fn Model.due(self, zone: Int, layer: Int) -> Int? {
  if @room(zone, min(layer + 1, volumes[zone].size - 1)) == 0 { return none }
  decision = @decided.last_where(it => it.zone == zone and it.layer == layer)
  var limits = @poured[(decision?.placements_before else 0)..]
    .filter(it => it.is_in(zone, layer))
    .map(it => it.sent.minute + cover_minutes[layer])
  if decision is some(latest) { limits.push(latest.new_due) }
  limits.min()
}

// Each overdue patch's zone, layer and deadline.
fn Model.overdue(self) -> List<(Int, Int, Int)> {
  var found = List<(Int, Int, Int)>()
  for zone, column in volumes {
    for layer in 0..column.size {
      if @due(zone, layer) is some(due) and due < @minute { found.push((zone, layer, due)) }
    }
  }

  found
}

fn Model.is_held(self, zone: Int) -> Bool { @overdue().any(patch => patch.0 == zone) }

fn Model.next_patch(self) -> (Int, Int)? {
  for layer in 0..3 {
    unfinished = [0, 1, 2].filter(zone => layer < volumes[zone].size and @room(zone, layer) > 0)
    if unfinished.is_empty() { continue }
    free = unfinished.filter(zone => {
      rested = @poured.all(it => {
        not it.is_in(zone, layer - 1) or it.minute + rest_minutes[layer] <= @minute
      })

      rested and not @is_held(zone) and not @open.any(sent => sent.zone == zone)
    })

    chosen = try free.min_by(zone => {
      List.filled_by(layer + 1, lower => @due(zone, lower) else Int.max_value()).min() else 0
    })

    return (chosen, layer)
  }

  none
}

fn Model.placed(self, load: Int) -> Int {
  @poured.filter(it => it.sent.load == load).sum(it => it.liters)
}

fn Model.is_out(self, load: Int) -> Bool { @open.any(sent => sent.load == load) }

fn Model.waiting(self, load: Int) -> Int {
  Truck { liters, batched, thrown_out, is_rejected, .. } = @trucks[load]
  is_bad = is_rejected or @minute >= batched + life_minutes
  if is_bad and not @is_out(load) { 0 } else { liters - thrown_out - @placed(load) }
}

// Returns whether the pour allowed it.
fn allows(action: fn() fails refusal.Refusal) -> Bool {
  action() catch _ { return false }
  true
}

fn Model.deliver(edit self, edit pour: Pour) {
  liters = 1 + Sim.below(6)
  (batched, is_approved) = (@minute - 5 * Sim.below(6), Sim.below(8) > 0)
  load = pour.deliver(truck("T{@trucks.size}", liters, batched), "tom")
  if is_approved { pour.approve(load, "tom", none) }
  @trucks.push(Truck { liters, batched, arrived: @minute, is_approved })
}

fn Model.assign(edit self, edit pour: Pour, load: Int) {
  was_allowed = allows(() => pour.assign(load, "fay"))
  is_usable = @trucks[load].is_approved and not @is_out(load) and @waiting(load) > 0
  expect was_allowed == (is_usable and @next_patch() is not none)
  if was_allowed and @next_patch() is some((zone, layer)) {
    liters = min(@waiting(load), @room(zone, layer))
    expect pour.loads[load].assignment is some(made)
      and made.zone == zone
      and made.layer == layer
      and made.liters == liters
    @open.push(Sent { load, zone, layer, liters, minute: @minute })
  }
}

fn Model.report(edit self, edit pour: Pour) {
  if @open.is_empty() { return }
  which = Sim.below(@open.size)
  sent = copy @open[which]
  liters = if Sim.below(3) > 0 { sent.liters } else { Sim.below(sent.liters + 2) }
  number = 1 + @poured.count(it => it.sent.load == sent.load)
  was_allowed = allows(() => pour.report(sent.load, number, liters, "fay", none))
  expect was_allowed == (liters == 0 or (liters <= sent.liters and not @is_held(sent.zone)))
  if was_allowed {
    @poured.push(Poured { sent: @open.remove(which), liters, minute: @minute })
  }
}

fn Model.decide(edit self, edit pour: Pour) {
  (zone, layer, minutes) = (Sim.below(3), Sim.below(3), 10 + 50 * Sim.below(4))
  overdue = @overdue().filter(patch => patch.0 == zone and patch.1 == layer)
  expect allows(() => pour.decide(zone, layer, minutes, "eve", "go on")) == not overdue.is_empty()
  for (_, _, missed) in overdue {
    new_due = @minute + minutes
    @decided.push(Decided { zone, layer, missed, new_due, placements_before: @poured.size })
  }
}

fn Model.take_step(edit self, edit pour: Pour) {
  load = @trucks.size - 1 - Sim.below(min(@trucks.size, 3))
  match Sim.below(20) {
    0..=2 => @deliver(edit pour)
    3..=7 => @assign(edit pour, load)
    8..=10 => @report(edit pour)
    11..=14 => @decide(edit pour)
    15 => {
      expect allows(() => pour.reject(load, "tom", none)) == not @trucks[load].is_rejected
      @trucks[load].is_rejected = true
    }
    16 => {
      was_allowed = allows(() => pour.discard(load, 2, "fay", none))
      expect was_allowed == (not @is_out(load) and @waiting(load) >= 2)
      if was_allowed { @trucks[load].thrown_out += 2 }
    }
    else => {
      @minute += 5 * Sim.below(5)
      pour.advance_to(at(@minute))
    }
  }
}

fn Model.expect_same_record(self, pour: Pour) {
  shown = record.show(pour)
  for load, view in shown.loads {
    expect (view.liters.placed, view.liters.waiting) == (@placed(load), @waiting(load))
    expect view.placements.map(it => (copy it.zone, it.layer, it.liters))
      == @poured
        .filter(it => it.sent.load == load)
        .map(it => (copy zone_names[it.sent.zone], it.sent.layer + 1, it.liters))
  }

  missed = @decided.map(it => (it.zone, it.layer, it.missed)) + @overdue()
  expect shown.missed_deadlines.map(it => (copy it.zone, it.layer, it.due)).sorted()
    == missed.map(((zone, layer, due)) => (copy zone_names[zone], layer + 1, at(due))).sorted()
  expect status.show(pour).warnings.count(it => it is :needs_decision(_)) == @overdue().size
}

// Once trucks have stopped coming, a patch that the concrete on site can't cover is warned of.
fn Model.expect_warnings(self, pour: Pour) {
  if @trucks.any(it => @minute - it.arrived < 60) { return }
  on_site = List.filled_by(@trucks.size, load => @waiting(load)).sum()
  warnings = status.show(pour).warnings
  for zone, column in volumes {
    for layer in 0..column.size {
      due = @due(zone, layer) else continue
      if due < @minute or @room(zone, min(layer + 1, column.size - 1)) <= on_site { continue }
      expect warnings.any(warning => {
        warning is :deliveries_behind(short)
          and short.zone == zone_names[zone]
          and short.layer == layer + 1
      })
    }
  }
}

test "a pour agrees with the model" (_run: u16) {
  var pour = small_pour(), model = Model {}
  model.deliver(edit pour)
  for _ in 0..300 {
    model.take_step(edit pour)
    model.expect_same_record(pour)
    model.expect_warnings(pour)
  }
}
