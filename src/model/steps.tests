// The steps that drive a real pour and the model together. Each tries something on the pour,
// expects it to be allowed just if the model says so, and then notes it in the model.
import sim { Sim }
import ../plan { LitersToFill }
import ../pour { Pour }
import ../refusal
import ../sample { at, truck }
import ./answers { Corrected, Decided, Model, Poured, Revised, Sent, Truck }

// The other steps need a truck to choose, so a run begins with this one.
pub fn deliver_first_truck(edit model: Model, edit pour: Pour) { model.deliver(edit pour) }

pub fn take_random_step(edit model: Model, edit pour: Pour) { model.take_step(edit pour) }

pub fn try_to_stop(edit model: Model, edit pour: Pour) { model.stop(edit pour) }

// Returns whether the pour allowed it.
fn allows(action: fn() fails refusal.Refusal) -> Bool {
  action() catch _ { return false }
  true
}

fn Model.deliver(edit self, edit pour: Pour) {
  liters = 1 + Sim.below(6)
  (batched, is_approved) = (@minute - 5 * Sim.below(6), Sim.below(8) > 0)
  load = pour.deliver(truck("T{@trucks.size}", liters, batched), "tom")
  if is_approved { pour.approve(load, "tom", none) }
  @trucks.push(Truck { liters, batched, arrived: @minute, is_approved })
}

fn Model.assign(edit self, edit pour: Pour, load: Int) {
  was_allowed = allows(() => pour.assign(load, "fay", @clock()))
  is_usable = @trucks[load].is_approved and not @is_out(load) and @waiting(load) > 0
  expect was_allowed == (is_usable and @next_patch() is not none and @set_back <= 60s)
  if was_allowed and @next_patch() is some((zone, layer)) {
    liters = min(@waiting(load), @room(zone, layer))
    expect pour.loads[load].assignment is some(made)
      and made.zone == zone
      and made.layer == layer
      and made.liters == liters
    sets_at = @minute + @setup.cover_minutes[layer]
    limit = min(sets_at, @zone_due(zone) else sets_at)
    @open.push(Sent { load, zone, layer, liters, minute: @minute, limit })
  }
}

fn Model.report(edit self, edit pour: Pour) {
  if @open.is_empty() { return }
  which = Sim.below(@open.size)
  sent = copy @open[which]
  is_measured = Sim.below(3) == 0
  most = if is_measured { @waiting(sent.load) } else { sent.liters }
  liters = if Sim.below(3) > 0 { sent.liters } else { Sim.below(most + 2) }

  // A measure is mostly close to what was expected.
  expected = max(@room(sent.zone, sent.layer) - liters + Sim.below(3) - 1, 0)
  to_fill: LitersToFill? = if not is_measured {
    none
  } else if Sim.below(4) == 0 {
    0
  } else {
    expected
  }

  number = 1 + @poured.count(it => it.sent.load == sent.load)
  was_allowed = allows(() => pour.report(sent.load, number, liters, "fay", none, to_fill))
  expect was_allowed
    == ((liters == 0 and not is_measured) or (liters <= most and not @has_overdue(sent.zone)))
  if was_allowed {
    is_late = liters > 0 and @has_lapsed(sent)
    @poured.push(Poured { sent: @open.remove(which), liters, to_fill, minute: @minute, is_late })
  }
}

fn Model.decide(edit self, edit pour: Pour) {
  (zone, layer) = (Sim.below(@setup.volumes.size), Sim.below(@setup.cover_minutes.size))
  minutes = 10 + 50 * Sim.below(4)
  overdue = @overdue().filter(patch => patch.0 == zone and patch.1 == layer)
  expect allows(() => pour.decide(zone, layer, minutes, "eve", "go on")) == not overdue.is_empty()
  for (_, _, missed) in overdue {
    new_due = @minute + minutes
    @decided.push(Decided { zone, layer, missed, new_due, placements_before: @poured.size })
  }
}

// The engineer mostly tries a patch that's in doubt, and often for about what's in it.
fn Model.revise(edit self, edit pour: Pour) {
  doubts = @doubts()
  (zone, layer) = if doubts.is_empty() or Sim.below(4) == 0 {
    (Int(Sim.below(@setup.volumes.size)), Int(Sim.below(@setup.cover_minutes.size)))
  } else {
    doubts[Sim.below(doubts.size)]
  }

  placed = @liters_in(zone, layer)
  liters = max(1, placed - 1 + Sim.below(if Sim.below(2) == 0 { 3 } else { 8 }))
  was_allowed = allows(() => pour.revise(zone, layer, liters, "eve", "resurveyed"))
  expect was_allowed
    == (layer < @setup.volumes[zone].size
      and @filled(zone, layer) is none
      and not @open.any(sent => sent.zone == zone and sent.layer == layer)
      and liters >= placed
      and not @has_overdue(zone))
  if was_allowed {
    @revised.push(Revised { zone, layer, liters, minute: @minute, placements_before: @poured.size })
  }
}

fn Model.reject(edit self, edit pour: Pour, load: Int) {
  was_allowed = allows(() => pour.reject(load, "tom", none))
  expect was_allowed == (@trucks[load].rejected is none)
  if not was_allowed { return }
  @trucks[load].rejected = @minute
  zones = @poured.filter(it => it.sent.load == load and it.liters > 0).map(it => it.sent.zone)
  for edit sent in @open {
    if zones.has(sent.zone) { sent.cut_short = sent.cut_short else @minute }
  }
}

// The engineer mostly tries a load that's been warned of.
fn Model.accept(edit self, edit pour: Pour) {
  bad = @rejected_in_pier()
  load = if bad.is_empty() or Sim.below(4) == 0 {
    Sim.below(@trucks.size)
  } else {
    bad[Sim.below(bad.size)].sent.load
  }

  was_allowed = allows(() => pour.accept(load, "eve", "cores are sound"))
  expect was_allowed == (bad.any(it => it.sent.load == load) and not @is_out(load))
  if was_allowed { @trucks[load].accepted = @minute }
}

// It's mostly one of the last trucks that's corrected, and now and then a much older one.
fn Model.correct(edit self, edit pour: Pour, recent: Int) {
  load = if Sim.below(4) == 0 { Sim.below(@trucks.size) } else { recent }
  liters = 1 + Sim.below(9)
  assigned = @open.filter(sent => sent.load == load).sum(sent => sent.liters)
  was_allowed = allows(() => pour.correct(load, liters, "tom", "mistyped"))
  expect was_allowed
    == (liters != @delivered(load)
      and liters >= @placed(load) + @trucks[load].thrown_out + assigned)
  if was_allowed { @corrected.push(Corrected { load, liters, minute: @minute }) }
}

fn Model.stop(edit self, edit pour: Pour) {
  was_allowed = allows(() => pour.stop("eve", "rain"))
  expect was_allowed == (@stopped is none and not @is_complete())
  if was_allowed { @stopped = @minute }
}

fn Model.take_step(edit self, edit pour: Pour) {
  load = @trucks.size - 1 - Sim.below(min(@trucks.size, 3))
  match Sim.below(27) {
    0..=2 => @deliver(edit pour)
    3..=7 => @assign(edit pour, load)
    8..=10 => @report(edit pour)
    11..=14 => @decide(edit pour)
    15 => @reject(edit pour, load)
    16 => {
      was_allowed = allows(() => pour.discard(load, 2, "fay", none))
      expect was_allowed == (not @is_out(load) and @waiting(load) >= 2)
      if was_allowed { @trucks[load].thrown_out += 2 }
    }
    17 => @reject(edit pour, Sim.below(@trucks.size))
    18..=19 => @accept(edit pour)
    20..=21 => @revise(edit pour)
    22..=23 => @correct(edit pour, load)
    else => {
      @minute += 5 * Sim.below(5)
      pour.advance_to(at(@minute))
      pour.advance_to(at(@minute - 30))  // Setting the clock back doesn't move the pour's time.
      @set_back = if Sim.below(5) > 0 { 0s } else { [60s, 60_001ms, 30m][Sim.below(3)] }
    }
  }
}
