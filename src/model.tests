// Takes a pour and a slow model of it through the same random steps, and compares them after each.
import sim { Sim }
import ./forecast
import ./model/answers {
  Corrected, Decided, Model, Poured, Revised, Sent, Setup, Truck, zone_names,
}
import ./plan { LitersToFill }
import ./pour { Pour }
import ./record
import ./refusal
import ./sample { at, report, truck }
import ./status

const small_setup = Setup {
  volumes: [[4, 3, 2], [2, 5, 1], [3]],
  cover_minutes: [60, 90, 40],
  rest_minutes: [50, 10, 20],
  life_minutes: 45,
  rise_per_minute: 10,
  tolerance_percent: 0,
}

// Its times are multiples of five minutes, as the steps' are, so that they often tie. Some of its
// volumes are large enough to be a liter or two off and still within tolerance.
fn random_setup() -> Setup {
  (zones, layers) = (1 + Sim.below(4), 1 + Sim.below(4))
  tallest = Sim.below(zones)
  cover_minutes = List.filled_by(layers, _ => 20 + 20 * Sim.below(5))
  Setup {
    volumes: List.filled_by(zones, zone => {
      List.filled_by(
        if zone == tallest { layers } else { 1 + Sim.below(layers) },
        _ => 1 + Sim.below(if Sim.below(2) == 0 { 6 } else { 12 }),
      )
    }),
    rest_minutes: List.filled_by(
      layers,
      layer => 5 + 5 * Sim.below(cover_minutes[max(layer - 1, 0)] / 5 - 1),
    ),
    cover_minutes,
    life_minutes: 30 + 30 * Sim.below(4),
    rise_per_minute: 1 + Sim.below(20),
    tolerance_percent: if Sim.below(2) == 0 { 20 } else { Sim.below(20) },
  }
}

// Returns whether the pour allowed it.
fn allows(action: fn() fails refusal.Refusal) -> Bool {
  action() catch _ { return false }
  true
}

fn Model.deliver(edit self, edit pour: Pour) {
  liters = 1 + Sim.below(6)
  (batched, is_approved) = (@minute - 5 * Sim.below(6), Sim.below(8) > 0)
  load = pour.deliver(truck("T{@trucks.size}", liters, batched), "tom")
  if is_approved { pour.approve(load, "tom", none) }
  @trucks.push(Truck { liters, batched, arrived: @minute, is_approved })
}

fn Model.assign(edit self, edit pour: Pour, load: Int) {
  was_allowed = allows(() => pour.assign(load, "fay", @clock()))
  is_usable = @trucks[load].is_approved and not @is_out(load) and @waiting(load) > 0
  expect was_allowed == (is_usable and @next_patch() is not none and @set_back <= 60s)
  if was_allowed and @next_patch() is some((zone, layer)) {
    liters = min(@waiting(load), @room(zone, layer))
    expect pour.loads[load].assignment is some(made)
      and made.zone == zone
      and made.layer == layer
      and made.liters == liters
    sets_at = @minute + @setup.cover_minutes[layer]
    limit = min(sets_at, @zone_due(zone) else sets_at)
    @open.push(Sent { load, zone, layer, liters, minute: @minute, limit })
  }
}

fn Model.report(edit self, edit pour: Pour) {
  if @open.is_empty() { return }
  which = Sim.below(@open.size)
  sent = copy @open[which]
  is_measured = Sim.below(3) == 0
  most = if is_measured { @waiting(sent.load) } else { sent.liters }
  liters = if Sim.below(3) > 0 { sent.liters } else { Sim.below(most + 2) }

  // A measure is mostly close to what was expected.
  expected = max(@room(sent.zone, sent.layer) - liters + Sim.below(3) - 1, 0)
  to_fill: LitersToFill? = if not is_measured {
    none
  } else if Sim.below(4) == 0 {
    0
  } else {
    expected
  }

  number = 1 + @poured.count(it => it.sent.load == sent.load)
  was_allowed = allows(() => pour.report(sent.load, number, liters, "fay", none, to_fill))
  expect was_allowed
    == ((liters == 0 and not is_measured) or (liters <= most and not @has_overdue(sent.zone)))
  if was_allowed {
    is_late = liters > 0 and @has_lapsed(sent)
    @poured.push(Poured { sent: @open.remove(which), liters, to_fill, minute: @minute, is_late })
  }
}

fn Model.decide(edit self, edit pour: Pour) {
  (zone, layer) = (Sim.below(@setup.volumes.size), Sim.below(@setup.cover_minutes.size))
  minutes = 10 + 50 * Sim.below(4)
  overdue = @overdue().filter(patch => patch.0 == zone and patch.1 == layer)
  expect allows(() => pour.decide(zone, layer, minutes, "eve", "go on")) == not overdue.is_empty()
  for (_, _, missed) in overdue {
    new_due = @minute + minutes
    @decided.push(Decided { zone, layer, missed, new_due, placements_before: @poured.size })
  }
}

// The engineer mostly tries a patch that's in doubt, and often for about what's in it.
fn Model.revise(edit self, edit pour: Pour) {
  doubts = @doubts()
  (zone, layer) = if doubts.is_empty() or Sim.below(4) == 0 {
    (Int(Sim.below(@setup.volumes.size)), Int(Sim.below(@setup.cover_minutes.size)))
  } else {
    doubts[Sim.below(doubts.size)]
  }

  placed = @liters_in(zone, layer)
  liters = max(1, placed - 1 + Sim.below(if Sim.below(2) == 0 { 3 } else { 8 }))
  was_allowed = allows(() => pour.revise(zone, layer, liters, "eve", "resurveyed"))
  expect was_allowed
    == (layer < @setup.volumes[zone].size
      and @filled(zone, layer) is none
      and not @open.any(sent => sent.zone == zone and sent.layer == layer)
      and liters >= placed
      and not @has_overdue(zone))
  if was_allowed {
    @revised.push(Revised { zone, layer, liters, minute: @minute, placements_before: @poured.size })
  }
}

fn Model.reject(edit self, edit pour: Pour, load: Int) {
  was_allowed = allows(() => pour.reject(load, "tom", none))
  expect was_allowed == (@trucks[load].rejected is none)
  if not was_allowed { return }
  @trucks[load].rejected = @minute
  zones = @poured.filter(it => it.sent.load == load and it.liters > 0).map(it => it.sent.zone)
  for edit sent in @open {
    if zones.has(sent.zone) { sent.cut_short = sent.cut_short else @minute }
  }
}

// The engineer mostly tries a load that's been warned of.
fn Model.accept(edit self, edit pour: Pour) {
  bad = @rejected_in_pier()
  load = if bad.is_empty() or Sim.below(4) == 0 {
    Sim.below(@trucks.size)
  } else {
    bad[Sim.below(bad.size)].sent.load
  }

  was_allowed = allows(() => pour.accept(load, "eve", "cores are sound"))
  expect was_allowed == (bad.any(it => it.sent.load == load) and not @is_out(load))
  if was_allowed { @trucks[load].accepted = @minute }
}

// It's mostly one of the last trucks that's corrected, and now and then a much older one.
fn Model.correct(edit self, edit pour: Pour, recent: Int) {
  load = if Sim.below(4) == 0 { Sim.below(@trucks.size) } else { recent }
  liters = 1 + Sim.below(9)
  assigned = @open.filter(sent => sent.load == load).sum(sent => sent.liters)
  was_allowed = allows(() => pour.correct(load, liters, "tom", "mistyped"))
  expect was_allowed
    == (liters != @delivered(load)
      and liters >= @placed(load) + @trucks[load].thrown_out + assigned)
  if was_allowed { @corrected.push(Corrected { load, liters, minute: @minute }) }
}

fn Model.stop(edit self, edit pour: Pour) {
  was_allowed = allows(() => pour.stop("eve", "rain"))
  expect was_allowed == (@stopped is none and not @is_complete())
  if was_allowed { @stopped = @minute }
}

fn Model.take_step(edit self, edit pour: Pour) {
  load = @trucks.size - 1 - Sim.below(min(@trucks.size, 3))
  match Sim.below(27) {
    0..=2 => @deliver(edit pour)
    3..=7 => @assign(edit pour, load)
    8..=10 => @report(edit pour)
    11..=14 => @decide(edit pour)
    15 => @reject(edit pour, load)
    16 => {
      was_allowed = allows(() => pour.discard(load, 2, "fay", none))
      expect was_allowed == (not @is_out(load) and @waiting(load) >= 2)
      if was_allowed { @trucks[load].thrown_out += 2 }
    }
    17 => @reject(edit pour, Sim.below(@trucks.size))
    18..=19 => @accept(edit pour)
    20..=21 => @revise(edit pour)
    22..=23 => @correct(edit pour, load)
    else => {
      @minute += 5 * Sim.below(5)
      pour.advance_to(at(@minute))
      pour.advance_to(at(@minute - 30))  // Setting the clock back doesn't move the pour's time.
      @set_back = if Sim.below(5) > 0 { 0s } else { [60s, 60_001ms, 30m][Sim.below(3)] }
    }
  }
}

fn Model.expect_same_record(self, pour: Pour) {
  shown = record.show(pour)
  for load, view in shown.loads {
    expect (view.liters.placed, view.liters.waiting) == (@placed(load), @waiting(load))
    expect view.liters.delivered == @delivered(load) and view.corrections == @corrections(load)
    expect view.condition.name == @condition(load)
    expect view.acceptance?.at == @trucks[load].accepted.map(minute => at(minute))
    expect view.discards.sum(it => Int(it.liters)) == @trucks[load].thrown_out
    expect view.placements.map(it => (copy it.zone, it.layer, it.liters, it.is_late))
      == @poured
        .filter(it => it.sent.load == load)
        .map(it => (copy zone_names[it.sent.zone], it.sent.layer + 1, it.liters, it.is_late))
    expect view.placements.map(it => it.liters_to_fill)
      == @poured.filter(it => it.sent.load == load).map(it => it.to_fill)
    expect view.open_assignment?.place_by
      == @open.first_where(sent => sent.load == load).map(sent => at(@place_by(sent)))
  }

  expect shown.patches == @patches().map(((zone, layer)) => @patch_record(zone, layer))
  expect shown.at == at(@minute) and shown.phase == @phase()
  expect shown.stopped?.at == @stopped.map(minute => at(minute))
  missed = @decided.map(it => (it.zone, it.layer, it.missed)) + @overdue()
  expect shown.missed_deadlines.map(it => it.due).is_sorted()
  expect shown.missed_deadlines.map(it => (copy it.zone, it.layer, it.due)).sorted()
    == missed.map(((zone, layer, due)) => (copy zone_names[zone], layer + 1, at(due))).sorted()
  expect status.show(pour, @clock()).warnings.count(it => it is :needs_decision(_))
    == @overdue().size
}

fn Model.expect_same_status(self, pour: Pour) {
  shown = status.show(pour, @clock())
  expect shown.at == at(@minute) and shown.phase == @phase()
  expect shown.layer == @patches().filter(it => not @is_full(it.0, it.1)).map(it => it.1 + 1).min()
  expect shown.next_zone == @next_patch().map(patch => copy zone_names[patch.0])
  expect shown.zones == List.filled_by(@setup.volumes.size, zone => @zone_view(zone))
  expect shown.delivered_per_hour == @liters_per_hour()
  expect shown.warnings == @warnings()

  waiting = List.filled_by(@trucks.size, load => (load + 1, @waiting(load))).filter(it => it.1 > 0)
  expect shown.loads_waiting.map(view => (view.load, view.liters.waiting)) == waiting
  expect shown.liters.waiting == waiting.sum(it => it.1)
}

// Once trucks have stopped coming, a patch that the concrete on site can't cover is warned of.
fn Model.expect_warnings(self, pour: Pour) {
  if @stopped is not none or @trucks.any(it => @minute - it.arrived < 60) { return }
  on_site =
    List.filled_by(@trucks.size, load => if @is_bad(load) { 0 } else { @waiting(load) }).sum()
  warnings = status.show(pour, @clock()).warnings
  for zone, column in @setup.volumes {
    for layer in 0..column.size {
      due = @due(zone, layer) else continue
      if due < @minute or @room(zone, @layer_over(zone, layer)) <= on_site { continue }
      expect warnings.any(warning => {
        warning is :deliveries_behind(short)
          and short.zone == zone_names[zone]
          and short.layer == layer + 1
      })
    }
  }
}

// A discard can only put right a ticket that overstates its load. That leaves the same forecast as
// a true ticket, though not the same totals, which show the surplus as discarded.
fn Model.expect_discard_mends_ticket(self, pour: Pour) {
  (liters, extra) = (1 + Sim.below(6), 1 + Sim.below(60))
  var right = copy pour, mended = copy pour
  _ = right.deliver(truck("next", liters, @minute), "tom")
  load = mended.deliver(truck("next", liters + extra, @minute), "tom")
  mended.discard(load, extra, "fay", "entered by mistake")
  expect forecast.liters_per_hour(mended) == forecast.liters_per_hour(right)
  expect forecast.forecasts(mended) == forecast.forecasts(right)
}

// A correction puts right a ticket that's too large or too small, even some time later. That leaves
// the same forecast as a true ticket, and the same totals too.
fn Model.expect_correction_mends_ticket(self, pour: Pour) {
  (liters, typed) = (2 + Sim.below(6), if Sim.below(2) == 0 { 1 } else { 60 })
  var right = copy pour, mended = copy pour
  _ = right.deliver(truck("next", liters, @minute), "tom")
  load = mended.deliver(truck("next", typed, @minute), "tom")
  later = at(@minute + 10 * Sim.below(10))
  right.advance_to(later)
  mended.advance_to(later)
  mended.correct(load, liters, "fay", "mistyped")
  expect mended.tally() == right.tally()
  expect forecast.liters_per_hour(mended) == forecast.liters_per_hour(right)
  expect forecast.forecasts(mended) == forecast.forecasts(right)
}

// A rejected or expired load's assignment leaves the same forecast as if it had been given back.
fn Model.expect_bad_loads_ignored(self, pour: Pour) {
  for sent in @open.filter(it => @is_bad(it.load)) {
    var given_back = copy pour
    report(edit given_back, sent.load, 0)
    expect forecast.forecasts(pour) == forecast.forecasts(given_back)
  }
}

// Between any two placements, a zone rises no more than is permitted for that time and one hour
// more, even if the first went in as it was reported, and the last as soon as it was assigned.
fn expect_permitted_rise(pour: Pour) {
  placements = pour.loads.flat_map(load => load.placements.filter(it => it.liters > 0))
  for first in placements {
    for last in placements {
      (low, high) = (first.assignment.layer, last.assignment.layer)
      if first.assignment.zone != last.assignment.zone or low > high { continue }
      risen = pour.plan.layers[low..high + 1].sum(layer => Int(layer.thickness_mm))
      taken = max(last.assignment.signed.at - first.signed.at, 0s)
      expect risen * 3_600_000 <= pour.plan.max_rise_mm_per_hour * (taken + 1h).ms()
    }
  }
}

// The engineer tries to stop the pour at every tenth step from `first_stop` on.
fn compare(setup: Setup, first_stop: Int) {
  var pour = Pour(setup.plan(), at(0)), model = Model { setup }
  model.deliver(edit pour)
  for step in 0..300 {
    if step >= first_stop and step % 10 == 0 { model.stop(edit pour) }
    model.take_step(edit pour)
    model.expect_same_record(pour)
    model.expect_same_status(pour)
    model.expect_warnings(pour)
    model.expect_bad_loads_ignored(pour)
    if step % 10 == 0 { model.expect_discard_mends_ticket(pour) }
    if step % 10 == 5 { model.expect_correction_mends_ticket(pour) }
  }

  if not pour.plan.has_thick_layer() { expect_permitted_rise(pour) }
}

test "a pour agrees with the model" (_run: u16) { compare(small_setup, first_stop: 300) }

test "a pour agrees with the model on any plan, and after a stop" (_run: u16) {
  compare(random_setup(), first_stop: Sim.below(500))
}
