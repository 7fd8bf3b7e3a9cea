// Takes a pour and a slow model of it through the same random steps, and compares them after each.
// The model is in src/model/answers.tests, and the steps are in src/model/steps.tests.
import sim { Sim }
import ./forecast
import ./model/answers { Model, Setup, zone_names }
import ./model/steps
import ./pour { Pour }
import ./record
import ./sample { at, report, truck }
import ./status

const small_setup = Setup {
  volumes: [[4, 3, 2], [2, 5, 1], [3]],
  cover_minutes: [60, 90, 40],
  rest_minutes: [50, 10, 20],
  life_minutes: 45,
  rise_per_minute: 10,
  tolerance_percent: 0,
}

// Its times are multiples of five minutes, as the steps' are, so that they often tie. Some of its
// volumes are large enough to be a liter or two off and still within tolerance.
fn random_setup() -> Setup {
  (zones, layers) = (1 + Sim.below(4), 1 + Sim.below(4))
  tallest = Sim.below(zones)
  cover_minutes = List.filled_by(layers, _ => 20 + 20 * Sim.below(5))
  Setup {
    volumes: List.filled_by(zones, zone => {
      List.filled_by(
        if zone == tallest { layers } else { 1 + Sim.below(layers) },
        _ => 1 + Sim.below(if Sim.below(2) == 0 { 6 } else { 12 }),
      )
    }),
    rest_minutes: List.filled_by(
      layers,
      layer => 5 + 5 * Sim.below(cover_minutes[max(layer - 1, 0)] / 5 - 1),
    ),
    cover_minutes,
    life_minutes: 30 + 30 * Sim.below(4),
    rise_per_minute: 1 + Sim.below(20),
    tolerance_percent: if Sim.below(2) == 0 { 20 } else { Sim.below(20) },
  }
}

fn Model.expect_same_record(self, pour: Pour) {
  shown = record.show(pour)
  for load, view in shown.loads {
    expect (view.liters.placed, view.liters.waiting) == (@placed(load), @waiting(load))
    expect view.liters.delivered == @delivered(load) and view.corrections == @corrections(load)
    expect view.condition.name == @condition(load)
    expect view.acceptance?.at == @trucks[load].accepted.map(minute => at(minute))
    expect view.discards.sum(it => Int(it.liters)) == @trucks[load].thrown_out
    expect view.placements.map(it => (copy it.zone, it.layer, it.liters, it.is_late))
      == @poured
        .filter(it => it.sent.load == load)
        .map(it => (copy zone_names[it.sent.zone], it.sent.layer + 1, it.liters, it.is_late))
    expect view.placements.map(it => it.liters_to_fill)
      == @poured.filter(it => it.sent.load == load).map(it => it.to_fill)
    expect view.open_assignment?.place_by
      == @open.first_where(sent => sent.load == load).map(sent => at(@place_by(sent)))
  }

  expect shown.patches == @patches().map(((zone, layer)) => @patch_record(zone, layer))
  expect shown.at == at(@minute) and shown.phase == @phase()
  expect shown.stopped?.at == @stopped.map(minute => at(minute))
  missed = @decided.map(it => (it.zone, it.layer, it.missed)) + @overdue()
  expect shown.missed_deadlines.map(it => it.due).is_sorted()
  expect shown.missed_deadlines.map(it => (copy it.zone, it.layer, it.due)).sorted()
    == missed.map(((zone, layer, due)) => (copy zone_names[zone], layer + 1, at(due))).sorted()
  expect status.show(pour, @clock()).warnings.count(it => it is :needs_decision(_))
    == @overdue().size
}

fn Model.expect_same_status(self, pour: Pour) {
  shown = status.show(pour, @clock())
  expect shown.at == at(@minute) and shown.phase == @phase()
  expect shown.layer == @patches().filter(it => not @is_full(it.0, it.1)).map(it => it.1 + 1).min()
  expect shown.next_zone == @next_patch().map(patch => copy zone_names[patch.0])
  expect shown.zones == List.filled_by(@setup.volumes.size, zone => @zone_view(zone))
  expect shown.delivered_per_hour == @liters_per_hour()
  expect shown.warnings == @warnings()

  waiting = List.filled_by(@trucks.size, load => (load + 1, @waiting(load))).filter(it => it.1 > 0)
  expect shown.loads_waiting.map(view => (view.load, view.liters.waiting)) == waiting
  expect shown.liters.waiting == waiting.sum(it => it.1)
}

// Once trucks have stopped coming, a patch that the concrete on site can't cover is warned of.
fn Model.expect_warnings(self, pour: Pour) {
  if @stopped is not none or @trucks.any(it => @minute - it.arrived < 60) { return }
  on_site =
    List.filled_by(@trucks.size, load => if @is_bad(load) { 0 } else { @waiting(load) }).sum()
  warnings = status.show(pour, @clock()).warnings
  for zone, column in @setup.volumes {
    for layer in 0..column.size {
      due = @due(zone, layer) else continue
      if due < @minute or @room(zone, @layer_over(zone, layer)) <= on_site { continue }
      expect warnings.any(warning => {
        warning is :deliveries_behind(short)
          and short.zone == zone_names[zone]
          and short.layer == layer + 1
      })
    }
  }
}

// A discard can only put right a ticket that overstates its load. That leaves the same forecast as
// a true ticket, though not the same totals, which show the surplus as discarded.
fn Model.expect_discard_mends_ticket(self, pour: Pour) {
  (liters, extra) = (1 + Sim.below(6), 1 + Sim.below(60))
  var right = copy pour, mended = copy pour
  _ = right.deliver(truck("next", liters, @minute), "tom")
  load = mended.deliver(truck("next", liters + extra, @minute), "tom")
  mended.discard(load, extra, "fay", "entered by mistake")
  expect forecast.liters_per_hour(mended) == forecast.liters_per_hour(right)
  expect forecast.forecasts(mended) == forecast.forecasts(right)
}

// A correction puts right a ticket that's too large or too small, even some time later. That leaves
// the same forecast as a true ticket, and the same totals too.
fn Model.expect_correction_mends_ticket(self, pour: Pour) {
  (liters, typed) = (2 + Sim.below(6), if Sim.below(2) == 0 { 1 } else { 60 })
  var right = copy pour, mended = copy pour
  _ = right.deliver(truck("next", liters, @minute), "tom")
  load = mended.deliver(truck("next", typed, @minute), "tom")
  later = at(@minute + 10 * Sim.below(10))
  right.advance_to(later)
  mended.advance_to(later)
  mended.correct(load, liters, "fay", "mistyped")
  expect mended.tally() == right.tally()
  expect forecast.liters_per_hour(mended) == forecast.liters_per_hour(right)
  expect forecast.forecasts(mended) == forecast.forecasts(right)
}

// A rejected or expired load's assignment leaves the same forecast as if it had been given back.
fn Model.expect_bad_loads_ignored(self, pour: Pour) {
  for sent in @open.filter(it => @is_bad(it.load)) {
    var given_back = copy pour
    report(edit given_back, sent.load, 0)
    expect forecast.forecasts(pour) == forecast.forecasts(given_back)
  }
}

// Between any two placements, a zone rises no more than is permitted for that time and one hour
// more, even if the first went in as it was reported, and the last as soon as it was assigned.
fn expect_permitted_rise(pour: Pour) {
  placements = pour.loads.flat_map(load => load.placements.filter(it => it.liters > 0))
  for first in placements {
    for last in placements {
      (low, high) = (first.assignment.layer, last.assignment.layer)
      if first.assignment.zone != last.assignment.zone or low > high { continue }
      risen = pour.plan.layers[low..high + 1].sum(layer => Int(layer.thickness_mm))
      taken = max(last.assignment.signed.at - first.signed.at, 0s)
      expect risen * 3_600_000 <= pour.plan.max_rise_mm_per_hour * (taken + 1h).ms()
    }
  }
}

// The engineer tries to stop the pour at every tenth step from `first_stop` on.
fn compare(setup: Setup, first_stop: Int) {
  var pour = Pour(setup.plan(), at(0)), model = Model { setup }
  steps.deliver_first_truck(edit model, edit pour)
  for step in 0..300 {
    if step >= first_stop and step % 10 == 0 { steps.try_to_stop(edit model, edit pour) }
    steps.take_random_step(edit model, edit pour)
    model.expect_same_record(pour)
    model.expect_same_status(pour)
    model.expect_warnings(pour)
    model.expect_bad_loads_ignored(pour)
    if step % 10 == 0 { model.expect_discard_mends_ticket(pour) }
    if step % 10 == 5 { model.expect_correction_mends_ticket(pour) }
  }

  if not pour.plan.has_thick_layer() { expect_permitted_rise(pour) }
}

test "a pour agrees with the model" (_run: u16) { compare(small_setup, first_stop: 300) }

test "a pour agrees with the model on any plan, and after a stop" (_run: u16) {
  compare(random_setup(), first_stop: Sim.below(500))
}
