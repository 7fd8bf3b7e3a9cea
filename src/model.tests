// Compares a pour with a slow model that's written from SPEC.md and NOTES.md. The model keeps only
// what happened, in whole minutes, and works everything out again from that.
import sim { Sim }
import ./forecast
import ./load { Correction }
import ./plan { Layer, Liters, LitersToFill, Plan, ZonePlan }
import ./pour { Phase, Pour, ZoneState }
import ./record { PatchRecord }
import ./refusal
import ./sample { at, report, truck }
import ./signature { Signature }
import ./status {
  Doubt, LateReport, PatchView, RejectedConcrete, ServerTime, Shortfall, Warning, ZoneView,
}
import ./zone { Revision }

const zone_names: List<Text> = ["a", "b", "c", "d"]

// A plan in the model's terms. `volumes` is by zone and then layer, and the other lists by layer.
data Setup {
  volumes: List<List<Int>>,
  cover_minutes: List<Int>,
  rest_minutes: List<Int>,
  life_minutes: Int,
  rise_per_minute: Int,
  tolerance_percent: Int,
}

const small_setup = Setup {
  volumes: [[4, 3, 2], [2, 5, 1], [3]],
  cover_minutes: [60, 90, 40],
  rest_minutes: [50, 10, 20],
  life_minutes: 45,
  rise_per_minute: 10,
  tolerance_percent: 0,
}

// Its times are multiples of five minutes, as the steps' are, so that they often tie. Some of its
// volumes are large enough to be a liter or two off and still within tolerance.
fn random_setup() -> Setup {
  (zones, layers) = (1 + Sim.below(4), 1 + Sim.below(4))
  tallest = Sim.below(zones)
  cover_minutes = List.filled_by(layers, _ => 20 + 20 * Sim.below(5))
  Setup {
    volumes: List.filled_by(zones, zone => {
      List.filled_by(
        if zone == tallest { layers } else { 1 + Sim.below(layers) },
        _ => 1 + Sim.below(if Sim.below(2) == 0 { 6 } else { 12 }),
      )
    }),
    rest_minutes: List.filled_by(
      layers,
      layer => 5 + 5 * Sim.below(cover_minutes[max(layer - 1, 0)] / 5 - 1),
    ),
    cover_minutes,
    life_minutes: 30 + 30 * Sim.below(4),
    rise_per_minute: 1 + Sim.below(20),
    tolerance_percent: if Sim.below(2) == 0 { 20 } else { Sim.below(20) },
  }
}

fn Setup.plan(self) -> Plan {
  Plan {
    name: "small",
    load_life_minutes: @life_minutes,
    max_rise_mm_per_hour: 60 * @rise_per_minute,
    tolerance_percent: @tolerance_percent,
    layers: List.filled_by(@cover_minutes.size, layer => Layer {
      thickness_mm: @rest_minutes[layer] * @rise_per_minute,
      cover_minutes: @cover_minutes[layer],
    }),
    zones: List.filled_by(@volumes.size, zone => ZonePlan {
      name: zone_names[zone],
      liters: @volumes[zone].map(liters => Liters(liters)),
    }),
  }
}

// `limit` is the first of the zone's deadlines and the patch's own time limit. `cut_short` is when
// a load in that zone was first rejected.
data Sent {
  load: Int,
  zone: Int,
  layer: Int,
  liters: Int,
  minute: Int,
  limit: Int,
  cut_short: Int? = none,
}

data Poured { sent: Sent, liters: Int, to_fill: Int?, minute: Int, is_late: Bool }
data Decided { zone: Int, layer: Int, missed: Int, new_due: Int, placements_before: Int }
data Revised { zone: Int, layer: Int, liters: Int, minute: Int, placements_before: Int }

data Corrected { load: Int, liters: Int, minute: Int }

// `liters` is what was first entered.
data Truck {
  liters: Int,
  batched: Int,
  arrived: Int,
  thrown_out: Int = 0,
  is_approved: Bool,
  rejected: Int? = none,
  accepted: Int? = none,
}

type Model {
  setup: Setup,
  minute: Int = 0,
  set_back: Duration = 0s,  // How far the server's clock is behind that minute.
  stopped: Int? = none,
  trucks: List<Truck> = [],
  open: List<Sent> = [],
  poured: List<Poured> = [],
  decided: List<Decided> = [],
  revised: List<Revised> = [],
  corrected: List<Corrected> = [],
}

fn Model.clock(self) -> Moment { at(@minute) - @set_back }

fn Poured.is_for(self, zone: Int, layer: Int) -> Bool {
  @sent.zone == zone and @sent.layer == layer
}

fn Poured.is_in(self, zone: Int, layer: Int) -> Bool { @liters > 0 and @is_for(zone, layer) }

fn Model.liters_in(self, zone: Int, layer: Int) -> Int {
  @poured.filter(it => it.is_in(zone, layer)).sum(it => it.liters)
}

fn Model.revisions(self, zone: Int, layer: Int) -> List<Revised> {
  @revised.filter(it => it.zone == zone and it.layer == layer)
}

fn Model.approved(self, zone: Int, layer: Int) -> Int {
  @revisions(zone, layer).last()?.liters else @setup.volumes[zone][layer]
}

// The last report that measured this patch since it was revised, as its position in `poured`.
fn Model.last_measure(self, zone: Int, layer: Int) -> Int? {
  found = try @poured.find_last_where(it => it.is_for(zone, layer) and it.to_fill is not none)
  if found >= (@revisions(zone, layer).last()?.placements_before else 0) { found } else { none }
}

fn Model.measured(self, zone: Int, layer: Int) -> Int? {
  last = try @last_measure(zone, layer)
  @poured[..last + 1].filter(it => it.is_in(zone, layer)).sum(it => it.liters)
    + (try @poured[last].to_fill)
}

fn Model.is_in_doubt(self, zone: Int, layer: Int) -> Bool {
  (measured, approved) = (@measured(zone, layer) else return false, @approved(zone, layer))
  measured * 100 < approved * (100 - @setup.tolerance_percent)
    or measured * 100 > approved * (100 + @setup.tolerance_percent)
}

fn Model.room(self, zone: Int, layer: Int) -> Int {
  (@measured(zone, layer) else @approved(zone, layer)) - @liters_in(zone, layer)
}

fn Model.is_full(self, zone: Int, layer: Int) -> Bool {
  @room(zone, layer) == 0 and not @is_in_doubt(zone, layer)
}

// The minute at which a patch became full, if it has.
fn Model.filled(self, zone: Int, layer: Int) -> Int? {
  if not @is_full(zone, layer) { return none }
  reported = (try @poured.last_where(it => it.is_for(zone, layer))).minute
  max(reported, @revisions(zone, layer).last()?.minute else reported)
}

// The layer that has to be full for this patch to be covered. For a zone's top one, that's itself.
fn Model.layer_over(self, zone: Int, layer: Int) -> Int {
  min(layer + 1, @setup.volumes[zone].size - 1)
}

fn Model.due(self, zone: Int, layer: Int) -> Int? {
  if @is_full(zone, @layer_over(zone, layer)) { return none }
  decision = @decided.last_where(it => it.zone == zone and it.layer == layer)
  var limits = @poured[(decision?.placements_before else 0)..]
    .filter(it => it.is_in(zone, layer))
    .map(it => it.sent.minute + @setup.cover_minutes[layer])
  if decision is some(latest) { limits.push(latest.new_due) }
  limits.min()
}

// Each overdue patch's zone, layer and deadline.
fn Model.overdue(self) -> List<(Int, Int, Int)> {
  var found = List<(Int, Int, Int)>()
  for zone, column in @setup.volumes {
    for layer in 0..column.size {
      if @due(zone, layer) is some(due) and due < @minute { found.push((zone, layer, due)) }
    }
  }

  found
}

fn Model.has_overdue(self, zone: Int) -> Bool { @overdue().any(patch => patch.0 == zone) }

// The placements that put rejected concrete in the pier, unless the engineer has accepted it.
fn Model.rejected_in_pier(self) -> List<Poured> {
  @poured.filter(it => {
    Truck { rejected, accepted, .. } = @trucks[it.sent.load]
    it.liters > 0 and rejected is not none and accepted is none
  })
}

fn Model.doubts(self) -> List<(Int, Int)> { @patches().filter(it => @is_in_doubt(it.0, it.1)) }

fn Model.is_held(self, zone: Int) -> Bool {
  @has_overdue(zone)
    or @doubts().any(patch => patch.0 == zone)
    or @rejected_in_pier().any(it => it.sent.zone == zone)
}

fn Model.zone_due(self, zone: Int) -> Int? {
  List.filled_by(@setup.volumes[zone].size, layer => @due(zone, layer)).filter_map(due => due).min()
}

// The zones that have yet to fill this layer.
fn Model.unfinished(self, layer: Int) -> List<Int> {
  List
    .filled_by(@setup.volumes.size, zone => Int(zone))
    .filter(zone => layer < @setup.volumes[zone].size and not @is_full(zone, layer))
}

fn Model.is_complete(self) -> Bool { @unfinished(@setup.cover_minutes.size - 1).is_empty() }

fn Model.phase(self) -> Phase {
  if @stopped is not none { :stopped } else if @is_complete() { :complete } else { :pouring }
}

fn Model.next_patch(self) -> (Int, Int)? {
  if @stopped is not none { return none }
  for layer in 0..@setup.cover_minutes.size {
    unfinished = @unfinished(layer)
    if unfinished.is_empty() { continue }
    free = unfinished.filter(zone => {
      rested = layer == 0 or (@rested_at(zone, layer) is some(end) and end <= @minute)
      rested and not @is_held(zone) and not @open.any(sent => sent.zone == zone)
    })

    return (try free.min_by(zone => @zone_due(zone) else Int.max_value()), layer)
  }

  none
}

fn Model.placed(self, load: Int) -> Int {
  @poured.filter(it => it.sent.load == load).sum(it => it.liters)
}

fn Model.is_out(self, load: Int) -> Bool { @open.any(sent => sent.load == load) }

fn Model.expiry(self, load: Int) -> Int { @trucks[load].batched + @setup.life_minutes }

fn Model.is_bad(self, load: Int) -> Bool {
  @trucks[load].rejected is not none or @minute >= @expiry(load)
}

fn Model.condition(self, load: Int) -> Text {
  if @trucks[load].rejected is not none { return "rejected" }
  if @minute >= @expiry(load) { return "expired" }
  if @trucks[load].is_approved { "approved" } else { "untested" }
}

fn Model.delivered(self, load: Int) -> Int {
  @corrected.last_where(it => it.load == load)?.liters else @trucks[load].liters
}

fn Model.waiting(self, load: Int) -> Int {
  if @is_bad(load) and not @is_out(load) { return 0 }
  @delivered(load) - @trucks[load].thrown_out - @placed(load)
}

fn Model.has_lapsed(self, sent: Sent) -> Bool {
  @minute > sent.limit or @is_bad(sent.load) or @stopped is not none or sent.cut_short is not none
}

fn Model.place_by(self, sent: Sent) -> Int {
  cut_short = min(@trucks[sent.load].rejected else sent.limit, @stopped else sent.limit)
  min(min(sent.cut_short else sent.limit, @expiry(sent.load)), min(sent.limit, cut_short))
}

// Returns whether the pour allowed it.
fn allows(action: fn() fails refusal.Refusal) -> Bool {
  action() catch _ { return false }
  true
}

fn Model.deliver(edit self, edit pour: Pour) {
  liters = 1 + Sim.below(6)
  (batched, is_approved) = (@minute - 5 * Sim.below(6), Sim.below(8) > 0)
  load = pour.deliver(truck("T{@trucks.size}", liters, batched), "tom")
  if is_approved { pour.approve(load, "tom", none) }
  @trucks.push(Truck { liters, batched, arrived: @minute, is_approved })
}

fn Model.assign(edit self, edit pour: Pour, load: Int) {
  was_allowed = allows(() => pour.assign(load, "fay", @clock()))
  is_usable = @trucks[load].is_approved and not @is_out(load) and @waiting(load) > 0
  expect was_allowed == (is_usable and @next_patch() is not none and @set_back <= 60s)
  if was_allowed and @next_patch() is some((zone, layer)) {
    liters = min(@waiting(load), @room(zone, layer))
    expect pour.loads[load].assignment is some(made)
      and made.zone == zone
      and made.layer == layer
      and made.liters == liters
    sets_at = @minute + @setup.cover_minutes[layer]
    limit = min(sets_at, @zone_due(zone) else sets_at)
    @open.push(Sent { load, zone, layer, liters, minute: @minute, limit })
  }
}

fn Model.report(edit self, edit pour: Pour) {
  if @open.is_empty() { return }
  which = Sim.below(@open.size)
  sent = copy @open[which]
  is_measured = Sim.below(3) == 0
  most = if is_measured { @waiting(sent.load) } else { sent.liters }
  liters = if Sim.below(3) > 0 { sent.liters } else { Sim.below(most + 2) }

  // A measure is mostly close to what was expected.
  expected = max(@room(sent.zone, sent.layer) - liters + Sim.below(3) - 1, 0)
  to_fill: LitersToFill? = if not is_measured {
    none
  } else if Sim.below(4) == 0 {
    0
  } else {
    expected
  }

  number = 1 + @poured.count(it => it.sent.load == sent.load)
  was_allowed = allows(() => pour.report(sent.load, number, liters, "fay", none, to_fill))
  expect was_allowed
    == ((liters == 0 and not is_measured) or (liters <= most and not @has_overdue(sent.zone)))
  if was_allowed {
    is_late = liters > 0 and @has_lapsed(sent)
    @poured.push(Poured { sent: @open.remove(which), liters, to_fill, minute: @minute, is_late })
  }
}

fn Model.decide(edit self, edit pour: Pour) {
  (zone, layer) = (Sim.below(@setup.volumes.size), Sim.below(@setup.cover_minutes.size))
  minutes = 10 + 50 * Sim.below(4)
  overdue = @overdue().filter(patch => patch.0 == zone and patch.1 == layer)
  expect allows(() => pour.decide(zone, layer, minutes, "eve", "go on")) == not overdue.is_empty()
  for (_, _, missed) in overdue {
    new_due = @minute + minutes
    @decided.push(Decided { zone, layer, missed, new_due, placements_before: @poured.size })
  }
}

// The engineer mostly tries a patch that's in doubt, and often for about what's in it.
fn Model.revise(edit self, edit pour: Pour) {
  doubts = @doubts()
  (zone, layer) = if doubts.is_empty() or Sim.below(4) == 0 {
    (Int(Sim.below(@setup.volumes.size)), Int(Sim.below(@setup.cover_minutes.size)))
  } else {
    doubts[Sim.below(doubts.size)]
  }

  placed = @liters_in(zone, layer)
  liters = max(1, placed - 1 + Sim.below(if Sim.below(2) == 0 { 3 } else { 8 }))
  was_allowed = allows(() => pour.revise(zone, layer, liters, "eve", "resurveyed"))
  expect was_allowed
    == (layer < @setup.volumes[zone].size
      and @filled(zone, layer) is none
      and not @open.any(sent => sent.zone == zone and sent.layer == layer)
      and liters >= placed
      and not @has_overdue(zone))
  if was_allowed {
    @revised.push(Revised { zone, layer, liters, minute: @minute, placements_before: @poured.size })
  }
}

fn Model.reject(edit self, edit pour: Pour, load: Int) {
  was_allowed = allows(() => pour.reject(load, "tom", none))
  expect was_allowed == (@trucks[load].rejected is none)
  if not was_allowed { return }
  @trucks[load].rejected = @minute
  zones = @poured.filter(it => it.sent.load == load and it.liters > 0).map(it => it.sent.zone)
  for edit sent in @open {
    if zones.has(sent.zone) { sent.cut_short = sent.cut_short else @minute }
  }
}

// The engineer mostly tries a load that's been warned of.
fn Model.accept(edit self, edit pour: Pour) {
  bad = @rejected_in_pier()
  load = if bad.is_empty() or Sim.below(4) == 0 {
    Sim.below(@trucks.size)
  } else {
    bad[Sim.below(bad.size)].sent.load
  }

  was_allowed = allows(() => pour.accept(load, "eve", "cores are sound"))
  expect was_allowed == (bad.any(it => it.sent.load == load) and not @is_out(load))
  if was_allowed { @trucks[load].accepted = @minute }
}

// It's mostly one of the last trucks that's corrected, and now and then a much older one.
fn Model.correct(edit self, edit pour: Pour, recent: Int) {
  load = if Sim.below(4) == 0 { Sim.below(@trucks.size) } else { recent }
  liters = 1 + Sim.below(9)
  assigned = @open.filter(sent => sent.load == load).sum(sent => sent.liters)
  was_allowed = allows(() => pour.correct(load, liters, "tom", "mistyped"))
  expect was_allowed
    == (liters != @delivered(load)
      and liters >= @placed(load) + @trucks[load].thrown_out + assigned)
  if was_allowed { @corrected.push(Corrected { load, liters, minute: @minute }) }
}

fn Model.stop(edit self, edit pour: Pour) {
  was_allowed = allows(() => pour.stop("eve", "rain"))
  expect was_allowed == (@stopped is none and not @is_complete())
  if was_allowed { @stopped = @minute }
}

fn Model.take_step(edit self, edit pour: Pour) {
  load = @trucks.size - 1 - Sim.below(min(@trucks.size, 3))
  match Sim.below(27) {
    0..=2 => @deliver(edit pour)
    3..=7 => @assign(edit pour, load)
    8..=10 => @report(edit pour)
    11..=14 => @decide(edit pour)
    15 => @reject(edit pour, load)
    16 => {
      was_allowed = allows(() => pour.discard(load, 2, "fay", none))
      expect was_allowed == (not @is_out(load) and @waiting(load) >= 2)
      if was_allowed { @trucks[load].thrown_out += 2 }
    }
    17 => @reject(edit pour, Sim.below(@trucks.size))
    18..=19 => @accept(edit pour)
    20..=21 => @revise(edit pour)
    22..=23 => @correct(edit pour, load)
    else => {
      @minute += 5 * Sim.below(5)
      pour.advance_to(at(@minute))
      pour.advance_to(at(@minute - 30))  // Setting the clock back doesn't move the pour's time.
      @set_back = if Sim.below(5) > 0 { 0s } else { [60s, 60_001ms, 30m][Sim.below(3)] }
    }
  }
}

fn Model.patch_record(self, zone: Int, layer: Int) -> PatchRecord {
  PatchRecord {
    zone: zone_names[zone],
    layer: layer + 1,
    planned: @setup.volumes[zone][layer],
    approved: @approved(zone, layer),
    placed: @liters_in(zone, layer),
    filled_at: @filled(zone, layer).map(minute => at(minute)),
    revisions: @revisions(zone, layer).map(it => Revision {
      liters: it.liters,
      signed: Signature { by: "eve", at: at(it.minute), note: "resurveyed" },
    }),
  }
}

fn Model.corrections(self, load: Int) -> List<Correction> {
  var found = List<Correction>(), from = @trucks[load].liters
  for Corrected { liters, minute, .. } in @corrected.filter(it => it.load == load) {
    signed = Signature { by: "tom", at: at(minute), note: "mistyped" }
    found.push(Correction { from, to: liters, signed })
    from = liters
  }

  found
}

fn Model.expect_same_record(self, pour: Pour) {
  shown = record.show(pour)
  for load, view in shown.loads {
    expect (view.liters.placed, view.liters.waiting) == (@placed(load), @waiting(load))
    expect view.liters.delivered == @delivered(load) and view.corrections == @corrections(load)
    expect view.condition.name == @condition(load)
    expect view.acceptance?.at == @trucks[load].accepted.map(minute => at(minute))
    expect view.discards.sum(it => Int(it.liters)) == @trucks[load].thrown_out
    expect view.placements.map(it => (copy it.zone, it.layer, it.liters, it.is_late))
      == @poured
        .filter(it => it.sent.load == load)
        .map(it => (copy zone_names[it.sent.zone], it.sent.layer + 1, it.liters, it.is_late))
    expect view.placements.map(it => it.liters_to_fill)
      == @poured.filter(it => it.sent.load == load).map(it => it.to_fill)
    expect view.open_assignment?.place_by
      == @open.first_where(sent => sent.load == load).map(sent => at(@place_by(sent)))
  }

  expect shown.patches == @patches().map(((zone, layer)) => @patch_record(zone, layer))
  expect shown.at == at(@minute) and shown.phase == @phase()
  expect shown.stopped?.at == @stopped.map(minute => at(minute))
  missed = @decided.map(it => (it.zone, it.layer, it.missed)) + @overdue()
  expect shown.missed_deadlines.map(it => it.due).is_sorted()
  expect shown.missed_deadlines.map(it => (copy it.zone, it.layer, it.due)).sorted()
    == missed.map(((zone, layer, due)) => (copy zone_names[zone], layer + 1, at(due))).sorted()
  expect status.show(pour, @clock()).warnings.count(it => it is :needs_decision(_))
    == @overdue().size
}

fn Model.layers_full(self, zone: Int) -> Int {
  var layer = 0
  while layer < @setup.volumes[zone].size and @is_full(zone, layer) { layer += 1 }
  layer
}

// When the rest before this patch ends. It's none until the patch below is full.
fn Model.rested_at(self, zone: Int, layer: Int) -> Int? {
  if not 0 < layer < @setup.volumes[zone].size { return none }
  (try @filled(zone, layer - 1)) + @setup.rest_minutes[layer]
}

fn Model.zone_state(self, zone: Int) -> ZoneState {
  layer = @layers_full(zone)
  if layer == @setup.volumes[zone].size { return :done }
  if @is_held(zone) { return :held }
  if @stopped is not none { return :stopped }
  if layer > 0 and not @unfinished(layer - 1).is_empty() { return :waiting_for_layer }
  if @open.any(sent => sent.zone == zone) { return :in_use }
  if @minute < (@rested_at(zone, layer) else @minute) { :resting } else { :open }
}

fn Model.zone_view(self, zone: Int) -> ZoneView {
  layer = @layers_full(zone)
  ZoneView {
    zone: zone_names[zone],
    state: @zone_state(zone),
    layers_full: layer,
    liters_to_fill: if layer < @setup.volumes[zone].size { @room(zone, layer) } else { 0 },
    ready_at: @rested_at(zone, layer).map(minute => at(minute)),
    due: @zone_due(zone).map(minute => at(minute)),
  }
}

fn Model.liters_per_hour(self) -> Int {
  var liters = 0
  for load, came in @trucks {
    is_good = came.rejected is none and came.arrived < @expiry(load)
    if is_good and came.arrived > @minute - 60 { liters += @delivered(load) - came.thrown_out }
  }

  liters * 60 / (@minute - @trucks[0].arrived).clamp(30, 60)
}

// When the rests alone would let this patch be started.
fn Model.earliest_start(self, zone: Int, layer: Int) -> Int {
  if layer == 0 { return @minute }
  var starts = @unfinished(layer - 1).filter_map(other => @rested_at(other, layer - 1))
  starts.push(@rested_at(zone, layer) else (@minute + @setup.rest_minutes[layer]))
  max(@minute, starts.max() else panic("one was just added"))
}

// How many of the good liters on site can go into these patches. An assigned one goes where it was
// sent, and each other one is paired with a space that it will last until.
fn Model.liters_on_site(self, to_fill: Set<(Int, Int)>) -> Int {
  var expiries = List<Int>(), starts = List<Int>()
  for load in 0..@trucks.size {
    assigned = @open.filter(sent => sent.load == load).sum(sent => sent.liters)
    if not @is_bad(load) { expiries.grow_by(@waiting(load) - assigned, @expiry(load)) }
  }

  var found = 0
  for (zone, layer) in to_fill {
    assigned = @open
      .filter(sent => sent.zone == zone and sent.layer == layer and not @is_bad(sent.load))
      .sum(it => it.liters)
    found += assigned
    starts.grow_by(@room(zone, layer) - assigned, @earliest_start(zone, layer))
  }

  // The space that opens last is the hardest to fill, so it gets the freshest liter.
  expiries.sort()
  for start in starts.sorted().reversed() {
    if expiries.last() is some(expiry) and start < expiry {
      _ = expiries.pop()
      found += 1
    }
  }

  found
}

// The zone and layer of each patch in the plan.
fn Model.patches(self) -> List<(Int, Int)> {
  var found = List<(Int, Int)>()
  for zone, column in @setup.volumes {
    for layer in 0..column.size { found.push((zone, layer)) }
  }

  found
}

// The patches that have to be full for this one to be covered.
fn Model.cover_of(self, zone: Int, layer: Int) -> List<(Int, Int)> {
  cover = @layer_over(zone, layer)
  @patches().filter(patch => patch == (zone, cover) or patch.1 < cover)
}

// When a begun patch that isn't full, and has a layer above it, has to be full by, until that
// time has passed.
fn Model.fill_by(self, zone: Int, layer: Int) -> Int? {
  if @is_full(zone, layer) or layer + 1 == @setup.volumes[zone].size { return none }
  minute = (try @due(zone, layer)) - @setup.rest_minutes[layer + 1]
  if @minute > minute { none } else { minute }
}

// The warning for a patch, if those patches won't be full by that minute.
fn Model.shortfall(self, zone: Int, layer: Int, to_fill: Set<(Int, Int)>, by: Int) -> Shortfall? {
  liters_needed = to_fill.keys().sum(patch => @room(patch.0, patch.1))
  liters_expected = @liters_on_site(to_fill) + @liters_per_hour() * (by - @minute) / 60
  if liters_expected >= liters_needed { return none }
  Shortfall {
    zone: zone_names[zone],
    layer: layer + 1,
    due: at(try @due(zone, layer)),
    needed_by: at(by),
    liters_needed,
    liters_expected,
  }
}

fn Model.shortfall_before_rest(self, zone: Int, layer: Int) -> Shortfall? {
  by = try @fill_by(zone, layer)
  var to_fill = Set.of([(zone, layer)])
  for (other, level) in @patches() {
    if @due(other, level) is some(due) and due >= @minute and (due, other) < (by, zone) {
      to_fill.extend(@cover_of(other, level))
    }

    if @fill_by(other, level) is some(minute) and (minute, other) < (by, zone) {
      _ = to_fill.add((other, level))
    }
  }

  @shortfall(zone, layer, to_fill, by)
}

fn patch_view(zone: Int, layer: Int, due: Int) -> PatchView {
  PatchView { zone: zone_names[zone], layer: layer + 1, due: at(due) }
}

fn Model.forecast_warnings(self) -> List<Warning> {
  if @stopped is not none { return [] }
  deadlines =
    @patches().filter_map(((zone, layer)) => @due(zone, layer).map(due => (due, zone, layer)))
  var found = List<Warning>(), to_fill = Set<(Int, Int)>()
  for (due, zone, layer) in deadlines.filter(it => it.0 >= @minute).sorted() {
    to_fill.extend(@cover_of(zone, layer))
    shortfall = @shortfall(zone, layer, to_fill, due) else @shortfall_before_rest(zone, layer)
    if shortfall is some(short) { found.push(:deliveries_behind(short)) }
    if @earliest_start(zone, @layer_over(zone, layer)) > due {
      found.push(:blocked_by_rise(patch_view(zone, layer, due)))
    }
  }

  found
}

fn Model.near_warnings(self) -> List<Warning> {
  if @stopped is not none { return [] }
  var found = List<Warning>()
  for minute in @minute..=@minute + 20 {
    for (zone, layer) in @patches().filter(it => @due(it.0, it.1) == minute) {
      found.push(:deadline_near(patch_view(zone, layer, minute)))
    }
  }

  found
}

// They're by load, and then in the order that its patches got their first of it.
fn Model.rejection_warnings(self) -> List<Warning> {
  var found = List<Warning>()
  bad = @rejected_in_pier().sorted_by(it => it.sent.load)
  for poured in bad {
    Sent { load, zone, layer, .. } = poured.sent
    found.push_unique(:rejected_in_pier(RejectedConcrete {
      load: load + 1,
      ticket: "T{load}",
      zone: zone_names[zone],
      layer: layer + 1,
      liters: bad.filter(it => it.sent.load == load and it.is_in(zone, layer)).sum(it => it.liters),
    }))
  }

  found
}

fn Model.warnings(self) -> List<Warning> {
  overdue =
    @overdue().map(((zone, layer, due)) => { Warning.needs_decision(patch_view(zone, layer, due)) })

  doubts = @doubts().map(((zone, layer)) => Warning.volume_in_doubt(Doubt {
    zone: zone_names[zone],
    layer: layer + 1,
    approved: @approved(zone, layer),
    measured: @measured(zone, layer) else panic("a doubt comes from a measure"),
  }))

  lapsed = @open.filter(sent => @has_lapsed(sent)).sorted_by(sent => sent.load).map(sent => {
    Warning.report_overdue(LateReport { load: sent.load + 1, ticket: "T{sent.load}" })
  })

  clock: List<Warning> = if @set_back > 60s {
    [:clock_behind(ServerTime { clock: @clock() })]
  } else {
    []
  }

  clock
    + overdue
    + @rejection_warnings()
    + doubts
    + @forecast_warnings()
    + @near_warnings()
    + lapsed
}

fn Model.expect_same_status(self, pour: Pour) {
  shown = status.show(pour, @clock())
  expect shown.at == at(@minute) and shown.phase == @phase()
  expect shown.layer == @patches().filter(it => not @is_full(it.0, it.1)).map(it => it.1 + 1).min()
  expect shown.next_zone == @next_patch().map(patch => copy zone_names[patch.0])
  expect shown.zones == List.filled_by(@setup.volumes.size, zone => @zone_view(zone))
  expect shown.delivered_per_hour == @liters_per_hour()
  expect shown.warnings == @warnings()

  waiting = List.filled_by(@trucks.size, load => (load + 1, @waiting(load))).filter(it => it.1 > 0)
  expect shown.loads_waiting.map(view => (view.load, view.liters.waiting)) == waiting
  expect shown.liters.waiting == waiting.sum(it => it.1)
}

// Once trucks have stopped coming, a patch that the concrete on site can't cover is warned of.
fn Model.expect_warnings(self, pour: Pour) {
  if @stopped is not none or @trucks.any(it => @minute - it.arrived < 60) { return }
  on_site =
    List.filled_by(@trucks.size, load => if @is_bad(load) { 0 } else { @waiting(load) }).sum()
  warnings = status.show(pour, @clock()).warnings
  for zone, column in @setup.volumes {
    for layer in 0..column.size {
      due = @due(zone, layer) else continue
      if due < @minute or @room(zone, @layer_over(zone, layer)) <= on_site { continue }
      expect warnings.any(warning => {
        warning is :deliveries_behind(short)
          and short.zone == zone_names[zone]
          and short.layer == layer + 1
      })
    }
  }
}

// A discard can only put right a ticket that overstates its load. That leaves the same forecast as
// a true ticket, though not the same totals, which show the surplus as discarded.
fn Model.expect_discard_mends_ticket(self, pour: Pour) {
  (liters, extra) = (1 + Sim.below(6), 1 + Sim.below(60))
  var right = copy pour, mended = copy pour
  _ = right.deliver(truck("next", liters, @minute), "tom")
  load = mended.deliver(truck("next", liters + extra, @minute), "tom")
  mended.discard(load, extra, "fay", "entered by mistake")
  expect forecast.liters_per_hour(mended) == forecast.liters_per_hour(right)
  expect forecast.forecasts(mended) == forecast.forecasts(right)
}

// A correction puts right a ticket that's too large or too small, even some time later. That leaves
// the same forecast as a true ticket, and the same totals too.
fn Model.expect_correction_mends_ticket(self, pour: Pour) {
  (liters, typed) = (2 + Sim.below(6), if Sim.below(2) == 0 { 1 } else { 60 })
  var right = copy pour, mended = copy pour
  _ = right.deliver(truck("next", liters, @minute), "tom")
  load = mended.deliver(truck("next", typed, @minute), "tom")
  later = at(@minute + 10 * Sim.below(10))
  right.advance_to(later)
  mended.advance_to(later)
  mended.correct(load, liters, "fay", "mistyped")
  expect mended.tally() == right.tally()
  expect forecast.liters_per_hour(mended) == forecast.liters_per_hour(right)
  expect forecast.forecasts(mended) == forecast.forecasts(right)
}

// A rejected or expired load's assignment leaves the same forecast as if it had been given back.
fn Model.expect_bad_loads_ignored(self, pour: Pour) {
  for sent in @open.filter(it => @is_bad(it.load)) {
    var given_back = copy pour
    report(edit given_back, sent.load, 0)
    expect forecast.forecasts(pour) == forecast.forecasts(given_back)
  }
}

// Between any two placements, a zone rises no more than is permitted for that time and one hour
// more, even if the first went in as it was reported, and the last as soon as it was assigned.
fn expect_permitted_rise(pour: Pour) {
  placements = pour.loads.flat_map(load => load.placements.filter(it => it.liters > 0))
  for first in placements {
    for last in placements {
      (low, high) = (first.assignment.layer, last.assignment.layer)
      if first.assignment.zone != last.assignment.zone or low > high { continue }
      risen = pour.plan.layers[low..high + 1].sum(layer => Int(layer.thickness_mm))
      taken = max(last.assignment.signed.at - first.signed.at, 0s)
      expect risen * 3_600_000 <= pour.plan.max_rise_mm_per_hour * (taken + 1h).ms()
    }
  }
}

// The engineer tries to stop the pour at every tenth step from `first_stop` on.
fn compare(setup: Setup, first_stop: Int) {
  var pour = Pour(setup.plan(), at(0)), model = Model { setup }
  model.deliver(edit pour)
  for step in 0..300 {
    if step >= first_stop and step % 10 == 0 { model.stop(edit pour) }
    model.take_step(edit pour)
    model.expect_same_record(pour)
    model.expect_same_status(pour)
    model.expect_warnings(pour)
    model.expect_bad_loads_ignored(pour)
    if step % 10 == 0 { model.expect_discard_mends_ticket(pour) }
    if step % 10 == 5 { model.expect_correction_mends_ticket(pour) }
  }

  if not pour.plan.has_thick_layer() { expect_permitted_rise(pour) }
}

test "a pour agrees with the model" (_run: u16) { compare(small_setup, first_stop: 300) }

test "a pour agrees with the model on any plan, and after a stop" (_run: u16) {
  compare(random_setup(), first_stop: Sim.below(500))
}
