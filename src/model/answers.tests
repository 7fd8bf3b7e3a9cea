// A slow model of a pour, written from SPEC.md, README.md and NOTES.md. It keeps only what
// happened, in whole minutes, and works everything out again from that. It never looks at a real
// pour. Its answers are about loads, then patches, zones, the forecast and the warnings.
import ../load { Correction }
import ../plan { Layer, Liters, Plan, ZonePlan }
import ../pour { Phase, ZoneState }
import ../record { PatchRecord }
import ../sample { at }
import ../signature { Signature }
import ../status {
  Doubt, LateReport, PatchView, RejectedConcrete, ServerTime, Shortfall, Warning, ZoneView,
}
import ../zone { Revision }

pub const zone_names: List<Text> = ["a", "b", "c", "d"]

// A plan in the model's terms. `volumes` is by zone and then layer, and the other lists by layer.
pub data Setup {
  volumes: List<List<Int>>,
  cover_minutes: List<Int>,
  rest_minutes: List<Int>,
  life_minutes: Int,
  rise_per_minute: Int,
  tolerance_percent: Int,
}

pub fn Setup.plan(self) -> Plan {
  Plan {
    name: "small",
    load_life_minutes: @life_minutes,
    max_rise_mm_per_hour: 60 * @rise_per_minute,
    tolerance_percent: @tolerance_percent,
    layers: List.filled_by(@cover_minutes.size, layer => Layer {
      thickness_mm: @rest_minutes[layer] * @rise_per_minute,
      cover_minutes: @cover_minutes[layer],
    }),
    zones: List.filled_by(@volumes.size, zone => ZonePlan {
      name: zone_names[zone],
      liters: @volumes[zone].map(liters => Liters(liters)),
    }),
  }
}

// `limit` is the first of the zone's deadlines and the patch's own time limit. `cut_short` is when
// a load in that zone was first rejected.
pub data Sent {
  load: Int,
  zone: Int,
  layer: Int,
  liters: Int,
  minute: Int,
  limit: Int,
  cut_short: Int? = none,
}

pub data Poured { sent: Sent, liters: Int, to_fill: Int?, minute: Int, is_late: Bool }
pub data Decided { zone: Int, layer: Int, missed: Int, new_due: Int, placements_before: Int }
pub data Revised { zone: Int, layer: Int, liters: Int, minute: Int, placements_before: Int }

pub data Corrected { load: Int, liters: Int, minute: Int }

// `liters` is what was first entered.
pub data Truck {
  liters: Int,
  batched: Int,
  arrived: Int,
  thrown_out: Int = 0,
  is_approved: Bool,
  rejected: Int? = none,
  accepted: Int? = none,
}

pub data Model {
  setup: Setup,
  minute: Int = 0,
  set_back: Duration = 0s,  // How far the server's clock is behind that minute.
  stopped: Int? = none,
  trucks: List<Truck> = [],
  open: List<Sent> = [],
  poured: List<Poured> = [],
  decided: List<Decided> = [],
  revised: List<Revised> = [],
  corrected: List<Corrected> = [],
}

pub fn Model.clock(self) -> Moment { at(@minute) - @set_back }

fn Poured.is_for(self, zone: Int, layer: Int) -> Bool {
  @sent.zone == zone and @sent.layer == layer
}

fn Poured.is_in(self, zone: Int, layer: Int) -> Bool { @liters > 0 and @is_for(zone, layer) }

pub fn Model.delivered(self, load: Int) -> Int {
  @corrected.last_where(it => it.load == load)?.liters else @trucks[load].liters
}

pub fn Model.placed(self, load: Int) -> Int {
  @poured.filter(it => it.sent.load == load).sum(it => it.liters)
}

pub fn Model.waiting(self, load: Int) -> Int {
  if @is_bad(load) and not @is_out(load) { return 0 }
  @delivered(load) - @trucks[load].thrown_out - @placed(load)
}

fn Model.expiry(self, load: Int) -> Int { @trucks[load].batched + @setup.life_minutes }

pub fn Model.is_bad(self, load: Int) -> Bool {
  @trucks[load].rejected is not none or @minute >= @expiry(load)
}

pub fn Model.is_out(self, load: Int) -> Bool { @open.any(sent => sent.load == load) }

pub fn Model.condition(self, load: Int) -> Text {
  if @trucks[load].rejected is not none { return "rejected" }
  if @minute >= @expiry(load) { return "expired" }
  if @trucks[load].is_approved { "approved" } else { "untested" }
}

pub fn Model.corrections(self, load: Int) -> List<Correction> {
  var found = List<Correction>(), from = @trucks[load].liters
  for Corrected { liters, minute, .. } in @corrected.filter(it => it.load == load) {
    signed = Signature { by: "tom", at: at(minute), note: "mistyped" }
    found.push(Correction { from, to: liters, signed })
    from = liters
  }

  found
}

pub fn Model.has_lapsed(self, sent: Sent) -> Bool {
  @minute > sent.limit or @is_bad(sent.load) or @stopped is not none or sent.cut_short is not none
}

pub fn Model.place_by(self, sent: Sent) -> Int {
  cut_short = min(@trucks[sent.load].rejected else sent.limit, @stopped else sent.limit)
  min(min(sent.cut_short else sent.limit, @expiry(sent.load)), min(sent.limit, cut_short))
}

// The zone and layer of each patch in the plan.
pub fn Model.patches(self) -> List<(Int, Int)> {
  var found = List<(Int, Int)>()
  for zone, column in @setup.volumes {
    for layer in 0..column.size { found.push((zone, layer)) }
  }

  found
}

pub fn Model.liters_in(self, zone: Int, layer: Int) -> Int {
  @poured.filter(it => it.is_in(zone, layer)).sum(it => it.liters)
}

fn Model.revisions(self, zone: Int, layer: Int) -> List<Revised> {
  @revised.filter(it => it.zone == zone and it.layer == layer)
}

fn Model.approved(self, zone: Int, layer: Int) -> Int {
  @revisions(zone, layer).last()?.liters else @setup.volumes[zone][layer]
}

// The last report that measured this patch since it was revised, as its position in `poured`.
fn Model.last_measure(self, zone: Int, layer: Int) -> Int? {
  found = try @poured.find_last_where(it => it.is_for(zone, layer) and it.to_fill is not none)
  if found >= (@revisions(zone, layer).last()?.placements_before else 0) { found } else { none }
}

fn Model.measured(self, zone: Int, layer: Int) -> Int? {
  last = try @last_measure(zone, layer)
  @poured[..last + 1].filter(it => it.is_in(zone, layer)).sum(it => it.liters)
    + (try @poured[last].to_fill)
}

fn Model.is_in_doubt(self, zone: Int, layer: Int) -> Bool {
  (measured, approved) = (@measured(zone, layer) else return false, @approved(zone, layer))
  measured * 100 < approved * (100 - @setup.tolerance_percent)
    or measured * 100 > approved * (100 + @setup.tolerance_percent)
}

pub fn Model.doubts(self) -> List<(Int, Int)> { @patches().filter(it => @is_in_doubt(it.0, it.1)) }

pub fn Model.room(self, zone: Int, layer: Int) -> Int {
  (@measured(zone, layer) else @approved(zone, layer)) - @liters_in(zone, layer)
}

pub fn Model.is_full(self, zone: Int, layer: Int) -> Bool {
  @room(zone, layer) == 0 and not @is_in_doubt(zone, layer)
}

// The minute at which a patch became full, if it has.
pub fn Model.filled(self, zone: Int, layer: Int) -> Int? {
  if not @is_full(zone, layer) { return none }
  reported = (try @poured.last_where(it => it.is_for(zone, layer))).minute
  max(reported, @revisions(zone, layer).last()?.minute else reported)
}

// The layer that has to be full for this patch to be covered. For a zone's top one, that's itself.
pub fn Model.layer_over(self, zone: Int, layer: Int) -> Int {
  min(layer + 1, @setup.volumes[zone].size - 1)
}

pub fn Model.due(self, zone: Int, layer: Int) -> Int? {
  if @is_full(zone, @layer_over(zone, layer)) { return none }
  decision = @decided.last_where(it => it.zone == zone and it.layer == layer)
  var limits = @poured[(decision?.placements_before else 0)..]
    .filter(it => it.is_in(zone, layer))
    .map(it => it.sent.minute + @setup.cover_minutes[layer])
  if decision is some(latest) { limits.push(latest.new_due) }
  limits.min()
}

// Each overdue patch's zone, layer and deadline.
pub fn Model.overdue(self) -> List<(Int, Int, Int)> {
  var found = List<(Int, Int, Int)>()
  for zone, column in @setup.volumes {
    for layer in 0..column.size {
      if @due(zone, layer) is some(due) and due < @minute { found.push((zone, layer, due)) }
    }
  }

  found
}

// When the rest before this patch ends. It's none until the patch below is full.
fn Model.rested_at(self, zone: Int, layer: Int) -> Int? {
  if not 0 < layer < @setup.volumes[zone].size { return none }
  (try @filled(zone, layer - 1)) + @setup.rest_minutes[layer]
}

pub fn Model.patch_record(self, zone: Int, layer: Int) -> PatchRecord {
  PatchRecord {
    zone: zone_names[zone],
    layer: layer + 1,
    planned: @setup.volumes[zone][layer],
    approved: @approved(zone, layer),
    placed: @liters_in(zone, layer),
    filled_at: @filled(zone, layer).map(minute => at(minute)),
    revisions: @revisions(zone, layer).map(it => Revision {
      liters: it.liters,
      signed: Signature { by: "eve", at: at(it.minute), note: "resurveyed" },
    }),
  }
}

pub fn Model.has_overdue(self, zone: Int) -> Bool { @overdue().any(patch => patch.0 == zone) }

// The placements that put rejected concrete in the pier, unless the engineer has accepted it.
pub fn Model.rejected_in_pier(self) -> List<Poured> {
  @poured.filter(it => {
    Truck { rejected, accepted, .. } = @trucks[it.sent.load]
    it.liters > 0 and rejected is not none and accepted is none
  })
}

fn Model.is_held(self, zone: Int) -> Bool {
  @has_overdue(zone)
    or @doubts().any(patch => patch.0 == zone)
    or @rejected_in_pier().any(it => it.sent.zone == zone)
}

pub fn Model.zone_due(self, zone: Int) -> Int? {
  List.filled_by(@setup.volumes[zone].size, layer => @due(zone, layer)).filter_map(due => due).min()
}

fn Model.layers_full(self, zone: Int) -> Int {
  var layer = 0
  while layer < @setup.volumes[zone].size and @is_full(zone, layer) { layer += 1 }
  layer
}

// The zones that have yet to fill this layer.
fn Model.unfinished(self, layer: Int) -> List<Int> {
  List
    .filled_by(@setup.volumes.size, zone => Int(zone))
    .filter(zone => layer < @setup.volumes[zone].size and not @is_full(zone, layer))
}

fn Model.zone_state(self, zone: Int) -> ZoneState {
  layer = @layers_full(zone)
  if layer == @setup.volumes[zone].size { return :done }
  if @is_held(zone) { return :held }
  if @stopped is not none { return :stopped }
  if layer > 0 and not @unfinished(layer - 1).is_empty() { return :waiting_for_layer }
  if @open.any(sent => sent.zone == zone) { return :in_use }
  if @minute < (@rested_at(zone, layer) else @minute) { :resting } else { :open }
}

pub fn Model.zone_view(self, zone: Int) -> ZoneView {
  layer = @layers_full(zone)
  ZoneView {
    zone: zone_names[zone],
    state: @zone_state(zone),
    layers_full: layer,
    liters_to_fill: if layer < @setup.volumes[zone].size { @room(zone, layer) } else { 0 },
    ready_at: @rested_at(zone, layer).map(minute => at(minute)),
    due: @zone_due(zone).map(minute => at(minute)),
  }
}

pub fn Model.is_complete(self) -> Bool { @unfinished(@setup.cover_minutes.size - 1).is_empty() }

pub fn Model.phase(self) -> Phase {
  if @stopped is not none { :stopped } else if @is_complete() { :complete } else { :pouring }
}

pub fn Model.next_patch(self) -> (Int, Int)? {
  if @stopped is not none { return none }
  for layer in 0..@setup.cover_minutes.size {
    unfinished = @unfinished(layer)
    if unfinished.is_empty() { continue }
    free = unfinished.filter(zone => {
      rested = layer == 0 or (@rested_at(zone, layer) is some(end) and end <= @minute)
      rested and not @is_held(zone) and not @open.any(sent => sent.zone == zone)
    })

    return (try free.min_by(zone => @zone_due(zone) else Int.max_value()), layer)
  }

  none
}

pub fn Model.liters_per_hour(self) -> Int {
  var liters = 0
  for load, came in @trucks {
    is_good = came.rejected is none and came.arrived < @expiry(load)
    if is_good and came.arrived > @minute - 60 { liters += @delivered(load) - came.thrown_out }
  }

  liters * 60 / (@minute - @trucks[0].arrived).clamp(30, 60)
}

// When the rests alone would let this patch be started.
fn Model.earliest_start(self, zone: Int, layer: Int) -> Int {
  if layer == 0 { return @minute }
  var starts = @unfinished(layer - 1).filter_map(other => @rested_at(other, layer - 1))
  starts.push(@rested_at(zone, layer) else (@minute + @setup.rest_minutes[layer]))
  max(@minute, starts.max() else panic("one was just added"))
}

// How many of the good liters on site can go into these patches. An assigned one goes where it was
// sent, and each other one is paired with a space that it will last until.
fn Model.liters_on_site(self, to_fill: Set<(Int, Int)>) -> Int {
  var expiries = List<Int>(), starts = List<Int>()
  for load in 0..@trucks.size {
    assigned = @open.filter(sent => sent.load == load).sum(sent => sent.liters)
    if not @is_bad(load) { expiries.grow_by(@waiting(load) - assigned, @expiry(load)) }
  }

  var found = 0
  for (zone, layer) in to_fill {
    assigned = @open
      .filter(sent => sent.zone == zone and sent.layer == layer and not @is_bad(sent.load))
      .sum(it => it.liters)
    found += assigned
    starts.grow_by(@room(zone, layer) - assigned, @earliest_start(zone, layer))
  }

  // The space that opens last is the hardest to fill, so it gets the freshest liter.
  expiries.sort()
  for start in starts.sorted().reversed() {
    if expiries.last() is some(expiry) and start < expiry {
      _ = expiries.pop()
      found += 1
    }
  }

  found
}

// The patches that have to be full for this one to be covered.
fn Model.cover_of(self, zone: Int, layer: Int) -> List<(Int, Int)> {
  cover = @layer_over(zone, layer)
  @patches().filter(patch => patch == (zone, cover) or patch.1 < cover)
}

// When a begun patch that isn't full, and has a layer above it, has to be full by, until that
// time has passed.
fn Model.fill_by(self, zone: Int, layer: Int) -> Int? {
  if @is_full(zone, layer) or layer + 1 == @setup.volumes[zone].size { return none }
  minute = (try @due(zone, layer)) - @setup.rest_minutes[layer + 1]
  if @minute > minute { none } else { minute }
}

// The warning for a patch, if those patches won't be full by that minute.
fn Model.shortfall(self, zone: Int, layer: Int, to_fill: Set<(Int, Int)>, by: Int) -> Shortfall? {
  liters_needed = to_fill.keys().sum(patch => @room(patch.0, patch.1))
  liters_expected = @liters_on_site(to_fill) + @liters_per_hour() * (by - @minute) / 60
  if liters_expected >= liters_needed { return none }
  Shortfall {
    zone: zone_names[zone],
    layer: layer + 1,
    due: at(try @due(zone, layer)),
    needed_by: at(by),
    liters_needed,
    liters_expected,
  }
}

fn Model.shortfall_before_rest(self, zone: Int, layer: Int) -> Shortfall? {
  by = try @fill_by(zone, layer)
  var to_fill = Set.of([(zone, layer)])
  for (other, level) in @patches() {
    if @due(other, level) is some(due) and due >= @minute and (due, other) < (by, zone) {
      to_fill.extend(@cover_of(other, level))
    }

    if @fill_by(other, level) is some(minute) and (minute, other) < (by, zone) {
      _ = to_fill.add((other, level))
    }
  }

  @shortfall(zone, layer, to_fill, by)
}

fn patch_view(zone: Int, layer: Int, due: Int) -> PatchView {
  PatchView { zone: zone_names[zone], layer: layer + 1, due: at(due) }
}

fn Model.forecast_warnings(self) -> List<Warning> {
  if @stopped is not none { return [] }
  deadlines =
    @patches().filter_map(((zone, layer)) => @due(zone, layer).map(due => (due, zone, layer)))
  var found = List<Warning>(), to_fill = Set<(Int, Int)>()
  for (due, zone, layer) in deadlines.filter(it => it.0 >= @minute).sorted() {
    to_fill.extend(@cover_of(zone, layer))
    shortfall = @shortfall(zone, layer, to_fill, due) else @shortfall_before_rest(zone, layer)
    if shortfall is some(short) { found.push(:deliveries_behind(short)) }
    if @earliest_start(zone, @layer_over(zone, layer)) > due {
      found.push(:blocked_by_rise(patch_view(zone, layer, due)))
    }
  }

  found
}

fn Model.near_warnings(self) -> List<Warning> {
  if @stopped is not none { return [] }
  var found = List<Warning>()
  for minute in @minute..=@minute + 20 {
    for (zone, layer) in @patches().filter(it => @due(it.0, it.1) == minute) {
      found.push(:deadline_near(patch_view(zone, layer, minute)))
    }
  }

  found
}

// They're by load, and then in the order that its patches got their first of it.
fn Model.rejection_warnings(self) -> List<Warning> {
  var found = List<Warning>()
  bad = @rejected_in_pier().sorted_by(it => it.sent.load)
  for poured in bad {
    Sent { load, zone, layer, .. } = poured.sent
    found.push_unique(:rejected_in_pier(RejectedConcrete {
      load: load + 1,
      ticket: "T{load}",
      zone: zone_names[zone],
      layer: layer + 1,
      liters: bad.filter(it => it.sent.load == load and it.is_in(zone, layer)).sum(it => it.liters),
    }))
  }

  found
}

pub fn Model.warnings(self) -> List<Warning> {
  overdue =
    @overdue().map(((zone, layer, due)) => { Warning.needs_decision(patch_view(zone, layer, due)) })

  doubts = @doubts().map(((zone, layer)) => Warning.volume_in_doubt(Doubt {
    zone: zone_names[zone],
    layer: layer + 1,
    approved: @approved(zone, layer),
    measured: @measured(zone, layer) else panic("a doubt comes from a measure"),
  }))

  lapsed = @open.filter(sent => @has_lapsed(sent)).sorted_by(sent => sent.load).map(sent => {
    Warning.report_overdue(LateReport { load: sent.load + 1, ticket: "T{sent.load}" })
  })

  clock: List<Warning> = if @set_back > 60s {
    [:clock_behind(ServerTime { clock: @clock() })]
  } else {
    []
  }

  clock
    + overdue
    + @rejection_warnings()
    + doubts
    + @forecast_warnings()
    + @near_warnings()
    + lapsed
}
