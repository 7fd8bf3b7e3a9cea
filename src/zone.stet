// One zone of a pour: a stack of patches, one for each layer, that fills from the bottom.
import json { Json }
import server/store
import ./plan { Liters, LitersToFill, Plan, Tolerance, ZonePlan }
import ./refusal { Refusal }
import ./signature { Signature }

// The engineer's leave to go on over a patch that wasn't covered by `missed`.
pub data Decision { missed: Moment, new_due: Moment, signed: Signature }

// The engineer's new approved volume for a patch.
pub data Revision { liters: Liters, signed: Signature }
pub Revision is Json

pub data Patch {
  liters: Liters,  // As planned.
  cover_limit: Duration,
  rise_time: Duration,  // How long the patch below has to have been full before this one starts.
  tolerance_percent: Tolerance = 0,
  placed: Int = 0,
  filled_at: Moment? = none,
  due: Moment? = none,  // When it has to be covered by, for as long as it lies uncovered.
  decisions: List<Decision> = [],
  revisions: List<Revision> = [],
  measured: Int? = none,  // Its whole volume by the foreman's last measure, until it's revised.
} where 0 <= placed

pub fn Patch.approved(self) -> Liters { @revisions.last()?.liters else @liters }

// What it's expected to hold in the end.
pub fn Patch.volume(self) -> Int { @measured else @approved() }

// How many more liters it takes.
pub fn Patch.liters_to_fill(self) -> Int { @volume() - @placed }

pub fn Patch.is_in_doubt(self) -> Bool {
  // Volumes are whole liters, so dropping a fraction of one here changes no answer.
  allowed = @approved() * @tolerance_percent / 100
  not @approved() - allowed <= @volume() <= @approved() + allowed
}

fn Patch.is_full(self) -> Bool { @placed == @volume() and not @is_in_doubt() }

// A missed deadline isn't saved until it's decided. Until then it follows from the time, so it
// can't depend on a timer, or on the server having been up.
pub fn Patch.is_overdue(self, now: Moment) -> Bool { @due is some(due) and now > due }

pub type Zone {
  pub readonly patches: List<Patch>,
  pub readonly level: Size = 0,  // How many patches are full, and so the layer that's next.
}
  claim @level <= @patches.size
  claim every layer, patch in @patches {
    patch.placed <= patch.volume()
      and (layer < @level) == patch.is_full()
      and (layer < @level) == (patch.filled_at is not none)
      and (layer <= @level or (patch.placed == 0 and patch.measured is none))
  }
  // A patch has a deadline from its first concrete until the patch that covers it is full.
  claim every layer, patch in @patches {
    (patch.due is not none) == (patch.placed > 0 and @level <= min(layer + 1, @patches.size - 1))
  }

pub Zone is store.Row

pub fn Zone.new(plan: Plan, zone: ZonePlan) -> Zone {
  claim result.follows(plan, zone)
  claim every patch in result.patches {
    patch.placed == 0 and patch.revisions.is_empty() and patch.measured is none
  }

  patches = List.filled_by(zone.liters.size, layer => Patch {
    liters: zone.liters[layer],
    cover_limit: 1m * plan.layers[layer].cover_minutes,
    rise_time: plan.layers[layer].rise_time(plan.max_rise_mm_per_hour),
    tolerance_percent: plan.tolerance_percent else 0,
  })

  Zone { patches }
}

// Whether its patches have the volumes and limits that the engineer entered.
pub fn Zone.follows(self, plan: Plan, zone: ZonePlan) -> Bool {
  @patches.size == zone.liters.size
    and @patches.size <= plan.layers.size
    and every layer, patch in @patches {
      patch.liters == zone.liters[layer]
        and patch.cover_limit == 1m * plan.layers[layer].cover_minutes
        and patch.rise_time == plan.layers[layer].rise_time(plan.max_rise_mm_per_hour)
        and patch.tolerance_percent == (plan.tolerance_percent else 0)
    }
}

pub fn Zone.is_done(self) -> Bool { @level == @patches.size }

// How many liters the next patch still needs.
pub fn Zone.liters_to_fill(self) -> Int {
  if @is_done() { 0 } else { @patches[@level].liters_to_fill() }
}

// Only the next patch can have been measured and not be full.
pub fn Zone.is_in_doubt(self) -> Bool { not @is_done() and @patches[@level].is_in_doubt() }

// When the permitted rise lets the next patch start. It's none if there's nothing to wait for.
pub fn Zone.ready_at(self) -> Moment? {
  if @level == 0 or @is_done() { return none }
  below_filled_at = @patches[@level - 1].filled_at else panic("the patch below is full")
  below_filled_at + @patches[@level].rise_time
}

pub fn Zone.is_resting(self, now: Moment) -> Bool { @ready_at() is some(ready) and now < ready }

// The layer that has to be full for this one to count as covered. For the top one, that's itself.
pub fn Zone.covering_layer(self, layer: Size) -> Int { min(layer + 1, @patches.size - 1) }

// The earliest deadline of any patch here.
pub fn Zone.due(self) -> Moment? {
  claim result is none or any patch in @patches { patch.due == result }
  claim every patch in @patches {
    if patch.due is some(due) { result is some(first) and first <= due }
  }

  @patches.filter_map(patch => patch.due).min()
}

pub fn Zone.has_overdue_patch(self, now: Moment) -> Bool {
  @patches.any(patch => patch.is_overdue(now))
}

// The concrete went in at some time from `assigned_at` to `now`. Each limit takes the worse end: it
// has been setting since the first, and the zone has only been resting since the second.
pub fn Zone.place(
  edit self,
  liters: Size,
  to_fill: LitersToFill?,
  assigned_at: Moment,
  now: Moment,
) {
  require not @is_done() and (to_fill is not none or liters <= @liters_to_fill())
  claim if succeeds {
    @patches[old @level].filled_at is none or @patches[old @level].filled_at == now
  }

  // Fresh concrete never gets longer than its limit, and never buys time for what's already there.
  claim if succeeds and liters > 0 and @patches[old @level].due is some(due) {
    due <= assigned_at + @patches[old @level].cover_limit
  }

  claim every layer, patch in @patches {
    if patch.due is some(due) and (old @patches)[layer].due is some(old_due) { due <= old_due }
  }

  if @has_overdue_patch(now) { fail Refusal.needs_decision }
  layer = @level
  if liters > 0 {
    sets_at = assigned_at + @patches[layer].cover_limit
    @patches[layer].due = min(@patches[layer].due else sets_at, sets_at)
    @patches[layer].placed += liters
  }

  if to_fill is some(more) { @patches[layer].measured = @patches[layer].placed + more }
  move_up_if_full(edit @patches, edit @level, layer, now)
}

// Sets a patch's approved volume, which overrules any measure. If that's just what's in it, it's
// full from now.
pub fn Zone.revise(edit self, layer: Size, take revision: Revision) {
  require @level <= layer < @patches.size and revision.liters >= @patches[layer].placed
  require not @has_overdue_patch(revision.signed.at)

  now = revision.signed.at
  @patches[layer].revisions.push(revision)
  @patches[layer].measured = none
  move_up_if_full(edit @patches, edit @level, layer, now)
}

// A full patch covers the one below it, and the top one needs no cover. This is given a zone's
// fields, since the zone's claims don't hold again until it has returned.
fn move_up_if_full(edit patches: [Patch], edit level: Size, layer: Size, now: Moment) {
  if not patches[layer].is_full() { return }

  patches[layer].filled_at = now
  if layer > 0 { patches[layer - 1].due = none }
  if layer == patches.size - 1 { patches[layer].due = none }
  level += 1
}

// Gives an overdue patch a new deadline, `extension` from now.
pub fn Zone.decide(edit self, layer: Int, extension: Duration, take signed: Signature) {
  if not 0 <= layer < @patches.size { fail Refusal.no_such_patch }
  missed = @patches[layer].due else fail Refusal.not_overdue
  if not @patches[layer].is_overdue(signed.at) { fail Refusal.not_overdue }

  new_due = signed.at + extension
  @patches[layer].due = new_due
  @patches[layer].decisions.push(Decision { missed, new_due, signed })
}
