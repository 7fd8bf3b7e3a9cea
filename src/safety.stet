// What no change to a pour may do. Every method of Pour is proved to keep to these, and so is every
// save. They're written from the spec's words, and read only the stored fields, so that a slip in
// one of the code's helpers isn't repeated here. So the code mustn't call them to decide anything.
import ./load { Assignment, Load }
import ./pour { Pour }
import ./zone { Patch }

// Whether `after` may be saved over `before`. It's judged at its own time, so a deadline that has
// passed since `before` was saved counts as passed.
pub fn may_replace(before: Pour, after: Pour) -> Bool {
  assigns_safely(before, after)
    and leaves_overdue_patches_bare(before, after)
    and keeps_loads(before, after)
    and keeps_lapses(before, after)
    and stays_stopped(before, after)
    and keeps_misses(before, after)
    and keeps_limits(before, after)
    and keeps_volumes(before, after)
}

// Whether nothing has happened in a pour yet.
pub fn is_new(pour: Pour) -> Bool {
  pour.loads.is_empty() and pour.stopped is none and pour.zones.all(zone => {
    zone.patches.all(
      patch => patch.placed == 0
        and patch.decisions.is_empty()
        and patch.revisions.is_empty()
        and patch.measured is none
    )
  })
}

// Whether a layer could go in all at once, and be no more than an hour's permitted rise.
pub fn has_thin_layers(pour: Pour) -> Bool {
  pour.plan.layers.all(layer => layer.thickness_mm <= pour.plan.max_rise_mm_per_hour)
}

// With thin layers, the rests keep a zone's rise over any stretch of time within what's permitted
// for that time and one hour more. Say that the layers from `low` to `high` get concrete in it. So
// `low` wasn't full when it began, and each of the others was assigned after its rest.
pub proof fn rests_limit_the_rise(
  pour: Pour,
  zone: Size,
  low: Size,
  high: Size,
  from: Moment,
  to: Moment,
) {
  require has_thin_layers(pour) and zone < pour.zones.size

  // After the year 9999, sums of times may be clamped.
  require from <= to < Moment.from_seconds(253_402_300_800)
  require low <= high < pour.zones[zone].patches.size

  spec patches = pour.zones[zone].patches

  require (patches[low].filled_at else from) >= from
  require every layer in low + 1..high {
    patches[layer].filled_at is some(filled) and has_rested(patches, layer, filled)
  }

  require high == low or has_rested(patches, high, to)

  claim pour.plan.layers[low..high + 1].sum(layer => layer.thickness_mm) * 3_600_000_000
    <= pour.plan.max_rise_mm_per_hour * (to.micros() - from.micros() + 3_600_000_000)

  decreases high

  if low < high and patches[high - 1].filled_at is some(filled) {
    spec rise = pour.plan.max_rise_mm_per_hour
    spec layers = pour.plan.layers
    rests_limit_the_rise(pour, zone, low, high - 1, from, filled)
    prove patches[high].rise_time.micros() * rise >= layers[high].thickness_mm * 3_600_000_000
    prove (to.micros() - filled.micros()) * rise >= layers[high].thickness_mm * 3_600_000_000
    prove layers[low..high + 1].sum(layer => layer.thickness_mm)
      == layers[low..high].sum(layer => layer.thickness_mm) + layers[high].thickness_mm
  }
}

// Any assignment that the change made is one that the crew can safely act on.
pub fn assigns_safely(before: Pour, after: Pour) -> Bool {
  every position, load in after.loads {
    load.assignment is none
      or (position < before.loads.size and before.loads[position].assignment == load.assignment)
      or (is_good_concrete(load, after.now)
        and load.assignment is some(made)
        and is_ready_for(after, made))
  }
}

// A clock that's behind the pour's last change can't tell what has expired, so nothing is assigned
// once that's by more than a minute.
pub fn heeds_clock(before: Pour, after: Pour, clock: Moment) -> Bool {
  before.now - clock <= 60s or every position, load in after.loads {
    load.assignment is none
      or (position < before.loads.size and before.loads[position].assignment == load.assignment)
  }
}

pub fn is_good_concrete(load: Load, now: Moment) -> Bool {
  load.approval is not none and load.rejection is none and now < load.expires_at
}

pub spec fn delivered_liters(load: Load) -> Int {
  if load.corrections.is_empty() {
    load.delivery.liters
  } else {
    load.corrections[load.corrections.size - 1].to
  }
}

fn is_ready_for(pour: Pour, made: Assignment) -> Bool {
  pour.stopped is none
    and made.zone < pour.zones.size
    and made.layer < pour.zones[made.zone].patches.size
    and made.liters <= still_needs(pour.zones[made.zone].patches[made.layer])
    and is_finished_below(pour, made.layer)
    and not has_overdue(pour.zones[made.zone].patches, pour.now)
    and not has_rejected_concrete(pour, made.zone)
    and not has_doubt(pour, made.zone)
    and has_rested(pour.zones[made.zone].patches, made.layer, pour.now)
}

fn is_finished_below(pour: Pour, layer: Int) -> Bool {
  every _, zone in pour.zones {
    every lower, patch in zone.patches { lower >= layer or patch.filled_at is not none }
  }
}

pub fn approved_volume(patch: Patch) -> Int {
  if patch.revisions.is_empty() {
    patch.liters
  } else {
    patch.revisions[patch.revisions.size - 1].liters
  }
}

pub fn still_needs(patch: Patch) -> Int {
  (patch.measured else approved_volume(patch)) - patch.placed
}

pub fn is_within_tolerance(patch: Patch, liters: Int) -> Bool {
  approved = approved_volume(patch)
  (i128(liters) - approved).abs() * 100 <= approved * patch.tolerance_percent
}

pub fn is_in_doubt(patch: Patch) -> Bool {
  patch.measured is some(measured) and not is_within_tolerance(patch, measured)
}

pub fn has_doubt(pour: Pour, zone: Int) -> Bool {
  pour.zones.get(zone) is some(column) and any _, patch in column.patches { is_in_doubt(patch) }
}

pub fn has_overdue(patches: [Patch], now: Moment) -> Bool {
  any _, patch in patches { patch.due is some(due) and now > due }
}

// This leaves out concrete that the engineer has accepted.
pub fn has_rejected_concrete(pour: Pour, zone: Int) -> Bool {
  any _, load in pour.loads { is_rejected_in(load, zone) }
}

pub fn is_rejected_in(load: Load, zone: Int) -> Bool {
  load.rejection is not none and load.acceptance is none and any _, placement in load.placements {
    placement.assignment.zone == zone and placement.liters > 0
  }
}

fn has_rested(patches: [Patch], layer: Int, now: Moment) -> Bool {
  layer <= 0
    or (layer < patches.size
      and patches[layer - 1].filled_at is some(filled)
      and now >= filled + patches[layer].rise_time)
}

// Whether a zone can be sent a truck now. The code is proved to agree with this, so it never holds
// back concrete that these rules would allow.
pub spec fn can_take_concrete(pour: Pour, position: Int) -> Bool {
  zone = pour.zones.get(position) else return false
  pour.stopped is none
    and zone.level < zone.patches.size
    and is_finished_below(pour, zone.level)
    and not has_overdue(zone.patches, pour.now)
    and not has_rejected_concrete(pour, position)
    and not has_doubt(pour, position)
    and has_rested(zone.patches, zone.level, pour.now)
    and every load in pour.loads { load.assignment?.zone != position }
}

// Whether the crew may still act on a load's open assignment.
pub spec fn is_in_force(pour: Pour, load: Load, made: Assignment) -> Bool {
  pour.now <= made.place_by
    and pour.now < load.expires_at
    and load.rejection is none
    and pour.stopped is none
    and not is_cut_short(pour, load, made)
}

fn is_cut_short(pour: Pour, load: Load, made: Assignment) -> Bool {
  load.cut_short_at is not none or has_rejected_concrete(pour, made.zone)
}

// An assignment that has lapsed over rejected concrete stays lapsed until it's reported.
pub fn keeps_lapses(before: Pour, after: Pour) -> Bool {
  before.loads.size <= after.loads.size and every position, load in before.loads {
    later = after.loads[position]
    had_lapsed = load.assignment is some(made) and is_cut_short(before, load, made)
    is_revived = later.assignment is some(open) and not is_cut_short(after, later, open)
    not (had_lapsed and is_revived)
  }
}

// A zone with an overdue patch gets no concrete.
pub fn leaves_overdue_patches_bare(before: Pour, after: Pour) -> Bool {
  has_same_shape(before, after) and every position, zone in before.zones {
    not has_overdue(zone.patches, after.now) or every layer, patch in zone.patches {
      after.zones[position].patches[layer].placed == patch.placed
    }
  }
}

// A load arrives with nothing done to it, and is never dropped. No verdict or acceptance is
// undone, and its placements, discards and corrections are only added to.
pub fn keeps_loads(before: Pour, after: Pour) -> Bool {
  before.loads.size <= after.loads.size and every position, later in after.loads {
    match before.loads.get(position) {
      some(load) => keeps_entries(load, later)
        and keeps_assignment(load, later)
        and keeps_acceptance(load, later)
        and keeps_corrections(load, later)
      none => has_just_arrived(later, after)
    }
  }
}

fn has_just_arrived(load: Load, pour: Pour) -> Bool {
  load.arrival.at == pour.now
    and load.delivery.batched_at.ms() <= pour.now.ms()
    and load.expires_at == load.delivery.batched_at + 1m * pour.plan.load_life_minutes
    and load.approval is none
    and load.rejection is none
    and load.acceptance is none
    and load.placements.is_empty()
    and load.discards.is_empty()
    and load.corrections.is_empty()
}

fn keeps_entries(load: Load, later: Load) -> Bool {
  later.delivery == load.delivery
    and later.expires_at == load.expires_at
    and later.arrival == load.arrival
    and (load.approval is none or later.approval == load.approval)
    and (load.rejection is none or later.rejection == load.rejection)
    and later.placements.size >= load.placements.size
    and later.discards.size >= load.discards.size
    and (every index, placement in load.placements { later.placements[index] == placement })
    and every index, discard in load.discards { later.discards[index] == discard }
}

// An open assignment stays as it was given until a placement records it, and there's no other way
// for a load to gain a placement.
fn keeps_assignment(load: Load, later: Load) -> Bool {
  reported = load.placements.size
  if later.placements.size == reported {
    load.assignment is none or later.assignment == load.assignment
  } else {
    later.placements.size == reported + 1
      and load.assignment == later.placements[reported].assignment
      and later.assignment is none
  }
}

// A load is only accepted once it's rejected and all that went in has been reported, so that an
// acceptance never covers concrete that the engineer didn't know of.
fn keeps_acceptance(load: Load, later: Load) -> Bool {
  later.acceptance == load.acceptance
    or (load.acceptance is none and load.rejection is not none and load.assignment is none)
}

// A correction is made by itself, so it can't bring a verdict or an assignment along with it.
fn keeps_corrections(load: Load, later: Load) -> Bool {
  later.corrections.size >= load.corrections.size
    and (every index, correction in load.corrections { later.corrections[index] == correction })
    and (later.corrections.size == load.corrections.size
      or (later.approval == load.approval
        and later.rejection == load.rejection
        and later.assignment == load.assignment))
}

// A stop is for good, and so is the note of who made it, when and why.
pub fn stays_stopped(before: Pour, after: Pour) -> Bool {
  before.stopped is none or after.stopped == before.stopped
}

// Time doesn't go back, decisions are only added to, and a deadline that has passed stays as it is
// until a decision records it.
pub fn keeps_misses(before: Pour, after: Pour) -> Bool {
  after.now >= before.now
    and has_same_shape(before, after)
    and every position, zone in before.zones {
      every layer, patch in zone.patches {
        keeps_patch_misses(patch, after.zones[position].patches[layer], after.now)
      }
    }
}

fn keeps_patch_misses(patch: Patch, later: Patch, now: Moment) -> Bool {
  decided = patch.decisions.size
  has_passed = patch.due is some(due) and now > due
  later.decisions.size >= decided
    and every index, decision in patch.decisions { later.decisions[index] == decision }
    and (not has_passed
      or later.due == patch.due
      or (later.decisions.size > decided and patch.due == later.decisions[decided].missed))
}

// What the other rules go by can't be bent. The plan is fixed, concrete never leaves a patch, a
// patch is dated when it fills, and only a deadline that has passed can be put off.
pub fn keeps_limits(before: Pour, after: Pour) -> Bool {
  after.plan == before.plan
    and has_same_shape(before, after)
    and every position, zone in before.zones {
      every layer, patch in zone.patches {
        keeps_patch_limits(patch, after.zones[position].patches[layer], after.now)
      }
    }
}

fn keeps_patch_limits(patch: Patch, later: Patch, now: Moment) -> Bool {
  is_put_off_early =
    patch.due is some(due) and now <= due and later.due is some(later_due) and later_due > due
  later.placed >= patch.placed
    and (later.filled_at == patch.filled_at or later.filled_at == now)
    and not is_put_off_early
}

// Revisions are only added to, and a patch that's full is within tolerance and stays as it is.
// A doubt lasts until a revision, and a patch only gets a measure from a report.
pub fn keeps_volumes(before: Pour, after: Pour) -> Bool {
  has_same_shape(before, after) and every position, zone in before.zones {
    every layer, patch in zone.patches {
      later = after.zones[position].patches[layer]
      keeps_patch_volume(patch, later)
        and (later.measured is none
          or later.measured == patch.measured
          or reports_measure(before, after, position, layer, later))
    }
  }
}

fn keeps_patch_volume(patch: Patch, later: Patch) -> Bool {
  is_revised = later.revisions.size > patch.revisions.size
  is_unchanged = later.placed == patch.placed
    and later.filled_at == patch.filled_at
    and later.measured == patch.measured
    and not is_revised
  later.revisions.size >= patch.revisions.size
    and (every index, revision in patch.revisions { later.revisions[index] == revision })
    and (patch.filled_at is none or is_unchanged)
    and (later.filled_at is none or is_within_tolerance(later, later.placed))
    and (not is_in_doubt(patch) or is_revised or is_unchanged)
    and (patch.measured is none or is_revised or later.measured is not none)
}

// Whatever has been measured or revised, the plan's own tolerance bounds a full patch, and a patch
// that has lost its deadline really has concrete on top of it.
pub proof fn full_patches_hold_concrete(pour: Pour, zone: Size, layer: Size) {
  require zone < pour.zones.size and layer < pour.zones[zone].patches.size

  spec patches = pour.zones[zone].patches
  spec patch = patches[layer]
  spec percent = pour.plan.tolerance_percent else 0

  claim if patch.filled_at is not none {
    approved_volume(patch) * (100 - percent) <= patch.placed * 100
      and patch.placed * 100 <= approved_volume(patch) * (100 + percent)
  }

  claim if patch.placed > 0 and patch.due is none and layer + 1 < patches.size {
    patches[layer + 1].placed > 0
  }
}

// Whether the change has a report that gives this patch its measure.
fn reports_measure(before: Pour, after: Pour, zone: Int, layer: Int, patch: Patch) -> Bool {
  before.loads.size <= after.loads.size and any position, load in before.loads {
    after.loads[position].placements.get(load.placements.size) is some(report)
      and report.assignment.zone == zone
      and report.assignment.layer == layer
      and report.liters_to_fill is some(more)
      and patch.measured == patch.placed + more
  }
}

// Whether a change left the stop, the acceptances, the decisions and the revisions alone.
pub fn has_same_engineer_entries(before: Pour, after: Pour) -> Bool {
  after.stopped == before.stopped
    and before.loads.size <= after.loads.size
    and (every position, load in before.loads {
      after.loads[position].acceptance == load.acceptance
    })
    and has_same_shape(before, after)
    and every position, zone in before.zones {
      every layer, patch in zone.patches {
        later = after.zones[position].patches[layer]
        later.decisions == patch.decisions and later.revisions == patch.revisions
      }
    }
}

// Whether a change approved no load, and rejected none.
pub fn has_same_verdicts(before: Pour, after: Pour) -> Bool {
  before.loads.size <= after.loads.size and every position, load in before.loads {
    later = after.loads[position]
    later.approval == load.approval and later.rejection == load.rejection
  }
}

// Whether a change left the assignments, the placements and the discards alone.
pub fn has_same_handling(before: Pour, after: Pour) -> Bool {
  before.loads.size <= after.loads.size and every position, load in before.loads {
    later = after.loads[position]
    later.assignment == load.assignment
      and later.placements == load.placements
      and later.discards == load.discards
  }
}

// Whether a change received no truck, and corrected none.
pub fn has_same_deliveries(before: Pour, after: Pour) -> Bool {
  before.loads.size == after.loads.size and every position, load in before.loads {
    after.loads[position].corrections == load.corrections
  }
}

fn has_same_shape(before: Pour, after: Pour) -> Bool {
  before.zones.size == after.zones.size and every position, zone in before.zones {
    after.zones[position].patches.size == zone.patches.size
  }
}

// A pour is brought up to date before it's changed, and that makes no difference to what may
// follow.
pub proof fn waiting_changes_nothing(saved: Pour, current: Pour, after: Pour) {
  require saved.now <= current.now and saved.plan == current.plan and saved.zones == current.zones
  require saved.loads == current.loads and saved.stopped == current.stopped

  claim if may_replace(current, after) { may_replace(saved, after) }
  claim if has_same_engineer_entries(current, after) { has_same_engineer_entries(saved, after) }
  claim if has_same_verdicts(current, after) { has_same_verdicts(saved, after) }
  claim if has_same_handling(current, after) { has_same_handling(saved, after) }
  claim if has_same_deliveries(current, after) { has_same_deliveries(saved, after) }
}
