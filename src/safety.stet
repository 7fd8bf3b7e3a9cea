// What no change to a pour may do. Every method of Pour is proved to keep to these. They're written
// from the spec's words, and read only the stored fields, so that a slip in one of the code's
// helpers isn't repeated here.
import ./load { Assignment, Load }
import ./pour { Pour }
import ./zone { Patch }

// Any assignment that the change made is one that the crew can safely act on.
pub spec fn assigns_safely(before: Pour, after: Pour) -> Bool {
  every position, load in after.loads {
    if load.assignment is some(made) {
      (position < before.loads.size and before.loads[position].assignment == made)
        or (is_good_concrete(load, after.now) and is_ready_for(after, made))
    }
  }
}

spec fn is_good_concrete(load: Load, now: Moment) -> Bool {
  load.approval is not none and load.rejection is none and now < load.expires_at
}

spec fn is_ready_for(pour: Pour, made: Assignment) -> Bool {
  pour.stopped is none
    and made.zone < pour.zones.size
    and made.layer < pour.zones[made.zone].patches.size
    and is_finished_below(pour, made.layer)
    and not has_overdue(pour.zones[made.zone].patches, pour.now)
    and has_rested(pour.zones[made.zone].patches, made.layer, pour.now)
}

spec fn is_finished_below(pour: Pour, layer: Int) -> Bool {
  every zone in pour.zones {
    every lower, patch in zone.patches { lower >= layer or patch.placed == patch.liters }
  }
}

spec fn has_overdue(patches: [Patch], now: Moment) -> Bool {
  any patch in patches { patch.due is some(due) and now > due }
}

spec fn has_rested(patches: [Patch], layer: Int, now: Moment) -> Bool {
  layer <= 0
    or (layer < patches.size
      and patches[layer - 1].filled_at is some(filled)
      and now >= filled + patches[layer].rise_time)
}

// A zone with an overdue patch gets no concrete.
pub spec fn leaves_overdue_patches_bare(before: Pour, after: Pour) -> Bool {
  has_same_shape(before, after) and every position, zone in before.zones {
    if has_overdue(zone.patches, before.now) {
      every layer, patch in zone.patches {
        after.zones[position].patches[layer].placed == patch.placed
      }
    }
  }
}

// No load is dropped, no verdict is undone, and a load's placements and discards are only added to.
pub spec fn keeps_loads(before: Pour, after: Pour) -> Bool {
  before.loads.size <= after.loads.size and every position, load in before.loads {
    keeps_entries(load, after.loads[position]) and keeps_assignment(load, after.loads[position])
  }
}

spec fn keeps_entries(load: Load, later: Load) -> Bool {
  later.delivery == load.delivery
    and later.expires_at == load.expires_at
    and later.arrival == load.arrival
    and (load.approval is none or later.approval == load.approval)
    and (load.rejection is none or later.rejection == load.rejection)
    and later.placements.size >= load.placements.size
    and later.discards.size >= load.discards.size
    and (every index, placement in load.placements { later.placements[index] == placement })
    and every index, discard in load.discards { later.discards[index] == discard }
}

// An open assignment stays as it was given until a placement records it, and there's no other way
// for a load to gain a placement.
spec fn keeps_assignment(load: Load, later: Load) -> Bool {
  reported = load.placements.size
  if later.placements.size == reported {
    load.assignment is none or later.assignment == load.assignment
  } else {
    later.placements.size == reported + 1
      and load.assignment == later.placements[reported].assignment
      and later.assignment is none
  }
}

// A stop is for good, and so is the note of who made it, when and why.
pub spec fn stays_stopped(before: Pour, after: Pour) -> Bool {
  before.stopped is none or after.stopped == before.stopped
}

// Time doesn't go back, decisions are only added to, and a deadline that has passed stays as it is
// until a decision records it.
pub spec fn keeps_misses(before: Pour, after: Pour) -> Bool {
  after.now >= before.now
    and has_same_shape(before, after)
    and every position, zone in before.zones {
      every layer, patch in zone.patches {
        keeps_patch_misses(patch, after.zones[position].patches[layer], before.now)
      }
    }
}

spec fn keeps_patch_misses(patch: Patch, later: Patch, now: Moment) -> Bool {
  decided = patch.decisions.size
  later.decisions.size >= decided
    and every index, decision in patch.decisions { later.decisions[index] == decision }
    and if patch.due is some(due) and now > due {
      later.due == due
        or (later.decisions.size > decided and later.decisions[decided].missed == due)
    }
}

// The times that the other rules go by can't be bent. The plan is fixed, a patch is dated when it
// fills, and only a deadline that has passed can be put off.
pub spec fn keeps_limits(before: Pour, after: Pour) -> Bool {
  after.plan == before.plan
    and has_same_shape(before, after)
    and every position, zone in before.zones {
      every layer, patch in zone.patches {
        keeps_patch_limits(patch, after.zones[position].patches[layer], after.now)
      }
    }
}

spec fn keeps_patch_limits(patch: Patch, later: Patch, now: Moment) -> Bool {
  (later.filled_at == patch.filled_at or later.filled_at == now)
    and if patch.due is some(due) and later.due is some(later_due) { later_due <= due or now > due }
}

spec fn has_same_shape(before: Pour, after: Pour) -> Bool {
  before.zones.size == after.zones.size and every position, zone in before.zones {
    after.zones[position].patches.size == zone.patches.size
  }
}
