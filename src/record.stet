// The record of a pour: which load went where, what each patch took, and every missed deadline.
import json { Json }
import ./load { Tally }
import ./plan { Plan }
import ./pour { Phase, Pour }
import ./safety
import ./signature { Signature }
import ./views { LoadView }
import ./zone { Patch, Revision }

pub data Record {
  plan: Plan,
  at: Moment,
  phase: Phase,
  stopped: Signature?,
  liters: Tally,
  loads: List<LoadView>,
  patches: List<PatchRecord>,
  missed_deadlines: List<Miss>,
}

pub Record is Json

pub data PatchRecord {
  zone: Text,
  layer: Int,
  planned: Int,
  approved: Int,
  placed: Int,
  filled_at: Moment?,
  revisions: List<Revision>,
}

// It has a `decision` and a `new_due` once the engineer has decided.
pub data Miss { zone: Text, layer: Int, due: Moment, decision: Signature?, new_due: Moment? }

pub fn show(pour: Pour) -> Record {
  claim result.plan == pour.plan and result.at == pour.now and result.stopped == pour.stopped
  claim result.liters == pour.tally()

  // It has every load, with all of its entries.
  claim result.loads.size == pour.loads.size
  claim every position, view in result.loads { views.is_true_view(view, pour, position) }

  // It has every patch, with all of its revisions.
  claim lists_every_patch(result.patches, pour)

  // It has every missed deadline, whether or not it has been decided.
  claim lists_every_miss(result.missed_deadlines, pour)

  Record {
    plan: pour.plan,
    at: pour.now,
    phase: pour.phase(),
    stopped: pour.stopped,
    liters: pour.tally(),
    loads: List.filled_by(pour.loads.size, position => views.show_load(pour, position)),
    patches: patches(pour),
    missed_deadlines: misses(pour),
  }
}

// They're in the plan's order of zones, each from the bottom up.
fn patches(pour: Pour) -> List<PatchRecord> {
  claim lists_every_patch(result, pour)

  var found = List<PatchRecord>()
  for position, zone in pour.zones {
    for layer, patch in zone.patches {
      found.push(PatchRecord {
        zone: pour.plan.zones[position].name,
        layer: layer + 1,
        planned: patch.liters,
        approved: patch.approved(),
        placed: patch.placed,
        filled_at: patch.filled_at,
        revisions: patch.revisions,
      })
    }
  }

  found
}

// The earliest is first.
fn misses(pour: Pour) -> List<Miss> {
  claim lists_every_miss(result, pour)

  var found = List<Miss>()
  for position, zone in pour.zones {
    for layer, patch in zone.patches {
      found.append(patch_misses(pour.plan.zones[position].name, layer, patch, pour.now))
    }
  }

  found.sorted_by(miss => miss.due)
}

fn patch_misses(zone: Str, layer: Size, patch: Patch, now: Moment) -> List<Miss> {
  claim lists_misses_of(result, zone, layer, patch, now)

  var found = patch.decisions.map(decision => Miss {
    zone,
    layer: layer + 1,
    due: decision.missed,
    decision: decision.signed,
    new_due: decision.new_due,
  })

  if patch.due is some(due) and patch.is_overdue(now) {
    found.push(Miss { zone, layer: layer + 1, due, decision: none, new_due: none })
  }

  found
}

spec fn lists_every_patch(listed: [PatchRecord], pour: Pour) -> Bool {
  every position, zone in pour.zones {
    every layer, patch in zone.patches {
      any shown in listed {
        shown.zone == pour.plan.zones[position].name
          and shown.layer == layer + 1
          and shown.planned == patch.liters
          and shown.approved == safety.approved_volume(patch)
          and shown.placed == patch.placed
          and shown.filled_at == patch.filled_at
          and shown.revisions == patch.revisions
      }
    }
  }
}

spec fn lists_every_miss(listed: [Miss], pour: Pour) -> Bool {
  every position, zone in pour.zones {
    every layer, patch in zone.patches {
      lists_misses_of(listed, pour.plan.zones[position].name, layer, patch, pour.now)
    }
  }
}

spec fn lists_misses_of(listed: [Miss], zone: Str, layer: Int, patch: Patch, now: Moment) -> Bool {
  (every decided in patch.decisions {
    any miss in listed {
      miss.zone == zone
        and miss.layer == layer + 1
        and miss.due == decided.missed
        and miss.decision == decided.signed
        and miss.new_due == decided.new_due
    }
  })
    and if patch.due is some(due) and now > due {
      any miss in listed {
        miss.zone == zone and miss.layer == layer + 1 and miss.due == due and miss.decision is none
      }
    }
}
