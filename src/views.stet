// What the API shows of a pour. It numbers loads and layers from 1, and calls zones by name.
import json { Json }
import ./load { Assignment, Condition, Correction, Discard, Load, Placement, Tally }
import ./pour { Pour }
import ./safety
import ./signature { Signature }

pub data AssignmentView {
  assignment: Int,
  zone: Text,
  layer: Int,
  liters: Int,
  place_by: Moment,
  signed: Signature,
}

pub data PlacementView {
  zone: Text,
  layer: Int,
  liters: Int,
  liters_to_fill: Int?,
  is_late: Bool,
  assigned: Signature,
  reported: Signature,
}

pub data LoadView {
  load: Int,
  ticket: Text,
  condition: Condition,
  liters: Tally,
  batched_at: Moment,
  expires_at: Moment,
  arrival: Signature,
  approval: Signature?,
  rejection: Signature?,
  acceptance: Signature?,
  open_assignment: AssignmentView?,
  placements: List<PlacementView>,
  discards: List<Discard>,
  corrections: List<Correction>,
}

pub LoadView is Json

pub fn show_load(pour: Pour, position: Int) -> LoadView {
  claim is_true_view(result, pour, position)

  load = pour.loads[position]
  LoadView {
    load: position + 1,
    ticket: load.delivery.ticket,
    condition: load.condition(pour.now),
    liters: load.tally(pour.now),
    batched_at: load.delivery.batched_at,
    expires_at: load.expires_at,
    arrival: load.arrival,
    approval: load.approval,
    rejection: load.rejection,
    acceptance: load.acceptance,
    open_assignment: show_assignment(pour, load),
    placements: load.placements.map(placement => show_placement(pour, placement)),
    discards: load.discards,
    corrections: load.corrections,
  }
}

fn show_assignment(pour: Pour, load: Load) -> AssignmentView? {
  open = try load.assignment
  AssignmentView {
    assignment: load.assignment_number(),
    zone: pour.plan.zones[open.zone].name,
    layer: open.layer + 1,
    liters: open.liters,
    place_by: try pour.place_by(load),
    signed: open.signed,
  }
}

fn show_placement(pour: Pour, placement: Placement) -> PlacementView {
  PlacementView {
    zone: pour.plan.zones[placement.assignment.zone].name,
    layer: placement.assignment.layer + 1,
    liters: placement.liters,
    liters_to_fill: placement.liters_to_fill,
    is_late: placement.is_late,
    assigned: placement.assignment.signed,
    reported: placement.signed,
  }
}

// A view has all of a load's entries as they were stored, and its liters as they stand now.
pub spec fn is_true_view(view: LoadView, pour: Pour, position: Int) -> Bool {
  load = pour.loads.get(position) else return false
  view.load == position + 1
    and view.ticket == load.delivery.ticket
    and view.batched_at == load.delivery.batched_at
    and view.expires_at == load.expires_at
    and view.arrival == load.arrival
    and view.approval == load.approval
    and view.rejection == load.rejection
    and view.acceptance == load.acceptance
    and view.discards == load.discards
    and view.corrections == load.corrections
    // The liters that were first entered can always be read from it.
    and (view.corrections.first()?.from else view.liters.delivered) == load.delivery.liters
    and view.condition == load.condition(pour.now)
    and view.liters == load.tally(pour.now)
    and (view.open_assignment is none) == (load.assignment is none)
    and (if view.open_assignment is some(told) { is_true_instruction(told, pour, load) })
    and view.placements.size == load.placements.size
    and every index, shown in view.placements {
      is_true_placement(shown, pour, load.placements[index])
    }
}

// The foreman is told what was assigned, and has until the first thing that ends the assignment.
spec fn is_true_instruction(told: AssignmentView, pour: Pour, load: Load) -> Bool {
  made = load.assignment else return false
  (rejected_at, stopped_at) = (load.rejection?.at, pour.stopped?.at)
  names_patch(told.zone, told.layer, pour, made)
    and told.assignment == load.placements.size + 1
    and told.liters == made.liters
    and told.signed == made.signed
    and told.place_by <= load.expires_at
    and told.place_by <= made.place_by
    and told.place_by <= (rejected_at else told.place_by)
    and told.place_by <= (stopped_at else told.place_by)
    and told.place_by <= (load.cut_short_at else told.place_by)
    and (every under in pour.loads {
      if safety.is_rejected_in(under, made.zone) {
        told.place_by <= (under.rejection?.at else told.place_by)
      }
    })
    and (told.place_by == made.place_by
      or told.place_by == rejected_at
      or told.place_by == stopped_at
      or told.place_by == load.cut_short_at
      or any under in pour.loads {
        safety.is_rejected_in(under, made.zone) and told.place_by == under.rejection?.at
      })
}

spec fn is_true_placement(shown: PlacementView, pour: Pour, placement: Placement) -> Bool {
  names_patch(shown.zone, shown.layer, pour, placement.assignment)
    and shown.liters == placement.liters
    and shown.liters_to_fill == placement.liters_to_fill
    and shown.is_late == placement.is_late
    and shown.assigned == placement.assignment.signed
    and shown.reported == placement.signed
}

pub spec fn names_patch(zone: Str, layer: Int, pour: Pour, made: Assignment) -> Bool {
  made.zone < pour.plan.zones.size
    and zone == pour.plan.zones[made.zone].name
    and layer == made.layer + 1
}
