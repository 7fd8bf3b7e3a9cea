// What the API shows of a pour. It numbers loads and layers from 1, and calls zones by name.
import json { Json }
import ./load { Condition, Discard, Load, Placement, Tally }
import ./pour { Pour }
import ./signature { Signature }

pub data AssignmentView {
  assignment: Int,
  zone: Text,
  layer: Int,
  liters: Int,
  place_by: Moment,
  signed: Signature,
}

pub data PlacementView {
  zone: Text,
  layer: Int,
  liters: Int,
  is_late: Bool,
  assigned: Signature,
  reported: Signature,
}

pub data LoadView {
  load: Int,
  ticket: Text,
  condition: Condition,
  liters: Tally,
  batched_at: Moment,
  expires_at: Moment,
  arrival: Signature,
  approval: Signature?,
  rejection: Signature?,
  open_assignment: AssignmentView?,
  placements: List<PlacementView>,
  discards: List<Discard>,
}

pub LoadView is Json

pub fn show_load(pour: Pour, position: Int) -> LoadView {
  load = pour.loads[position]
  LoadView {
    load: position + 1,
    ticket: load.delivery.ticket,
    condition: load.condition(pour.now),
    liters: load.tally(pour.now),
    batched_at: load.delivery.batched_at,
    expires_at: load.expires_at,
    arrival: load.arrival,
    approval: load.approval,
    rejection: load.rejection,
    open_assignment: show_assignment(pour, load),
    placements: load.placements.map(placement => show_placement(pour, placement)),
    discards: load.discards,
  }
}

fn show_assignment(pour: Pour, load: Load) -> AssignmentView? {
  open = try load.assignment
  AssignmentView {
    assignment: load.assignment_number(),
    zone: pour.plan.zones[open.zone].name,
    layer: open.layer + 1,
    liters: open.liters,
    place_by: try pour.place_by(load),
    signed: open.signed,
  }
}

fn show_placement(pour: Pour, placement: Placement) -> PlacementView {
  PlacementView {
    zone: pour.plan.zones[placement.assignment.zone].name,
    layer: placement.assignment.layer + 1,
    liters: placement.liters,
    is_late: placement.is_late,
    assigned: placement.assignment.signed,
    reported: placement.signed,
  }
}
