// The engineer's entries: a decision, a revision, an acceptance and a stop.
part of pour

// Lets work go on over an overdue patch, which then has `minutes` more to be covered in.
pub fn Pour.decide(edit self, zone: Int, layer: Int, minutes: Minutes, by: Str, note: Note) {
  // Only an overdue patch can be decided, and it can be for as long as the record has room.
  claim if succeeds { (old self).is_overdue(zone, layer) }
  claim if (old self).is_overdue(zone, layer) and not (old self).is_record_full() { succeeds }

  // Nothing that the others enter can take away the engineer's first 1,000 decisions and revisions.
  claim if (old self).is_overdue(zone, layer) and (old self).decisions_and_revisions() < 1_000 {
    succeeds
  }

  claim if (old self).is_record_full() and (old self).decisions_and_revisions() >= 1_000 { fails }

  // It accepts no load.
  claim @loads == old @loads

  claim if succeeds {
    patch = @zones[zone].patches[layer]
    patch.due == @now + 1m * minutes
      and patch.decisions.size == (old @zones)[zone].patches[layer].decisions.size + 1
      and patch.decisions.last() is some(decision)
      and decision.new_due == patch.due
      and decision.signed == Signature { by, at: @now, note }
  }

  if not 0 <= zone < @zones.size { fail Refusal.no_such_patch }
  @check_space_for_decision_or_revision()
  @zones[zone].decide(layer, 1m * minutes, @sign(by, note))
}

spec fn Pour.is_overdue(self, zone: Int, layer: Int) -> Bool {
  @zones.get(zone) is some(column)
    and column.patches.get(layer) is some(patch)
    and patch.due is some(due)
    and @now > due
}

// Sets the approved volume of a patch that isn't full, and ends any doubt about it.
pub fn Pour.revise(edit self, zone: Int, layer: Int, liters: Liters, by: Str, note: Note) {
  // Neither a stop nor rejected concrete keeps the engineer from this.
  claim succeeds
    == ((old self).can_revise(zone, layer, liters)
      and (not (old self).is_record_full() or (old self).decisions_and_revisions() < 1_000))

  // The patch then needs those liters less what's in it, and is full from now if that's none.
  claim if succeeds {
    (was, patch) = ((old @zones)[zone].patches[layer], @zones[zone].patches[layer])
    patch.revisions.size == was.revisions.size + 1
      and patch.revisions.last() is some(revision)
      and revision.liters == liters
      and revision.signed == Signature { by, at: @now, note }
      and patch.placed == was.placed
      and not safety.is_in_doubt(patch)
      and safety.still_needs(patch) == liters - was.placed
      and if liters == was.placed { patch.filled_at == @now } else { patch.filled_at is none }
  }

  // It accepts no load, and decides no overdue patch.
  claim @loads == old @loads
  claim every position, column in old @zones {
    every level, patch in column.patches {
      @zones[position].patches[level].decisions == patch.decisions
    }
  }

  if not (0 <= zone < @zones.size and 0 <= layer < @zones[zone].patches.size) {
    fail Refusal.no_such_patch
  }

  if layer < @zones[zone].level { fail Refusal.already_full }
  if @loads.any(load => load.assignment?.zone == zone and load.assignment?.layer == layer) {
    fail Refusal.report_awaited
  }

  if liters < @zones[zone].patches[layer].placed { fail Refusal.less_than_placed }
  if @zones[zone].has_overdue_patch(@now) { fail Refusal.needs_decision }
  @check_space_for_decision_or_revision()
  @zones[zone].revise(layer, Revision { liters, signed: @sign(by, note) })
}

spec fn Pour.can_revise(self, zone: Int, layer: Int, liters: Int) -> Bool {
  @zones.get(zone) is some(column)
    and column.patches.get(layer) is some(patch)
    and patch.filled_at is none
    and liters >= patch.placed
    and not safety.has_overdue(column.patches, @now)
    and every load in @loads {
      if load.assignment is some(open) { open.zone != zone or open.layer != layer }
    }
}

// Lets work go on over a rejected load that's in the pier.
pub fn Pour.accept(edit self, load: Int, by: Str, note: Note) {
  // Neither a stop, nor the end of the pour, nor a full record keeps the engineer from this.
  claim succeeds
    == ((old @loads).get(load) is some(bad)
      and bad.rejection is not none
      and bad.assignment is none
      and bad.acceptance is none
      and any placement in bad.placements { placement.liters > 0 })
  claim if succeeds { @loads[load].acceptance == Signature { by, at: @now, note } }

  // It decides no overdue patch, and accepts no other load.
  claim @zones == old @zones
  claim every position, other in old @loads {
    position == load or @loads[position].acceptance == other.acceptance
  }

  // State.rules needs this, to show that the engineer makes none of the others' entries.
  claim safety.has_same_verdicts(old self, self) and safety.has_same_handling(old self, self)
  claim safety.has_same_deliveries(old self, self)

  @check_load(load)
  unaccepted = copy @loads[load]
  @loads[load].accept(@sign(by, note))

  // The hold ends here, but the assignments that lapsed under it stay lapsed. Times can't tell them
  // from later ones, since a rejection, an acceptance and an assignment may all have the same.
  @loads = @loads.map(other => other.cut_short_by(unaccepted))
}

// The engineer's decision not to go on. Nothing more is assigned, but trucks and reports are still
// recorded, and so are the deadlines that the uncovered patches go on to miss.
pub fn Pour.stop(edit self, by: Str, note: Note) {
  // Nothing keeps the engineer from stopping an unfinished pour.
  claim succeeds == (old @stopped is none and any zone in @zones { zone.level < zone.patches.size })
  claim if succeeds { @stopped == Signature { by, at: @now, note } }

  match @phase() {
    :pouring => @stopped = @sign(by, note)
    :complete => fail Refusal.pour_complete
    :stopped => fail Refusal.pour_stopped
  }
}
