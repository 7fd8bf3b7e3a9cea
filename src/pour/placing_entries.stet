// The foreman's entries that put concrete in the pier: an assignment, and then its report.
part of pour

// Chooses where a load goes next, and keeps that zone for it until the foreman reports.
pub fn Pour.assign(edit self, load: Int, by: Str, clock: Moment) {
  claim if succeeds {
    @loads[load].assignment is some(made)
      and (old self).is_best_of_first(@zones.size, made.zone)
      and made.signed.at == @now
      and @now <= made.place_by <= @loads[load].expires_at
      and every patch in @zones[made.zone].patches {
        made.place_by <= (patch.due else made.place_by)
      }
  }

  claim if succeeds and @loads[load].assignment is some(made) {
    safety.is_in_force(self, @loads[load], made)
  }

  // It sends as much as fits, and no longer is given than the patch's own limit.
  claim if succeeds and @loads[load].assignment is some(made) {
    patch = @zones[made.zone].patches[made.layer]
    made.liters == min(safety.still_needs(patch), @loads[load].liters_left())
      and made.place_by <= @now + patch.cover_limit
  }

  // Good concrete is never turned away while a zone can take it, unless the record is full or the
  // clock is behind. The clock is only blamed if nothing else is in the way.
  spec would_be_given = (old self).can_send(load) and not (old self).is_record_full()
  claim succeeds == (would_be_given and @now - clock <= 60s)
  claim (fails Refusal.clock_behind) == (would_be_given and @now - clock > 60s)

  // State.rules needs this, to show that the foreman makes none of the others' entries.
  claim safety.has_same_verdicts(old self, self)
    and safety.has_same_engineer_entries(old self, self)

  @check_load(load)
  if @loads[load].refusal(@now) is some(refusal) { fail refusal }
  position = @next_zone() else fail @holdup()
  @check_space()
  if @is_clock_behind(clock) { fail Refusal.clock_behind }

  zone = @zones[position]
  fresh_until = min(@loads[load].expires_at, @now + zone.patches[zone.level].cover_limit)
  assignment = Assignment {
    zone: position,
    layer: zone.level,
    liters: min(zone.liters_to_fill(), @loads[load].tally(@now).waiting),
    place_by: min(fresh_until, zone.due() else fresh_until),
    signed: @sign(by),
  }

  @loads[load].assign(assignment)
}

spec fn Pour.can_send(self, position: Int) -> Bool {
  load = @loads.get(position) else return false
  safety.is_good_concrete(load, @now)
    and load.assignment is none
    and load.liters_left() > 0
    and any zone in 0..@zones.size { safety.can_take_concrete(self, zone) }
}

// Closes a load's assignment. This is taken even if the load, or one under it, has since spoiled,
// because what's in the pier has to be in the record. Over an overdue patch, it has to wait for the
// decision. `liters_to_fill` is the foreman's measure of what the patch still needs.
pub fn Pour.report(
  edit self,
  load: Int,
  number: Int,
  liters: Size,
  by: Str,
  note: Note?,
  liters_to_fill: LitersToFill? = none,
) {
  // The load's record gains this placement, and the patch that it names gains those liters.
  claim if succeeds {
    (old @loads)[load].assignment is some(made)
      and @loads[load].assignment is none
      and @loads[load].placements.size == (old @loads)[load].placements.size + 1
      and @loads[load].placements.last() is some(placement)
      and placement.assignment == made
      and placement.liters == liters
      and placement.liters_to_fill == liters_to_fill
      and placement.is_late
        == (liters > 0 and not safety.is_in_force(old self, (old @loads)[load], made))
      and @zones[made.zone].patches[made.layer].placed
        == (old @zones)[made.zone].patches[made.layer].placed + liters
  }

  // Its concrete has been setting since it was assigned, however late the report is.
  claim if succeeds and liters > 0 and (old @loads)[load].assignment is some(made) {
    patch = @zones[made.zone].patches[made.layer]
    if patch.due is some(due) { due <= made.signed.at + patch.cover_limit }
  }

  // The patch then needs what was measured, or else that much less. It's in doubt just if the
  // measure is outside tolerance, and otherwise it's full from now just if it needs no more.
  claim if succeeds and (old @loads)[load].assignment is some(made) {
    (was, patch) =
      ((old @zones)[made.zone].patches[made.layer], @zones[made.zone].patches[made.layer])
    is_off =
      liters_to_fill is some(more) and not safety.is_within_tolerance(was, patch.placed + more)
    safety.still_needs(patch) == (liters_to_fill else (safety.still_needs(was) - liters))
      and safety.is_in_doubt(patch) == is_off
      and if safety.still_needs(patch) == 0 and not is_off {
        patch.filled_at == @now
      } else {
        patch.filled_at is none
      }
  }

  // A report is always taken if it fits its assignment, or has a measure and fits what's in the
  // truck, unless an overdue patch holds the zone.
  claim succeeds
    == ((old @loads).get(load) is some(sent)
      and sent.assignment is some(made)
      and number == sent.placements.size + 1
      and liters <= (if liters_to_fill is none { made.liters } else { sent.liters_left() })
      and ((liters == 0 and liters_to_fill is none)
        or not safety.has_overdue((old @zones)[made.zone].patches, @now)))

  // State.rules needs this, to show that the foreman makes none of the engineer's entries.
  claim safety.has_same_engineer_entries(old self, self)

  @check_load(load)
  assignment = @loads[load].assignment else fail Refusal.no_such_assignment
  if number != @loads[load].assignment_number() { fail Refusal.no_such_assignment }
  if liters > assignment.liters and liters_to_fill is none { fail Refusal.more_than_assigned }
  if liters > @loads[load].tally(@now).waiting { fail Refusal.more_than_waiting }

  signed = @sign(by, note)
  is_late = liters > 0 and @has_lapsed_assignment(@loads[load])
  if liters > 0 or liters_to_fill is not none {
    @zones[assignment.zone].place(liters, liters_to_fill, assignment.signed.at, @now)
  }

  @loads[load].report(liters, liters_to_fill, is_late, signed)
}
