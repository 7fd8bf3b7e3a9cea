// One pour, from its plan to its last placement. Nothing here uses a port.
import unicode
import server/store
import ./load { Assignment, Delivery, Discard, Load, Tally }
import ./plan { Liters, LitersToFill, Minutes, Plan }
import ./refusal { Refusal }
import ./safety
import ./signature { Note, Signature }
import ./zone { Revision, Zone }

part pour/choice, pour/lapses, pour/size_limit

// RFC 3339 has no way to write an earlier time in UTC.
const year_zero = Moment.from_seconds(-62_167_219_200)

// Loads, zones and layers are known by their positions. Only the API counts from 1.
pub type Pour {
  pub readonly plan: Plan,
  pub readonly now: Moment,
  pub readonly zones: List<Zone>,
  pub readonly loads: List<Load> = [],
  pub readonly stopped: Signature? = none,
}
  claim @zones.size == @plan.zones.size
  claim every position, zone in @zones { zone.follows(@plan, @plan.zones[position]) }

  // The liters that left the trucks are the liters in the pier.
  claim @loads.sum(load => load.placements.sum(placement => placement.liters))
    == @zones.sum(zone => zone.patches.sum(patch => patch.placed))

  // No layer has concrete in it while any zone has yet to finish a lower one.
  // allow(slow-guard): a plan has at most 50 zones and 50 layers.
  claim every zone in @zones {
    every layer, patch in zone.patches { patch.placed == 0 or have_reached(@zones, layer) }
  }

  // An open assignment still fits its patch, since no other truck is sent to that zone.
  // allow(slow-guard): the inner loop runs for at most one load in each zone.
  claim every position, load in @loads {
    if load.assignment is some(open) {
      open.zone < @zones.size
        and open.layer == @zones[open.zone].level
        and open.liters <= @zones[open.zone].liters_to_fill()
        and not @zones[open.zone].is_in_doubt()
        and have_reached(@zones, open.layer)
        and every other in 0..position { @loads[other].assignment?.zone != open.zone }
    }
  }

  claim every method { safety.assigns_safely(old self, self) }
  claim every method { safety.leaves_overdue_patches_bare(old self, self) }
  claim every method { safety.keeps_loads(old self, self) }
  claim every method { safety.keeps_lapses(old self, self) }
  claim every method { safety.stays_stopped(old self, self) }
  claim every method { safety.keeps_misses(old self, self) }
  claim every method { safety.keeps_limits(old self, self) }
  claim every method { safety.keeps_volumes(old self, self) }

pub Pour is store.Row

fn have_reached(zones: [Zone], layer: Int) -> Bool {
  zones.all(zone => zone.is_done() or zone.level >= layer)
}

pub fn Pour.new(take plan: Plan, now: Moment) -> Pour {
  Pour { zones: plan.zones.map(zone => Zone(plan, zone)), plan, now }
}

// A pour's time never goes back, even if the machine's clock does, so what has expired stays so.
pub fn Pour.advance_to(edit self, time: Moment) {
  claim @now == max(old @now, time)

  @now = max(@now, time)
}

// Whether the server's clock has been set back, or was ahead when this pour was last changed.
pub fn Pour.is_clock_behind(self, clock: Moment) -> Bool { @now - clock > 1m }

// Returns the new load's position.
pub fn Pour.deliver(edit self, take delivery: Delivery, by: Str) -> Size {
  claim succeeds
    == (year_zero <= delivery.batched_at
      and delivery.batched_at.ms() <= @now.ms()
      and old @loads.size < 2_000
      and every load in old @loads { not is_same_ticket(load.delivery.ticket, delivery.ticket) })

  claim if succeeds {
    result == old @loads.size
      and @loads[result].delivery == delivery
      and @loads[result].expires_at == delivery.batched_at + 1m * @plan.load_life_minutes
      and @loads[result].approval is none
  }

  // The pour's time has lost the clock's microseconds, and no ticket is blamed for that.
  claim every clock: Moment {
    if delivery.batched_at <= clock and clock.round_down(1ms) <= @now {
      never (fails Refusal.batched_in_future)
    }
  }

  if delivery.batched_at.ms() > @now.ms() { fail Refusal.batched_in_future }
  if delivery.batched_at < year_zero { fail Refusal.batched_too_early }
  if @loads.any(load => is_same_ticket(load.delivery.ticket, delivery.ticket)) {
    fail Refusal.duplicate_ticket
  }

  if @loads.size >= max_loads { fail Refusal.record_full }
  @loads.push(Load(delivery, 1m * @plan.load_life_minutes, @sign(by)))
  @loads.size - 1
}

pub fn Pour.approve(edit self, load: Int, by: Str, note: Note?) {
  claim succeeds
    == ((old @loads).get(load) is some(tested)
      and tested.approval is none
      and tested.rejection is none
      and @now < tested.expires_at)
  claim if succeeds { @loads[load].approval == Signature { by, at: @now, note } }

  // State.rules needs this, to show that the tester makes none of the others' entries.
  claim safety.has_same_engineer_entries(old self, self)
    and safety.has_same_handling(old self, self)

  @check_load(load)
  @loads[load].approve(@sign(by, note))
}

pub fn Pour.reject(edit self, load: Int, by: Str, note: Note?) {
  // Nothing keeps a tester from rejecting a load, not even a full record.
  claim succeeds == ((old @loads).get(load) is some(tested) and tested.rejection is none)
  claim if succeeds { @loads[load].rejection == Signature { by, at: @now, note } }

  // State.rules needs this, to show that the tester makes none of the others' entries.
  claim safety.has_same_engineer_entries(old self, self)
    and safety.has_same_handling(old self, self)

  @check_load(load)
  @loads[load].reject(@sign(by, note))
}

// Lets work go on over a rejected load that's in the pier.
pub fn Pour.accept(edit self, load: Int, by: Str, note: Note) {
  // Neither a stop, nor the end of the pour, nor a full record keeps the engineer from this.
  claim succeeds
    == ((old @loads).get(load) is some(bad)
      and bad.rejection is not none
      and bad.assignment is none
      and bad.acceptance is none
      and any placement in bad.placements { placement.liters > 0 })
  claim if succeeds { @loads[load].acceptance == Signature { by, at: @now, note } }

  // It decides no overdue patch, and accepts no other load.
  claim @zones == old @zones
  claim every position, other in old @loads {
    position == load or @loads[position].acceptance == other.acceptance
  }

  // State.rules needs this, to show that the engineer makes none of the others' entries.
  claim safety.has_same_verdicts(old self, self) and safety.has_same_handling(old self, self)
  claim safety.has_same_deliveries(old self, self)

  @check_load(load)
  unaccepted = copy @loads[load]
  @loads[load].accept(@sign(by, note))

  // The hold ends here, but the assignments that lapsed under it stay lapsed. Times can't tell them
  // from later ones, since a rejection, an acceptance and an assignment may all have the same.
  @loads = @loads.map(other => other.cut_short_by(unaccepted))
}

pub fn Pour.discard(edit self, load: Int, liters: Liters, by: Str, note: Note?) {
  claim if succeeds {
    @loads[load].discards
      == (old @loads)[load].discards
        + [Discard { liters, signed: Signature { by, at: @now, note } }]
  }

  @check_load(load)
  @check_space()
  @loads[load].discard(liters, @sign(by, note))
}

// Puts right the liters on a mistyped ticket.
pub fn Pour.correct(edit self, load: Int, liters: Liters, by: Str, note: Note) {
  // Neither a verdict, an expiry, a stop nor the end of the pour keeps the crew from this.
  claim succeeds
    == ((old @loads).get(load) is some(typed)
      and liters != safety.delivered_liters(typed)
      and liters
        >= typed.placements.sum(placement => placement.liters)
          + typed.discards.sum(discard => discard.liters)
          + (typed.assignment?.liters else 0)
      and not (old self).is_record_full())

  // The load gains this correction. What's waiting changes by the difference, or what's discarded
  // if the rest of the load counts as that.
  claim if succeeds {
    (typed, corrected) = ((old @loads)[load], @loads[load])
    (was, tally) = (typed.tally(@now), corrected.tally(@now))
    more = liters - was.delivered
    is_waste =
      typed.assignment is none and (typed.rejection is not none or @now >= typed.expires_at)
    corrected.corrections.size == typed.corrections.size + 1
      and corrected.corrections.last() is some(correction)
      and correction.from == was.delivered
      and correction.to == liters
      and correction.signed == Signature { by, at: @now, note }
      and tally.delivered == liters
      and tally.waiting == was.waiting + (if is_waste { 0 } else { more })
      and tally.discarded == was.discarded + (if is_waste { more } else { 0 })
  }

  // It makes no bad load good, and leaves the pier and the other loads alone.
  claim @zones == old @zones and @loads.size == old @loads.size
  claim every position, typed in old @loads {
    safety.is_good_concrete(@loads[position], @now) == safety.is_good_concrete(typed, old @now)
      and (position == load or @loads[position] == typed)
  }

  // State.rules needs this, to show that a correction is none of the other entries.
  claim safety.has_same_verdicts(old self, self)
    and safety.has_same_handling(old self, self)
    and safety.has_same_engineer_entries(old self, self)

  @check_load(load)
  @check_space()
  @loads[load].correct(liters, @sign(by, note))
}

pub fn Pour.tally(self) -> Tally {
  claim result.delivered == @loads.sum(load => safety.delivered_liters(load))
  claim result.placed == @zones.sum(zone => zone.patches.sum(patch => patch.placed))
  claim result.waiting == @loads.sum(load => load.tally(@now).waiting)
  claim result.delivered == result.placed + result.waiting + result.discarded

  var total = Tally { delivered: 0, placed: 0, waiting: 0, discarded: 0 }
  for done, load in @loads {
    invariant total.placed
      == @loads[..done].sum(counted => counted.placements.sum(placement => placement.liters))

    tally = load.tally(@now)
    total.delivered += tally.delivered
    total.placed += tally.placed
    total.waiting += tally.waiting
    total.discarded += tally.discarded
  }

  total
}

// The lowest layer that isn't finished, or none if the pour is complete.
pub fn Pour.layer(self) -> Size? {
  @zones.filter_map(zone => if zone.is_done() { none } else { zone.level }).min()
}

pub type Phase = pouring | complete | stopped

pub fn Pour.phase(self) -> Phase {
  if @stopped is not none { return :stopped }
  if @zones.all(zone => zone.is_done()) { :complete } else { :pouring }
}

// Chooses where a load goes next, and keeps that zone for it until the foreman reports.
pub fn Pour.assign(edit self, load: Int, by: Str, clock: Moment) {
  claim if succeeds {
    @loads[load].assignment is some(made)
      and (old self).is_best_of_first(@zones.size, made.zone)
      and made.signed.at == @now
      and @now <= made.place_by <= @loads[load].expires_at
      and every patch in @zones[made.zone].patches {
        made.place_by <= (patch.due else made.place_by)
      }
  }

  claim if succeeds and @loads[load].assignment is some(made) {
    safety.is_in_force(self, @loads[load], made)
  }

  // It sends as much as fits, and no longer is given than the patch's own limit.
  claim if succeeds and @loads[load].assignment is some(made) {
    patch = @zones[made.zone].patches[made.layer]
    made.liters == min(safety.still_needs(patch), @loads[load].liters_left())
      and made.place_by <= @now + patch.cover_limit
  }

  // Good concrete is never turned away while a zone can take it, unless the record is full or the
  // clock is behind. The clock is only blamed if nothing else is in the way.
  spec would_be_given = (old self).can_send(load) and not (old self).is_record_full()
  claim succeeds == (would_be_given and @now - clock <= 60s)
  claim (fails Refusal.clock_behind) == (would_be_given and @now - clock > 60s)

  // State.rules needs this, to show that the foreman makes none of the others' entries.
  claim safety.has_same_verdicts(old self, self)
    and safety.has_same_engineer_entries(old self, self)

  @check_load(load)
  if @loads[load].refusal(@now) is some(refusal) { fail refusal }
  position = @next_zone() else fail @holdup()
  @check_space()
  if @is_clock_behind(clock) { fail Refusal.clock_behind }

  zone = @zones[position]
  fresh_until = min(@loads[load].expires_at, @now + zone.patches[zone.level].cover_limit)
  assignment = Assignment {
    zone: position,
    layer: zone.level,
    liters: min(zone.liters_to_fill(), @loads[load].tally(@now).waiting),
    place_by: min(fresh_until, zone.due() else fresh_until),
    signed: @sign(by),
  }

  @loads[load].assign(assignment)
}

spec fn Pour.can_send(self, position: Int) -> Bool {
  load = @loads.get(position) else return false
  safety.is_good_concrete(load, @now)
    and load.assignment is none
    and load.liters_left() > 0
    and any zone in 0..@zones.size { safety.can_take_concrete(self, zone) }
}

// Closes a load's assignment. This is taken even if the load, or one under it, has since spoiled,
// because what's in the pier has to be in the record. Over an overdue patch, it has to wait for the
// decision. `liters_to_fill` is the foreman's measure of what the patch still needs.
pub fn Pour.report(
  edit self,
  load: Int,
  number: Int,
  liters: Size,
  by: Str,
  note: Note?,
  liters_to_fill: LitersToFill? = none,
) {
  // The load's record gains this placement, and the patch that it names gains those liters.
  claim if succeeds {
    (old @loads)[load].assignment is some(made)
      and @loads[load].assignment is none
      and @loads[load].placements.size == (old @loads)[load].placements.size + 1
      and @loads[load].placements.last() is some(placement)
      and placement.assignment == made
      and placement.liters == liters
      and placement.liters_to_fill == liters_to_fill
      and placement.is_late
        == (liters > 0 and not safety.is_in_force(old self, (old @loads)[load], made))
      and @zones[made.zone].patches[made.layer].placed
        == (old @zones)[made.zone].patches[made.layer].placed + liters
  }

  // Its concrete has been setting since it was assigned, however late the report is.
  claim if succeeds and liters > 0 and (old @loads)[load].assignment is some(made) {
    patch = @zones[made.zone].patches[made.layer]
    if patch.due is some(due) { due <= made.signed.at + patch.cover_limit }
  }

  // The patch then needs what was measured, or else that much less. It's in doubt just if the
  // measure is outside tolerance, and otherwise it's full from now just if it needs no more.
  claim if succeeds and (old @loads)[load].assignment is some(made) {
    (was, patch) =
      ((old @zones)[made.zone].patches[made.layer], @zones[made.zone].patches[made.layer])
    is_off =
      liters_to_fill is some(more) and not safety.is_within_tolerance(was, patch.placed + more)
    safety.still_needs(patch) == (liters_to_fill else (safety.still_needs(was) - liters))
      and safety.is_in_doubt(patch) == is_off
      and if safety.still_needs(patch) == 0 and not is_off {
        patch.filled_at == @now
      } else {
        patch.filled_at is none
      }
  }

  // A report is always taken if it fits its assignment, or has a measure and fits what's in the
  // truck, unless an overdue patch holds the zone.
  claim succeeds
    == ((old @loads).get(load) is some(sent)
      and sent.assignment is some(made)
      and number == sent.placements.size + 1
      and liters <= (if liters_to_fill is none { made.liters } else { sent.liters_left() })
      and ((liters == 0 and liters_to_fill is none)
        or not safety.has_overdue((old @zones)[made.zone].patches, @now)))

  // State.rules needs this, to show that the foreman makes none of the engineer's entries.
  claim safety.has_same_engineer_entries(old self, self)

  @check_load(load)
  assignment = @loads[load].assignment else fail Refusal.no_such_assignment
  if number != @loads[load].assignment_number() { fail Refusal.no_such_assignment }
  if liters > assignment.liters and liters_to_fill is none { fail Refusal.more_than_assigned }
  if liters > @loads[load].tally(@now).waiting { fail Refusal.more_than_waiting }

  signed = @sign(by, note)
  is_late = liters > 0 and @has_lapsed_assignment(@loads[load])
  if liters > 0 or liters_to_fill is not none {
    @zones[assignment.zone].place(liters, liters_to_fill, assignment.signed.at, @now)
  }

  @loads[load].report(liters, liters_to_fill, is_late, signed)
}

// Lets work go on over an overdue patch, which then has `minutes` more to be covered in.
pub fn Pour.decide(edit self, zone: Int, layer: Int, minutes: Minutes, by: Str, note: Note) {
  // Only an overdue patch can be decided, and it can be for as long as the record has room.
  claim if succeeds { (old self).is_overdue(zone, layer) }
  claim if (old self).is_overdue(zone, layer) and not (old self).is_record_full() { succeeds }

  // Nothing that the others enter can take away the engineer's first 1,000 decisions and revisions.
  claim if (old self).is_overdue(zone, layer) and (old self).decisions_and_revisions() < 1_000 {
    succeeds
  }

  claim if (old self).is_record_full() and (old self).decisions_and_revisions() >= 1_000 { fails }

  // It accepts no load.
  claim @loads == old @loads

  claim if succeeds {
    patch = @zones[zone].patches[layer]
    patch.due == @now + 1m * minutes
      and patch.decisions.size == (old @zones)[zone].patches[layer].decisions.size + 1
      and patch.decisions.last() is some(decision)
      and decision.new_due == patch.due
      and decision.signed == Signature { by, at: @now, note }
  }

  if not 0 <= zone < @zones.size { fail Refusal.no_such_patch }
  @check_space_for_decision_or_revision()
  @zones[zone].decide(layer, 1m * minutes, @sign(by, note))
}

// Sets the approved volume of a patch that isn't full, and ends any doubt about it.
pub fn Pour.revise(edit self, zone: Int, layer: Int, liters: Liters, by: Str, note: Note) {
  // Neither a stop nor rejected concrete keeps the engineer from this.
  claim succeeds
    == ((old self).can_revise(zone, layer, liters)
      and (not (old self).is_record_full() or (old self).decisions_and_revisions() < 1_000))

  // The patch then needs those liters less what's in it, and is full from now if that's none.
  claim if succeeds {
    (was, patch) = ((old @zones)[zone].patches[layer], @zones[zone].patches[layer])
    patch.revisions.size == was.revisions.size + 1
      and patch.revisions.last() is some(revision)
      and revision.liters == liters
      and revision.signed == Signature { by, at: @now, note }
      and patch.placed == was.placed
      and not safety.is_in_doubt(patch)
      and safety.still_needs(patch) == liters - was.placed
      and if liters == was.placed { patch.filled_at == @now } else { patch.filled_at is none }
  }

  // It accepts no load, and decides no overdue patch.
  claim @loads == old @loads
  claim every position, column in old @zones {
    every level, patch in column.patches {
      @zones[position].patches[level].decisions == patch.decisions
    }
  }

  if not (0 <= zone < @zones.size and 0 <= layer < @zones[zone].patches.size) {
    fail Refusal.no_such_patch
  }

  if layer < @zones[zone].level { fail Refusal.already_full }
  if @loads.any(load => load.assignment?.zone == zone and load.assignment?.layer == layer) {
    fail Refusal.report_awaited
  }

  if liters < @zones[zone].patches[layer].placed { fail Refusal.less_than_placed }
  if @zones[zone].has_overdue_patch(@now) { fail Refusal.needs_decision }
  @check_space_for_decision_or_revision()
  @zones[zone].revise(layer, Revision { liters, signed: @sign(by, note) })
}

spec fn Pour.can_revise(self, zone: Int, layer: Int, liters: Int) -> Bool {
  @zones.get(zone) is some(column)
    and column.patches.get(layer) is some(patch)
    and patch.filled_at is none
    and liters >= patch.placed
    and not safety.has_overdue(column.patches, @now)
    and every load in @loads {
      if load.assignment is some(open) { open.zone != zone or open.layer != layer }
    }
}

spec fn Pour.is_overdue(self, zone: Int, layer: Int) -> Bool {
  @zones.get(zone) is some(column)
    and column.patches.get(layer) is some(patch)
    and patch.due is some(due)
    and @now > due
}

// The engineer's decision not to go on. Nothing more is assigned, but trucks and reports are still
// recorded, and so are the deadlines that the uncovered patches go on to miss.
pub fn Pour.stop(edit self, by: Str, note: Note) {
  // Nothing keeps the engineer from stopping an unfinished pour.
  claim succeeds == (old @stopped is none and any zone in @zones { zone.level < zone.patches.size })
  claim if succeeds { @stopped == Signature { by, at: @now, note } }

  match @phase() {
    :pouring => @stopped = @sign(by, note)
    :complete => fail Refusal.pour_complete
    :stopped => fail Refusal.pour_stopped
  }
}

fn Pour.sign(self, by: Str, note: Note? = none) -> Signature { Signature { by, at: @now, note } }

fn Pour.check_load(self, load: Int) {
  if not 0 <= load < @loads.size { fail Refusal.no_such_load }
}

fn is_same_ticket(a: Str, b: Str) -> Bool { unicode.name_key(a) == unicode.name_key(b) }
