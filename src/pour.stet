// One pour, from its plan to its last placement. Nothing here uses a port. This file has what a
// pour holds and what's always true of it, and its parts in src/pour have what can be done to one.
import unicode
import server/store
import ./load { Assignment, Delivery, Discard, Load, Tally }
import ./plan { Liters, LitersToFill, Minutes, Plan }
import ./refusal { Refusal }
import ./safety
import ./signature { Note, Signature }
import ./zone { Revision, Zone }

part pour/truck_entries, pour/placing_entries, pour/engineer_entries
part pour/choice, pour/lapses, pour/size_limit

// Loads, zones and layers are known by their positions. Only the API counts from 1.
pub type Pour {
  pub readonly plan: Plan,
  pub readonly now: Moment,
  pub readonly zones: List<Zone>,
  pub readonly loads: List<Load> = [],
  pub readonly stopped: Signature? = none,
}
  claim @zones.size == @plan.zones.size
  claim every position, zone in @zones { zone.follows(@plan, @plan.zones[position]) }

  // The liters that left the trucks are the liters in the pier.
  claim @loads.sum(load => load.placements.sum(placement => placement.liters))
    == @zones.sum(zone => zone.patches.sum(patch => patch.placed))

  // No layer has concrete in it while any zone has yet to finish a lower one.
  // allow(slow-guard): a plan has at most 50 zones and 50 layers.
  claim every zone in @zones {
    every layer, patch in zone.patches { patch.placed == 0 or have_reached(@zones, layer) }
  }

  // An open assignment still fits its patch, since no other truck is sent to that zone.
  // allow(slow-guard): the inner loop runs for at most one load in each zone.
  claim every position, load in @loads {
    if load.assignment is some(open) {
      open.zone < @zones.size
        and open.layer == @zones[open.zone].level
        and open.liters <= @zones[open.zone].liters_to_fill()
        and not @zones[open.zone].is_in_doubt()
        and have_reached(@zones, open.layer)
        and every other in 0..position { @loads[other].assignment?.zone != open.zone }
    }
  }

  claim every method { safety.assigns_safely(old self, self) }
  claim every method { safety.leaves_overdue_patches_bare(old self, self) }
  claim every method { safety.keeps_loads(old self, self) }
  claim every method { safety.keeps_lapses(old self, self) }
  claim every method { safety.stays_stopped(old self, self) }
  claim every method { safety.keeps_misses(old self, self) }
  claim every method { safety.keeps_limits(old self, self) }
  claim every method { safety.keeps_volumes(old self, self) }

pub Pour is store.Row

fn have_reached(zones: [Zone], layer: Int) -> Bool {
  zones.all(zone => zone.is_done() or zone.level >= layer)
}

pub fn Pour.new(take plan: Plan, now: Moment) -> Pour {
  Pour { zones: plan.zones.map(zone => Zone(plan, zone)), plan, now }
}

// A pour's time never goes back, even if the machine's clock does, so what has expired stays so.
pub fn Pour.advance_to(edit self, time: Moment) {
  claim @now == max(old @now, time)

  @now = max(@now, time)
}

// Whether the server's clock has been set back, or was ahead when this pour was last changed.
pub fn Pour.is_clock_behind(self, clock: Moment) -> Bool { @now - clock > 1m }

pub fn Pour.tally(self) -> Tally {
  claim result.delivered == @loads.sum(load => safety.delivered_liters(load))
  claim result.placed == @zones.sum(zone => zone.patches.sum(patch => patch.placed))
  claim result.waiting == @loads.sum(load => load.tally(@now).waiting)
  claim result.delivered == result.placed + result.waiting + result.discarded

  var total = Tally { delivered: 0, placed: 0, waiting: 0, discarded: 0 }
  for done, load in @loads {
    invariant total.placed
      == @loads[..done].sum(counted => counted.placements.sum(placement => placement.liters))

    tally = load.tally(@now)
    total.delivered += tally.delivered
    total.placed += tally.placed
    total.waiting += tally.waiting
    total.discarded += tally.discarded
  }

  total
}

// The lowest layer that isn't finished, or none if the pour is complete.
pub fn Pour.layer(self) -> Size? {
  @zones.filter_map(zone => if zone.is_done() { none } else { zone.level }).min()
}

pub type Phase = pouring | complete | stopped

pub fn Pour.phase(self) -> Phase {
  if @stopped is not none { return :stopped }
  if @zones.all(zone => zone.is_done()) { :complete } else { :pouring }
}

fn Pour.sign(self, by: Str, note: Note? = none) -> Signature { Signature { by, at: @now, note } }

fn Pour.check_load(self, load: Int) {
  if not 0 <= load < @loads.size { fail Refusal.no_such_load }
}
