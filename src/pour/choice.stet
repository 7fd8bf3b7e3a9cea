// Which zones can take concrete, and which of them is next.
part of pour

pub type ZoneState = done | held | stopped | waiting_for_layer | in_use | resting | open

pub fn Pour.zone_state(self, position: Int) -> ZoneState {
  claim (result is :open) == safety.can_take_concrete(self, position)
  claim (result is :held)
    == (safety.has_overdue(@zones[position].patches, @now)
      or safety.has_doubt(self, position)
      or (safety.has_rejected_concrete(self, position)
        and @zones[position].level < @zones[position].patches.size))

  zone = @zones[position]
  if zone.is_done() { return :done }
  if zone.has_overdue_patch(@now) or zone.is_in_doubt() or @held_since(position) is not none {
    return :held
  }

  if @stopped is not none { return :stopped }
  if not have_reached(@zones, zone.level) { return :waiting_for_layer }
  if @loads.any(load => load.assignment?.zone == position) { return :in_use }
  if zone.is_resting(@now) { :resting } else { :open }
}

// The first rejection of any load that holds this zone.
fn Pour.held_since(self, zone: Int) -> Moment? {
  claim (result is not none) == safety.has_rejected_concrete(self, zone)
  claim result is none or any load in @loads {
    safety.is_rejected_in(load, zone) and load.rejection?.at == result
  }

  claim every load in @loads {
    if safety.is_rejected_in(load, zone) and load.rejection is some(rejection) {
      result is some(first) and first <= rejection.at
    }
  }

  @loads.filter_map(load => if load.holds(zone) { load.rejection?.at } else { none }).min()
}

// The zone that the next load should go to, or none if no zone can take one now. It's the open one
// whose deadline is first, and a tie goes to the one that's first in the plan.
pub fn Pour.next_zone(self) -> Size? {
  claim @is_best_of_first(@zones.size, result)

  var best: Size? = none
  for position in 0..@zones.size {
    invariant @is_best_of_first(position, best)

    if @zone_state(position) is not :open { continue }
    if best is some(so_far) and not is_sooner(@zones[position].due(), @zones[so_far].due()) {
      continue
    }

    best = position
  }

  best
}

// Among the first `count` zones, `choice` is open if any is, and no open one is due before it.
spec fn Pour.is_best_of_first(self, count: Int, choice: Size?) -> Bool {
  chosen = choice else return every other in 0..count { @zone_state(other) is not :open }
  chosen < count and @zone_state(chosen) is :open and every other in 0..count {
    if @zone_state(other) is :open and @zones[other].due() is some(other_due) {
      @zones[chosen].due() is some(due) and due <= other_due
    }
  }
}

// Any deadline is sooner than none.
fn is_sooner(a: Moment?, b: Moment?) -> Bool {
  first = a else return false
  second = b else return true
  first < second
}

// Why `next_zone` has none.
fn Pour.holdup(self) -> Refusal {
  if @stopped is not none { return :pour_stopped }
  states = List.filled_by(@zones.size, position => @zone_state(position))
  if states.has(:held) { return :needs_decision }
  if states.has(:resting) { return :rise_limit }
  if states.has(:in_use) { :zones_in_use } else { :pour_complete }
}
