// The entries about a truck: its delivery, its verdict, and its discards and corrections.
part of pour

// RFC 3339 has no way to write an earlier time in UTC.
const year_zero = Moment.from_seconds(-62_167_219_200)

// Returns the new load's position.
pub fn Pour.deliver(edit self, take delivery: Delivery, by: Str) -> Size {
  claim succeeds
    == (year_zero <= delivery.batched_at
      and delivery.batched_at.ms() <= @now.ms()
      and old @loads.size < 2_000
      and every load in old @loads { not is_same_ticket(load.delivery.ticket, delivery.ticket) })

  claim if succeeds {
    result == old @loads.size
      and @loads[result].delivery == delivery
      and @loads[result].expires_at == delivery.batched_at + 1m * @plan.load_life_minutes
      and @loads[result].approval is none
  }

  // The pour's time has lost the clock's microseconds, and no ticket is blamed for that.
  claim every clock: Moment {
    if delivery.batched_at <= clock and clock.round_down(1ms) <= @now {
      never (fails Refusal.batched_in_future)
    }
  }

  if delivery.batched_at.ms() > @now.ms() { fail Refusal.batched_in_future }
  if delivery.batched_at < year_zero { fail Refusal.batched_too_early }
  if @loads.any(load => is_same_ticket(load.delivery.ticket, delivery.ticket)) {
    fail Refusal.duplicate_ticket
  }

  if @loads.size >= max_loads { fail Refusal.record_full }
  @loads.push(Load(delivery, 1m * @plan.load_life_minutes, @sign(by)))
  @loads.size - 1
}

fn is_same_ticket(a: Str, b: Str) -> Bool { unicode.name_key(a) == unicode.name_key(b) }

pub fn Pour.approve(edit self, load: Int, by: Str, note: Note?) {
  claim succeeds
    == ((old @loads).get(load) is some(tested)
      and tested.approval is none
      and tested.rejection is none
      and @now < tested.expires_at)
  claim if succeeds { @loads[load].approval == Signature { by, at: @now, note } }

  // State.rules needs this, to show that the tester makes none of the others' entries.
  claim safety.has_same_engineer_entries(old self, self)
    and safety.has_same_handling(old self, self)

  @check_load(load)
  @loads[load].approve(@sign(by, note))
}

pub fn Pour.reject(edit self, load: Int, by: Str, note: Note?) {
  // Nothing keeps a tester from rejecting a load, not even a full record.
  claim succeeds == ((old @loads).get(load) is some(tested) and tested.rejection is none)
  claim if succeeds { @loads[load].rejection == Signature { by, at: @now, note } }

  // State.rules needs this, to show that the tester makes none of the others' entries.
  claim safety.has_same_engineer_entries(old self, self)
    and safety.has_same_handling(old self, self)

  @check_load(load)
  @loads[load].reject(@sign(by, note))
}

pub fn Pour.discard(edit self, load: Int, liters: Liters, by: Str, note: Note?) {
  claim if succeeds {
    @loads[load].discards
      == (old @loads)[load].discards
        + [Discard { liters, signed: Signature { by, at: @now, note } }]
  }

  @check_load(load)
  @check_space()
  @loads[load].discard(liters, @sign(by, note))
}

// Puts right the liters on a mistyped ticket.
pub fn Pour.correct(edit self, load: Int, liters: Liters, by: Str, note: Note) {
  // Neither a verdict, an expiry, a stop nor the end of the pour keeps the crew from this.
  claim succeeds
    == ((old @loads).get(load) is some(typed)
      and liters != safety.delivered_liters(typed)
      and liters
        >= typed.placements.sum(placement => placement.liters)
          + typed.discards.sum(discard => discard.liters)
          + (typed.assignment?.liters else 0)
      and not (old self).is_record_full())

  // The load gains this correction. What's waiting changes by the difference, or what's discarded
  // if the rest of the load counts as that.
  claim if succeeds {
    (typed, corrected) = ((old @loads)[load], @loads[load])
    (was, tally) = (typed.tally(@now), corrected.tally(@now))
    more = liters - was.delivered
    is_waste =
      typed.assignment is none and (typed.rejection is not none or @now >= typed.expires_at)
    corrected.corrections.size == typed.corrections.size + 1
      and corrected.corrections.last() is some(correction)
      and correction.from == was.delivered
      and correction.to == liters
      and correction.signed == Signature { by, at: @now, note }
      and tally.delivered == liters
      and tally.waiting == was.waiting + (if is_waste { 0 } else { more })
      and tally.discarded == was.discarded + (if is_waste { more } else { 0 })
  }

  // It makes no bad load good, and leaves the pier and the other loads alone.
  claim @zones == old @zones and @loads.size == old @loads.size
  claim every position, typed in old @loads {
    safety.is_good_concrete(@loads[position], @now) == safety.is_good_concrete(typed, old @now)
      and (position == load or @loads[position] == typed)
  }

  // State.rules needs this, to show that a correction is none of the other entries.
  claim safety.has_same_verdicts(old self, self)
    and safety.has_same_handling(old self, self)
    and safety.has_same_engineer_entries(old self, self)

  @check_load(load)
  @check_space()
  @loads[load].correct(liters, @sign(by, note))
}
