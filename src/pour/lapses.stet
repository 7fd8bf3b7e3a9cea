// When an assignment that hasn't been reported may no longer be acted on.
part of pour

// When a load's open assignment runs out.
pub fn Pour.place_by(self, load: Load) -> Moment? {
  open = try load.assignment
  min(open.place_by, @ended_early_at(load, open) else open.place_by)
}

// Whether a load has an assignment that mustn't be acted on any more, and is still to be reported.
pub fn Pour.has_lapsed_assignment(self, load: Load) -> Bool {
  claim result == (load.assignment is some(made) and not safety.is_in_force(self, load, made))

  open = load.assignment else return false

  // `place_by` is never after the expiry. But it's still in time itself, and the expiry isn't.
  @now > open.place_by or @now >= load.expires_at or @ended_early_at(load, open) is not none
}

// The first of the entries that end an assignment at once, if any has been made.
fn Pour.ended_early_at(self, load: Load, open: Assignment) -> Moment? {
  ends = [
    @stopped?.at,
    load.rejection?.at,
    @held_since(open.zone),  // A load that's in its zone was rejected.
    load.cut_short_at,       // The same, but that load has since been accepted.
  ]

  ends.filter_map(end => end).min()
}
