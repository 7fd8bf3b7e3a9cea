// When an assignment that hasn't been reported may no longer be acted on.
part of pour

// When a load's open assignment runs out. A stop cuts it short, and so does the rejection of that
// load, or of one that's in its zone.
pub fn Pour.place_by(self, load: Load) -> Moment? {
  open = try load.assignment
  ends = min(open.place_by, load.cut_short_at else open.place_by)
  rejected_at = min(load.rejection?.at else ends, @held_since(open.zone) else ends)
  min(ends, min(rejected_at, @stopped?.at else ends))
}

// Whether a load has an assignment that mustn't be acted on any more, and is still to be reported.
pub fn Pour.has_lapsed_assignment(self, load: Load) -> Bool {
  claim result == (load.assignment is some(made) and not safety.is_in_force(self, load, made))

  open = load.assignment else return false
  @now > open.place_by
    or load.is_spoiled(@now)
    or @stopped is not none
    or @held_since(open.zone) is not none
    or load.cut_short_at is not none
}
