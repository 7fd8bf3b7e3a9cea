// When an assignment that hasn't been reported may no longer be acted on.
part of pour

// What ends an assignment at once. The last takes a search of the loads, so it's asked about last.
type EarlyEnd = stop | own_rejection | accepted_rejection_in_zone | rejection_in_zone

// When that happened to a load's open assignment, if it has.
fn Pour.time_of(self, end: EarlyEnd, load: Load, open: Assignment) -> Moment? {
  match end {
    :stop => @stopped?.at
    :own_rejection => load.rejection?.at
    :accepted_rejection_in_zone => load.cut_short_at
    :rejection_in_zone => @held_since(open.zone)
  }
}

// When a load's open assignment runs out.
pub fn Pour.place_by(self, load: Load) -> Moment? {
  open = try load.assignment
  ended_at = EarlyEnd.all.filter_map(end => @time_of(end, load, open)).min()
  min(open.place_by, ended_at else open.place_by)
}

// Whether a load has an assignment that mustn't be acted on any more, and is still to be reported.
pub fn Pour.has_lapsed_assignment(self, load: Load) -> Bool {
  claim result == (load.assignment is some(made) and not safety.is_in_force(self, load, made))

  open = load.assignment else return false

  // The expiry is never before `place_by`, but an assignment is still good at exactly `place_by`,
  // and a load isn't at exactly its expiry.
  @now > open.place_by
    or @now >= load.expires_at
    or EarlyEnd.all.any(end => @time_of(end, load, open) is not none)
}
