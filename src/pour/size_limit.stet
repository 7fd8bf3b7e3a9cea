// How large a pour's record may grow.
part of pour

pub const max_loads = 2_000

// The limit on the entries that a crew could otherwise add without end.
pub const max_entries = 10_000

// A full record still takes decisions and revisions until it has this many of them, since a report
// may be waiting on a decision.
const reserved_decisions_and_revisions = 1_000

fn Pour.check_space(self) {
  claim fails == @is_record_full()

  entries = @loads.sum(load => load.discards.size + load.corrections.size + load.placements.size)
    + @count_decisions_and_revisions()
  if entries >= max_entries { fail Refusal.record_full }
}

fn Pour.check_space_for_decision_or_revision(self) {
  if @count_decisions_and_revisions() >= reserved_decisions_and_revisions { @check_space() }
}

fn Pour.count_decisions_and_revisions(self) -> Int {
  claim result == @decisions_and_revisions()

  @zones.sum(zone => zone.patches.sum(patch => patch.decisions.size + patch.revisions.size))
}

spec fn Pour.decisions_and_revisions(self) -> Int {
  @zones.sum(zone => zone.patches.sum(patch => patch.decisions.size + patch.revisions.size))
}

spec fn Pour.is_record_full(self) -> Bool {
  @loads.sum(load => load.discards.size + load.corrections.size + load.placements.size)
      + @decisions_and_revisions()
    >= 10_000
}
