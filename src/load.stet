// One truckload, and what became of each of its liters.
import json { Json }
import server/store
import ./plan { Liters, LitersToFill, Name }
import ./refusal { Refusal }
import ./safety
import ./signature { Signature }

// What's printed on a truck's delivery ticket.
pub data Delivery { ticket: Name, liters: Liters, batched_at: Moment }
pub Delivery is Json

pub data Discard { liters: Liters, signed: Signature }
pub Discard is Json

// A change to how many liters a truck is taken to have brought.
pub data Correction { from: Liters, to: Liters, signed: Signature }
pub Correction is Json

// An instruction to put up to `liters` of a load in one patch.
pub data Assignment { zone: Size, layer: Size, liters: Liters, place_by: Moment, signed: Signature }

// The foreman's report of how much of an assignment went in, which may be none of it. It's late if
// some did, and by then the assignment had lapsed. With a measure of what the patch still needs, it
// may be for more than was assigned.
pub data Placement {
  assignment: Assignment,
  liters: Int,
  is_late: Bool,
  signed: Signature,
  liters_to_fill: LitersToFill? = none,
} where 0 <= liters and (liters <= assignment.liters or liters_to_fill is not none)

pub fn Placement.patch(self) -> (Size, Size) { (@assignment.zone, @assignment.layer) }

pub type Load {
  pub readonly delivery: Delivery,  // As it was first entered.
  pub readonly expires_at: Moment,
  pub readonly arrival: Signature,
  pub readonly approval: Signature? = none,
  pub readonly rejection: Signature? = none,
  pub readonly discards: List<Discard> = [],
  pub readonly assignment: Assignment? = none,
  pub readonly placements: List<Placement> = [],

  // The engineer's leave to build over what went into the pier, though the load was rejected.
  pub readonly acceptance: Signature? = none,

  // When the open assignment lapsed, if that was at the rejection of a load that's since been
  // accepted.
  pub readonly cut_short_at: Moment? = none,
  pub readonly corrections: List<Correction> = [],
}
  // No liter leaves a truck twice.
  claim @placements.sum(placement => placement.liters)
      + @discards.sum(discard => discard.liters)
      + (@assignment?.liters else 0)
    <= (@corrections.last()?.to else @delivery.liters)

  // The corrections lead from the liters that were first entered, and each says why it was made.
  claim every index, correction in @corrections {
    correction.from == (if index == 0 { @delivery.liters } else { @corrections[index - 1].to })
      and correction.signed.note is not none
  }

  // Nobody is given until after a load has expired to place it.
  claim (@assignment?.place_by else @expires_at) <= @expires_at

  // A lapse isn't carried over to the next assignment.
  claim @cut_short_at is none or @assignment is not none

pub Load is store.Row

pub fn Load.new(take delivery: Delivery, life: Duration, take arrival: Signature) -> Load {
  Load { expires_at: delivery.batched_at + life, delivery, arrival }
}

pub fn Load.delivered(self) -> Liters { @corrections.last()?.to else @delivery.liters }

fn Load.placed(self) -> Int { @placements.sum(placement => placement.liters) }

// What the foreman has discarded. The tally's `discarded` can also have the rest of a spoiled load.
pub fn Load.thrown_out(self) -> Int { @discards.sum(discard => discard.liters) }

pub type Condition = untested | approved | rejected | expired
pub Condition is Json

pub fn Load.condition(self, now: Moment) -> Condition {
  claim (result is :approved)
    == (@approval is not none and @rejection is none and now < @expires_at)
  claim (result is :rejected) == (@rejection is not none)
  claim (result is :expired) == (@rejection is none and now >= @expires_at)

  if @rejection is not none { return :rejected }
  if now >= @expires_at { return :expired }
  if @approval is none { :untested } else { :approved }
}

// Whether it's too late for this load ever to be assigned.
pub fn Load.is_spoiled(self, now: Moment) -> Bool { @condition(now) is :rejected | :expired }

pub fn Load.approve(edit self, take signed: Signature) {
  match @condition(signed.at) {
    :untested => @approval = signed
    :approved => fail Refusal.already_approved
    :rejected => fail Refusal.rejected
    :expired => fail Refusal.expired
  }
}

// A load can be rejected even after it was approved, since a later test may fail. That's final.
pub fn Load.reject(edit self, take signed: Signature) {
  claim @rejection is not none

  if @rejection is not none { fail Refusal.rejected }
  @rejection = signed
}

// An open assignment has to be reported first, so that the engineer knows all that went in.
pub fn Load.accept(edit self, take signed: Signature) {
  if @rejection is none { fail Refusal.not_rejected }
  if @assignment is not none { fail Refusal.report_awaited }
  if @placements.all(placement => placement.liters == 0) { fail Refusal.nothing_placed }
  if @acceptance is not none { fail Refusal.already_accepted }
  @acceptance = signed
}

// Whether the engineer has yet to accept whatever of it is in the pier.
pub fn Load.needs_acceptance(self) -> Bool { @rejection is not none and @acceptance is none }

// Whether this load keeps other concrete out of a zone.
pub fn Load.holds(self, zone: Int) -> Bool {
  @needs_acceptance()
    and @placements.any(placement => placement.liters > 0 and placement.assignment.zone == zone)
}

// This load, with its open assignment cut short if `under` holds that zone.
pub fn Load.cut_short_by(take self, under: Load) -> Load {
  if @assignment is some(open) and under.holds(open.zone) and under.rejection is some(rejection) {
    @cut_short_at = min(@cut_short_at else rejection.at, rejection.at)
  }

  self
}

// How much of it is in each patch that got any, by zone and layer.
pub fn Load.liters_by_patch(self) -> Map<(Size, Size), Int> {
  claim every placement in @placements { placement.liters == 0 or result.has(placement.patch()) }
  claim every patch, liters in result { liters > 0 and liters == @liters_in(patch) }

  var found = Map<(Size, Size), Int>()
  for placement in @placements {
    if placement.liters > 0 {
      found.get_or_insert(placement.patch(), 0) += placement.liters
    }
  }

  found
}

pub spec fn Load.liters_in(self, patch: (Size, Size)) -> Int {
  @placements.sum(placement => if placement.patch() == patch { placement.liters } else { 0 })
}

pub fn Load.discard(edit self, liters: Liters, take signed: Signature) {
  if @assignment is not none { fail Refusal.report_awaited }
  if liters > @tally(signed.at).waiting { fail Refusal.more_than_waiting }
  @discards.push(Discard { liters, signed })
}

// The truck can't have brought less than has left it, or than its open assignment may yet report.
pub fn Load.correct(edit self, liters: Liters, take signed: Signature) {
  require signed.note is not none

  used = @placed() + @thrown_out()
  if liters == @delivered() { fail Refusal.no_change }
  if liters < used { fail Refusal.less_than_used }
  if liters < used + (@assignment?.liters else 0) { fail Refusal.report_awaited }
  @corrections.push(Correction { from: @delivered(), to: liters, signed })
}

// Why this load can't be assigned now, if it can't.
pub fn Load.refusal(self, now: Moment) -> Refusal? {
  match @condition(now) {
    :untested => :untested
    :rejected => :rejected
    :expired => :expired
    :approved if @assignment is not none => :report_awaited
    :approved if @tally(now).waiting == 0 => :load_empty
    :approved => none
  }
}

pub fn Load.assign(edit self, take assignment: Assignment) {
  require @refusal(assignment.signed.at) is none
  require assignment.liters <= @tally(assignment.signed.at).waiting
  require assignment.place_by <= @expires_at

  @assignment = assignment
}

// A load's assignments are numbered from 1, so that a report that's sent twice isn't taken for the
// next one's.
pub fn Load.assignment_number(self) -> Int { @placements.size + 1 }

pub fn Load.report(
  edit self,
  liters: Size,
  liters_to_fill: LitersToFill?,
  is_late: Bool,
  take signed: Signature,
) {
  require @assignment is some(open) and (liters <= open.liters or liters_to_fill is not none)
  require liters <= @tally(signed.at).waiting

  assignment = @assignment.take() else panic("that's required")
  @placements.push(Placement { assignment, liters, is_late, signed, liters_to_fill })
  @cut_short_at = none
}

// What's still in the truck, whether or not it can be used.
pub spec fn Load.liters_left(self) -> Int {
  safety.delivered_liters(self)
    - @placements.sum(placement => placement.liters)
    - @discards.sum(discard => discard.liters)
}

pub data Tally { delivered: Int, placed: Int, waiting: Int, discarded: Int }
pub Tally is Json

// What's left of a spoiled load counts as discarded, with no need for anyone to say so. But while
// it has an open assignment it's all waiting, since some of it may have gone into the pier.
pub fn Load.tally(self, now: Moment) -> Tally {
  claim result.delivered == safety.delivered_liters(self)
  claim result.placed == @placements.sum(placement => placement.liters)
  claim result.delivered == result.placed + result.waiting + result.discarded
  claim result.placed >= 0 and result.waiting >= 0 and result.discarded >= 0
  claim result.waiting
    == if @assignment is none and (@rejection is not none or now >= @expires_at) {
      0
    } else {
      @liters_left()
    }

  (placed, thrown_out) = (@placed(), @thrown_out())
  left = @delivered() - placed - thrown_out
  spoiled = if @is_spoiled(now) and @assignment is none { left } else { 0 }
  Tally {
    delivered: @delivered(),
    placed,
    waiting: left - spoiled,
    discarded: thrown_out + spoiled,
  }
}
