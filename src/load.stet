// One truckload, and what became of each of its liters.
import json { Json }
import server/store
import ./plan { Liters, Name }
import ./refusal { Refusal }
import ./signature { Signature }

// What's printed on a truck's delivery ticket.
pub data Delivery { ticket: Name, liters: Liters, batched_at: Moment }
pub Delivery is Json

pub data Discard { liters: Liters, signed: Signature }
pub Discard is Json

pub type Load {
  pub readonly delivery: Delivery,
  pub readonly expires_at: Moment,
  pub readonly arrival: Signature,
  pub readonly approval: Signature? = none,
  pub readonly rejection: Signature? = none,
  pub readonly discards: List<Discard> = [],
}
  // No liter leaves a truck twice.
  claim @discards.sum(discard => discard.liters) <= @delivery.liters

pub Load is store.Row

pub fn Load.new(take delivery: Delivery, life: Duration, take arrival: Signature) -> Load {
  Load { expires_at: delivery.batched_at + life, delivery, arrival }
}

pub type Condition = untested | approved | rejected | expired
pub Condition is Json

pub fn Load.condition(self, now: Moment) -> Condition {
  if @rejection is not none { return :rejected }
  if now >= @expires_at { return :expired }
  if @approval is none { :untested } else { :approved }
}

// Whether it's too late for this load ever to be assigned.
pub fn Load.is_spoiled(self, now: Moment) -> Bool { @condition(now) is :rejected | :expired }

pub fn Load.approve(edit self, take signed: Signature) {
  match @condition(signed.at) {
    :untested => @approval = signed
    :approved => fail Refusal.already_approved
    :rejected => fail Refusal.rejected
    :expired => fail Refusal.expired
  }
}

// A load can be rejected even after it was approved, since a later test may fail. That's final.
pub fn Load.reject(edit self, take signed: Signature) {
  claim @rejection is not none

  if @rejection is not none { fail Refusal.rejected }
  @rejection = signed
}

pub fn Load.discard(edit self, liters: Liters, take signed: Signature) {
  if liters > @tally(signed.at).waiting { fail Refusal.more_than_waiting }
  @discards.push(Discard { liters, signed })
}

pub data Tally { delivered: Int, placed: Int, waiting: Int, discarded: Int }
pub Tally is Json

// What's left of a spoiled load counts as discarded, with no need for anyone to say so.
pub fn Load.tally(self, now: Moment) -> Tally {
  claim result.delivered == @delivery.liters
  claim result.delivered == result.placed + result.waiting + result.discarded
  claim result.placed >= 0 and result.waiting >= 0 and result.discarded >= 0

  thrown_out = @discards.sum(discard => discard.liters)
  left = @delivery.liters - thrown_out
  spoiled = if @is_spoiled(now) { left } else { 0 }
  Tally {
    delivered: @delivery.liters,
    placed: 0,
    waiting: left - spoiled,
    discarded: thrown_out + spoiled,
  }
}
