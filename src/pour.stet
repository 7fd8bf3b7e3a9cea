// One pour, from its plan to its last placement. Nothing here uses a port.
import unicode
import server/store
import ./load { Delivery, Load }
import ./plan { Liters, Plan }
import ./refusal { Refusal }
import ./signature { Note, Signature }

pub const max_loads = 2_000

// The limit on the entries that a crew could otherwise add without end.
pub const max_entries = 10_000

// A load is known by its position in `loads`. Only the API counts from 1.
pub type Pour {
  pub readonly plan: Plan,
  pub readonly now: Moment,
  pub readonly loads: List<Load> = [],
}

pub Pour is store.Row

pub fn Pour.new(take plan: Plan, now: Moment) -> Pour { Pour { plan, now } }

// A pour's time never goes back, even if the machine's clock does, so what has expired stays so.
pub fn Pour.advance_to(edit self, time: Moment) {
  claim @now == max(old @now, time)

  @now = max(@now, time)
}

// Returns the new load's position.
pub fn Pour.deliver(edit self, take delivery: Delivery, by: Str) -> Size {
  if delivery.batched_at > @now { fail Refusal.batched_in_future }
  if @loads.any(load => is_same_ticket(load.delivery.ticket, delivery.ticket)) {
    fail Refusal.duplicate_ticket
  }

  if @loads.size >= max_loads { fail Refusal.record_full }
  @loads.push(Load(delivery, 1m * @plan.load_life_minutes, @sign(by)))
  @loads.size - 1
}

pub fn Pour.approve(edit self, load: Int, by: Str, note: Note?) {
  @check_load(load)
  @loads[load].approve(@sign(by, note))
}

pub fn Pour.reject(edit self, load: Int, by: Str, note: Note?) {
  @check_load(load)
  @loads[load].reject(@sign(by, note))
}

pub fn Pour.discard(edit self, load: Int, liters: Liters, by: Str, note: Note?) {
  @check_load(load)
  @check_space()
  @loads[load].discard(liters, @sign(by, note))
}

fn Pour.sign(self, by: Str, note: Note? = none) -> Signature { Signature { by, at: @now, note } }

fn Pour.check_load(self, load: Int) {
  if not 0 <= load < @loads.size { fail Refusal.no_such_load }
}

fn Pour.check_space(self) {
  if @loads.sum(load => load.discards.size) >= max_entries { fail Refusal.record_full }
}

fn is_same_ticket(a: Str, b: Str) -> Bool { unicode.name_key(a) == unicode.name_key(b) }
