// What the API shows of a pour. It numbers loads from 1.
import json { Json }
import ./load { Condition, Discard, Tally }
import ./pour { Pour }
import ./signature { Signature }

pub data LoadView {
  load: Int,
  ticket: Text,
  condition: Condition,
  liters: Tally,
  batched_at: Moment,
  expires_at: Moment,
  arrival: Signature,
  approval: Signature?,
  rejection: Signature?,
  discards: List<Discard>,
}

pub LoadView is Json

pub fn show_load(pour: Pour, position: Int) -> LoadView {
  load = pour.loads[position]
  LoadView {
    load: position + 1,
    ticket: load.delivery.ticket,
    condition: load.condition(pour.now),
    liters: load.tally(pour.now),
    batched_at: load.delivery.batched_at,
    expires_at: load.expires_at,
    arrival: load.arrival,
    approval: load.approval,
    rejection: load.rejection,
    discards: load.discards,
  }
}
