// The record of a pour: which load went where, and every deadline that was missed.
import json { Json }
import ./load { Tally }
import ./plan { Plan }
import ./pour { Phase, Pour }
import ./signature { Signature }
import ./views { LoadView }

pub data Record {
  plan: Plan,
  at: Moment,
  phase: Phase,
  stopped: Signature?,
  liters: Tally,
  loads: List<LoadView>,
  missed_deadlines: List<Miss>,
}

pub Record is Json

// It has a `decision` and a `new_due` once the engineer has decided.
pub data Miss { zone: Text, layer: Int, due: Moment, decision: Signature?, new_due: Moment? }

pub fn show(pour: Pour) -> Record {
  claim result.plan == pour.plan and result.at == pour.now and result.stopped == pour.stopped
  claim result.liters == pour.tally()

  // It has every load, with all of its entries.
  claim result.loads.size == pour.loads.size
  claim every position, view in result.loads { views.is_true_view(view, pour, position) }

  Record {
    plan: pour.plan,
    at: pour.now,
    phase: pour.phase(),
    stopped: pour.stopped,
    liters: pour.tally(),
    loads: List.filled_by(pour.loads.size, position => views.show_load(pour, position)),
    missed_deadlines: misses(pour),
  }
}

// The earliest is first.
fn misses(pour: Pour) -> List<Miss> {
  var found = List<Miss>()
  for position, zone in pour.zones {
    name = pour.plan.zones[position].name
    for layer, patch in zone.patches {
      for decision in patch.decisions {
        found.push(Miss {
          zone: name,
          layer: layer + 1,
          due: decision.missed,
          decision: decision.signed,
          new_due: decision.new_due,
        })
      }

      if patch.due is some(due) and patch.is_overdue(pour.now) {
        found.push(Miss { zone: name, layer: layer + 1, due, decision: none, new_due: none })
      }
    }
  }

  found.sorted_by(miss => miss.due)
}
