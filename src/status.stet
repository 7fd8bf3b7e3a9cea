// What the crew looks at during a pour: where the next load goes, and what's going wrong.
import json { Json }
import ./forecast { Deadline, Forecast }
import ./load { Tally }
import ./pour { Phase, Pour, ZoneState }
import ./safety
import ./views { LoadView }

pub data Status {
  name: Text,
  at: Moment,
  phase: Phase,
  layer: Int?,
  next_zone: Text?,
  warnings: List<Warning>,
  liters: Tally,
  delivered_per_hour: Int,
  zones: List<ZoneView>,
  loads_waiting: List<LoadView>,
}

pub Status is Json

pub type Warning =
  | clock_behind(ServerTime)
  | needs_decision(PatchView)
  | rejected_in_pier(RejectedConcrete)
  | volume_in_doubt(Doubt)
  | deliveries_behind(Shortfall)
  | blocked_by_rise(PatchView)
  | deadline_near(PatchView)
  | report_overdue(LateReport)

pub Warning is Json { tag = :member("kind") }

pub data ServerTime { clock: Moment }
pub data PatchView { zone: Text, layer: Int, due: Moment }

pub data Shortfall {
  zone: Text,
  layer: Int,
  due: Moment,
  needed_by: Moment,
  liters_needed: Int,
  liters_expected: Int,
}

pub data RejectedConcrete { load: Int, ticket: Text, zone: Text, layer: Int, liters: Int }
pub data Doubt { zone: Text, layer: Int, approved: Int, measured: Int }
pub data LateReport { load: Int, ticket: Text }

pub data ZoneView {
  zone: Text,
  state: ZoneState,
  layers_full: Int,
  liters_to_fill: Int,
  ready_at: Moment?,
  due: Moment?,
}

pub fn show(pour: Pour, clock: Moment) -> Status {
  claim result.liters == pour.tally()
  claim result.zones.size == pour.zones.size
  claim every position, view in result.zones { is_true_zone(view, pour, position) }
  claim every view in result.loads_waiting { views.is_true_view(view, pour, view.load - 1) }
  claim result.next_zone == pour.next_zone().map(zone => copy pour.plan.zones[zone].name)
  claim warns_of_clock(result.warnings, pour, clock)
  claim warns_of_overdue_patches(result.warnings, pour)
  claim warns_of_near_deadlines(result.warnings, pour)
  claim warns_of_lapses(result.warnings, pour)
  claim warns_of_rejected_concrete(result.warnings, pour)
  claim warns_of_doubts(result.warnings, pour)
  claim every coming in forecast.forecasts(pour) {
    warns_of_coming_miss(result.warnings, pour, coming)
  }

  var loads_waiting = List<LoadView>()
  for position, load in pour.loads {
    if load.tally(pour.now).waiting > 0 { loads_waiting.push(views.show_load(pour, position)) }
  }

  Status {
    name: pour.plan.name,
    at: pour.now,
    phase: pour.phase(),
    layer: pour.layer().map(layer => layer + 1),
    next_zone: pour.next_zone().map(zone => copy pour.plan.zones[zone].name),
    warnings: warnings(pour, clock),
    liters: pour.tally(),
    delivered_per_hour: forecast.liters_per_hour(pour),
    zones: List.filled_by(pour.zones.size, position => show_zone(pour, position)),
    loads_waiting,
  }
}

fn show_zone(pour: Pour, position: Int) -> ZoneView {
  zone = pour.zones[position]
  ZoneView {
    zone: pour.plan.zones[position].name,
    state: pour.zone_state(position),
    layers_full: zone.level,
    liters_to_fill: zone.liters_to_fill(),
    ready_at: zone.ready_at(),
    due: zone.due(),
  }
}

fn warnings(pour: Pour, clock: Moment) -> List<Warning> {
  claim warns_of_clock(result, pour, clock)
  claim warns_of_overdue_patches(result, pour)
  claim warns_of_rejected_concrete(result, pour)
  claim warns_of_doubts(result, pour)
  claim every coming in forecast.forecasts(pour) { warns_of_coming_miss(result, pour, coming) }
  claim warns_of_near_deadlines(result, pour)
  claim warns_of_lapses(result, pour)

  wrong_clock(pour, clock)
    + overdue_patches(pour)
    + rejected_concrete(pour)
    + doubts(pour)
    + coming_misses(pour)
    + near_deadlines(pour)
    + lapses(pour)
}

fn wrong_clock(pour: Pour, clock: Moment) -> List<Warning> {
  if pour.is_clock_behind(clock) { [:clock_behind(ServerTime { clock })] } else { [] }
}

fn overdue_patches(pour: Pour) -> List<Warning> {
  claim warns_of_overdue_patches(result, pour)

  var found = List<Warning>()
  for position, zone in pour.zones {
    for layer, patch in zone.patches {
      if patch.due is some(due) and patch.is_overdue(pour.now) {
        found.push(:needs_decision(show_patch(pour, Deadline { due, zone: position, layer })))
      }
    }
  }

  found
}

fn rejected_concrete(pour: Pour) -> List<Warning> {
  claim warns_of_rejected_concrete(result, pour)

  var found = List<Warning>()
  for position, load in pour.loads {
    if not load.needs_acceptance() { continue }
    for (zone, layer), liters in load.liters_by_patch() {
      found.push(:rejected_in_pier(RejectedConcrete {
        load: position + 1,
        ticket: load.delivery.ticket,
        zone: pour.plan.zones[zone].name,
        layer: layer + 1,
        liters,
      }))
    }
  }

  found
}

fn doubts(pour: Pour) -> List<Warning> {
  claim warns_of_doubts(result, pour)

  var found = List<Warning>()
  for position, zone in pour.zones {
    if not zone.is_in_doubt() { continue }
    patch = zone.patches[zone.level]
    found.push(:volume_in_doubt(Doubt {
      zone: pour.plan.zones[position].name,
      layer: zone.level + 1,
      approved: patch.approved(),
      measured: patch.volume(),
    }))
  }

  found
}

fn coming_misses(pour: Pour) -> List<Warning> {
  claim every coming in forecast.forecasts(pour) { warns_of_coming_miss(result, pour, coming) }

  var found = List<Warning>()
  for Forecast { deadline, outlook, is_blocked_by_rise } in forecast.forecasts(pour) {
    patch = show_patch(pour, deadline)
    if outlook.is_short() {
      found.push(:deliveries_behind(Shortfall {
        zone: patch.zone,
        layer: patch.layer,
        due: patch.due,
        needed_by: outlook.by,
        liters_needed: outlook.needed,
        liters_expected: outlook.expected,
      }))
    }

    if is_blocked_by_rise { found.push(:blocked_by_rise(patch)) }
  }

  found
}

fn near_deadlines(pour: Pour) -> List<Warning> {
  claim warns_of_near_deadlines(result, pour)

  var found = List<Warning>()
  for deadline in forecast.coming_deadlines(pour) {
    if deadline.due - pour.now <= 20m { found.push(:deadline_near(show_patch(pour, deadline))) }
  }

  found
}

fn lapses(pour: Pour) -> List<Warning> {
  claim warns_of_lapses(result, pour)

  var found = List<Warning>()
  for position, load in pour.loads {
    if pour.has_lapsed_assignment(load) {
      found.push(:report_overdue(LateReport { load: position + 1, ticket: load.delivery.ticket }))
    }
  }

  found
}

fn show_patch(pour: Pour, deadline: Deadline) -> PatchView {
  Deadline { due, zone, layer } = deadline
  PatchView { zone: pour.plan.zones[zone].name, layer: layer + 1, due }
}

spec fn is_true_zone(view: ZoneView, pour: Pour, position: Int) -> Bool {
  zone = pour.zones.get(position) else return false
  view.zone == pour.plan.zones[position].name
    and (view.state is :open) == safety.can_take_concrete(pour, position)
    and view.layers_full == zone.level
    and view.liters_to_fill
      == (zone.patches.get(zone.level).map(it => safety.still_needs(it)) else 0)
    // It's due at the earliest of its patches' deadlines.
    and (view.due is none or any patch in zone.patches { patch.due == view.due })
    and (every patch in zone.patches {
      if patch.due is some(due) { view.due is some(first) and first <= due }
    })
    // It's ready once it has rested since the patch below was filled.
    and if 0 < zone.level < zone.patches.size {
      zone.patches[zone.level - 1].filled_at is some(filled)
        and view.ready_at == filled + zone.patches[zone.level].rise_time
    } else {
      view.ready_at is none
    }
}

spec fn warns_of_clock(warned: [Warning], pour: Pour, clock: Moment) -> Bool {
  pour.now - clock <= 60s
    or any warning in warned { warning is :clock_behind(server) and server.clock == clock }
}

spec fn warns_of_overdue_patches(warned: [Warning], pour: Pour) -> Bool {
  every position, zone in pour.zones {
    every layer, patch in zone.patches {
      if patch.due is some(due) and pour.now > due {
        any warning in warned {
          warning is :needs_decision(view)
            and view.zone == pour.plan.zones[position].name
            and view.layer == layer + 1
            and view.due == due
        }
      }
    }
  }
}

// This doesn't look at the loads, so nothing that's on site or assigned can excuse a silence.
spec fn warns_of_near_deadlines(warned: [Warning], pour: Pour) -> Bool {
  pour.stopped is not none or every position, zone in pour.zones {
    every layer, patch in zone.patches {
      if patch.due is some(due) and due - 20m <= pour.now <= due {
        any warning in warned {
          warning is :deadline_near(view)
            and view.zone == pour.plan.zones[position].name
            and view.layer == layer + 1
            and view.due == due
        }
      }
    }
  }
}

spec fn warns_of_lapses(warned: [Warning], pour: Pour) -> Bool {
  every position, load in pour.loads {
    if load.assignment is some(made) and not safety.is_in_force(pour, load, made) {
      any warning in warned {
        warning is :report_overdue(late) and late.load == position + 1
      }
    }
  }
}

spec fn warns_of_rejected_concrete(warned: [Warning], pour: Pour) -> Bool {
  every position, load in pour.loads {
    every placement in load.placements {
      if load.rejection is not none and load.acceptance is none and placement.liters > 0 {
        any warning in warned {
          warning is :rejected_in_pier(bad)
            and bad.load == position + 1
            and views.names_patch(bad.zone, bad.layer, pour, placement.assignment)
            and bad.liters == load.liters_in(placement.patch())
        }
      }
    }
  }
}

spec fn warns_of_doubts(warned: [Warning], pour: Pour) -> Bool {
  every position, zone in pour.zones {
    every layer, patch in zone.patches {
      if safety.is_in_doubt(patch) {
        any warning in warned {
          warning is :volume_in_doubt(doubt)
            and doubt.zone == pour.plan.zones[position].name
            and doubt.layer == layer + 1
            and doubt.approved == safety.approved_volume(patch)
            and doubt.measured == patch.measured
        }
      }
    }
  }
}

spec fn warns_of_coming_miss(warned: [Warning], pour: Pour, coming: Forecast) -> Bool {
  Forecast { deadline, outlook, is_blocked_by_rise } = coming
  zone = pour.plan.zones.get(deadline.zone) else return false
  (if outlook.expected < outlook.needed {
    any warning in warned {
      warning is :deliveries_behind(short)
        and short.zone == zone.name
        and short.layer == deadline.layer + 1
        and short.due == deadline.due
        and short.needed_by == outlook.by
        and short.liters_needed == outlook.needed
        and short.liters_expected == outlook.expected
    }
  })
    and if is_blocked_by_rise {
      any warning in warned {
        warning is :blocked_by_rise(patch)
          and patch.zone == zone.name
          and patch.layer == deadline.layer + 1
          and patch.due == deadline.due
      }
    }
}
