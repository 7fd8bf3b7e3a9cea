// Whether the concrete on site, and what's likely to come, will cover each patch in time.
import ./load { Load }
import ./pour { Pour }
import ./zone { Zone }

// When the patch in this zone and layer has to be covered by.
pub data Deadline { due: Moment, zone: Size, layer: Size }
Deadline is Ordered  // By its fields in turn, so the soonest is first.

// Whether a deadline is likely to be met.
pub data Forecast {
  deadline: Deadline,
  outlook: Outlook,  // By the deadline, unless it's only short by the start of its zone's rest.
  is_blocked_by_rise: Bool,  // A rest will still hold up its cover then, however much comes.
}

pub data Outlook {
  by: Moment,
  needed: Int,    // The liters that have to be placed by then, with those that are needed sooner.
  expected: Int,  // The liters on site that can be used, and those that will come by then.
}

pub fn Outlook.is_short(self) -> Bool { @expected < @needed }

// A patch that has to be full by a certain time, for a deadline to be met.
data Goal { by: Moment, zone: Size, layer_to_fill: Int }
Goal is Ordered  // By its fields in turn, so the soonest is first.

// Each deadline that hasn't passed, soonest first. Nobody is trying to meet those of a stopped
// pour.
pub fn coming_deadlines(pour: Pour) -> List<Deadline> {
  claim pour.stopped is not none or every position, zone in pour.zones {
    every layer, patch in zone.patches {
      if patch.due is some(due) and pour.now <= due {
        any deadline in result {
          deadline.due == due and deadline.zone == position and deadline.layer == layer
        }
      }
    }
  }

  if pour.stopped is not none { return [] }
  var found = List<Deadline>()
  for position, zone in pour.zones {
    for layer, patch in zone.patches {
      due = patch.due else continue
      if not patch.is_overdue(pour.now) { found.push(Deadline { due, zone: position, layer }) }
    }
  }

  found.sorted()
}

// A forecast for each of the coming deadlines, in their order.
pub fn forecasts(pour: Pour) -> List<Forecast> {
  claim every forecast in result {
    counts_on_good_concrete(forecast.outlook, pour, liters_per_hour(pour))
  }

  (deadlines, per_hour) = (coming_deadlines(pour), liters_per_hour(pour))
  covers = deadlines.map(deadline => cover_goal(pour, deadline))
  rests = deadlines.map(deadline => rest_goal(pour, deadline))
  covers_and_rests = covers + rests.filter_map(rest => rest)

  var found = List<Forecast>()
  for index, deadline in deadlines {
    // The first question is whether there's enough concrete at all, for this cover and the sooner
    // ones. Rests are left out of that, since they only bring forward when a patch has to be full.
    cover = covers[index]
    var outlook = outlook_for(pour, per_hour, cover, among: covers)

    // Enough concrete can still come too late for the zone's rest. Until that starts, the patch
    // shares the trucks with whatever has to be full sooner, whether as a cover or for a rest.
    if not outlook.is_short() and rests[index] is some(rest) {
      before_rest = outlook_for(pour, per_hour, rest, among: covers_and_rests)
      if before_rest.is_short() { outlook = before_rest }
    }

    cover_starts = earliest_start(pour, pour.zones[cover.zone], cover.layer_to_fill)
    found.push(Forecast { deadline, outlook, is_blocked_by_rise: cover_starts > deadline.due })
  }

  found
}

// The patch that covers this one has to be full by the deadline.
fn cover_goal(pour: Pour, deadline: Deadline) -> Goal {
  Deadline { due, zone, layer } = deadline
  Goal { by: due, zone, layer_to_fill: pour.zones[zone].covering_layer(layer) }
}

// A patch has to be full one rest before its deadline, or the one above can't go on in time. This
// is none if it's full already, if it's the top one, or if that time has passed.
fn rest_goal(pour: Pour, deadline: Deadline) -> Goal? {
  Deadline { due, zone, layer } = deadline
  if layer < pour.zones[zone].level { return none }
  above = try pour.zones[zone].patches.get(layer + 1)
  by = due - above.rise_time
  if by < pour.now { none } else { Goal { by, zone, layer_to_fill: layer } }
}

// What it takes to meet a goal along with the sooner ones, and what there will be. In a tie, the
// zone that's first in the plan is sooner.
fn outlook_for(pour: Pour, per_hour: Int, goal: Goal, among: [Goal]) -> Outlook {
  claim counts_on_good_concrete(result, pour, per_hour)

  // How many layers of each zone have to be full.
  var heights = List.filled(pour.zones.size, 0)
  for other in among {
    if other > goal { continue }

    // A layer can't start until every zone has finished the one below it.
    for edit height in heights { height = max(height, other.layer_to_fill) }
    heights[other.zone] = max(heights[other.zone], other.layer_to_fill + 1)
  }

  var needed = 0
  for position, zone in pour.zones {
    needed += zone.patches.first_items(heights[position]).sum(patch => patch.liters_to_fill())
  }

  to_come = per_hour.mul_div((goal.by - pour.now).ms(), 3_600_000, :down)
    else panic("a deadline is at most a week away")
  Outlook { by: goal.by, needed, expected: liters_on_site(pour, heights) + to_come }
}

// When the permitted rise would let a zone start a layer, if each patch below that were filled as
// soon as it could be. That includes the other zones', which may be resting too.
fn earliest_start(pour: Pour, zone: Zone, layer: Int) -> Moment {
  var start = if layer > zone.level {
    pour.now + zone.patches[layer].rise_time
  } else {
    zone.ready_at() else pour.now
  }

  for other in pour.zones {
    if other.level < layer { start = max(start, other.ready_at() else start) }
  }

  start
}

// How much of the concrete on site can go into filling each zone to that height. An assigned liter
// goes where it was sent, and any other only into a patch that can be started before it expires.
// A rejected or expired load counts for nothing, even if it's assigned.
fn liters_on_site(pour: Pour, heights: [Int]) -> Int {
  claim result <= good_liters(pour.loads, pour.now)

  var spaces = List<(Moment, Int)>()
  for position, zone in pour.zones {
    for layer in zone.level..min(heights[position], zone.patches.size) {
      spaces.push((earliest_start(pour, zone, layer), zone.patches[layer].liters_to_fill()))
    }
  }

  var usable = 0, supplies = List<(Moment, Int)>()
  for done, load in pour.loads {
    invariant usable + supplies.sum(supply => supply.1) <= good_liters(pour.loads[..done], pour.now)

    if load.is_spoiled(pour.now) { continue }
    if load.assignment is some(open) and open.layer < heights[open.zone] { usable += open.liters }
    spare = spare_liters(load, pour.now)
    if spare > 0 { supplies.push((load.expires_at, spare)) }
  }

  // A load that lasts longer can go wherever an older one can, so the older is used first.
  supplies.sort()
  for done, (expires_at, spare) in supplies {
    invariant usable + supplies[done..].sum(supply => supply.1) <= good_liters(pour.loads, pour.now)

    room = spaces.sum(((start, liters)) => if start < expires_at { liters } else { 0 })
    usable = min(usable + spare, room)
  }

  usable
}

// What a load could yet be assigned, even if it hasn't been tested.
fn spare_liters(load: Load, now: Moment) -> Int {
  require not load.is_spoiled(now)
  claim result == load.liters_left() - (load.assignment?.liters else 0)

  load.tally(now).waiting - (load.assignment?.liters else 0)
}

// How fast good concrete has come over the last hour. A pour's first hour is measured from its
// first truck, but as at least half an hour, so that one truck doesn't look like a flood.
pub fn liters_per_hour(pour: Pour) -> Int {
  first = pour.loads.first() else return 0
  span = min(max(pour.now - first.arrival.at, 30m), 1h)
  liters = pour.loads.sum(load => {
    was_good = load.rejection is none and load.arrival.at < load.expires_at
    if not was_good or pour.now - load.arrival.at >= 1h { return 0 }

    // A discard may have been used to put a mistyped ticket right, so its liters may never have
    // come.
    load.delivered() - load.thrown_out()
  })

  liters * 3_600_000 / span.ms()
}

// Apart from what's still to come, no more is expected than the good loads have left.
spec fn counts_on_good_concrete(outlook: Outlook, pour: Pour, per_hour: Int) -> Bool {
  outlook.expected
    <= good_liters(pour.loads, pour.now) + per_hour * (outlook.by - pour.now).ms() / 3_600_000
}

// What's left in the loads that are neither rejected nor expired, whether or not it's assigned.
spec fn good_liters(loads: [Load], now: Moment) -> Int {
  loads.sum(load => {
    if load.rejection is none and now < load.expires_at { load.liters_left() } else { 0 }
  })
}
