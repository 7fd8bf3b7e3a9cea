// Whether the concrete on site, and what's likely to come, will cover each patch in time.
import ./load { Load }
import ./pour { Pour }
import ./zone { Zone }

// A deadline that hasn't passed yet.
pub data Deadline {
  zone: Size,
  layer: Size,
  due: Moment,
  outlook: Outlook,  // By the deadline, unless it's only short by the start of its zone's rest.
  is_blocked_by_rise: Bool,  // A rest will still hold up its cover then, however much comes.
}

pub data Outlook {
  by: Moment,
  needed: Int,    // The liters that have to be placed by then, with those that are needed sooner.
  expected: Int,  // The liters on site that can be used, and those that will come by then.
}

pub fn Outlook.is_short(self) -> Bool { @expected < @needed }

// A patch that has to be full by a certain time.
data Goal { by: Moment, zone: Size, layer: Int }

// How each coming deadline stands, soonest first.
pub fn deadlines(pour: Pour) -> List<Deadline> {
  claim every deadline in result {
    counts_on_good_concrete(deadline.outlook, pour, liters_per_hour(pour))
  }

  (coming, per_hour) = (coming_deadlines(pour), liters_per_hour(pour))
  covers = coming.map(((due, zone, layer)) => cover_goal(pour, due, zone, layer))
  goals = covers + coming.filter_map(((due, zone, layer)) => rest_goal(pour, due, zone, layer))

  var found = List<Deadline>()
  for (due, zone, layer) in coming {
    cover = cover_goal(pour, due, zone, layer)
    var outlook = outlook_for(pour, per_hour, cover, among: covers)
    if not outlook.is_short() and rest_goal(pour, due, zone, layer) is some(rest) {
      before_rest = outlook_for(pour, per_hour, rest, among: goals)
      if before_rest.is_short() { outlook = before_rest }
    }

    is_blocked_by_rise = earliest_start(pour, pour.zones[zone], cover.layer) > due
    found.push(Deadline { zone, layer, due, outlook, is_blocked_by_rise })
  }

  found
}

fn cover_goal(pour: Pour, due: Moment, zone: Size, layer: Size) -> Goal {
  Goal { by: due, zone, layer: pour.zones[zone].covering_layer(layer) }
}

// A patch has to be full one rest before its deadline, or the one above can't go on in time. This
// is none if it's full already, if it's the top one, or if that time has passed.
fn rest_goal(pour: Pour, due: Moment, zone: Size, layer: Size) -> Goal? {
  if layer < pour.zones[zone].level { return none }
  above = try pour.zones[zone].patches.get(layer + 1)
  by = due - above.rise_time
  if by < pour.now { none } else { Goal { by, zone, layer } }
}

// What it takes to meet a goal along with the sooner ones, and what there will be. In a tie, the
// zone that's first in the plan is sooner.
fn outlook_for(pour: Pour, per_hour: Int, goal: Goal, among: [Goal]) -> Outlook {
  claim counts_on_good_concrete(result, pour, per_hour)

  // How many layers of each zone have to be full.
  var heights = List.filled(pour.zones.size, 0)
  for other in among {
    if (other.by, other.zone, other.layer) > (goal.by, goal.zone, goal.layer) { continue }

    // A layer can't start until every zone has finished the one below it.
    for edit height in heights { height = max(height, other.layer) }
    heights[other.zone] = max(heights[other.zone], other.layer + 1)
  }

  var needed = 0
  for position, zone in pour.zones {
    needed += zone.patches.first_items(heights[position]).sum(patch => patch.liters_to_fill())
  }

  to_come = per_hour.mul_div((goal.by - pour.now).ms(), 3_600_000, :down)
    else panic("a deadline is at most a week away")
  Outlook { by: goal.by, needed, expected: liters_on_site(pour, heights) + to_come }
}

// Each deadline that hasn't passed, with its zone and layer, soonest first. Nobody is trying to
// meet those of a stopped pour.
pub fn coming_deadlines(pour: Pour) -> List<(Moment, Size, Size)> {
  claim pour.stopped is not none or every position, zone in pour.zones {
    every layer, patch in zone.patches {
      if patch.due is some(due) and pour.now <= due {
        any coming in result {
          coming.0 == due and coming.1 == position and coming.2 == layer
        }
      }
    }
  }

  if pour.stopped is not none { return [] }
  var found = List<(Moment, Size, Size)>()
  for position, zone in pour.zones {
    for layer, patch in zone.patches {
      due = patch.due else continue
      if not patch.is_overdue(pour.now) { found.push((due, position, layer)) }
    }
  }

  found.sorted()
}

// When the permitted rise would let a zone start a layer, if each patch below that were filled as
// soon as it could be. That includes the other zones', which may be resting too.
fn earliest_start(pour: Pour, zone: Zone, layer: Int) -> Moment {
  var start = if layer > zone.level {
    pour.now + zone.patches[layer].rise_time
  } else {
    zone.ready_at() else pour.now
  }

  for other in pour.zones {
    if other.level < layer { start = max(start, other.ready_at() else start) }
  }

  start
}

// How much of the concrete on site can go into filling each zone to that height. An assigned liter
// goes where it was sent, and any other only into a patch that can be started before it expires.
// A rejected or expired load counts for nothing, even if it's assigned.
fn liters_on_site(pour: Pour, heights: [Int]) -> Int {
  claim result <= good_liters(pour.loads, pour.now)

  var spaces = List<(Moment, Int)>()
  for position, zone in pour.zones {
    for layer in zone.level..min(heights[position], zone.patches.size) {
      spaces.push((earliest_start(pour, zone, layer), zone.patches[layer].liters_to_fill()))
    }
  }

  var usable = 0, supplies = List<(Moment, Int)>()
  for done, load in pour.loads {
    invariant usable + supplies.sum(supply => supply.1) <= good_liters(pour.loads[..done], pour.now)

    if load.is_spoiled(pour.now) { continue }
    if load.assignment is some(open) and open.layer < heights[open.zone] { usable += open.liters }
    spare = spare_liters(load, pour.now)
    if spare > 0 { supplies.push((load.expires_at, spare)) }
  }

  // A load that lasts longer can go wherever an older one can, so the older is used first.
  supplies.sort()
  for done, (expires_at, spare) in supplies {
    invariant usable + supplies[done..].sum(supply => supply.1) <= good_liters(pour.loads, pour.now)

    room = spaces.sum(((start, liters)) => if start < expires_at { liters } else { 0 })
    usable = min(usable + spare, room)
  }

  usable
}

// What a load could yet be assigned, even if it hasn't been tested.
fn spare_liters(load: Load, now: Moment) -> Int {
  // A rejected or expired load has nothing to spare.
  claim result
    == if load.rejection is none and now < load.expires_at {
      load.liters_left() - (load.assignment?.liters else 0)
    } else {
      0
    }

  if load.is_spoiled(now) { 0 } else { load.tally(now).waiting - (load.assignment?.liters else 0) }
}

// How fast good concrete has come over the last hour. A pour's first hour is measured from its
// first truck, but as at least half an hour, so that one truck doesn't look like a flood.
pub fn liters_per_hour(pour: Pour) -> Int {
  first = pour.loads.first() else return 0
  span = min(max(pour.now - first.arrival.at, 30m), 1h)
  liters = pour.loads.sum(load => {
    was_good = load.rejection is none and load.arrival.at < load.expires_at
    if not was_good or pour.now - load.arrival.at >= 1h { return 0 }

    // A discard may have been used to put a mistyped ticket right, so its liters may never have
    // come.
    load.delivered() - load.discards.sum(discard => discard.liters)
  })

  liters * 3_600_000 / span.ms()
}

// Apart from what's still to come, no more is expected than the good loads have left.
spec fn counts_on_good_concrete(outlook: Outlook, pour: Pour, per_hour: Int) -> Bool {
  outlook.expected
    <= good_liters(pour.loads, pour.now) + per_hour * (outlook.by - pour.now).ms() / 3_600_000
}

// What's left in the loads that are neither rejected nor expired, whether or not it's assigned.
spec fn good_liters(loads: [Load], now: Moment) -> Int {
  loads.sum(load => {
    if load.rejection is none and now < load.expires_at { load.liters_left() } else { 0 }
  })
}
