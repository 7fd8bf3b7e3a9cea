// Whether the concrete on site, and what's likely to come, will cover each patch in time.
import ./load { Load }
import ./pour { Pour }
import ./zone { Zone }

// A deadline that hasn't passed yet.
pub data Deadline {
  zone: Size,
  layer: Size,
  due: Moment,
  needed: Int,  // The liters that have to be placed by then, to meet it and every earlier one.
  expected: Int,  // The liters on site that can be used, and those that will come by then.
  is_blocked_by_rise: Bool,  // A rest will still hold up its cover then, however much comes.
}

pub fn Deadline.is_short(self) -> Bool { @expected < @needed }

// The coming deadlines, soonest first. Nobody is trying to meet those of a stopped pour.
pub fn deadlines(pour: Pour) -> List<Deadline> {
  if pour.stopped is not none { return [] }
  per_hour = liters_per_hour(pour)

  // How many layers of each zone have to be full to meet the deadlines so far.
  var heights = List.filled(pour.zones.size, 0), found = List<Deadline>()
  for (due, position, layer) in coming_deadlines(pour) {
    zone = pour.zones[position]
    cover = zone.covering_layer(layer)

    // The covering layer can't start until every zone has finished the one below it.
    for edit height in heights { height = max(height, cover) }
    heights[position] = max(heights[position], cover + 1)

    var needed = 0
    for each_position, each_zone in pour.zones {
      patches = each_zone.patches.first_items(heights[each_position])
      needed += patches.sum(patch => patch.need())
    }

    to_come = per_hour.mul_div((due - pour.now).ms(), 3_600_000, :down)
      else panic("a deadline is at most a week away")
    found.push(Deadline {
      zone: position,
      layer,
      due,
      needed,
      expected: liters_on_site(pour, heights) + to_come,
      is_blocked_by_rise: earliest_start(pour, zone, cover) > due,
    })
  }

  found
}

fn coming_deadlines(pour: Pour) -> List<(Moment, Size, Size)> {
  var found = List<(Moment, Size, Size)>()
  for position, zone in pour.zones {
    for layer, patch in zone.patches {
      due = patch.due else continue
      if not patch.is_overdue(pour.now) { found.push((due, position, layer)) }
    }
  }

  found.sorted()
}

// When the permitted rise would let a zone start a layer, if each patch below that were filled as
// soon as it could be. That includes the other zones', which may be resting too.
fn earliest_start(pour: Pour, zone: Zone, layer: Int) -> Moment {
  var start = if layer > zone.level {
    pour.now + zone.patches[layer].rise_time
  } else {
    zone.ready_at() else pour.now
  }

  for other in pour.zones {
    if other.level < layer { start = max(start, other.ready_at() else start) }
  }

  start
}

// How much of the concrete on site can go into filling each zone to that height. An assigned liter
// goes where it was sent, and any other only into a patch that can be started before it expires.
fn liters_on_site(pour: Pour, heights: [Int]) -> Int {
  var spaces = List<(Moment, Int)>()
  for position, zone in pour.zones {
    for layer in zone.level..min(heights[position], zone.patches.size) {
      spaces.push((earliest_start(pour, zone, layer), zone.patches[layer].need()))
    }
  }

  var usable = 0, supplies = List<(Moment, Int)>()
  for load in pour.loads {
    if load.assignment is some(open) and open.layer < heights[open.zone] { usable += open.liters }
    spare = spare_liters(load, pour.now)
    if spare > 0 { supplies.push((load.expires_at, spare)) }
  }

  // A load that lasts longer can go wherever an older one can, so the older is used first.
  for (expires_at, spare) in supplies.sorted() {
    room = spaces.sum(((start, liters)) => if start < expires_at { liters } else { 0 })
    usable = min(usable + spare, room)
  }

  usable
}

// What a load could yet be assigned, even if it hasn't been tested.
fn spare_liters(load: Load, now: Moment) -> Int {
  // A rejected or expired load has nothing to spare.
  claim result
    == if load.rejection is none and now < load.expires_at {
      load.liters_left() - (load.assignment?.liters else 0)
    } else {
      0
    }

  if load.is_spoiled(now) { 0 } else { load.tally(now).waiting - (load.assignment?.liters else 0) }
}

// How fast good concrete has come over the last hour. A pour's first hour is measured from its
// first truck, but as at least half an hour, so that one truck doesn't look like a flood.
pub fn liters_per_hour(pour: Pour) -> Int {
  first = pour.loads.first() else return 0
  span = min(max(pour.now - first.arrival.at, 30m), 1h)
  liters = pour.loads.sum(load => {
    was_good = load.rejection is none and load.arrival.at < load.expires_at
    if not was_good or pour.now - load.arrival.at >= 1h { return 0 }

    // A discard may have been used to put a mistyped ticket right, so its liters may never have
    // come.
    load.delivered() - load.discards.sum(discard => discard.liters)
  })

  liters * 3_600_000 / span.ms()
}
