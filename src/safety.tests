// A rule that allowed too much would be proved too, so these tests show each one refusing a change.
// No method makes such a change, so they compare pours that have come about in different ways.
import ./plan { LitersToFill, Plan }
import ./refusal { Refusal }
import ./sample {
  Entry, at, busy_pour, fresh_load, pier, pour_truck, report, send, truck, with_entry,
}
import ./signature { Signature }
import ./zone { Revision }

fn changed(pour: Pour, change: fn(edit Pour) fails Refusal) -> Pour {
  var later = copy pour
  change(edit later)
  later
}

fn waited(pour: Pour, minute: Int) -> Pour { changed(pour, it => it.advance_to(at(minute))) }

fn with_load() -> Pour {
  changed(pier(), it => { _ = fresh_load(edit it, 1000) })
}

fn assigned(pour: Pour) -> Pour {
  changed(pour, it => it.assign(it.loads.size - 1, "fay", it.now))
}

test "a new assignment is refused if its load is bad, or the pour is stopped" {
  after = assigned(with_load())
  expect may_replace(with_load(), waited(after, 89))
  expect not may_replace(with_load(), waited(after, 90))
  expect not may_replace(with_load(), changed(after, it => it.reject(0, "tom", none)))
  expect not may_replace(with_load(), changed(after, it => it.stop("eve", "rain")))
}

test "a patch isn't ready over an unfinished layer, during a rest, or above an overdue patch" {
  var pour = pier()
  pour_truck(edit pour, 0, 5000)
  signed = Signature { by: "fay", at: at(0) }
  cover = Assignment { zone: 0, layer: 1, liters: 1, place_by: at(120), signed }
  expect not is_ready_for(waited(pour, 30), cover)

  pour_truck(edit pour, 0, 3000)
  minute = each(29, 30, 120, 121)
  expect is_ready_for(waited(pour, minute), cover) == (30 <= minute <= 120)
}

test "a patch isn't ready in a zone that has rejected concrete in it" {
  var pour = pier()
  pour_truck(edit pour, 0, 1000)
  pour.reject(0, "tom", none)
  zone = each(0, 1)
  signed = Signature { by: "fay", at: at(0) }
  made = Assignment { zone: Size(zone), layer: 0, liters: 1, place_by: at(120), signed }
  expect is_ready_for(pour, made) == (zone == 1)
}

test "a zone gets no concrete once its deadline has passed, even if it hadn't at the last save" {
  var before = pier()
  pour_truck(edit before, 0, 1000)
  _ = send(edit before, fresh_load(edit before, 1000))
  after = changed(before, it => report(edit it, 1, 1000))
  expect may_replace(before, waited(after, 120))
  expect not may_replace(before, waited(after, 121))
}

test "an entry can be added, but not removed or rewritten" {
  entry = each(Entry.all)
  expect may_replace(busy_pour(), with_entry(entry, "ann"))
  expect not may_replace(with_entry(entry, "ann"), busy_pour())
  expect not may_replace(with_entry(entry, "ann"), with_entry(entry, "bo"))
}

test "a load can't arrive already approved, or be placed without an assignment" {
  expect not may_replace(pier(), with_load())
  expect not may_replace(with_load(), changed(assigned(with_load()), it => report(edit it, 0, 1)))
}

fn corrected(pour: Pour) -> Pour { changed(pour, it => it.correct(0, 8000, "tom", "mistyped")) }

test "a correction can't come along with its load's arrival, a verdict or an assignment" {
  untested = changed(pier(), it => { _ = it.deliver(truck("T1", 800, 0), "tom") })
  approved = changed(untested, it => it.approve(0, "tom", none))
  rejected = changed(untested, it => it.reject(0, "tom", none))
  for (before, after) in [
    (pier(), untested),
    (untested, approved),
    (untested, rejected),
    (approved, assigned(approved)),
  ] {
    expect may_replace(before, after) and may_replace(after, corrected(after))
    expect not may_replace(before, corrected(after))
  }
}

test "a load's first liters can't be rewritten, even under a correction" {
  (first, other) = (with_load(), changed(pier(), it => { _ = fresh_load(edit it, 800) }))
  expect not may_replace(first, other) and not may_replace(first, corrected(other))
}

test "a load can't be accepted along with its rejection or its last report" {
  var sent = assigned(with_load())
  placed = changed(sent, it => report(edit it, 0, 1))
  rejected = changed(placed, it => it.reject(0, "tom", none))
  accepted = changed(rejected, it => it.accept(0, "eve", "cores are sound"))
  expect may_replace(rejected, accepted)
  expect not may_replace(placed, accepted)
  sent.reject(0, "tom", none)
  expect not may_replace(sent, accepted)
}

fn with_accepted_load(pour: Pour) -> Pour {
  changed(pour, it => {
    it.reject(0, "tom", none)
    it.accept(0, "eve", "cores are sound")
  })
}

test "an assignment that lapsed over rejected concrete can't come back" {
  var pour = pier()
  pour_truck(edit pour, 0, 1000)
  _ = fresh_load(edit pour, 1000)
  held = changed(assigned(pour), it => it.reject(0, "tom", none))
  (lapsed, in_force) = (with_accepted_load(assigned(pour)), assigned(with_accepted_load(pour)))
  expect may_replace(held, lapsed)
  expect not may_replace(held, in_force) and not may_replace(lapsed, in_force)
}

test "a missed deadline can't be moved or cleared without a decision" {
  missed = Patch { liters: 9, cover_limit: 2h, rise_time: 0s, placed: 1, due: at(120) }
  expect keeps_patch_misses(missed, Patch { ..missed, due: none }, at(120))
  expect not keeps_patch_misses(missed, Patch { ..missed, due: none }, at(121))
  expect not keeps_patch_misses(missed, Patch { ..missed, due: at(each(110, 130)) }, at(121))
}

test "time doesn't go back, and the plan, a patch's liters and its times can't be bent" {
  expect not may_replace(waited(pier(), 1), pier())
  expect not may_replace(pier(), Pour(Plan { ..pier().plan, load_life_minutes: 91 }, at(0)))

  patch = Patch { liters: 9, cover_limit: 2h, rise_time: 0s, placed: 2, due: at(120) }
  full = Patch { ..patch, placed: 9, filled_at: at(60) }
  expect keeps_patch_limits(patch, full, at(60))
  expect not keeps_patch_limits(patch, full, at(61))
  expect not keeps_patch_limits(patch, Patch { ..patch, placed: 1 }, at(60))
  expect not keeps_patch_limits(patch, Patch { ..patch, due: at(121) }, at(120))
}

test "no patch is assigned more than it still needs" {
  var pour = pier()
  pour_truck(edit pour, 0, 1000)
  pour.revise(0, 0, 6000, "eve", "wider form")
  liters = each(5000, 5001)
  signed = Signature { by: "fay", at: at(0) }
  made = Assignment { zone: 0, layer: 0, liters, place_by: at(120), signed }
  expect is_ready_for(pour, made) == (liters == 5000)
}

test "a full patch isn't added to, revised, redated or reopened" {
  full = Patch { liters: 100, cover_limit: 2h, rise_time: 0s, placed: 100, filled_at: at(60) }
  revision = Revision { liters: 100, signed: Signature { by: "eve", at: at(70) } }
  expect keeps_patch_volume(full, full)
  expect not keeps_patch_volume(full, Patch { ..full, placed: 101 })
  expect not keeps_patch_volume(full, Patch { ..full, revisions: [revision] })
  expect not keeps_patch_volume(full, Patch { ..full, filled_at: at(70) })
  expect not keeps_patch_volume(full, Patch { ..full, filled_at: none })
}

// A truck has put 1,000 liters in north, and the foreman has measured what it still needs.
fn with_measure(to_fill: LitersToFill) -> Pour {
  changed(assigned(with_load()), it => report(edit it, 0, 1000, to_fill))
}

test "a patch isn't ready in a zone whose volume is in doubt" {
  zone = each(0, 1)
  signed = Signature { by: "fay", at: at(0) }
  made = Assignment { zone: Size(zone), layer: 0, liters: 1, place_by: at(120), signed }
  expect is_ready_for(with_measure(4000), made)
  expect is_ready_for(with_measure(100), made) == (zone == 1)
}

test "a measure is kept, and a patch's has to be the one that was reported" {
  (sent, doubted) = (assigned(with_load()), with_measure(100))
  expect may_replace(sent, doubted)
  expect not keeps_loads(doubted, with_measure(200))
  expect not keeps_volumes(with_measure(4000), doubted)
  expect not reports_measure(sent, doubted, 0, 0, with_measure(200).zones[0].patches[0])
  expect not reports_measure(sent, doubted, 1, 0, doubted.zones[0].patches[0])
}

test "only a revision ends a doubt, or drops a measure" {
  doubted = Patch { liters: 100, cover_limit: 2h, rise_time: 0s, placed: 50, measured: 50 }
  revision = Revision { liters: 60, signed: Signature { by: "eve", at: at(70) } }
  expect keeps_patch_volume(doubted, Patch { ..doubted, measured: none, revisions: [revision] })
  expect not keeps_patch_volume(doubted, Patch { ..doubted, measured: none })
  expect not keeps_patch_volume(doubted, Patch { ..doubted, measured: 100 })
  expect not keeps_patch_volume(
    Patch { ..doubted, measured: 100 },
    Patch { ..doubted, measured: none },
  )
}

test "a patch is only full within tolerance of its approved volume, with no rounding" {
  // 5 percent of 199 liters is 9.95.
  revision = Revision { liters: 199, signed: Signature { by: "eve", at: at(0) } }
  patch = Patch {
    liters: 100,
    cover_limit: 2h,
    rise_time: 0s,
    tolerance_percent: 5,
    revisions: [revision],
  }

  placed = each(100, 189, 190, 208, 209)
  full = Patch { ..patch, placed, measured: placed, filled_at: at(60) }
  expect keeps_patch_volume(patch, full) == (190 <= placed <= 208)
  expect full.is_in_doubt() == not (190 <= placed <= 208)
}
