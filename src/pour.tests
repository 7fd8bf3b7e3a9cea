import json
import ./load { Tally }
import ./sample { at, fresh_load, pier, pour_truck, report, send, truck }

test "a ticket is delivered once, and not from the future" {
  var pour = pier()
  expect pour.deliver(truck("T1", 8000, 0), "tom") == 0
  expect pour.deliver(truck(" t1", 8000, 0), "tom") fails Refusal.duplicate_ticket
  expect pour.deliver(truck("T2", 8000, 1), "tom") fails Refusal.batched_in_future
  expect pour.approve(each(-1, 1), "tom", none) fails Refusal.no_such_load
}

test "a rejection is final, and discards the load" {
  var pour = pier()
  load = pour.deliver(truck("T1", 8000, 0), "tom")
  pour.approve(load, "tom", none)
  expect pour.approve(load, "tom", none) fails Refusal.already_approved
  pour.reject(load, "tom", "slump too high")
  expect pour.approve(load, "tom", none) fails Refusal.rejected
  expect pour.reject(load, "tom", none) fails Refusal.rejected
  expect pour.loads[load].tally(pour.now).discarded == 8000
}

test "a load's life runs from batching, and setting the clock back doesn't revive it" {
  var pour = pier()
  load = pour.deliver(truck("T1", 8000, -30), "tom")
  pour.discard(load, 500, "fay", "primed the pump")
  expect pour.discard(load, 7501, "fay", none) fails Refusal.more_than_waiting
  expect pour.loads[load].tally(at(60) - 1ms)
    == Tally { delivered: 8000, placed: 0, waiting: 7500, discarded: 500 }

  pour.advance_to(at(60))
  pour.advance_to(at(0))
  expect pour.approve(load, "tom", none) fails Refusal.expired
  expect pour.loads[load].tally(pour.now)
    == Tally { delivered: 8000, placed: 0, waiting: 0, discarded: 8000 }
}

test "untested, rejected and expired loads aren't assigned" {
  var pour = pier()
  load = pour.deliver(truck("T1", 8000, 0), "tom")
  expect pour.assign(load, "fay", pour.now) fails Refusal.untested
  pour.approve(load, "tom", none)
  pour.advance_to(at(90))
  expect pour.assign(load, "fay", pour.now) fails Refusal.expired
  other = fresh_load(edit pour, 8000)
  pour.reject(other, "tom", none)
  expect pour.assign(other, "fay", pour.now) fails Refusal.rejected
}

test "a load is split between zones, a report at a time" {
  var pour = pier()
  load = fresh_load(edit pour, 6000)
  expect send(edit pour, load) == (0, 0, 5000)
  expect pour.assign(load, "fay", pour.now) fails Refusal.report_awaited
  expect pour.discard(load, 1, "fay", none) fails Refusal.report_awaited
  expect report(edit pour, load, 5001) fails Refusal.more_than_assigned
  report(edit pour, load, 4000)
  expect not pour.loads[load].placements[0].is_late

  expect send(edit pour, load) == (0, 0, 1000)
  expect pour.report(load, 1, 1000, "fay", none) fails Refusal.no_such_assignment
  report(edit pour, load, 1000)
  expect send(edit pour, load) == (1, 0, 1000)
  report(edit pour, load, 1000)
  expect pour.assign(load, "fay", pour.now) fails Refusal.load_empty
}

test "a layer waits for the whole of the one below, and for the permitted rise" {
  var pour = pier()
  pour_truck(edit pour, 0, 5000)
  (first, second) = (fresh_load(edit pour, 3000), fresh_load(edit pour, 9000))
  expect send(edit pour, first) == (1, 0, 3000)
  expect pour.assign(second, "fay", pour.now) fails Refusal.zones_in_use

  pour.advance_to(at(10))
  report(edit pour, first, 3000)
  pour.advance_to(at(30) - 1ms)
  expect pour.assign(second, "fay", pour.now) fails Refusal.rise_limit
  pour.advance_to(at(30))
  expect send(edit pour, second) == (0, 1, 5000)
}

test "what went in before a load spoiled is recorded, and the rest is discarded" {
  var pour = pier()
  load = fresh_load(edit pour, 8000)
  _ = send(edit pour, load)
  if each(false, true) { pour.reject(load, "tom", none) } else { pour.advance_to(at(90)) }
  expect pour.loads[load].tally(pour.now).waiting == 8000
  expect pour.place_by(pour.loads[load]) == pour.now

  report(edit pour, load, 2000)
  expect pour.loads[load].placements[0].is_late
  expect pour.loads[load].tally(pour.now)
    == Tally { delivered: 8000, placed: 2000, waiting: 0, discarded: 6000 }
}

test "a pour ends when each zone has reached its own top" {
  var pour = pier()
  pour_truck(edit pour, 0, 8000)
  pour_truck(edit pour, 30, 8000)
  expect pour.layer() == 2
  expect pour_truck(edit pour, 60, 8000) fails Refusal.pour_complete
  expect pour.layer() is none and pour.loads[2].tally(pour.now).waiting == 6000
  expect pour.stop("eve", "too late") fails Refusal.pour_complete
}

test "the patch that will stiffen first is covered first" {
  var pour = pier()
  (first, second) = (fresh_load(edit pour, 5000), fresh_load(edit pour, 3000))

  // North's truck can't unload, so south is begun before it.
  _ = (send(edit pour, first), send(edit pour, second))
  report(edit pour, first, 0)
  report(edit pour, second, 3000)
  pour_truck(edit pour, 10, 5000)

  pour.advance_to(at(60))
  third = fresh_load(edit pour, 8000)
  expect send(edit pour, third) == (1, 1, 3000)
  expect pour.loads[third].assignment?.place_by == at(120)
}

test "a zone that has been begun comes before one that hasn't" {
  var pour = pier()
  (first, second) = (fresh_load(edit pour, 5000), fresh_load(edit pour, 1000))
  _ = (send(edit pour, first), send(edit pour, second))
  report(edit pour, first, 0)
  report(edit pour, second, 1000)
  expect send(edit pour, first) == (1, 0, 2000)
}

test "an overdue patch holds its zone until the engineer decides" {
  var pour = pier()
  pour_truck(edit pour, 0, 5000)
  pour_truck(edit pour, 20, 3000)
  pour.advance_to(at(120))
  expect pour.next_zone() == 0
  expect pour.decide(0, 0, 30, "eve", "too early") fails Refusal.not_overdue

  // South isn't overdue, so it's covered in the meantime.
  pour_truck(edit pour, 121, 3000)
  load = fresh_load(edit pour, 8000)
  expect pour.assign(load, "fay", pour.now) fails Refusal.needs_decision
  expect pour.decide(0, each(-1, 3), 30, "eve", "where?") fails Refusal.no_such_patch
  expect pour.decide(each(-1, 2), 0, 30, "eve", "where?") fails Refusal.no_such_patch
  pour.decide(0, 0, 30, "eve", "still plastic")
  expect send(edit pour, load) == (0, 1, 5000)

  // The new deadline can be missed too, even while a truck is at the zone.
  pour.advance_to(at(152))
  expect report(edit pour, load, 5000) fails Refusal.needs_decision
  pour.decide(0, 0, 30, "eve", "revibrated")
  report(edit pour, load, 5000)
  expect pour.loads[load].placements[0].is_late
  expect pour.zones[0].patches[0].decisions.map(decision => decision.missed) == [at(120), at(151)]
}

test "a patch that's only partly covered can still miss its deadline" {
  var pour = pier()
  pour_truck(edit pour, 0, 8000)
  pour_truck(edit pour, 60, 4999)
  pour.advance_to(at(121))
  expect pour.zone_state(0) == :held
}

test "a late report doesn't give its concrete more time" {
  var pour = pier()
  load = fresh_load(edit pour, 5000)
  _ = send(edit pour, load)
  pour.advance_to(at(121))
  report(edit pour, load, 5000)
  expect pour.zone_state(0) == :held
}

test "a long extension doesn't cover the concrete that's added afterward" {
  var pour = pier()
  pour_truck(edit pour, 0, 1000)
  pour.advance_to(at(200))
  pour.decide(0, 0, 1440, "eve", "joint prepared")
  pour_truck(edit pour, 300, 1000)
  expect pour.zones[0].due() == at(420)
}

test "a stopped pour assigns nothing more, but takes the reports that it's owed" {
  var pour = pier()
  load = fresh_load(edit pour, 8000)
  _ = send(edit pour, load)
  pour.advance_to(at(5))
  pour.stop("eve", "the formwork moved")
  expect pour.place_by(pour.loads[load]) == at(5) and pour.has_lapsed_assignment(pour.loads[load])
  report(edit pour, load, 1200)
  expect pour.tally().placed == 1200 and pour.loads[load].placements[0].is_late
  expect pour.assign(load, "fay", pour.now) fails Refusal.pour_stopped
  expect pour.stop("eve", "again") fails Refusal.pour_stopped
}

test "a decision doesn't restart a stopped pour" {
  var pour = pier()
  pour_truck(edit pour, 0, 1000)
  pour.stop("eve", "the plant is down")
  pour.advance_to(at(121))
  pour.decide(0, 0, 30, "eve", "joint prepared")
  expect pour.stopped == Signature { by: "eve", at: at(0), note: "the plant is down" }
  expect pour.assign(fresh_load(edit pour, 1000), "fay", pour.now) fails Refusal.pour_stopped
}

test "a rejected load keeps its approval and its discards" {
  var pour = pier()
  load = fresh_load(edit pour, 8000)
  pour.discard(load, 500, "fay", "primed the pump")
  pour.reject(load, "tom", none)
  expect pour.loads[load].approval == Signature { by: "tom", at: at(0) }
  expect pour.loads[load].discards.map(discard => Int(discard.liters)) == [500]
}

test "a full record doesn't keep out concrete that's already in the pier" {
  var pour = pier()
  pour_truck(edit pour, 0, 1000)
  (placed, spare) = (fresh_load(edit pour, 1000), fresh_load(edit pour, 20_000))
  _ = send(edit pour, placed)
  for _ in 1..10_000 { pour.discard(spare, 1, "fay", none) }
  expect pour.discard(spare, 1, "fay", none) fails Refusal.record_full

  pour.advance_to(at(121))
  expect report(edit pour, placed, 1000) fails Refusal.needs_decision
  pour.decide(0, 0, 30, "eve", "still plastic")
  report(edit pour, placed, 1000)
  expect pour.tally().placed == 2000
}

test "an acceptance is taken in a stopped pour whose record is full" {
  var pour = pier()
  pour_truck(edit pour, 0, 1000)
  spare = fresh_load(edit pour, 20_000)
  for _ in 1..10_000 { pour.discard(spare, 1, "fay", none) }
  expect pour.discard(spare, 1, "fay", none) fails Refusal.record_full
  pour.reject(0, "tom", none)
  pour.stop("eve", "rain")
  expect pour.zone_state(0) == :held
  pour.accept(0, "eve", "cores are sound")
  expect pour.zone_state(0) == :stopped
}

test "an acceptance's refusals come in their order" {
  var pour = pier()
  load = fresh_load(edit pour, 8000)
  _ = send(edit pour, load)
  expect pour.accept(load, "eve", "sound") fails Refusal.not_rejected
  pour.reject(load, "tom", none)
  expect pour.accept(load, "eve", "sound") fails Refusal.report_awaited
  report(edit pour, load, 0)
  expect pour.accept(load, "eve", "sound") fails Refusal.nothing_placed
}

test "only an assignment from before the rejection lapses, even if no time has passed" {
  var pour = pier()
  pour_truck(edit pour, 0, 1000)
  load = fresh_load(edit pour, 8000)
  _ = send(edit pour, load)
  pour.reject(0, "tom", none)
  pour.accept(0, "eve", "cores are sound")
  report(edit pour, load, 1000)
  expect send(edit pour, load) == (0, 0, 3000)
  report(edit pour, load, 1000)
  expect pour.loads[load].placements.map(placement => placement.is_late) == [true, false]
}

test "each rejected load in a zone has to be accepted, and the first rejection ends an assignment" {
  var pour = pier()
  for _ in 0..2 { pour_truck(edit pour, 0, 1000) }
  load = fresh_load(edit pour, 1000)
  _ = send(edit pour, load)
  for bad in 0..2 {
    pour.advance_to(at(5 + bad))
    pour.reject(bad, "tom", none)
  }

  first = each(0, 1)
  for bad in [first, 1 - first] {
    expect pour.zone_state(0) == :held
    pour.accept(bad, "eve", "cores are sound")
    expect pour.place_by(pour.loads[load]) == at(5)
  }

  expect pour.zone_state(0) == :in_use
}

test "a revision's refusals come in their order" {
  var pour = pier()
  pour_truck(edit pour, 0, 8000)
  pour_truck(edit pour, 30, 1000)
  load = fresh_load(edit pour, 1000)
  expect send(edit pour, load) == (0, 1, 1000)
  pour.advance_to(at(121))
  (zone, layer) = each((-1, 0), (2, 0), (0, -1), (1, 2))
  expect pour.revise(zone, layer, 999, "eve", "where?") fails Refusal.no_such_patch
  expect pour.revise(0, 0, 999, "eve", "narrower") fails Refusal.already_full
  expect pour.revise(0, 1, 999, "eve", "narrower") fails Refusal.report_awaited
  report(edit pour, load, 0)
  expect pour.revise(0, 1, 999, "eve", "narrower") fails Refusal.less_than_placed
  expect pour.revise(0, each(1, 2), 1000, "eve", "narrower") fails Refusal.needs_decision

  // That covers the patch below, whose miss is still on record.
  pour.decide(0, 0, 30, "eve", "still plastic")
  pour.revise(0, 1, 1000, "eve", "narrower")
  expect pour.zones[0].ready_at() == at(151) and pour.zones[0].patches[0].due is none
  expect pour.zones[0].patches[0].decisions.map(decision => decision.missed) == [at(120)]
}

test "revisions count as decisions toward the record's size, even in a stopped pour" {
  var pour = pier()
  pour_truck(edit pour, 0, 1000)
  spare = fresh_load(edit pour, 20_000)
  pour.stop("eve", "rain")
  for _ in 0..999 { pour.revise(1, 0, 3100, "eve", "wider form") }
  for _ in 0..9000 { pour.discard(spare, 1, "fay", none) }
  expect pour.discard(spare, 1, "fay", none) fails Refusal.record_full

  pour.revise(1, 0, 3200, "eve", "wider still")
  expect pour.revise(1, 0, 3300, "eve", "and again") fails Refusal.record_full
  pour.advance_to(at(121))
  expect pour.decide(0, 0, 30, "eve", "still plastic") fails Refusal.record_full
}

test "a measure with no concrete starts no time limit, and shortens none" {
  var pour = pier()
  load = fresh_load(edit pour, 8000)
  _ = send(edit pour, load)
  report(edit pour, load, 0, to_fill: 5000)
  expect pour.zones[0].due() is none and send(edit pour, load) == (0, 0, 5000)
  report(edit pour, load, 1000)
  _ = send(edit pour, load)
  pour.advance_to(at(121))
  pour.decide(0, 0, 1440, "eve", "joint prepared")
  report(edit pour, load, 0, to_fill: 4000)
  expect pour.zones[0].due() == at(121 + 1440)
}

test "a doubt outlasts a stop, a decision and the revision of another patch" {
  var pour = pier()
  load = fresh_load(edit pour, 8000)
  _ = send(edit pour, load)
  pour.stop("eve", "the form leaks")
  report(edit pour, load, 8000, to_fill: 0)
  pour.revise(0, 1, 4000, "eve", "narrower")
  pour.advance_to(at(121))
  pour.decide(0, 0, 30, "eve", "still plastic")
  expect pour.zone_state(0) == :held and pour.zones[0].level == 0
  pour.revise(0, 0, 8000, "eve", "the leak is plugged")
  expect pour.zone_state(0) == :stopped and pour.zones[0].level == 1
}

test "a correction can't take back liters that were placed, discarded or assigned" {
  var pour = pier()
  load = fresh_load(edit pour, 80_000)
  pour.discard(load, 500, "fay", "primed the pump")
  report(edit pour, load, send(edit pour, load).2)
  expect send(edit pour, load) == (1, 0, 3000)
  if each(false, true) { pour.advance_to(at(90)) }
  expect pour.correct(each(-1, 1), 8000, "tom", "typo") fails Refusal.no_such_load
  expect pour.correct(load, 80_000, "tom", "typo") fails Refusal.no_change
  expect pour.correct(load, 5499, "tom", "typo") fails Refusal.less_than_used
  expect pour.correct(load, each(5500, 8499), "tom", "typo") fails Refusal.report_awaited
  pour.correct(load, 8500, "tom", "typo")

  // The truck runs out sooner than that.
  report(edit pour, load, 2500)
  expect pour.correct(load, 7999, "fay", "typo") fails Refusal.less_than_used
  pour.correct(load, 8000, "fay", "typo")
  expect pour.tally() == Tally { delivered: 8000, placed: 7500, waiting: 0, discarded: 500 }
}

test "a corrected load is still untested, and can be put back to its first liters" {
  var pour = pier()
  load = pour.deliver(truck("T1", 800, 0), "tom")
  for liters in [8000, 800] { pour.correct(load, liters, "tom", "typo") }
  expect pour.loads[load].corrections.map(it => (Int(it.from), Int(it.to)))
    == [(800, 8000), (8000, 800)]
  expect pour.assign(load, "fay", pour.now) fails Refusal.untested
}

test "a load can be corrected in a complete pour" {
  var pour = pier()
  for minute, liters in [8000, 8000, 2000] { pour_truck(edit pour, 30 * minute, liters) }
  pour.correct(2, 2500, "tom", "typo")
  expect pour.phase() == :complete and pour.tally().waiting == 500
}

test "corrections count as discards toward the record's size" {
  var pour = pier()
  load = fresh_load(edit pour, 20_000)
  for _ in 0..9998 { pour.discard(load, 1, "fay", none) }
  for liters in [21_000, 22_000] { pour.correct(load, liters, "tom", "typo") }
  expect pour.correct(load, 23_000, "tom", "typo") fails Refusal.record_full
  expect pour.discard(load, 1, "fay", none) fails Refusal.record_full
  expect pour.assign(load, "fay", pour.now) fails Refusal.record_full
}

fn is_rfc_3339(moment: Moment) -> Bool { json.encode(moment).bytes[1..5].all(it => it.is_digit()) }

test "a load is refused, or its times can be sent" (batched_at: Moment) {
  var pour = pier()
  load = pour.deliver(Delivery { ticket: "T1", liters: 1, batched_at }, "tom") catch _ {
    expect batched_at >= pour.now + 1ms or not is_rfc_3339(batched_at)
    return
  }

  expect is_rfc_3339(pour.loads[load].delivery.batched_at)
  expect is_rfc_3339(pour.loads[load].expires_at)
}
