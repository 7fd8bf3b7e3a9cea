import ./load { Tally }
import ./sample { at, pier, truck }

test "a ticket is delivered once, and not from the future" {
  var pour = pier()
  expect pour.deliver(truck("T1", 8000, 0), "tom") == 0
  expect pour.deliver(truck(" t1", 8000, 0), "tom") fails Refusal.duplicate_ticket
  expect pour.deliver(truck("T2", 8000, 1), "tom") fails Refusal.batched_in_future
  expect pour.approve(each(-1, 1), "tom", none) fails Refusal.no_such_load
}

test "a rejection is final, and discards the load" {
  var pour = pier()
  load = pour.deliver(truck("T1", 8000, 0), "tom")
  pour.approve(load, "tom", none)
  expect pour.approve(load, "tom", none) fails Refusal.already_approved
  pour.reject(load, "tom", "slump too high")
  expect pour.approve(load, "tom", none) fails Refusal.rejected
  expect pour.reject(load, "tom", none) fails Refusal.rejected
  expect pour.loads[load].tally(pour.now).discarded == 8000
}

test "a load's life runs from batching, and setting the clock back doesn't revive it" {
  var pour = pier()
  load = pour.deliver(truck("T1", 8000, -30), "tom")
  pour.discard(load, 500, "fay", "primed the pump")
  expect pour.discard(load, 7501, "fay", none) fails Refusal.more_than_waiting
  expect pour.loads[load].tally(at(60) - 1ms)
    == Tally { delivered: 8000, placed: 0, waiting: 7500, discarded: 500 }

  pour.advance_to(at(60))
  pour.advance_to(at(0))
  expect pour.approve(load, "tom", none) fails Refusal.expired
  expect pour.loads[load].tally(pour.now)
    == Tally { delivered: 8000, placed: 0, waiting: 0, discarded: 8000 }
}
