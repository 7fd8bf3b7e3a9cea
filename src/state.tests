// These tests break each rule in `State.rules` on purpose. The routes never do, so nothing else
// would notice if a rule were weakened or removed.
import ./sample { at, pier }

// Returns whether the rules let `user_id` make this edit to pour "p", where Eve is the engineer and
// Fay is the foreman.
fn is_allowed(user_id: Str, make_edit: fn(edit State)) -> Bool {
  var before = State {}
  before.pours.insert("p", Private("p", pier()))
  before.crew.insert(("p", "eve"), :engineer)
  before.crew.insert(("p", "fay"), :foreman)
  var after = copy before, tx = saved_state.fake_tx(user_id, Moment.epoch())
  make_edit(edit after)
  saved_state.run_rules(before, after, edit tx)
  tx.broken_rule is none
}

test "a pour is never removed or given to another crew" {
  expect not is_allowed("eve", state => state.pours.remove("p"))
  expect not is_allowed("eve", state => state.pours.put("p", Private("q", pier())))
}

test "only its crew can change a pour" {
  var later = pier()
  later.advance_to(at(1))
  changed = Private("p", later)
  expect is_allowed("fay", state => state.pours.put("p", changed))
  expect not is_allowed("sam", state => state.pours.put("p", changed))
}

test "only its engineer can change a crew, and they can't leave it without one" {
  expect is_allowed("eve", state => state.crew.remove(("p", "fay")))
  expect not is_allowed("fay", state => state.crew.put(("p", "fay"), :engineer))
  expect not is_allowed("sam", state => state.crew.put(("p", "sam"), :engineer))
  expect not is_allowed("eve", state => state.crew.remove(("p", "eve")))
}

test "crews and pours have their quotas" {
  expect is_allowed("eve", state => for n in 2..100 { state.crew.put(("p", "{n}"), :tester) })
  expect not is_allowed("eve", state => for n in 2..101 { state.crew.put(("p", "{n}"), :tester) })
  expect is_allowed("eve", state => state.pours_planned.put("eve", 1_000))
  expect not is_allowed("eve", state => state.pours_planned.put("eve", 1_001))
}
