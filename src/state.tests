// These tests break each rule in `State.rules` on purpose. The routes never do, so nothing else
// would notice if a rule were weakened or removed.
import ./plan { Plan }
import ./sample { Entry, at, busy_pour, fresh_load, pier, pour_truck, send, truck, with_entry }

// Returns the rule that `user_id` would break, if any, by making this edit at that minute. `saved`
// is pour "p", where Eve is the engineer, Tom the tester and Fay the foreman.
fn broken_rule(saved: Pour, user_id: Str, minute: Int, make_edit: fn(edit State)) -> Text? {
  var before = State {}
  before.pours.insert("p", Private("p", saved))
  before.crew.insert(("p", "eve"), :engineer)
  before.crew.insert(("p", "tom"), :tester)
  before.crew.insert(("p", "fay"), :foreman)
  var after = copy before, tx = saved_state.fake_tx(user_id, at(minute))
  make_edit(edit after)
  saved_state.run_rules(before, after, edit tx)
  copy Str((try tx.broken_rule).text())
}

fn is_allowed(user_id: Str, make_edit: fn(edit State)) -> Bool {
  broken_rule(pier(), user_id, 1, make_edit) is none
}

fn save(edit state: State, id: Str, pour: Pour) { state.pours.put(id, Private(id, pour)) }

test "a pour is never removed or given to another crew" {
  expect not is_allowed("eve", state => state.pours.remove("p"))
  expect not is_allowed("eve", state => state.pours.put("p", Private("q", pier())))
}

test "only its crew can change a pour" {
  var later = pier()
  later.advance_to(at(1))
  changed = Private("p", later)
  expect is_allowed("fay", state => state.pours.put("p", changed))
  expect not is_allowed("sam", state => state.pours.put("p", changed))
}

const unsafe_save = "a pour follows safely from the one that was saved"

test "a fresh pour can't be saved over one that has begun" {
  var begun = pier()
  pour_truck(edit begun, 0, 1000)
  expect broken_rule(begun, each("eve", "tom", "fay"), 0, state => save(edit state, "p", pier()))
    == unsafe_save
}

test "a change is made at the present time, so it can't assign a load that has since expired" {
  var saved = pier()
  load = fresh_load(edit saved, 1000)
  var assigned = copy saved
  _ = send(edit assigned, load)
  expect broken_rule(saved, "fay", 0, state => save(edit state, "p", assigned)) is none
  expect broken_rule(saved, "fay", 90, state => save(edit state, "p", assigned)) == unsafe_save

  // The clock has been set back.
  expect broken_rule(saved, "fay", -1, state => save(edit state, "p", assigned)) is none
  expect broken_rule(saved, "fay", each(-2, -5), state => save(edit state, "p", assigned))
    == unsafe_save
}

fn plan_as_sam(edit state: State, pour: Pour) {
  save(edit state, "q", pour)
  state.crew.put(("q", "sam"), :engineer)
}

test "a new pour starts now, with an empty record" {
  var begun = pier()
  if each(false, true) { _ = fresh_load(edit begun, 1000) } else { begun.stop("sam", "no") }
  expect broken_rule(pier(), "sam", 0, state => plan_as_sam(edit state, pier())) is none
  expect broken_rule(pier(), "sam", -1, state => plan_as_sam(edit state, pier())) == unsafe_save
  expect broken_rule(pier(), "sam", 0, state => plan_as_sam(edit state, begun)) == unsafe_save
}

test "a new pour has no layer thicker than an hour's rise, but a saved one may" {
  rise = each(299, 300)
  pour = Pour(Plan { ..pier().plan, max_rise_mm_per_hour: rise }, at(0))
  expect (broken_rule(pier(), "sam", 0, state => plan_as_sam(edit state, pour)) is none)
    == (rise == 300)

  var later = copy pour
  _ = later.deliver(truck("T1", 1000, 0), "tom")
  expect broken_rule(pour, "tom", 0, state => save(edit state, "p", later)) is none
}

table may_enter(name: Str, entry: Entry) -> Bool {
  "eve"          | :stop or :decision or :acceptance or :revision => true
  "tom" or "fay" | :delivery or :correction => true
  "tom"          | :approval or :rejection  => true
  "fay"          | :discard or :assignment or :placement or :measure => true
  _              | _                        => false
}

test "each of a crew does only their own job" {
  (name, entry) = (each("eve", "tom", "fay"), each(Entry.all))
  broken =
    broken_rule(busy_pour(), name, 121, state => save(edit state, "p", with_entry(entry, name)))
  if may_enter(name, entry) {
    expect broken is none
  } else {
    expect broken == "only its crew can change a pour, each in their own job"
  }
}

test "every entry but an assignment can be made while the clock is behind" {
  (name, entry) = (each("eve", "tom", "fay"), each(Entry.all))
  broken =
    broken_rule(busy_pour(), name, 0, state => save(edit state, "p", with_entry(entry, name)))
  expect (broken is none) == (may_enter(name, entry) and entry is not :assignment)
}

test "only its engineer can change a crew, and they can't leave it without one" {
  expect is_allowed("eve", state => state.crew.remove(("p", "fay")))
  expect not is_allowed("fay", state => state.crew.put(("p", "fay"), :engineer))
  expect not is_allowed("sam", state => state.crew.put(("p", "sam"), :engineer))
  expect not is_allowed("eve", state => state.crew.remove(("p", "eve")))
}

test "crews and pours have their quotas" {
  expect is_allowed("eve", state => for n in 3..100 { state.crew.put(("p", "{n}"), :tester) })
  expect not is_allowed("eve", state => for n in 3..101 { state.crew.put(("p", "{n}"), :tester) })
  expect is_allowed("eve", state => state.pours_planned.put("eve", 1_000))
  expect not is_allowed("eve", state => state.pours_planned.put("eve", 1_001))
}
