// What the scenes share: a pour on the real server, with a crew to work on it.
import json
import time
import server/scenarios {
  Reply, TestClient, anonymous, as_user, checkpoint, kill, move_clock, start,
}
import ../state { Role }
import ./forms { PlanForm }

pub fn now() -> Moment { Moment.from_ms(checkpoint().at) }

pub fn set_clock(time: Moment) { move_clock(time - now()) }

pub fn time_at(reply: Reply, path: Str) -> Moment {
  time.parse(reply.text_at(path)) else panic("it's a time")
}

// Kills the server, and starts it again on what it had saved.
pub fn restart() {
  kill()
  start([])
}

pub fn sign_up(name: Str) -> TestClient { authenticate("/join", name) }
pub fn log_in(name: Str) -> TestClient { authenticate("/login", name) }

fn authenticate(route: Str, name: Str) -> TestClient {
  as_user(name).with_login(anonymous().post(route, "name={name}&password={name}+password", :form))
}

pub fn send_plan(member: TestClient, plan: PlanForm = PlanForm {}) -> Reply {
  member.post("/pours", json.encode(plan))
}

// `age` is how long ago the load was batched.
pub fn delivery(ticket: Str, liters: Int, age: Duration = 1s) -> Text {
  json.object().put("ticket", ticket).put("liters", liters).put("batched_at", now() - age).finish()
}

pub const approval = `{"verdict":"approved"}`

pub const acceptance = `{"note":"cores are sound"}`

pub const stop_for_rain = `{"note":"rain"}`

pub const decision = `{"zone":"North","layer":1,"cover_minutes":60,"note":"still plastic"}`

pub fn revision(zone: Str, layer: Int, liters: Int) -> Text {
  json.object()
    .put("zone", zone)
    .put("layer", layer)
    .put("liters", liters)
    .put("note", "resurveyed")
    .finish()
}

pub fn correction(liters: Int) -> Text {
  json.object().put("liters", liters).put("note", "mistyped").finish()
}

// A pour and its crew. `path` is the pour's.
pub data Site { path: Text, engineer: TestClient, tester: TestClient, foreman: TestClient }

// Its crew are called acme-eve, acme-tom and acme-fay, unless it has another name.
pub fn open_site(name: Str = "acme", plan: PlanForm = PlanForm {}) -> Site {
  engineer = sign_up("{name}-eve")
  planned = send_plan(engineer, PlanForm { ..plan, name: "{name} pier" })
  path = "/pours/{planned.text_at("id")}"
  site = Site { path, engineer, tester: sign_up("{name}-tom"), foreman: sign_up("{name}-fay") }
  site.seat("{name}-tom", :tester)
  site.seat("{name}-fay", :foreman)
  site
}

// Gives a member that role on the crew. With no role, it dismisses them.
pub fn Site.seat(self, name: Str, role: Role?) { expect @try_to_seat(name, role).status() == 204 }

pub fn Site.try_to_seat(self, name: Str, role: Role?) -> Reply {
  seat = "{@path}/crew/{name}"
  match role {
    some(given) => @engineer.put(seat, json.object().put("role", given.name).finish())
    none => @engineer.delete(seat)
  }
}

// Delivers a truck that has just been batched, and returns its path.
pub fn Site.deliver(self, ticket: Str, liters: Int) -> Text {
  "{@path}/loads/{@tester.post("{@path}/loads", delivery(ticket, liters)).int_at("load")}"
}

pub fn Site.approved_load(self, ticket: Str, liters: Int) -> Text {
  load = @deliver(ticket, liters)
  expect @tester.post("{load}/test", approval).status() == 200
  load
}

pub fn Site.reject(self, load: Str) { expect @try_to_reject(load).status() == 200 }

pub fn Site.try_to_reject(self, load: Str) -> Reply {
  @tester.post("{load}/test", `{"verdict":"rejected"}`)
}

pub fn Site.discard(self, load: Str, liters: Int) -> Reply {
  @foreman.post("{load}/discards", json.object().put("liters", liters).finish())
}

pub fn Site.correct(self, load: Str, liters: Int) -> Reply {
  @tester.post("{load}/corrections", correction(liters))
}

pub fn Site.assign(self, load: Str) -> Reply { @foreman.post("{load}/assignments", "") }

// Assigns a load, and returns the zone, the layer and the liters.
pub fn Site.destination(self, load: Str) -> (Text, Int, Int) {
  told = @assign(load)
  (
    told.text_at("open_assignment.zone"),
    told.int_at("open_assignment.layer"),
    told.int_at("open_assignment.liters"),
  )
}

// `to_fill` is the foreman's measure of what the patch still needs.
pub fn Site.report(self, load: Str, assignment: Int, liters: Int, to_fill: Int? = none) -> Reply {
  var body = json.object().put("assignment", assignment).put("liters", liters)
  if to_fill is some(more) { body = body.put("liters_to_fill", more) }
  @foreman.post("{load}/placements", body.finish())
}

// Has a load assigned, and reports that this much of it went in.
pub fn Site.place(self, load: Str, assignment: Int, liters: Int) {
  expect @assign(load).status() == 200 and @report(load, assignment, liters).status() == 200
}

// A truck comes, and is emptied wherever it's sent. Returns its path.
pub fn Site.pour_truck(self, ticket: Str, liters: Int) -> Text {
  load = @approved_load(ticket, liters)
  loop {
    told = @assign(load)
    number = told.int_at("open_assignment.assignment")
    reported = @report(load, number, told.int_at("open_assignment.liters"))
    if reported.int_at("liters.waiting") == 0 { return load }
  }
}

pub fn Site.accept(self, load: Str) -> Reply { @engineer.post("{load}/acceptance", acceptance) }

pub fn Site.revise(self, zone: Str, layer: Int, liters: Int) -> Reply {
  @engineer.post("{@path}/volumes", revision(zone, layer, liters))
}

// Gives north's first layer another hour.
pub fn Site.decide_north(self) {
  expect @engineer.post("{@path}/decisions", decision).status() == 204
}

pub fn Site.stop(self) {
  expect @engineer.post("{@path}/stop", stop_for_rain).status() == 204
}

pub fn Site.status(self) -> Reply { @foreman.get(@path) }
pub fn Site.record(self) -> Reply { @foreman.get("{@path}/record") }

pub fn Site.warnings(self) -> List<Text> {
  status = @status()
  List.filled_by(status.int_at("warnings.size"), i => status.text_at("warnings.{i}.kind"))
}

// Each warning of that kind, as JSON.
pub fn Site.warnings_of(self, kind: Str) -> List<Text> {
  status = @status()
  List
    .filled_by(status.int_at("warnings.size"), i => status.json_at("warnings.{i}"))
    .filter(warning => warning.contains(kind))
}

pub fn Site.zone_states(self) -> List<Text> {
  status = @status()
  List.filled_by(status.int_at("zones.size"), i => status.text_at("zones.{i}.state"))
}

// North's state, how many of its layers are full, and the liters that it has to fill.
pub fn Site.north(self) -> (Text, Int, Int) {
  status = @status()
  (
    status.text_at("zones.0.state"),
    status.int_at("zones.0.layers_full"),
    status.int_at("zones.0.liters_to_fill"),
  )
}

// The liters that each of a load's corrections is from and to. `load` is its place in the reply.
pub fn corrections_at(reply: Reply, load: Str) -> List<(Int, Int)> {
  List.filled_by(reply.int_at("{load}.corrections.size"), i => {
    (reply.int_at("{load}.corrections.{i}.from"), reply.int_at("{load}.corrections.{i}.to"))
  })
}
