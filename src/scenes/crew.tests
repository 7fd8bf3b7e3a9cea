// Putting members on a crew, and taking them off it.
import json
import sim { Sim }
import server/scenarios { anonymous, as_user }
import ../main { with_server }
import ../state { Role }
import ./site { Site, approval, open_site, restart, send_plan, sign_up, stop_for_rain }

// Each of these means something in an address or a path, or has another case or spelling.
const name_parts: List<Text> = [
  "@", ".", "/", "\\", "%", "%2F", "+", " ", "?", "#", ";", ":", "*", "a", "B", "é", "İ",
  "site.example",
]

test "the engineer chooses the crew, and nobody else sees the pour" with scenarios {
  with_server(() => {
    site = open_site()
    Site { path, tester, foreman, .. } = site
    expect foreman.get("/pours").text_at("pours.0.role") == "foreman"
    expect foreman.get("{path}/crew").json_at("crew.2") == `{"name":"acme-tom","role":"tester"}`
    expect foreman.put("{path}/crew/acme-fay", `{"role":"engineer"}`).status() == 403
    expect site.try_to_seat("nobody", :tester).status() == 404
    expect site.try_to_seat("ACME-eve", none).text_at("error") == "own_role"

    site.seat("acme-tom", none)
    expect tester.get("{path}/crew").status() == 404
    expect tester.get("/pours").int_at("pours.size") == 0
  })
}

test "everyone on the crew is shown the same status and record" with scenarios {
  with_server(() => {
    site = open_site()
    site.place(site.approved_load("T1", 8000), 1, 5000)
    for client in [site.engineer, site.tester, site.foreman] {
      expect client.get(site.path).json_at("zones") == site.status().json_at("zones")
      expect client.get("{site.path}/record").json_at("loads") == site.record().json_at("loads")
    }
  })
}

test "a member whose name is an email address can be put on a crew, and taken off it"
    with scenarios {
  with_server(() => {
    site = open_site()
    for i, name in ["tina@site.example", "tina@site", "x@"] {
      tina = sign_up(name)
      for j, sent in [copy name, name.replace("@", "%40")] {
        site.seat(sent, :tester)
        load = site.deliver("T{i}-{j}", 8000)
        expect tina.post("{load}/test", approval).text_at("approval.by") == name
        site.seat(sent, none)
        expect tina.get(site.path).status() == 404
      }
    }

    expect site.try_to_seat("nobody@site.example", :tester).status() == 404
  })
}

test "an engineer whose name is an email address can be dismissed" with scenarios {
  with_server(() => {
    (ann, eve) = (sign_up("ann@site.example"), sign_up("eve"))
    path = "/pours/{send_plan(ann).text_at("id")}"
    expect ann.put("{path}/crew/eve", `{"role":"engineer"}`).status() == 204
    restart()

    seat = "{path}/crew/ann@site.example"
    expect ann.put(seat, `{"role":"tester"}`).text_at("error") == "own_role"
    expect eve.delete(seat).status() == 204
    expect ann.post("{path}/stop", stop_for_rain).status() == 404
  })
}

test "whoever can join can be given a role, and dismissed" (_run: u16) with scenarios {
  with_server(() => {
    site = open_site()
    for _ in 0..10 {
      name = List.filled_by(1 + Sim.below(4), _ => sim.one_of(name_parts)).join("")
      login = json.object().put("name", name).put("password", "a long password").finish()
      joined = anonymous().post("/join", login)
      if joined.status() != 200 {
        expect joined.text_at("error") is "bad_name" | "taken"
        continue
      }

      (member, role) = (as_user(name).with_login(joined), sim.one_of(Role.all))
      site.seat(name.percent_encode(), role)
      expect member.get("/pours").text_at("pours.0.role") == role.name
      site.seat(name.percent_encode(), none)
      expect member.get(site.path).status() == 404
    }
  })
}
