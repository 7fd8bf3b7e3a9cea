// These tests run the real server on a simulated network, disk and clock.
import server/scenarios { TestClient, anonymous, as_user, kill, start, stored_rows }

fn with_server(scenario: fn()) { scenarios.run(main, scenario) }

fn sign_up(name: Str) -> TestClient {
  as_user(name).with_login(anonymous().post("/join", "name={name}&password={name}+password", :form))
}

// Two zones and two layers. A zone rests for 30 minutes between its layers.
const pier = """
  \{
    "name": "Pier 4", "load_life_minutes": 90, "max_rise_mm_per_hour": 600,
    "layers": [
      \{"thickness_mm": 300, "cover_minutes": 120}, \{"thickness_mm": 300, "cover_minutes": 120}
    ],
    "zones": [\{"name": "north", "liters": [5000, 5000]}, \{"name": "south", "liters": [3000, 3000]}]
  }
  """

test "a plan is saved, unless it can't be followed" with scenarios {
  with_server(() => {
    ann = sign_up("ann")
    expect anonymous().post("/pours", pier).status() == 401
    expect ann.post("/pours", pier).status() == 201

    refused = ann.post("/pours", pier.replace("600", "100"))
    expect refused.status() == 400 and refused.contains("at this rise")

    kill()
    start([])
    expect stored_rows("pours").size == 1
  })
}
