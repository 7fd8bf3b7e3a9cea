const sample = `{"name":"Pier 4","load_life_minutes":90,"max_rise_mm_per_hour":600,"layers":[{"thickness_mm":400,"cover_minutes":60},{"thickness_mm":300,"cover_minutes":60}],"zones":[{"name":"north","liters":[5000,4000]},{"name":"south","liters":[3000]}]}`

// Returns why the sample is refused once `part` is replaced, or "" if it isn't.
fn complaint(part: Str, replacement: Str) -> Text {
  expect sample.contains(part)
  _ = json.decode<Plan>(sample.replace(part, replacement)) catch e { return "{e}" }
  ""
}

test "a plan needs a volume for each patch, and a name of its own for each zone" {
  expect complaint("[3000]", "[3000,1]") == ""
  expect complaint("[3000]", "[]").contains("at least one volume")
  expect complaint("[3000]", "[1,1,1]").contains("at most one for each layer")
  expect complaint("[3000]", "[0]").contains("zones[1].liters[0]")
  expect complaint("[5000,4000]", "[5000]").contains("top layer")
  expect complaint("south", "North").contains("same name")
  expect complaint("south", " ").contains("blank")
}

test "a plan whose rise leaves no time to cover a layer is refused" {
  expect complaint(":600", ":301") == ""
  expect complaint(":600", ":300").contains("at this rise")
}

expect Layer { thickness_mm: 300, cover_minutes: 60 }.rise_time(600) == 30m
expect Layer { thickness_mm: 1, cover_minutes: 60 }.rise_time(7) == 514_286ms
