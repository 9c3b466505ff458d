import ./fixtures { cumec, metre, river_json, two_dams }

fn problem_in(text: Str) -> Text {
  _ = parse(text) catch e { return e.message }
  "none"
}

fn problem_after(part: Str, replacement: Str) -> Text {
  problem_in(river_json.replace(part, replacement))
}

test "levels and flows are read as litres" {
  [top, foot] = two_dams().dams else panic("there are two")
  expect top.limits
    == Limits { lower: 10 * metre, upper: 90 * metre, min_flow: 10 * cumec, capacity: 200 * cumec }
  expect top.opening == 50 * metre and top.course == Course { travel: 60, spread: 20 }
  expect foot.course == Course { travel: 0, spread: 0 }
}

test "a dam that makes no sense is refused, by name" {
  expect problem_after(`"Foot"`, `"Top"`) == "Top: it's listed twice"
  expect problem_after("[20, 7.2]", "[20, 0]").starts_with("Foot: the shape needs")
  expect problem_after(": 2,", ": -2,") == "Foot: lower_level is outside the shape"
  expect problem_after(": 90", ": 101") == "Top: upper_level is outside the shape"
  expect problem_after(": 6,", ": 21,") == "Foot: start_level is outside the shape"
  expect problem_after(": 90", ": 10") == "Top: lower_level isn't below upper_level"
  expect problem_after(": 150", ": 9") == "Foot: min_flow is above turbine_capacity"
  expect problem_after(`"travel_minutes": 60,`, "") == "Top: travel_minutes is missing"
  expect problem_after(": 20}", ": 61}") == "Top: spread_minutes is above travel_minutes"
}

test "a misspelled name or a number out of range is refused" {
  expect problem_after("spread_minutes", "spread").contains("Did you mean spread_minutes?")
  expect problem_after(": 150", ": -150").contains("dams[1].turbine_capacity")
}

test "a river needs a dam" {
  expect problem_in(`{"name": "Dry", "start": "2027-01-01T00:00:00Z", "dams": []}`)
    == "there are no dams"
}
