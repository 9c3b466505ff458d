import ./fixtures { cumec, two_dams }

fn problem_in(rows: Str) -> Text {
  _ = parse_plan("time,dam,flow\n{rows}", two_dams()) catch e { return e.message }
  "none"
}

test "rows may come in any order and any time zone, and the later of a tie counts" {
  text = """
    time,dam,flow
    1970-01-01T00:03:00Z, Top, 7
    1970-01-01T01:01:30+01:00,Top,0.5
    1970-01-01T00:03:00Z,Top,3
    """
  expect parse_inflows(text, two_dams()).by_dam.map(inflow => inflow.flows(0, 4))
    == [[0, cumec / 2, cumec / 2, 3 * cumec], [0, 0, 0, 0]]
}

test "a plan may reach a dam's limits, but not pass them" {
  expect problem_in("1970-01-01T00:00:00Z,Top,{each(10, 200)}") == "none"
  expect problem_in("1970-01-01T00:00:00Z,Top,200.001")
    == "line 2: that's more than the turbines of Top can take"
  expect problem_in("1970-01-01T00:00:00Z,Top,9.999")
    == "line 2: that's under the minimum flow of Top"
}

test "a bad row is refused, with its line" {
  expect problem_in("1970-01-01T00:00:00Z,Tip,20") == "line 2: there's no dam called Tip"
  expect problem_in(each("noon,Top,20", "1970-01-01T00:00:00Z,Top,-1", "a,b")).contains("line 2")
}

test "a dam releases its minimum flow until its plan begins" {
  plans = first_plans("time,dam,flow\n1970-01-01T00:01:00Z,Top,20", two_dams())
  expect plans.map(plan => plan.flows(0, 2)) == [[10 * cumec, 20 * cumec], [10 * cumec, 10 * cumec]]
}

test "a row for an earlier time doesn't cancel the rows above it" {
  text = "time,dam,flow\n1970-01-01T00:02:00Z,Top,30\n1970-01-01T00:01:00Z,Top,20"
  expect first_plans(text, two_dams())[0].flows(0, 3) == [10 * cumec, 20 * cumec, 30 * cumec]
}
