const limits = Limits { lower: 20, upper: 100, min_flow: 2, capacity: 10 }

test "a reservoir stores what it doesn't let out" {
  expect limits.pass(50, 8, Gates { turbine: 5 })
    == Passage { inflow: 8, turbine: 5, spill: 0, stored: 53 }
}

test "what would pass the upper limit is spilled" {
  expect limits.pass(98, 9, Gates { turbine: 3 })
    == Passage { inflow: 9, turbine: 3, spill: 4, stored: 100 }
}

test "a reservoir that's over its limit spills only what would raise it" {
  expect limits.pass(150, 9, Gates { turbine: 3 })
    == Passage { inflow: 9, turbine: 3, spill: 6, stored: 150 }
}

test "an empty reservoir lets out only what comes in" {
  expect limits.pass(1, 2, Gates { turbine: 10, spill: 4 })
    == Passage { inflow: 2, turbine: 3, spill: 0, stored: 0 }
}

test "a gauged spill is believed at any level" {
  expect limits.pass(50, 0, Gates { turbine: 2, spill: 7 }).stored == 41
  expect limits.pass(100, 9, Gates { turbine: 2, spill: 0 }).stored == 107
}
