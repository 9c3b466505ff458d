import ./fixtures { cumec, metre, two_dams }

fn valley_after(plan: Flow) -> Valley {
  Valley.new(two_dams(), [Schedule.steady(plan), Schedule.steady(plan)], fixtures.no_losses(2))
}

fn releasing(top: Flow, foot: Flow) -> List<Conditions> {
  [top, foot].map(turbine => Conditions { side_inflow: 0, gates: Gates { turbine } })
}

test "the river starts with an hour of earlier releases on their way" {
  var valley = valley_after(100 * cumec)
  expect valley.in_transit() == metre
  expect valley.step(releasing(0, 0))[1].inflow == 100 * cumec
}

test "a release leaves one reservoir, travels, and fills the next" {
  var valley = valley_after(0)
  for _ in 0..30 { _ = valley.step(releasing(200 * cumec, 0)) }
  expect valley.stretches.map(each => each.stored) == [49 * metre, 6 * metre]
  expect valley.in_transit() == metre

  for _ in 0..80 { _ = valley.step(releasing(0, 0)) }
  expect valley.stretches[1].stored == 7 * metre and valley.in_transit() == 0
}

test "what the last dam releases has passed downstream" {
  var valley = valley_after(0)
  _ = valley.step(releasing(0, 7))
  expect valley.passed == 7 and valley.minute == 1
}

test "a gauge's difference is booked" {
  var valley = valley_after(0)
  valley.correct(1, 5 * metre)
  expect valley.corrected == -metre and valley.stored() == 55 * metre
}

test "the totals that are shown add up" (minutes: [(Conditions, Conditions, u32?)]) {
  var valley = valley_after(cumec)
  for (top, foot, gauged) in minutes {
    if gauged is some(stored) { valley.correct(0, stored) }
    _ = valley.step([top, foot])
    expect valley.entered + valley.corrected
      == valley.stored() + valley.in_transit() + valley.passed
  }
}
