fn schedule_of(changes: [(i8, u8)]) -> Schedule {
  var schedule = Schedule.steady(5)
  for (from, flow) in changes { schedule.set_from(from, flow) }
  schedule
}

test "a flow holds until the next step" {
  expect schedule_of([(2, 7), (4, 9)]).flows(0, 6) == [5, 5, 7, 7, 9, 9]
}

test "a step that changes nothing isn't kept" {
  expect schedule_of([(2, 5), (3, 7), (4, 7)]).steps == [Step { from: 3, flow: 7 }]
}

test "other flows replace just their own minutes" (changes: [(i8, u8)], from: i8, flows: [Flow]) {
  before = schedule_of(changes)
  after = before.with_flows(from, flows)
  for minute in -130..130 + flows.size {
    expect after.at(minute) == (flows.get(minute - from) else before.at(minute))
  }
}
