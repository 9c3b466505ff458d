import ./fixtures { two_dams }

test "plans read back as they were" (initial: Flow, steps: [Step], digest: Text) {
  schedules: List<Schedule> = [Schedule.steady(initial).with_steps(steps), Schedule.steady(1)]
  plans = Plans { schedules, digest }
  expect decode(encode(plans, two_dams()), two_dams()) == plans
}

test "a record of other dams, or a damaged one, is refused" {
  text = encode(Plans { schedules: List.filled(2, Schedule.steady(1)), digest: "" }, two_dams())
  expect decode(each(text.replace("Foot", "Toe"), text.first_bytes(30)), two_dams()) fails Problem {
    ..,
  }
}
