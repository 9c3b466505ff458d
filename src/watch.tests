import ./fixtures { cumec, metre, observing, row_at, steady_watch, two_dams }

fn Watch.held(self) -> List<Int> { @present.stretches.map(each => each.stored) }

test "without readings, the river follows its plans" {
  var watch = steady_watch(inflow: 0, top: 100, foot: 50)
  watch.advance_to(120)
  expect watch.held() == [48 * metre, 7 * metre]
}

test "a measured flow is what travels, until it's an hour old" {
  var watch = steady_watch(inflow: 100, top: 100, foot: 100)
  watch.observe(observing(100, row_at(10, "Top,,200,")))
  watch.advance_to(300)
  expect watch.held() == [49 * metre, 7 * metre]
}

test "between readings, a measured flow moves with the plan, as far as turbines can" {
  (measured, planned, released) =
    each((90, 150, 140), (190, 150, 200), (20, 10, 0), (205, 150, 205))
  var watch = steady_watch(inflow: 100, top: 100, foot: 100)
  watch.observe(observing(100, row_at(0, "Top,,{measured},")))
  watch.advance_to(1)
  watch.change_plan(0, Schedule.steady(planned * cumec))
  watch.advance_to(2)
  expect watch.past[0].map(passage => passage.turbine) == [measured * cumec, released * cumec]
}

test "a reading counts however late it comes" {
  var watch = steady_watch(inflow: 100, top: 100, foot: 100)
  watch.advance_to(1000)
  watch.observe(observing(100, row_at(each(0, 639, 640, 641, 1000), "Top,60,,")))
  expect watch.held()[0] == 60 * metre and watch.present.corrected == 10 * metre
}

test "a reading from the future waits for its time" {
  var watch = steady_watch(inflow: 100, top: 100, foot: 100)
  watch.observe(observing(100, row_at(1, "Top,60,,")))
  expect watch.held()[0] == 50 * metre
}

test "the river waits for a clock that's set back" {
  var watch = steady_watch(inflow: 0, top: 100, foot: 100)
  watch.advance_to(60)
  before = watch.present
  watch.advance_to(30)
  expect watch.present == before
}

test "water that's on its way arrives though the plan is cut" {
  var watch = steady_watch(inflow: 0, top: 100, foot: 0)
  watch.change_plan(0, Schedule.steady(0))
  watch.advance_to(200)
  expect watch.held() == [50 * metre, 7 * metre]
}

type Event =
  | wait(u8)
  | replan(is_top: Bool, offset: i8, flow: u8)
  | reading(age: u8, level: u8, flow: u8)
  | forecast(age: u8, flow: u8)

test "whatever happens, a restart finds the same river" (events: [Event]) {
  var watch = steady_watch(inflow: 100, top: 100, foot: 100), rows = ""
  for event in events.first_items(10) {
    var observed = watch.observed
    before = watch.present
    match event {
      :wait(minutes) => watch.advance_to(watch.now() + 2 * Int(minutes))
      :replan(is_top, offset, flow) => {
        index = if is_top { 0 } else { 1 }
        var proposed = copy watch.plans[index]
        proposed.set_from(watch.now() + offset, Int(flow) * cumec)
        watch.change_plan(index, proposed)
      }
      :reading(age, level, flow) => {
        rows.add(row_at(watch.now() - 2 * Int(age), "Top,{level},{flow},"))
        observed.gauges = observing(0, rows).gauges
      }
      :forecast(age, flow) => {
        observed.inflows[0].set_from(watch.now() - 2 * Int(age), Int(flow) * cumec)
      }
    }

    watch.observe(observed)
    if event is :replan(_, _, _) { expect watch.present == before }
  }

  expect Watch.new(two_dams(), watch.plans, watch.observed, watch.now()) == watch
}
