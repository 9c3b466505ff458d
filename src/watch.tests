import ./fixtures { cumec, metre, observing, row_at, steady_watch, take_out, two_dams }

fn Watch.held(self) -> List<Int> { @present.stretches.map(each => each.stored) }

test "without readings, the river follows its plans" {
  var watch = steady_watch(inflow: 0, top: 100, foot: 50)
  watch.advance_to(120)
  expect watch.held() == [48 * metre, 7 * metre]
}

test "a measured flow is what travels, until it's an hour old" {
  var watch = steady_watch(inflow: 100, top: 100, foot: 100)
  watch.observe(observing(100, row_at(10, "Top,,200,")))
  watch.advance_to(300)
  expect watch.held() == [49 * metre, 7 * metre]
}

test "between readings, a measured flow moves with the plan, but not past it or away from it" {
  (measured, planned, released) = each(
    (90, 150, 140),
    (120, 150, 150),
    (190, 150, 190),
    (205, 150, 205),
    (120, 60, 80),
    (20, 10, 10),
    (20, 50, 20),
    (100, 250, 200),  // Only a kept plan can be above the capacity.
  )
  var watch = steady_watch(inflow: 100, top: 100, foot: 100)
  watch.observe(observing(100, row_at(0, "Top,,{measured},")))
  watch.advance_to(1)
  watch.change_plan(0, Schedule.steady(planned * cumec))
  watch.advance_to(2)
  expect watch.past[0].map(passage => passage.turbine) == [measured * cumec, released * cumec]
}

test "a reading counts however late it comes" {
  var watch = steady_watch(inflow: 100, top: 100, foot: 100)
  watch.advance_to(1000)
  watch.observe(observing(100, row_at(each(0, 639, 640, 641, 1000), "Top,60,,")))
  expect watch.held()[0] == 60 * metre and watch.present.corrected == 10 * metre
}

test "a reading from the future waits for its time" {
  var watch = steady_watch(inflow: 100, top: 100, foot: 100)
  watch.observe(observing(100, row_at(1, "Top,60,,")))
  expect watch.held()[0] == 50 * metre
}

test "the river waits for a clock that's set back" {
  var watch = steady_watch(inflow: 0, top: 100, foot: 100)
  watch.advance_to(60)
  before = watch.present
  watch.advance_to(30)
  expect watch.present == before
}

test "water that's on its way arrives though the plan is cut" {
  var watch = steady_watch(inflow: 0, top: 100, foot: 0)
  watch.change_plan(0, Schedule.steady(0))
  watch.advance_to(200)
  expect watch.held() == [50 * metre, 7 * metre]
}

fn Watch.top_flows(self) -> List<Int> { @past[0].map(passage => passage.turbine / cumec) }

test "a dam lets out its plan or what's left, and never spills the minimum flow" {
  (lost, released) = each((50, 100), (100, 100), (160, 40), (190, 10), (1000, 10))
  var watch = steady_watch(inflow: 100, top: 100, foot: 100)
  take_out(edit watch, 0, 1, 3, lost)
  watch.advance_to(4)
  expect watch.top_flows() == [100, released, released, 100]
  expect watch.past[0].all(passage => passage.spill == 0)
  expect watch.plans[0] == Schedule.steady(100 * cumec)
}

test "an outage counts however late it's entered, until it's withdrawn" {
  var watch = steady_watch(inflow: 100, top: 100, foot: 100)
  watch.advance_to(1000)
  (before, from) = (watch, each(0, 520, 521, 639, 640, 880))
  take_out(edit watch, 0, from, from + 120, 150)
  expect watch.held()[0] == 51 * metre
  watch.observe(before.observed)
  expect watch == before
}

test "an outage from before the start cuts what's in transit then" {
  var watch = steady_watch(inflow: 100, top: 100, foot: 100)
  take_out(edit watch, 0, -100, 0, 150)
  expect watch.present.in_transit() == metre / 2
}

test "an outage that lies ahead alters no water that's released" {
  var watch = steady_watch(inflow: 100, top: 100, foot: 100)
  watch.observe(observing(100, row_at(990, "Top,,120,")))
  watch.advance_to(1000)
  before = watch
  take_out(edit watch, 0, 1000, 2000, 200)
  expect watch.present == before.present and watch.past == before.past
}

// Top's flows in three minutes with these losses, on a plan of 100. It's gauged in the first.
fn flows_after_reading(measured: Int, losses: [Int]) -> List<Int> {
  var watch = steady_watch(inflow: 100, top: 100, foot: 100)
  watch.observe(observing(100, row_at(0, "Top,,{measured},")))
  for minute, lost in losses { take_out(edit watch, 0, minute, minute + 1, lost) }
  watch.advance_to(3)
  watch.top_flows()
}

test "a measured flow is believed even above what's left, and moves as the cut plan does" {
  expect flows_after_reading(90, [0, 160, 0]) == [90, 40, 90]
  expect flows_after_reading(120, [0, 160, 0]) == [120, 60, 120]
  expect flows_after_reading(100, [160, 160, 0]) == [100, 100, 100]
}

test "an outage doesn't take a measured flow under the minimum, or raise one that's under it" {
  expect flows_after_reading(80, [0, 200, 0]) == [80, 10, 80]
  expect flows_after_reading(20, [160, 200, 160]) == [20, 10, 20]
  expect flows_after_reading(4, [0, 200, 0]) == [4, 4, 4]
  expect flows_after_reading(0, [200, 200, 0]) == [0, 0, 90]
}

test "a kept plan that's above the capacity is cut only during an outage" {
  var watch = steady_watch(inflow: 100, top: 250, foot: 100)
  take_out(edit watch, 0, 1, 2, 1)
  watch.advance_to(3)
  expect watch.top_flows() == [250, 199, 250]
}

type Event =
  | wait(u8)
  | replan(is_top: Bool, offset: i8, flow: u8)
  | reading(age: u8, level: u8, flow: u8)
  | forecast(age: u8, flow: u8)
  | outage(offset: i8, lost: u8)

test "whatever happens, a restart finds the same river" (events: [Event]) {
  var watch = steady_watch(inflow: 100, top: 100, foot: 100), rows = ""
  for event in events.first_items(10) {
    var observed = watch.observed
    before = watch.present
    match event {
      :wait(minutes) => watch.advance_to(watch.now() + 2 * Int(minutes))
      :replan(is_top, offset, flow) => {
        index = if is_top { 0 } else { 1 }
        var proposed = copy watch.plans[index]
        proposed.set_from(watch.now() + offset, Int(flow) * cumec)
        watch.change_plan(index, proposed)
      }
      :reading(age, level, flow) => {
        rows.add(row_at(watch.now() - 2 * Int(age), "Top,{level},{flow},"))
        observed.gauges = observing(0, rows).gauges
      }
      :forecast(age, flow) => {
        observed.inflows[0].set_from(watch.now() - 2 * Int(age), Int(flow) * cumec)
      }
      :outage(offset, lost) => {
        observed.losses[0].set_from(watch.now() + 4 * Int(offset), Int(lost) * cumec)
      }
    }

    watch.observe(observed)
    if event is :replan(_, _, _) { expect watch.present == before }
    if event is :outage(offset, _) and offset >= 0 { expect watch.present == before }
  }

  expect Watch.new(two_dams(), watch.plans, watch.observed, watch.now()) == watch
}
