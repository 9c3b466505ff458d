import ./fixtures { cumec, metre, observing, steady_watch, take_out }
import ./status

fn take_advice(edit river: Watch, index: Size) {
  river.change_plan(index, advised_plan(river, of_each_dam(river), index))
}

// Foot is 4 m from full. In 10 hours, Top sends it 200 m³/s for 6 hours, 50 more than it can take.
fn before_a_wave() -> Watch {
  var river = steady_watch(inflow: 50, top: 50, foot: 50)
  river.change_plan(0, river.plans[0].with_flows(600, List.filled(360, 200 * cumec)))
  river
}

test "a balanced river needs nothing" {
  expect status.countdown(of_each_dam(steady_watch(inflow: 50, top: 50, foot: 50))[each(0, 1)])
    is none
}

test "the projection is what then happens" {
  var river = before_a_wave()
  projected = of_each_dam(river)[1].passages
  river.advance_to(1000)
  expect river.past[1] == projected[640..1000]
}

test "so it is with turbines out, at the dam and above it" {
  var river = before_a_wave()
  take_out(edit river, 0, 700, 800, 120)
  take_out(edit river, 1, 650, 750, 130)
  projected = of_each_dam(river)[1].passages
  expect projected[700].turbine == 20 * cumec and projected[800].inflow == 80 * cumec
  river.advance_to(1000)
  expect river.past[1] == projected[640..1000]
}

test "a wave from upstream starts a countdown to generating, well before the spill" {
  foot = of_each_dam(before_a_wave())[1]
  expect first_spill(foot.passages) == 820 and spilled(foot.passages) == 5 * metre
  expect foot.moves()
    == [Move { is_more: true, from: 724, until: 1040, furthest: 150 * cumec, volume: 5 * metre }]
  expect status.countdown(of_each_dam(before_a_wave())[1]) == Alert { kind: :generate, due: 724 }
}

test "advice that's taken at the deadline averts the spill, and a minute later it can't" {
  deadline = status.countdown(of_each_dam(before_a_wave())[1])?.due else panic("there's a deadline")
  late = each(0, 1)
  var river = before_a_wave()
  river.advance_to(deadline + late)
  take_advice(edit river, 1)
  expect (spilled(of_each_dam(river)[1].passages) > 0) == (late == 1)
}

test "a plan that drains a reservoir starts a countdown to holding back" {
  var river = steady_watch(inflow: 50, top: 50, foot: 150)
  expect status.countdown(of_each_dam(river)[1]) == Alert { kind: :hold_back, due: 240 }
  take_advice(edit river, 1)
  expect status.countdown(of_each_dam(river)[1]) is none
}

test "when the turbines are already flat out, the countdown is to the spill" {
  expect status.countdown(of_each_dam(steady_watch(inflow: 200, top: 200, foot: 150))[1])
    == Alert { kind: :spill, due: 480 }
}

test "when the dam is already at its minimum flow, the countdown is to running low" {
  var river = steady_watch(inflow: 0, top: 10, foot: 10)
  river.observe(observing(0, fixtures.row_at(0, "Top,11,,")))
  expect status.countdown(of_each_dam(river)[0]) == Alert { kind: :run_low, due: 600 }
}

test "holding back at one dam runs the next low sooner" {
  river = steady_watch(inflow: 0, top: 150, foot: 150)
  outlooks = of_each_dam(river)
  after = after_advice(river, outlooks, 0)
  limits = river.chain.dams[1].limits
  expect after[0] == outlooks[0].advised_passages()
  expect first_low(after[1], limits) is some(sooner)
    and first_low(outlooks[1].passages, limits) is some(later)
    and sooner < later
}

test "a move ends where the advice rejoins the plan or crosses it" {
  passage = Passage { inflow: 0, turbine: 0, spill: 0, stored: 0 }
  flows: List<Flow> = [5, 7, 9, 6, 5, 8, 1, 4]
  advised = flows.map(flow => Advised { flow, passage })
  ahead = Outlook { ..of_each_dam(before_a_wave())[0], planned: List.filled(8, 5), advised }
  expect ahead.moves() == [
    Move { is_more: true, from: 1, until: 4, furthest: 9, volume: 7 },
    Move { is_more: true, from: 5, until: 6, furthest: 8, volume: 3 },
    Move { is_more: false, from: 6, until: 8, furthest: 1, volume: 5 },
  ]
}
