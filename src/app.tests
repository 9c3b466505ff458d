import ./fixtures { app_for, cumec, steady_watch, take_out }
import ./status
import ./words

fn App.top_plan_at(self, minutes: [Minute]) -> List<Int> {
  minutes.map(minute => @river.plans[0].at(minute) / cumec)
}

test "only what's left of the present hour changes" {
  var state = app_for(steady_watch(inflow: 50, top: 50, foot: 50))
  state.set_clock(units.start_of(80))
  state.carry_out(:raise_hour)
  expect state.top_plan_at([79, 80, 119, 120]) == [50, 60, 60, 50]
}

test "an undo leaves what was released in the meantime" {
  var state = app_for(steady_watch(inflow: 50, top: 50, foot: 50))
  state.carry_out(:raise_hour)
  state.set_clock(units.start_of(20))
  state.carry_out(:undo)
  expect state.top_plan_at([0, 19, 20]) == [60, 60, 50]
  state.carry_out(:undo)
  expect state.notice == "There's nothing to undo."
}

test "a plan stops at the turbines' capacity and at the minimum flow" {
  var state = app_for(steady_watch(inflow: 50, top: 195, foot: 50))
  for _ in 0..2 { state.carry_out(:raise_hour) }
  expect state.top_plan_at([0]) == [200] and state.notice == "The turbines are flat out."
  for _ in 0..20 { state.carry_out(:lower_hour) }
  expect state.top_plan_at([0]) == [10] and state.notice == "That's the minimum flow."
}

test "each minute steps from its cut plan, and one that can't move keeps its plan" {
  (request, flows) = each(
    (Request.raise_hour, [110, 105, 100, 100, 100]),
    (Request.lower_hour, [90, 90, 30, 10, 100]),
  )
  var river = steady_watch(inflow: 100, top: 100, foot: 100)
  for offset, lost in [95, 160, 185, 200] { take_out(edit river, 0, 1 + offset, 2 + offset, lost) }
  var state = app_for(river)
  state.carry_out(request)
  expect state.top_plan_at([0, 1, 2, 3, 4]) == flows
}

test "a cut that does no harm isn't advice to take" {
  var river = steady_watch(inflow: 100, top: 100, foot: 100)
  take_out(edit river, 0, 60, 120, 160)
  var state = app_for(river)
  state.carry_out(:take_advice)
  expect state.notice == "Top has no advice." and state.river.plans == river.plans
}

test "advice that's taken becomes the cut plan, and undoing that leaves the outage" {
  var river = steady_watch(inflow: 100, top: 100, foot: 100)
  take_out(edit river, 1, 600, 1200, 110)
  var state = app_for(river)
  state.move_selection(1)
  advised = state.outlooks[1].advised.map(minute => minute.flow)
  state.carry_out(:take_advice)
  expect state.outlooks[1].planned == advised
  for minute, flow in state.river.plans[1].flows(0, outlook.look_ahead) {
    expect flow == if 600 <= minute < 1200 { 100 * cumec } else { advised[minute] }
  }

  state.carry_out(:undo)
  expect state.river == river and state.outlooks[1].planned[600] == 40 * cumec
}

test "in an outage, advice to go under the cut plan or up to what's left is still planned" {
  (top, foot, flow) = each((20, 100, 20), (60, 20, 60))
  var river = steady_watch(inflow: top, top, foot)
  take_out(edit river, 1, 0, outlook.look_ahead, 90)
  var state = app_for(river)
  state.move_selection(1)
  state.carry_out(:take_advice)
  expect [0, 2000].map(minute => state.river.plans[1].at(minute) / cumec) == [foot, flow]
}

test "a plan that's loaded isn't refused or changed for an outage" {
  var river = steady_watch(inflow: 100, top: 100, foot: 100)
  take_out(edit river, 0, 0, 60, 160)
  var state = app_for(river)
  state.offer = Offer { steps: [[Step { from: 0, flow: 200 * cumec }], []], digest: "new" }
  state.carry_out(:load_offer)
  expect state.top_plan_at([0]) == [200] and state.outlooks[0].planned[0] == 40 * cumec
}

test "hours are those of the local clock" {
  india = zone.parse_posix("IST-5:30") else panic("that's a zone")
  state = App.new(steady_watch(inflow: 50, top: 50, foot: 50), units.start_of(0), india, none)
  expect state.chosen_minutes() == (0, 30) and words.time_in(state, 30) == "Thu 06:00"
}

type Action = wait(u8) | dam(i8) | hour(i8) | ask(Request) | outage(from: u8, lost: u8)

test "no key alters released water or plans what a dam can't do" (actions: [Action]) {
  var state = app_for(steady_watch(inflow: 120, top: 190, foot: 20))
  for action in actions.first_items(6) {
    before = state.river
    match action {
      :wait(minutes) => state.set_clock(state.clock + 1m * Int(minutes))
      :dam(by) => state.move_selection(by)
      :hour(by) => state.move_hour(by)
      :ask(request) => state.carry_out(request)
      :outage(from, lost) => {
        var observed = before.observed
        observed.losses[state.selected].set_from(before.now() + from, Int(lost) * cumec)
        state.observe(observed)
        expect state.river.plans == before.plans
      }
    }

    expect Watch.new(before.chain, state.river.plans, before.observed, before.now()).present
      == before.present
    for index, site in before.chain.dams {
      expect state.outlooks[index].planned.all(flow => {
        site.limits.min_flow <= flow <= site.limits.capacity
      })

      for at, lost in state.river.observed.losses[index].flows(state.river.now(), 300) {
        most = max(site.limits.capacity - lost, site.limits.min_flow)
        expect state.outlooks[index].passages[at].turbine <= most
        expect state.outlooks[index].advised[at].flow <= most
      }
    }
  }
}

test "a file of tomorrow's rows leaves today's plan, and the other dams" {
  var state = app_for(steady_watch(inflow: 50, top: 50, foot: 50))
  state.carry_out(:raise_hour)
  state.offer = Offer { steps: [[Step { from: 1440, flow: 90 * cumec }], []], digest: "new" }
  state.carry_out(:load_offer)
  expect state.top_plan_at([0, 1439, 1440]) == [60, 50, 90]
  expect state.river.plans[1] == Schedule.steady(50 * cumec) and state.offer is none
}

fn is_foot_harmed(state: App) -> Bool {
  (state.river.past[1] + state.outlooks[1].passages).any(passage => {
    passage.spill > 0 or passage.stored < state.river.chain.dams[1].limits.lower
  })
}

// The proof of the countdown is about one outlook. This lets the clock run to its end.
test "advice that's taken in the countdown's last minute averts all harm, and in the next it can't" {
  (from, minutes, flow, late) = (each(0, 301), each(300, 419), each(10, 193), each(0, 1))
  var river = steady_watch(inflow: 100, top: 100, foot: 100)
  river.change_plan(0, river.plans[0].with_flows(from, List.filled(minutes, flow * cumec)))
  var state = app_for(river)
  state.move_selection(1)
  alert = status.countdown(state.outlooks[1]) else panic("Foot can't stay on its plan")
  expect alert.kind == if flow > 100 { :generate } else { :hold_back }

  state.set_clock(state.clock + state.time_until(alert.due) + 59s + 1s * late)
  state.carry_out(:take_advice)
  expect is_foot_harmed(state) == (late == 1)
}

test "so it is when room has to be made before an outage, or water held back for one above" {
  (index, from, minutes, late) = (each(0, 1), each(700, 1001), each(400, 519), each(0, 1))
  var river = steady_watch(inflow: 100, top: 100, foot: 100)
  take_out(edit river, index, from, from + minutes, each(173, 200))
  var state = app_for(river)
  state.move_selection(1)
  alert = status.countdown(state.outlooks[1]) else panic("Foot can't stay on its plan")
  expect if index == 1 {
    alert.kind is :generate and alert.due < from
  } else {
    alert.kind is :hold_back
  }

  state.set_clock(state.clock + state.time_until(alert.due) + 59s + 1s * late)
  state.carry_out(:take_advice)
  expect is_foot_harmed(state) == (late == 1)
}

test "undoing every change leaves all that's saved as it was" (requests: [Request]) {
  var state = app_for(steady_watch(inflow: 120, top: 190, foot: 20))
  state.offer = Offer { steps: [[], [Step { from: 600, flow: 77 * cumec }]], digest: "new" }
  before = state
  changes = requests.first_items(4)
  for request in changes { state.carry_out(request) }
  for _ in changes { state.carry_out(:undo) }

  expect state.river.plans == before.river.plans and state.plan_digest == before.plan_digest
}

// A river at `now`, whose Top has changed its flow every hour for `hours`, and is steady after
// that.
fn with_past(hours: Size, now: Minute) -> App {
  var river = steady_watch(inflow: 50, top: 50, foot: 50)
  flows: List<Flow> = List.filled_by(60 * hours, minute => (49 + minute / 60 % 2 * 2) * cumec)
  river.change_plan(0, river.plans[0].with_flows(0, flows))
  river.advance_to(now)
  app_for(river)
}

test "a key doesn't keep a copy of the plan for the months that are over" {
  var state = with_past(hours: 2000, now: 2000 * 60)
  state.carry_out(:raise_hour)
  expect state.history.size == 1 and state.history[0].schedules[0].steps.size == 0
}

test "what's kept for undo doesn't depend on the past" (hours: u8, requests: [Request]) {
  histories = [Int(hours), 0].map(past => {
    var state = with_past(past, now: 256 * 60)
    state.offer = Offer { steps: [[Step { from: 0, flow: 77 * cumec }], []], digest: "new" }
    for request in requests.first_items(3) { state.carry_out(request) }
    state.history
  })

  expect histories[0] == histories[1]
}

test "a swap is of the local clock's hours, at the selected dam, whatever a kept plan's flows" {
  india = zone.parse_posix("IST-5:30") else panic("that's a zone")
  var river = steady_watch(inflow: 50, top: 50, foot: 50)
  peak: List<Flow> = List.filled(60, each(5, 150, 151) * cumec)
  river.change_plan(1, river.plans[1].with_flows(30, peak))
  var state = App.new(river, units.start_of(0), india, none)
  state.move_selection(1)
  state.move_hour(1)
  state.carry_out(:swap_later)
  expect state.river.plans == [river.plans[0], Schedule.steady(50 * cumec).with_flows(90, peak)]
}

test "no run of swaps changes how much is still to go, or another dam's plan" (
  steps: [(u8, u8)],
  now: u8,
  are_later: [Bool],
) {
  var river = steady_watch(inflow: 100, top: 100, foot: 100)
  changes = steps.sorted().map(((from, flow)) => Step { from, flow: (10 + flow / 2) * cumec })
  river.change_plan(0, river.plans[0].with_steps(changes))
  river.advance_to(now / 2)
  take_out(edit river, 0, 100, 200, 160)
  var state = app_for(river)
  state.move_hour(1)
  for is_later in are_later.first_items(4) {
    state.carry_out(if is_later { :swap_later } else { :swap_earlier })
    expect state.river.plans[0].flows(river.now(), 600).sum()
      == river.plans[0].flows(river.now(), 600).sum()
    expect state.river.plans[1] == river.plans[1]
  }
}
