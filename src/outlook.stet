// What lies ahead for each reservoir, and what to do about it. Times here are minutes from now.
import ./advice { Advised }
import ./cut_plan { CutPlan }
import ./dam { Gates, Limits, Passage }
import ./model { Model, Outcome, same_arriving }
import ./schedule { Schedule }
import ./units { Flow, Litres, Minute }
import ./valley { Conditions, are_given, matches_both }
import ./watch { Departure, Watch, are_passages }

pub const look_ahead = 48 * 60

// One dam's next 48 hours, from the `stored` that it holds now. Each list has an item for each
// minute. `left` is the capacity that outages leave, and `planned` is the plan as they cut it.
// `passages` is what happens if every dam keeps to its cut plan, and `advised` is what happens if
// this one takes its advice and the others don't. Neither goes on with `gauged_spill`, which is
// what the dam is measured to be spilling now.
pub data Outlook {
  limits: Limits,
  stored: Litres,
  left: List<Flow>,
  planned: List<Flow>,
  passages: List<Passage>,
  advised: List<Advised>,
  gauged_spill: Flow = 0,
}

// The first two are things to do, and the others are things that will happen.
pub type Kind = generate | hold_back | spill | run_low

pub data Alert { kind: Kind, due: Size }

// An unbroken run of minutes in which the advice is above the plan, or below it. `furthest` is its
// highest flow or its lowest, and `volume` is how much it differs from the plan in all.
pub data Move { is_more: Bool, from: Size, until: Size, furthest: Flow, volume: Int }

// The river from now on, if `plans` are followed and the gauges say no more.
pub spec fn projection(river: Watch, plans: [Schedule]) -> Model {
  Model { ..river.model(), plans, projects_from: river.present.minute }
}

// Whether each dam has an outlook that's about its own limits, level, plan, outages and inflow as
// they are now.
pub spec fn are_current(outlooks: [Outlook], river: Watch) -> Bool {
  outlooks.size == river.chain.dams.size
    and every index, ahead in outlooks { ahead.is_of(river, index) }
}

spec fn Outlook.is_of(self, river: Watch, index: Int) -> Bool {
  now = river.present.minute
  0 <= index < river.chain.dams.size
    and now + look_ahead <= Int.max_value()
    and @limits == river.chain.dams[index].limits
    and @stored == river.present.stretches[index].stored
    and @gauged_spill == river.observed.gauges[index].spill_in(now)
    and @planned.size == look_ahead
    and @passages.size == look_ahead
    and (every at, flow in @left { flow == river.model().left(index, now + at) })
    and (every at, flow in @planned { flow == river.model().cut_plan(index, now + at) })
    and (every at, passage in @passages {
      Outcome.of(passage) == projection(river, river.plans).outcome(index, now + at)
    })
    and advice.is_sound(@limits, @stored, @inflows(), @left, @planned, @advised)
}

pub spec fn Outlook.inflows(self) -> [Litres] { @passages.map(passage => passage.inflow) }

pub fn of_each_dam(river: Watch) -> List<Outlook> {
  claim are_current(result, river)

  var outlooks = List<Outlook>()
  for index, passages in project(river, river.plans) {
    invariant outlooks.size == index and every at, ahead in outlooks { ahead.is_of(river, at) }

    (limits, stored) = (river.chain.dams[index].limits, river.present.stretches[index].stored)
    (planned, left) = river.cut_plan(index).ahead(river.now(), look_ahead)
    inflows = passages.map(passage => passage.inflow)
    advised = advice.advise(limits, stored, inflows, left, planned)
    gauged_spill = river.observed.gauges[index].spill_at(river.now())
    outlooks.push(Outlook { limits, stored, left, planned, passages, advised, gauged_spill })
  }

  outlooks
}

// Returns each dam's passages, if `plans` are followed from now on, as far as outages allow.
fn project(river: Watch, plans: [Schedule]) -> List<List<Passage>> {
  spec model = projection(river, plans)
  spec now = river.present.minute
  proved require watch.same_plans_before(river.plans, plans, now)
  claim are_passages(result, model, now, now + look_ahead) and now + look_ahead <= Int.max_value()

  proof matches_both(river.present, river.model(), model, now)
  var state = copy river.present, by_dam = List.filled(plans.size, List<Passage>())
  for minute in river.now()..river.now() + look_ahead {
    invariant state.minute == minute
      and state.matches(model)
      and are_passages(by_dam, model, now, minute)

    conditions = List.filled_by(plans.size, index => {
      plan = CutPlan(river.chain, plans, river.observed.losses, index)
      Conditions {
        side_inflow: river.observed.inflows[index].at(minute),
        gates: Gates { turbine: plan.at(minute).flow },
      }
    })

    prove are_given(conditions, model, minute)
    watch.record(edit by_dam, state.step(conditions))
    prove every count in 0..plans.size + 1 { model.found(count, minute + 1) == 0 }
  }

  by_dam
}

// Returns the plan of the dam at `index`, with its advice in place. Where that's just the cut plan,
// the plan stays, so that it comes back when the turbines do.
pub fn advised_plan(river: Watch, outlooks: [Outlook], index: Size) -> Schedule {
  claim every minute: Minute {
    at = minute - river.present.minute
    result.at(minute) == match outlooks[index].advised.get(at) {
      some(advised) if outlooks[index].planned.get(at) != advised.flow => advised.flow
      else => river.plans[index].at(minute)
    }
  }

  (plan, ahead) = (river.plans[index], outlooks[index])
  flows: List<Flow> = List.filled_by(ahead.advised.size, at => {
    flow = ahead.advised[at].flow
    if flow == ahead.planned[at] { plan.at(river.now() + at) } else { flow }
  })

  plan.with_flows(river.now(), flows)
}

// Once a dam's cut plan has its advised flows, its projection is just what the advice foresaw.
pub proof fn advice_comes_true(before: Watch, outlooks: [Outlook], index: Size, after: Watch) {
  spec now = before.present.minute

  require are_current(outlooks, before) and index < outlooks.size
  require after.chain == before.chain
    and after.observed == before.observed
    and after.present == before.present
  require every above in 0..index {
    every minute: Minute {
      after.plans[above].flow_in(minute) == before.plans[above].flow_in(minute)
    }
  }

  require every at, minute in outlooks[index].advised {
    after.model().cut_plan(index, now + at) == minute.flow
  }

  claim every at, minute in outlooks[index].advised {
    projection(after, after.plans).outcome(index, now + at) == Outcome.of(minute.passage)
  }

  (was, ahead) = (projection(before, before.plans), projection(after, after.plans))
  advised = outlooks[index].advised
  matches_both(after.present, after.model(), ahead, now)
  prove was.agrees_with(ahead, index, now + look_ahead)
  prove every at in 0..advised.size {
    ahead.outcome(index, now + at) == Outcome.of(advised[at].passage)
  } by {
    same_arriving(was, ahead, index, now + look_ahead, index, now + at)
    prove ahead.stored(index, now + at)
      == advice.held_before(before.present.stretches[index].stored, advised, at)
  }
}

// Returns what would happen at each dam if just the one at `index` took its advice.
pub fn after_advice(river: Watch, outlooks: [Outlook], index: Size) -> List<List<Passage>> {
  require index < river.plans.size

  spec now = river.present.minute
  spec changed = river.plans.with_item_at(index, advised_plan(river, outlooks, index))
  claim are_passages(result, projection(river, changed), now, now + look_ahead)

  var plans = copy river.plans
  plans[index] = advised_plan(river, outlooks, index)
  project(river, plans)
}

// Nothing that's foreseen uses capacity that's out: not the projection, the advice, or what would
// come of any dam's advice.
pub proof fn nothing_uses_what_is_out(
  river: Watch,
  outlooks: [Outlook],
  advising: Size,
  index: Size,
  at: Size,
) {
  require are_current(outlooks, river) and advising < outlooks.size and index < outlooks.size
  require at < look_ahead

  spec limits = river.chain.dams[index].limits
  spec lost = river.observed.losses[index].flow_in(river.present.minute + at)

  require lost > 0

  spec most = max(limits.capacity - lost, limits.min_flow)
  claim outlooks[index].passages[at].turbine <= most
  claim outlooks[index].advised[at].flow <= most
  claim if after_advice(river, outlooks, advising) returns after {
    after[index][at].turbine <= most
  }
}

pub fn Outlook.advised_passages(self) -> List<Passage> { @advised.map(minute => minute.passage) }

// Returns the first minute in which some capacity is out.
pub fn Outlook.first_reduced(self) -> Size? { @left.find_where(left => left < @limits.capacity) }

// Whether `move` is true of the advice in each of its minutes.
spec fn Outlook.has_move(self, move: Move) -> Bool {
  move.from < move.until <= min(@advised.size, @planned.size)
    and (any at in move.from..move.until { @advised[at].flow == move.furthest })
    and every at in move.from..move.until {
      if move.is_more {
        @planned[at] < @advised[at].flow <= move.furthest
      } else {
        move.furthest <= @advised[at].flow < @planned[at]
      }
    }
}

// Whether the advice is the plan until the first of `moves`, or if there's none, until `end`.
spec fn Outlook.waits_for(self, moves: [Move], end: Int) -> Bool {
  every at in 0..(moves.first()?.from else end) { @advised.get(at)?.flow == @planned.get(at) }
}

pub fn Outlook.moves(self) -> List<Move> {
  require @planned.size == @advised.size
  claim every move in result { @has_move(move) }
  claim @waits_for(result, @advised.size)

  var moves = List<Move>()
  for at, minute in @advised {
    change = minute.flow - @planned[at]
    if change == 0 { continue }

    is_more = change > 0
    if not (moves.last() is some(last) and last.until == at and last.is_more == is_more) {
      moves.push(Move { is_more, from: at, until: at, furthest: minute.flow, volume: 0 })
    }

    edit move = moves[moves.size - 1]
    move.until += 1
    move.volume += change.abs()
    move.furthest = if is_more {
      max(move.furthest, minute.flow)
    } else {
      min(move.furthest, minute.flow)
    }
  }

  moves
}

// Whether a reservoir that holds `stored`, and then what `path` has at the end of each minute, is
// on its plan for the first `count` minutes.
pub spec fn Outlook.is_on_plan(self, stored: Int, path: [Int], count: Int) -> Bool {
  0 <= count <= min(path.size, min(@planned.size, @passages.size)) and every at in 0..count {
    path[at] == (if at == 0 { stored } else { path[at - 1] }) + @passages[at].inflow - @planned[at]
  }
}

// Returns the harm in a projected minute, in which a dam never both spills and is too low.
pub fn Outlook.harm_in(self, passage: Passage) -> Kind? {
  if passage.stored < @limits.lower { :run_low } else if passage.spill > 0 { :spill } else { none }
}

// Returns the first harm that would come if the dam kept to its measured flow, and the others to
// their plans. What reaches it is as projected, since that depends only on the dams above.
pub fn Outlook.first_harm_at(self, flows: Departure) -> Alert? {
  var held = @stored
  for due, projected in @passages {
    passage = @limits.pass(held, projected.inflow, Gates { turbine: flows.flow_with(@left[due]) })
    if @harm_in(passage) is some(kind) { return Alert { kind, due } }
    held = passage.stored
  }

  none
}

pub fn spilled(passages: [Passage]) -> Int { passages.sum(passage => passage.spill) }

pub fn first_spill(passages: [Passage]) -> Size? {
  passages.find_where(passage => passage.spill > 0)
}

pub fn first_low(passages: [Passage], limits: Limits) -> Size? {
  passages.find_where(passage => passage.stored < limits.lower)
}
