// Follows the river up to the present: by its gauges where they speak, and by its plans elsewhere.
//
// Readings arrive late, so the last few hours are worked out again whenever something changes. That
// gives the same releases only because the plans for minutes that are over can't be changed.
import ./cut_plan { CutPlan }
import ./dam { Breach, Gates, Passage }
import ./gauges { Gauge }
import ./model { Model, Outcome, same_outcome }
import ./river { River }
import ./schedule { Schedule }
import ./units { Flow, Minute }
import ./valley { Conditions, Valley, are_given, matches_both }

// How many minutes of the past are kept for the screen.
pub const look_back = 6 * 60

// What's known about the river from outside, for each dam. `losses` is the capacity that's out.
pub data Observed { inflows: List<Schedule>, gauges: List<Gauge>, losses: List<Schedule> }

pub spec fn Observed.model(self, chain: River, plans: [Schedule]) -> Model {
  Model { chain, plans, inflows: @inflows, gauges: @gauges, losses: @losses }
}

// `settled` is the river `look_back` minutes ago, or at its start if that's later, and `past` has
// each dam's passages from then until `present`.
pub type Watch {
  pub readonly chain: River,
  pub readonly plans: List<Schedule>,
  pub readonly observed: Observed,
  pub readonly present: Valley,
  pub readonly past: List<List<Passage>>,
  settled: Valley,
}
  // However it came to this minute, it has what its plans and observations alone would give.
  claim @present.matches(@model()) and @settled.matches(@model())
  claim @settled.minute == max(@chain.start, @present.minute - look_back)
  claim are_passages(@past, @model(), @settled.minute, @present.minute)

  // Nothing changes the plan for a minute that's over.
  claim every method {
    @plans.size == (old @plans).size and every index, plan in @plans {
      every minute: Minute {
        if minute < (old @present).minute { plan.at(minute) == (old @plans)[index].at(minute) }
      }
    }
  }

  // The river never runs backwards. Only news of an inflow, a reading or an outage that has begun
  // revises what was released, however long ago.
  claim every method {
    @chain == old @chain and @present.minute >= old @present.minute
  }
  claim every method {
    if @observed.differs_only_in_outages_from(old @observed, old @present.minute) {
      @keeps_releases_of(old self)
    }
  }

pub spec fn Observed.differs_only_in_outages_from(self, other: Observed, now: Int) -> Bool {
  @inflows == other.inflows
    and @gauges == other.gauges
    and same_plans_before(@losses, other.losses, now)
}

pub spec fn Watch.keeps_releases_of(self, earlier: Watch) -> Bool {
  every index in 0..@chain.dams.size {
    every minute in @chain.start..earlier.present.minute {
      @model().outcome(index, minute) == earlier.model().outcome(index, minute)
    }
  }
}

pub spec fn same_plans_before(a: [Schedule], b: [Schedule], now: Int) -> Bool {
  a.size == b.size and every index, plan in a {
    every minute: Minute {
      minute >= now or plan.flow_in(minute) == b[index].flow_in(minute)
    }
  }
}

// A restart makes a new Watch from the kept plans. It finds the same water as the one before had at
// that minute, even if the plans or the outages that lay ahead have been changed since.
pub proof fn restart_finds_the_same_water(a: Watch, b: Watch) {
  require a.chain == b.chain and a.present.minute == b.present.minute
  require b.observed.differs_only_in_outages_from(a.observed, a.present.minute)
  require same_plans_before(a.plans, b.plans, a.present.minute)

  claim a.present == b.present and a.past == b.past

  now = a.present.minute
  matches_both(a.present, a.model(), b.model(), now)
  passages_of_both(a.past, a.model(), b.model(), a.settled.minute, now)
}

pub spec fn Watch.model(self) -> Model { @observed.model(@chain, @plans) }

// Whether `by_dam` has what `model` does at each dam in the minutes `from..until`.
pub spec fn are_passages(by_dam: [List<Passage>], model: Model, from: Int, until: Int) -> Bool {
  by_dam.size == model.chain.dams.size and every index, passages in by_dam {
    passages.size == until - from and every offset, passage in passages {
      Outcome.of(passage) == model.outcome(index, from + offset)
    }
  }
}

pub fn Watch.new(chain: River, plans: [Schedule], take observed: Observed, now: Minute) -> Watch {
  require chain.start <= now and plans.size == chain.dams.size and observed.is_of(chain)
  claim result.chain == chain and result.plans == plans and result.observed == observed
  claim result.present.minute == now

  var settled = opening(chain, plans, observed)
  (present, past) = replay(edit settled, chain, plans, observed, now)
  Watch { chain, plans, observed, present, past, settled }
}

// The first minute whose water hasn't been released yet.
pub fn Watch.now(self) -> Minute { @present.minute }

pub fn Watch.cut_plan(self, index: Size) -> CutPlan {
  CutPlan(@chain, @plans, @observed.losses, index)
}

// Returns how a reservoir's present level, measured or estimated, is outside its limits, if it is.
// An outlook can't tell, since it begins at the end of this minute.
pub fn Watch.breach(self, index: Size) -> Breach? {
  @chain.dams[index].limits.breach(@present.stretches[index].stored)
}

pub fn Watch.is_level_in_doubt(self, index: Size) -> Bool {
  @observed.gauges[index].is_level_in_doubt(@now(), @chain.start)
}

// Whether a dam's latest flow is fresh, and more than a twentieth of its full capacity from the
// cut plan for that minute.
pub spec fn Watch.is_off_plan(self, index: Size) -> Bool {
  index < @chain.dams.size
    and @observed.gauges[index].flow_in(@present.minute) is some(reading)
    and reading.gates is some(measured)
    and 20 * (measured.turbine - @model().cut_plan(index, reading.minute)).abs()
      > @chain.dams[index].limits.capacity
}

// A turbine flow that was measured, with the cut plan and the capacity that was left in that
// minute.
pub data Departure { measured: Flow, planned: Flow, left: Flow }

// The flow that the dam would keep to in a minute that has `left`. A flow that was measured above
// what was left is believed, so only a further loss cuts it.
pub fn Departure.flow_with(self, left: Flow) -> Flow {
  if left < @left { min(@measured, left) } else { @measured }
}

// Returns the flows of a dam that's off plan.
pub fn Watch.departure(self, index: Size) -> Departure? {
  require index < @chain.dams.size
  claim (result is not none) == @is_off_plan(index)

  (taken, gates) = try @observed.gauges[index].gates_at(@now())
  (measured, cut) = (gates.turbine, @cut_plan(index).at(taken))
  if 20 * (measured - cut.flow).abs() <= @chain.dams[index].limits.capacity { return none }
  Departure { measured, planned: cut.flow, left: cut.left }
}

// If the clock is set back, the river waits for it, since released water can't be taken back.
pub fn Watch.advance_to(edit self, minute: Minute) {
  claim @present.minute == max(minute, old @present.minute)
  claim @plans == old @plans and @observed == old @observed

  if minute > @now() {
    (@present, @past) = replay(edit @settled, @chain, @plans, @observed, minute)
  }
}

pub fn Watch.observe(edit self, take observed: Observed) {
  require observed.is_of(@chain)
  claim @observed == observed and @plans == old @plans and @present.minute == old @present.minute

  // An outage that lies wholly ahead moves no water, whether it's entered, changed or withdrawn.
  claim if @observed.differs_only_in_outages_from(old @observed, @present.minute) {
    @present == old @present and @past == old @past
  }

  if observed.agrees_through(@observed, @settled.minute) {
    proof matches_both(@settled, @model(), observed.model(@chain, @plans), @settled.minute)
  } else {
    @settled = opening(@chain, @plans, observed)
  }

  @observed = observed
  (@present, @past) = replay(edit @settled, @chain, @plans, @observed, @present.minute)

  proof {
    if @observed.differs_only_in_outages_from(old @observed, @present.minute) {
      restart_finds_the_same_water(old self, self)
      same_releases((old self).model(), @model(), @present.minute)
    }
  }
}

// Puts `proposed` in force at one dam from now on. This is the only way that a plan changes.
pub fn Watch.change_plan(edit self, index: Size, proposed: Schedule) {
  require index < @plans.size

  // No water moves, and nothing changes but the plans.
  claim identical(self, Watch { ..old self, plans: @plans }) and @plans.size == old @plans.size
  claim every other in 0..@plans.size { other == index or @plans[other] == (old @plans)[other] }
  claim every minute: Minute {
    @plans[index].at(minute)
      == if minute < @present.minute { (old @plans)[index].at(minute) } else { proposed.at(minute) }
  }

  @plans[index].adopt_from(@present.minute, proposed)

  proof {
    (before, after) = ((old self).model(), @model())
    matches_both(@settled, before, after, @present.minute)
    same_releases(before, after, @present.minute)
  }
}

proof fn same_releases(a: Model, b: Model, until: Int) {
  require a.agrees_with(b, a.chain.dams.size, until)
  claim every index in 0..a.chain.dams.size {
    every minute in a.chain.start..until { a.outcome(index, minute) == b.outcome(index, minute) }
  } by {
    same_outcome(a, b, a.chain.dams.size, until, index, minute)
  }
}

proof fn passages_of_both(by_dam: [List<Passage>], a: Model, b: Model, from: Int, until: Int) {
  require a.agrees_with(b, by_dam.size, until) and are_passages(by_dam, a, from, until)
  claim are_passages(by_dam, b, from, until)

  prove every index, passages in by_dam {
    every offset, passage in passages { Outcome.of(passage) == b.outcome(index, from + offset) }
  } by {
    same_outcome(a, b, by_dam.size, until, index, from + offset)
  }
}

// Brings `settled` up to `look_back` minutes before `now`. Returns the river at `now`, and each
// dam's passages in between.
fn replay(
  edit settled: Valley,
  chain: River,
  plans: [Schedule],
  observed: Observed,
  now: Minute,
) -> (Valley, List<List<Passage>>) {
  spec model = observed.model(chain, plans)
  proved require settled.matches(model) and settled.minute <= now
  claim settled.matches(model) and settled.minute == max(old settled.minute, now - look_back)
  claim result.0.matches(model) and result.0.minute == now
  claim are_passages(result.1, model, settled.minute, now)

  while settled.minute < now - look_back {
    invariant settled.matches(model)
      and old settled.minute <= settled.minute <= max(old settled.minute, now - look_back)

    _ = pass_minute(edit settled, chain, plans, observed)
  }

  var present = copy settled, past = List.filled(plans.size, List<Passage>())
  while present.minute < now {
    invariant present.matches(model) and settled.minute <= present.minute <= now
    invariant are_passages(past, model, settled.minute, present.minute)

    record(edit past, pass_minute(edit present, chain, plans, observed))
  }

  (present, past)
}

// Adds a minute's passages to those of each dam.
pub fn record(edit by_dam: List<List<Passage>>, passages: [Passage]) {
  require passages.size == by_dam.size
  claim by_dam.size == passages.size
    and every index, passage in passages { by_dam[index] == (old by_dam)[index] + [passage] }

  for index, passage in passages { by_dam[index].push(passage) }
}

fn opening(chain: River, plans: [Schedule], observed: Observed) -> Valley {
  proved require observed.model(chain, plans).is_complete()
  claim result.matches(observed.model(chain, plans)) and result.minute == chain.start

  var state = Valley.new(chain, plans, observed.losses)
  believe_levels(edit state, observed)
  state
}

// Lets one minute of the past go by.
fn pass_minute(
  edit state: Valley,
  chain: River,
  plans: [Schedule],
  observed: Observed,
) -> List<Passage> {
  spec model = observed.model(chain, plans)
  proved require state.matches(model)
  claim state.matches(model) and state.minute == old state.minute + 1
  claim result.size == plans.size and every index, passage in result {
    Outcome.of(passage) == model.outcome(index, old state.minute)
  }

  minute = state.minute
  conditions = List.filled_by(plans.size, index => Conditions {
    side_inflow: observed.inflows[index].at(minute),
    gates: likely_gates(
      observed.gauges[index],
      CutPlan(chain, plans, observed.losses, index),
      minute,
    ),
  })

  prove are_given(conditions, model, minute)
  passages = state.step(conditions)
  believe_levels(edit state, observed)
  passages
}

// Between readings, the turbines are taken to move as the cut plan does, from where they were
// measured. Otherwise a dam that acted on time would seem to spill until its gauge next reported.
// They may have moved early, so they aren't taken past the cut plan, or away from it.
fn likely_gates(gauge: Gauge, plan: CutPlan, minute: Minute) -> Gates {
  cut = plan.at(minute).flow
  (taken, measured) = gauge.gates_at(minute) else return Gates { turbine: cut }
  moved = measured.turbine + cut - plan.at(taken).flow
  likely = moved.clamp(min(measured.turbine, cut), max(measured.turbine, cut))

  // A kept plan can be above the capacity.
  Gates { ..measured, turbine: min(likely, max(plan.limits.capacity, measured.turbine)) }
}

fn believe_levels(edit state: Valley, observed: Observed) {
  claim state.minute == old state.minute
  claim every model: Model {
    if model.gauges == observed.gauges
        and model.projects_from is none
        and (old state).estimates(model) {
      state.matches(model)
    }
  }

  for index, gauge in observed.gauges {
    invariant every model: Model {
      if model.gauges == observed.gauges
          and model.projects_from is none
          and (old state).estimates(model) {
        state.carries(model)
          and state.corrected
            == model.corrected(state.minute - 1) + model.found(index, state.minute)
          and every at, stretch in state.stretches {
            stretch.stored
              == if at < index {
                model.stored(at, state.minute)
              } else {
                model.estimate(at, state.minute)
              }
          }
      }
    }

    if gauge.stored_at(state.minute) is some(stored) { state.correct(index, stored) }
  }
}

fn Observed.is_of(self, chain: River) -> Bool {
  @inflows.size == chain.dams.size
    and @gauges.size == chain.dams.size
    and @losses.size == chain.dams.size
}

fn Observed.agrees_through(self, other: Observed, minute: Minute) -> Bool {
  every index in 0..@gauges.size {
    @gauges[index].agrees_through(other.gauges[index], minute)
      and @inflows[index].agrees_before(other.inflows[index], minute)
      and @losses[index].agrees_before(other.losses[index], minute)
  }
}
