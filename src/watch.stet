// Follows the river up to the present: by its gauges where they speak, and by its plans elsewhere.
//
// Readings arrive late, so the last few hours are worked out again whenever something changes. That
// gives the same releases only because the plans for minutes that are over can't be changed.
import ./dam { Breach, Gates, Limits, Passage }
import ./gauges { Gauge }
import ./river { River }
import ./schedule { Schedule }
import ./units { Minute }
import ./valley { Conditions, Valley }

// How many minutes of the past are kept for the screen.
pub const look_back = 6 * 60

// What's known about the river from outside, for each dam.
pub data Observed { inflows: List<Schedule>, gauges: List<Gauge> }

// `settled` is the river `look_back` minutes ago, or at its start if that's later, and `past` has
// each dam's passages from then until `present`.
pub type Watch {
  pub readonly chain: River,
  pub readonly plans: List<Schedule>,
  pub readonly observed: Observed,
  pub readonly present: Valley,
  pub readonly past: List<List<Passage>> = [],
  settled: Valley,
}
  // Nothing changes the plan for a minute that's over.
  claim every method {
    @plans.size == (old @plans).size and every index, plan in @plans {
      every minute: Minute {
        if minute < (old @present).minute { plan.at(minute) == (old @plans)[index].at(minute) }
      }
    }
  }

pub fn Watch.new(chain: River, plans: [Schedule], take observed: Observed, now: Minute) -> Watch {
  require chain.start <= now

  settled = opening(chain, plans, observed)
  var watch = Watch { chain, plans, observed, present: settled, settled }
  watch.replay(now)
  watch
}

// The first minute whose water hasn't been released yet.
pub fn Watch.now(self) -> Minute { @present.minute }

// Returns how a reservoir's present level, measured or estimated, is outside its limits, if it is.
// An outlook can't tell, since it begins at the end of this minute.
pub fn Watch.breach(self, index: Size) -> Breach? {
  @chain.dams[index].limits.breach(@present.stretches[index].stored)
}

// If the clock is set back, the river waits for it, since released water can't be taken back.
pub fn Watch.advance_to(edit self, minute: Minute) {
  if minute > @now() { @replay(minute) }
}

pub fn Watch.observe(edit self, take observed: Observed) {
  if not observed.agrees_through(@observed, @settled.minute) {
    @settled = opening(@chain, @plans, observed)
  }

  @observed = observed
  @replay(@now())
}

// Follows `proposed` at one dam from now on. This is the only way that a plan changes.
pub fn Watch.change_plan(edit self, index: Size, proposed: Schedule) {
  require index < @plans.size

  // No water moves, and nothing changes but the plans.
  claim identical(self, Watch { ..old self, plans: @plans }) and @plans.size == old @plans.size
  claim every other in 0..@plans.size { other == index or @plans[other] == (old @plans)[other] }
  claim every minute: Minute {
    @plans[index].at(minute)
      == if minute < @present.minute { (old @plans)[index].at(minute) } else { proposed.at(minute) }
  }

  @plans[index].follow_from(@present.minute, proposed)
}

fn Watch.replay(edit self, now: Minute) {
  while @settled.minute < now - look_back { _ = follow(edit @settled, @plans, @observed) }

  @present = @settled
  @past = List.filled(@plans.size, List<Passage>())
  while @present.minute < now {
    for index, passage in follow(edit @present, @plans, @observed) { @past[index].push(passage) }
  }
}

fn opening(chain: River, plans: [Schedule], observed: Observed) -> Valley {
  var state = Valley.new(chain, plans)
  believe_levels(edit state, observed)
  state
}

// Lets one minute of the past go by.
fn follow(edit state: Valley, plans: [Schedule], observed: Observed) -> List<Passage> {
  minute = state.minute
  conditions = List.filled_by(plans.size, index => Conditions {
    side_inflow: observed.inflows[index].at(minute),
    gates: likely_gates(
      observed.gauges[index],
      plans[index],
      state.stretches[index].limits,
      minute,
    ),
  })

  passages = state.step(conditions)

  believe_levels(edit state, observed)
  passages
}

// Between readings, the turbines are taken to move as the plan does, from where they were measured.
// Otherwise a dam that acted on time would seem to spill until its gauge next reported.
fn likely_gates(gauge: Gauge, plan: Schedule, limits: Limits, minute: Minute) -> Gates {
  (taken, measured) = gauge.gates_at(minute) else return Gates { turbine: plan.at(minute) }
  moved = measured.turbine + plan.at(minute) - plan.at(taken)
  Gates { ..measured, turbine: moved.clamp(0, max(limits.capacity, measured.turbine)) }
}

fn believe_levels(edit state: Valley, observed: Observed) {
  for index, gauge in observed.gauges {
    if gauge.stored_at(state.minute) is some(stored) { state.correct(index, stored) }
  }
}

fn Observed.agrees_through(self, other: Observed, minute: Minute) -> Bool {
  every index in 0..@gauges.size {
    @gauges[index].agrees_through(other.gauges[index], minute)
      and @inflows[index].agrees_before(other.inflows[index], minute)
  }
}
