// What the river does, worked out from its plans, inflows, readings and outages alone. It's only
// for claims.
//
// The program keeps the river's state, and steps it forward from a checkpoint. This has no state,
// so whatever is proved to match it can't depend on the order in which things were learned.
import ./dam { Limits, Passage }
import ./gauges { Gauge }
import ./river { Dam, River }
import ./schedule { Schedule }
import ./units { Minute }

// Each list has an item for each dam. In a projection, the gauges are believed up to the start of
// the minute `projects_from`, and from there on the dams keep to their cut plans.
pub spec data Model {
  chain: River,
  plans: List<Schedule>,
  inflows: List<Schedule>,
  gauges: List<Gauge>,
  losses: List<Schedule>,
  projects_from: Int? = none,
}

// These are like Gates and Passage, with no limit on their numbers.
pub spec data Setting { turbine: Int, spill: Int? }
pub spec data Outcome { inflow: Int, turbine: Int, spill: Int, stored: Int }

pub spec fn Outcome.of(passage: Passage) -> Outcome {
  Outcome {
    inflow: passage.inflow,
    turbine: passage.turbine,
    spill: passage.spill,
    stored: passage.stored,
  }
}

pub spec fn Model.is_complete(self) -> Bool {
  @plans.size == @chain.dams.size
    and @inflows.size == @chain.dams.size
    and @gauges.size == @chain.dams.size
    and @losses.size == @chain.dams.size
}

spec fn Model.covers(self, index: Int, minute: Int) -> Bool {
  @is_complete() and 0 <= index < @chain.dams.size and minute >= @chain.start
}

spec fn Model.is_projected(self, minute: Int) -> Bool {
  @projects_from is some(now) and minute >= now
}

// What's left of a dam's capacity: that less the losses, but never under the minimum flow.
pub spec fn capacity_left(limits: Limits, lost: Int) -> Int {
  if limits.capacity - lost < limits.min_flow { limits.min_flow } else { limits.capacity - lost }
}

// The plan, or during an outage what's left, if that's less.
pub spec fn cut_flow(limits: Limits, plan: Int, lost: Int) -> Int {
  if lost > 0 and capacity_left(limits, lost) < plan { capacity_left(limits, lost) } else { plan }
}

pub spec fn Model.left(self, index: Int, minute: Int) -> Int {
  if not (@is_complete() and 0 <= index < @chain.dams.size) { return 0 }
  capacity_left(@chain.dams[index].limits, @losses[index].flow_in(minute))
}

pub spec fn Model.cut_plan(self, index: Int, minute: Int) -> Int {
  if not (@is_complete() and 0 <= index < @chain.dams.size) { return 0 }
  cut_flow(@chain.dams[index].limits, @plans[index].flow_in(minute), @losses[index].flow_in(minute))
}

// What a dam is taken to let out: its cut plan, or a fresh measurement moved as that has since.
// That stays between the measurement and the cut plan, and isn't moved past the capacity.
pub spec fn Model.setting(self, index: Int, minute: Int) -> Setting {
  if not @covers(index, minute) { return Setting { turbine: 0, spill: none } }

  if not @is_projected(minute)
      and @gauges[index].flow_in(minute) is some(reading)
      and reading.gates is some(measured) {
    planned = @cut_plan(index, minute)
    moved = measured.turbine + planned - @cut_plan(index, reading.minute)
    least = min(measured.turbine, planned)
    most = max(measured.turbine, min(planned, @chain.dams[index].limits.capacity))
    return Setting { turbine: max(least, min(moved, most)), spill: measured.spill }
  }

  Setting { turbine: @cut_plan(index, minute), spill: none }
}

// What a reservoir is measured to hold at the start of `minute`.
pub spec fn Model.level(self, index: Int, minute: Int) -> Int? {
  if not @covers(index, minute) or @is_projected(minute - 1) { return none }
  @gauges[index].level_in(minute)
}

// What happens at a dam in `minute`.
pub spec fn Model.outcome(self, index: Int, minute: Int) -> Outcome {
  decreases (minute - @chain.start, index, 2)

  if not @covers(index, minute) {
    return Outcome { inflow: 0, turbine: 0, spill: 0, stored: 0 }
  }

  (held, setting) = (@stored(index, minute), @setting(index, minute))
  inflow = @inflows[index].flow_in(minute) + @arriving(index, minute)
  turbine = min(setting.turbine, held + inflow)
  left = held + inflow - turbine
  spill = match setting.spill {
    some(gauged) => min(gauged, left)
    none => max(left - max(@chain.dams[index].limits.upper, held), 0)
  }

  Outcome { inflow, turbine, spill, stored: left - spill }
}

// What a reservoir holds at the start of `minute`, before its gauge is asked.
pub spec fn Model.estimate(self, index: Int, minute: Int) -> Int {
  decreases (minute - @chain.start, index, 0)

  if not @covers(index, minute) { return 0 }
  if minute == @chain.start {
    @chain.dams[index].opening
  } else {
    @outcome(index, minute - 1).stored
  }
}

// What a reservoir holds at the start of `minute`.
pub spec fn Model.stored(self, index: Int, minute: Int) -> Int {
  decreases (minute - @chain.start, index, 1)

  if not @covers(index, minute) { return 0 }
  @level(index, minute) else @estimate(index, minute)
}

// The water that's below a dam at the start of `minute`, and will leave that reach `delay` later.
pub spec fn Model.due(self, index: Int, minute: Int, delay: Int) -> Int {
  decreases (minute - @chain.start, index, 0)

  if not @covers(index, minute) { return 0 }

  course = @chain.dams[index].course
  if delay >= course.longest() { return 0 }
  if minute == @chain.start {
    from = minute - course.longest()
    return planned_wave(@chain.dams[index], @plans[index], @losses[index], from, minute, delay)
  }

  last = @outcome(index, minute - 1)
  @due(index, minute - 1, delay + 1) + course.share(last.turbine + last.spill, delay + 1)
}

// The water that a dam's cut plan released in the minutes `from..until`, and that leaves at
// `until + delay`.
pub spec fn planned_wave(
  site: Dam,
  plan: Schedule,
  losses: Schedule,
  from: Int,
  until: Int,
  delay: Int,
) -> Int {
  decreases until - from

  if until <= max(from, Int.min_value()) or delay >= site.course.longest() { return 0 }
  released = cut_flow(site.limits, plan.flow_in(until - 1), losses.flow_in(until - 1))
  planned_wave(site, plan, losses, from, until - 1, delay + 1)
    + site.course.share(released, delay + 1)
}

// The water that reaches a dam from the one above in `minute`, or past the last, leaves the river.
pub spec fn Model.arriving(self, index: Int, minute: Int) -> Int {
  decreases (minute - @chain.start, index, 0)

  if not @covers(index - 1, minute) { return 0 }

  above = @outcome(index - 1, minute)
  @due(index - 1, minute, 0) + @chain.dams[index - 1].course.share(above.turbine + above.spill, 0)
}

// The water that has left the river by the start of `minute`.
pub spec fn Model.passed(self, minute: Int) -> Int {
  decreases minute - @chain.start

  if minute <= @chain.start { return 0 }
  @passed(minute - 1) + @arriving(@chain.dams.size, minute - 1)
}

// What the gauges have found beyond the estimates, up to and including the start of `minute`.
pub spec fn Model.corrected(self, minute: Int) -> Int {
  decreases minute - @chain.start + 1

  if minute < @chain.start { return 0 }
  @corrected(minute - 1) + @found(@chain.dams.size, minute)
}

// What the gauges of the first `count` dams find beyond the estimates at the start of `minute`.
pub spec fn Model.found(self, count: Int, minute: Int) -> Int {
  if count <= 0 { return 0 }
  @found(count - 1, minute) + @stored(count - 1, minute) - @estimate(count - 1, minute)
}

// While a measured flow is fresh, what goes through the turbines is between that and the cut plan,
// unless the reservoir runs dry.
pub proof fn no_flow_is_made_up(model: Model, index: Int, minute: Int) {
  require model.covers(index, minute)

  spec passage = model.outcome(index, minute)
  spec planned = model.cut_plan(index, minute)
  claim if model.gauges[index].flow_in(minute) is some(reading)
      and reading.gates is some(measured) {
    passage.turbine <= max(measured.turbine, planned)
      and (passage.turbine >= min(measured.turbine, planned) or passage.stored + passage.spill == 0)
  }
}

// If a dam's plan keeps to its minimum flow, and so does any fresh reading, then it lets out that
// much or all that it has, whatever is out.
pub proof fn outages_spare_the_minimum_flow(model: Model, index: Int, minute: Int) {
  require model.covers(index, minute)

  spec least = model.chain.dams[index].limits.min_flow
  spec plan = model.plans[index]

  require plan.flow_in(minute) >= least
  require if not model.is_projected(minute)
      and model.gauges[index].flow_in(minute) is some(reading)
      and reading.gates is some(measured) {
    measured.turbine >= least
  }

  spec passage = model.outcome(index, minute)
  claim passage.turbine >= least or passage.stored + passage.spill == 0
}

// Whether the two are given the same for their first `count` dams, up to the start of `until`.
pub spec fn Model.agrees_with(self, other: Model, count: Int, until: Int) -> Bool {
  @is_complete()
    and other.is_complete()
    and @chain == other.chain
    and 0 <= count <= @chain.dams.size
    and @chain.start <= until <= Int.max_value()
    and every index in 0..count {
      every minute: Minute {
        (minute > until or @level(index, minute) == other.level(index, minute))
          and (minute >= until
            or (@plans[index].flow_in(minute) == other.plans[index].flow_in(minute)
              and @inflows[index].flow_in(minute) == other.inflows[index].flow_in(minute)
              and @losses[index].flow_in(minute) == other.losses[index].flow_in(minute)
              and @setting(index, minute) == other.setting(index, minute)))
      }
    }
}

// Nothing reaches back in time or up the river: what happens at a dam depends only on what was
// given so far, for it and for the dams above.
pub proof fn same_outcome(a: Model, b: Model, count: Int, until: Int, index: Int, minute: Int) {
  require a.agrees_with(b, count, until) and index < count and minute < until
  claim a.outcome(index, minute) == b.outcome(index, minute)
  decreases (minute - a.chain.start, index, 2)

  // These four lemmas follow the model's own recursion, back a minute or up a dam at a time.
  if a.covers(index, minute) {
    same_stored(a, b, count, until, index, minute)
    same_arriving(a, b, count, until, index, minute)
  }
}

pub proof fn same_stored(a: Model, b: Model, count: Int, until: Int, index: Int, minute: Int) {
  require a.agrees_with(b, count, until) and index < count and minute <= until
  claim a.estimate(index, minute) == b.estimate(index, minute)
  claim a.stored(index, minute) == b.stored(index, minute)
  decreases (minute - a.chain.start, index, 0)

  if a.covers(index, minute - 1) { same_outcome(a, b, count, until, index, minute - 1) }
}

pub proof fn same_arriving(a: Model, b: Model, count: Int, until: Int, index: Int, minute: Int) {
  require a.agrees_with(b, count, until) and index <= count and minute < until
  claim a.arriving(index, minute) == b.arriving(index, minute)
  decreases (minute - a.chain.start, index, 0)

  if a.covers(index - 1, minute) {
    same_outcome(a, b, count, until, index - 1, minute)
    same_due(a, b, count, until, index - 1, minute, 0)
  }
}

pub proof fn same_due(
  a: Model,
  b: Model,
  count: Int,
  until: Int,
  index: Int,
  minute: Int,
  delay: Int,
) {
  require a.agrees_with(b, count, until) and index < count and minute <= until
  claim a.due(index, minute, delay) == b.due(index, minute, delay)
  decreases (minute - a.chain.start, index, 0)

  if a.covers(index, minute - 1) {
    same_outcome(a, b, count, until, index, minute - 1)
    same_due(a, b, count, until, index, minute - 1, delay + 1)
  }
}

pub proof fn same_totals(a: Model, b: Model, until: Int, minute: Int) {
  require a.agrees_with(b, a.chain.dams.size, until) and minute <= until
  claim a.passed(minute) == b.passed(minute) and a.corrected(minute) == b.corrected(minute)
  decreases minute - a.chain.start + 1

  count = a.chain.dams.size
  if minute >= a.chain.start {
    same_totals(a, b, until, minute - 1)
    same_arriving(a, b, count, until, count, minute - 1)
    prove every done in 0..count + 1 { a.found(done, minute) == b.found(done, minute) } by {
      same_stored(a, b, count, until, done - 1, minute)
    }
  }
}
