// Where all of the river's water is at one minute.
import ./cut_plan { CutPlan }
import ./dam { Gates, Limits, Passage }
import ./model { Model, Outcome, planned_wave, same_due, same_stored, same_totals }
import ./reach { Reach }
import ./river { Dam, River }
import ./schedule { Schedule }
import ./units { Flow, Litres, Minute }

// A reservoir, and the river between it and the next.
pub data Stretch { limits: Limits, stored: Litres, below: Reach }

// What's given about a dam for one minute. `side_inflow` is what reaches it other than from the dam
// above.
pub data Conditions { side_inflow: Flow, gates: Gates }

// Every minute before `minute` is over, and its water is released. `entered` is the water that was
// there at the start or has flowed in since, `corrected` is what gauges have found beyond that (or
// missed, if it's negative), and `passed` has left the river below the last dam.
pub type Valley {
  pub readonly minute: Minute,
  pub readonly stretches: List<Stretch>,
  pub readonly entered: Int,
  pub readonly corrected: Int = 0,
  pub readonly passed: Int = 0,
}
  // Every litre is stored, in transit or passed downstream.
  claim @entered + @corrected
    == @stretches.sum(each => each.stored + each.below.arrivals.sum()) + @passed

// Whether this is the river as `model` has it, at the start of this minute.
pub spec fn Valley.matches(self, model: Model) -> Bool {
  @carries(model)
    and @corrected == model.corrected(@minute)
    and every index, stretch in @stretches { stretch.stored == model.stored(index, @minute) }
}

// The same, before this minute's gauges have been believed.
pub spec fn Valley.estimates(self, model: Model) -> Bool {
  @carries(model)
    and @corrected == model.corrected(@minute - 1)
    and every index, stretch in @stretches { stretch.stored == model.estimate(index, @minute) }
}

// Whether it has the dams of `model`, and the same water in transit and passed downstream.
pub spec fn Valley.carries(self, model: Model) -> Bool {
  model.is_complete()
    and @minute >= model.chain.start
    and @stretches.size == model.chain.dams.size
    and @passed == model.passed(@minute)
    and every index, stretch in @stretches {
      stretch.limits == model.chain.dams[index].limits
        and stretch.below.course == model.chain.dams[index].course
        and every delay, water in stretch.below.arrivals {
          water == model.due(index, @minute, delay)
        }
    }
}

// A state of the river is as good for one model as for another with the same past.
pub proof fn matches_both(state: Valley, a: Model, b: Model, until: Int) {
  require a.agrees_with(b, a.chain.dams.size, until) and state.minute <= until and state.matches(a)
  claim state.matches(b)

  count = a.chain.dams.size
  same_totals(a, b, until, state.minute)
  prove every index, stretch in state.stretches {
    stretch.stored == b.stored(index, state.minute)
  } by {
    same_stored(a, b, count, until, index, state.minute)
  }

  prove every index, stretch in state.stretches {
    every delay, water in stretch.below.arrivals { water == b.due(index, state.minute, delay) }
  } by {
    same_due(a, b, count, until, index, state.minute, delay)
  }
}

// Whether these are what `model` has for each dam in `minute`.
pub spec fn are_given(conditions: [Conditions], model: Model, minute: Int) -> Bool {
  conditions.size == model.inflows.size and every index, given in conditions {
    given.side_inflow == model.inflows[index].flow_in(minute)
      and given.gates.turbine == model.setting(index, minute).turbine
      and given.gates.spill == model.setting(index, minute).spill
  }
}

// The river at its start, when it already carries what the cut plans released before that.
pub fn Valley.new(chain: River, plans: [Schedule], losses: [Schedule]) -> Valley {
  require plans.size == chain.dams.size and losses.size == chain.dams.size
  claim result.minute == chain.start
  claim every model: Model {
    if model.is_complete()
        and model.chain == chain
        and model.plans == plans
        and model.losses == losses {
      result.estimates(model)
    }
  }

  var stretches = List<Stretch>()
  for index, each in chain.dams {
    invariant stretches.size == index and every at, stretch in stretches {
      stretch.begins(chain.dams[at], plans[at], losses[at], chain.start)
    }

    stretches.push(Stretch.new(each, CutPlan(chain, plans, losses, index), chain.start))
  }

  entered = stretches.sum(each => each.stored + each.below.arrivals.sum())
  Valley { minute: chain.start, stretches, entered }
}

spec fn Stretch.begins(self, site: Dam, plan: Schedule, losses: Schedule, start: Int) -> Bool {
  @limits == site.limits
    and @stored == site.opening
    and @below.course == site.course
    and every delay, water in @below.arrivals {
      water == planned_wave(site, plan, losses, start - site.course.longest(), start, delay)
    }
}

fn Stretch.new(site: Dam, cut: CutPlan, start: Minute) -> Stretch {
  proved require cut.limits == site.limits
  claim result.begins(site, cut.plan, cut.losses, start)

  var below = Reach.new(site.course)
  for minute in start - site.course.longest()..start {
    invariant below.course == site.course and every delay, water in below.arrivals {
      water
        == planned_wave(site, cut.plan, cut.losses, start - site.course.longest(), minute, delay)
    }

    _ = below.carry(cut.at(minute).flow)
  }

  Stretch { limits: site.limits, stored: site.opening, below }
}

pub fn Valley.stored(self) -> Int { @stretches.sum(each => each.stored) }

pub fn Valley.in_transit(self) -> Int { @stretches.sum(each => each.below.in_transit()) }

// The water that leaves the river above the dam at `index`, in a minute with these `passages`. Past
// the last dam, that's what passes downstream.
pub spec fn Valley.arriving(self, passages: [Passage], index: Int) -> Int {
  if not 0 < index <= min(@stretches.size, passages.size) { return 0 }
  above = passages[index - 1]
  @stretches[index - 1].below.due(above.turbine + above.spill, 0)
}

// Lets a minute pass, and returns what happened in it at each dam.
pub fn Valley.step(edit self, conditions: [Conditions]) -> List<Passage> {
  require conditions.size == @stretches.size

  // The books can't be balanced by making up an inflow or a correction.
  claim @entered == old @entered + conditions.sum(each => each.side_inflow)
  claim @corrected == old @corrected
  claim @minute == old @minute + 1
  claim @stretches.size == conditions.size and result.size == conditions.size

  // A dam gets its own side inflow, and what's due from the dam just above it, and nothing else.
  claim every index, passage in result {
    passage.inflow == conditions[index].side_inflow + (old self).arriving(result, index)
  }

  claim every index, stretch in @stretches {
    stretch.is_minute_after((old @stretches)[index], conditions[index].gates, result[index])
  }

  claim @passed == old @passed + (old self).arriving(result, result.size)

  claim every model: Model {
    if (old self).matches(model) and are_given(conditions, model, old @minute) {
      @estimates(model) and every index, passage in result {
        Outcome.of(passage) == model.outcome(index, old @minute)
      }
    }
  } by {
    step_matches(model, old self, conditions, result, self)
  }

  var passages = List<Passage>(), arriving: Litres = 0
  for index, given in conditions {
    // Between two dams, the books are short by just the water that's being handed on.
    invariant @entered + @corrected
      == @stretches.sum(each => each.stored + each.below.arrivals.sum()) + @passed + arriving

    invariant passages.size == index and arriving == (old self).arriving(passages, index)

    (passage, leaving) = @stretches[index].step(arriving + given.side_inflow, given.gates)
    @entered += given.side_inflow
    passages.push(passage)
    arriving = leaving
  }

  @passed += arriving
  @minute += 1
  passages
}

proof fn step_matches(
  model: Model,
  before: Valley,
  conditions: [Conditions],
  passages: [Passage],
  after: Valley,
) {
  require before.matches(model) and are_given(conditions, model, before.minute)
  require after.minute == before.minute + 1 and after.corrected == before.corrected
  require after.stretches.size == conditions.size and passages.size == conditions.size
  require after.passed == before.passed + before.arriving(passages, passages.size)
  require every index, passage in passages {
    passage.inflow == conditions[index].side_inflow + before.arriving(passages, index)
  }

  require every index, stretch in after.stretches {
    stretch.is_minute_after(before.stretches[index], conditions[index].gates, passages[index])
  }

  claim every index, passage in passages {
    Outcome.of(passage) == model.outcome(index, before.minute)
  }

  claim after.estimates(model)

  prove every index in 0..passages.size {
    Outcome.of(passages[index]) == model.outcome(index, before.minute)
  } by {
    prove before.arriving(passages, index) == model.arriving(index, before.minute)
  }
}

// Whether this is `before` a minute later, if `passage` is what its dam did: the reservoir keeps
// what isn't let out, and what's let out sets off down this stretch's own reach.
pub spec fn Stretch.is_minute_after(self, before: Stretch, gates: Gates, passage: Passage) -> Bool {
  @limits == before.limits
    and @below.course == before.below.course
    and before.limits.allows(before.stored, gates, passage)
    and @stored == passage.stored
    and every delay, water in @below.arrivals {
      water == before.below.due(passage.turbine + passage.spill, delay + 1)
    }
}

// Also returns the water that reaches the far end of the stretch in this minute.
fn Stretch.step(edit self, inflow: Litres, gates: Gates) -> (Passage, Litres) {
  claim @stored + @below.arrivals.sum() + result.1
    == old @stored + (old @below).arrivals.sum() + inflow
  claim result.0.inflow == inflow and @is_minute_after(old self, gates, result.0)
  claim result.1 == (old @below).due(result.0.turbine + result.0.spill, 0)

  passage = @limits.pass(@stored, inflow, gates)
  @stored = passage.stored
  (passage, @below.carry(passage.released()))
}

// Believes a gauge about what a reservoir holds, and books the difference.
pub fn Valley.correct(edit self, index: Size, stored: Litres) {
  require index < @stretches.size
  claim @entered == old @entered and @passed == old @passed and @minute == old @minute
  claim @stretches
    == (old @stretches).with_item_at(index, Stretch { ..(old @stretches)[index], stored })

  @corrected += stored - @stretches[index].stored
  @stretches[index].stored = stored
}
