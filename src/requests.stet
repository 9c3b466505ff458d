// The keys that change a plan. Each has its promise, as a spec function, and then its code.
part of app

// A change to the plans that the scheduler has asked for.
pub type Request =
  | raise_hour
  | lower_hour
  | swap_earlier
  | swap_later
  | take_advice
  | load_offer
  | undo

pub fn App.carry_out(edit self, request: Request) {
  proved require @has_fit_offer()
  spec before = old self

  // Each key keeps its own promise.
  claim match request {
    :raise_hour => @has_stepped(before, is_up: true)
    :lower_hour => @has_stepped(before, is_up: false)
    :swap_earlier => @has_swapped(before, before.hour - 60)
    :swap_later => @has_swapped(before, before.hour + 60)
    :take_advice => @has_taken_advice(before)
    :load_offer => @has_loaded(before)
    :undo => @has_undone(before)
  }

  // No request moves any water, or changes what was released.
  claim @river.present == before.river.present and @river.past == before.river.past
  claim @river.chain == before.river.chain and @river.observed == before.river.observed
  claim watch.same_plans_before(before.river.plans, @river.plans, before.river.present.minute)
  claim @has_fit_offer()

  // Any change but an undo can be undone.
  claim if request is not :undo {
    @history
      == if @river.plans == before.river.plans {
        before.history
      } else {
        before.history + [before.plans_ahead()]
      }
  }

  match request {
    :raise_hour => @step_hour(is_up: true)
    :lower_hour => @step_hour(is_up: false)
    :swap_earlier => @swap_hour(@hour - 60)
    :swap_later => @swap_hour(@hour + 60)
    :take_advice => @take_advice()
    :load_offer => @load_offer()
    :undo => @undo()
  }
}

// --- + and - ---

// The rest of the chosen hour goes up or down from the cut plan, within what's left of the dam's
// range. A minute that's at that end of it already keeps its plan.
spec fn App.has_stepped(self, before: App, is_up: Bool) -> Bool {
  (index, from) = (before.selected, max(before.hour, before.river.present.minute))
  least = before.river.chain.dams[index].limits.min_flow
  @has_new_flows_in_range(before)
    and @differs_only_in(before, from, before.hour + 60)
    and every minute in from..before.hour + 60 {
      (was, flow) = (before.planned(index, minute), @planned(index, minute))
      cut = before.river.model().cut_plan(index, minute)
      left = before.river.model().left(index, minute)
      end = if is_up { left } else { least }
      if cut == end {
        flow == was
      } else {
        least <= flow <= left and (flow == end or if is_up { flow > cut } else { flow < cut })
      }
    }
}

fn App.step_hour(edit self, is_up: Bool) {
  claim @has_stepped(old self, is_up)

  refusal = if is_up { "The turbines are flat out." } else { "That's the minimum flow." }
  @notice = if @replan(@nudged(if is_up { 1 } else { -1 })) { "" } else { refusal }
}

// Returns the selected dam's plan, with the chosen hour moved by `steps` from the cut plan, as far
// as what's left allows. A minute that can't move keeps its plan, which may be above the cut plan.
fn App.nudged(self, steps: Int) -> Schedule {
  limits = @river.chain.dams[@selected].limits
  (from, until) = @chosen_minutes()
  plan = @river.plans[@selected]
  ahead = @outlooks[@selected]
  flows: List<Flow> = List.filled_by(until - from, offset => {
    (cut, left) = (ahead.planned[from + offset], ahead.left[from + offset])
    moved = (cut + steps * step_for(limits.capacity)).clamp(limits.min_flow, left)
    if moved == cut { plan.at(@river.now() + from + offset) } else { moved }
  })

  plan.with_flows(@river.now() + from, flows)
}

// Returns a power of ten, in m³/s, that takes at least ten presses to cross a dam's range.
fn step_for(capacity: Flow) -> Int {
  claim result > 0

  var step = units.flow_of(0.001)
  while step * 100 <= capacity { step *= 10 }
  step
}

// --- [ and ] ---

// A swap is made whenever it can be, and the choice goes along. Otherwise there's a notice. It
// touches no other hour or dam, and changes when the water goes but never how much.
spec fn App.has_swapped(self, before: App, other: Int) -> Bool {
  was = before.river.plans[before.selected]
  plan = @river.plans.get(before.selected) else return false
  from = min(before.hour, other)
  @differs_only_in(before, from, from + 120)
    and plan.volume(from, from + 120) == was.volume(from, from + 120)
    and if before.can_swap_with(other) {
      plan.is_swap_of(was, from, 60) and @hour == other
    } else {
      @river.plans == before.river.plans and @hour == before.hour and not @notice.is_empty()
    }
}

// Whether the hour from `other` can be chosen, and swapping it with the chosen one would change no
// minute that's over.
spec fn App.can_swap_with(self, other: Int) -> Bool {
  present = hour_of(@river.present.minute, @local_zone)
  present <= other <= present + 47 * 60
    and every minute in min(@hour, other)..@river.present.minute {
      @planned(@selected, minute) == @planned(@selected, minute + 60)
    }
}

// Swaps the selected dam's plans for the chosen hour and `other`, and chooses that one.
fn App.swap_hour(edit self, other: Minute) {
  proved require other == @hour - 60 or other == @hour + 60
  claim @has_swapped(old self, other)

  if @obstacle_to_swap(other) is some(reason) {
    @notice = "Not moved, since {reason}."
    return
  }

  _ = @replan(@river.plans[@selected].with_swap(min(@hour, other), 60))
  proof schedule.swap_keeps_volume(
    @river.plans[@selected],
    (old @river.plans)[@selected],
    min(@hour, other),
    60,
  )
  @hour = other
  @notice = ""
}

fn App.obstacle_to_swap(self, other: Minute) -> Text? {
  (first, last) = @hour_range()
  if other < first { return "the hour before is over" }
  if other > last { return "no later hour can be chosen" }

  // The minutes that are over can't change, so swapping unlike ones would add water or lose it.
  (plan, from) = (@river.plans[@selected], min(@hour, other))
  over = max(@river.now() - from, 0)
  if plan.flows(from, over) != plan.flows(from + 60, over) {
    return "that would change water that's already released"
  }

  none
}

// --- a ---

// The cut plan is exactly the advised flows, and the dam is projected to do as was foreseen.
spec fn App.has_taken_advice(self, before: App) -> Bool {
  (now, advised) = (before.river.present.minute, before.outlooks[before.selected].advised)
  ahead = @outlooks.get(before.selected) else return false
  ahead.planned == advised.map(minute => minute.flow)
    and ahead.passages == advised.map(minute => minute.passage)
    and @has_new_flows_in_range(before)
    and @differs_only_in(before, now, now + outlook.look_ahead)
    and @changes_only_what_is_advised(before)
    and @keeps_cuts_out_of_plan(before)
}

// The plan itself changes only where the advice isn't the cut plan.
spec fn App.changes_only_what_is_advised(self, before: App) -> Bool {
  (index, now) = (before.selected, before.river.present.minute)
  ahead = before.outlooks[index]
  if every at, minute in ahead.advised { minute.flow == ahead.planned[at] } {
    @river.plans == before.river.plans
  } else {
    every at, minute in ahead.advised {
      @planned(index, now + at)
        == if minute.flow == ahead.planned[at] {
          before.planned(index, now + at)
        } else {
          minute.flow
        }
    }
  }
}

// The plan is never lowered to what an outage leaves.
spec fn App.keeps_cuts_out_of_plan(self, before: App) -> Bool {
  index = before.selected
  capacity = before.river.chain.dams[index].limits.capacity
  every minute: Minute {
    left = before.river.model().left(index, minute)
    not (@planned(index, minute) == left < min(before.planned(index, minute), capacity))
  }
}

fn App.take_advice(edit self) {
  claim @has_taken_advice(old self)

  name = @river.chain.dams[@selected].name
  is_changed = not @outlooks[@selected].moves().is_empty()
    and @replan(outlook.advised_plan(@river, @outlooks, @selected))
  @notice = if is_changed { "{name} follows the advice." } else { "{name} has no advice." }
  proof outlook.advice_comes_true(old @river, old @outlooks, @selected, @river)

  // A flow that's new is never the cut plan, so it can't be an outage's cut.
  prove every minute: Minute {
    flow = @planned(@selected, minute)
    flow == (old self).planned(@selected, minute)
      or flow != (old @river).model().cut_plan(@selected, minute)
  }
}

// --- l ---

// From now on, each dam follows its rows of the offer.
spec fn App.has_loaded(self, before: App) -> Bool {
  @has_new_flows_in_range(before) and every index in 0..@river.plans.size {
    every minute: Minute {
      minute < before.river.present.minute
        or @planned(index, minute)
          == (before.offer?.flow_in(index, minute) else before.planned(index, minute))
    }
  }
}

// The flow of a dam's latest row that has begun by `minute`.
spec fn Offer.flow_in(self, index: Int, minute: Int) -> Flow? {
  (try @steps.get(index)).last_where(step => step.from <= minute)?.flow
}

// Each dam keeps its plan until its first row in the file, and nothing changes before now.
fn App.load_offer(edit self) {
  proved require @has_fit_offer()
  claim @has_loaded(old self)

  offer = @offer.take() else {
    @notice = "There's no new plan.csv to load."
    return
  }

  plans =
    List.filled_by(offer.steps.size, index => @river.plans[index].with_steps(offer.steps[index]))
  _ = @change_plans(plans)
  @plan_digest = offer.digest
  @notice = "Following plan.csv from now on."
}

// --- u ---

// The plans from before the last change are back from now on, and that change is forgotten.
spec fn App.has_undone(self, before: App) -> Bool {
  has_in_force(@river, before.river, before.history.last()?.schedules else [])
    and @plan_digest == (before.history.last()?.digest else before.plan_digest)
    and @history == before.history.first_items(max(before.history.size - 1, 0))
}

fn App.undo(edit self) {
  claim @has_undone(old self)

  plans = @history.pop() else {
    @notice = "There's nothing to undo."
    return
  }

  @put_in_force(plans.schedules)
  @plan_digest = plans.digest
  @notice = "Undone from now on. What's already released stays released."
}

// --- What the keys share ---

spec fn App.planned(self, index: Int, minute: Int) -> Int {
  @river.plans.get(index)?.flow_in(minute) else 0
}

// Whether the plans are those of `earlier`, apart from the selected dam's in `from..until`.
spec fn App.differs_only_in(self, earlier: App, from: Int, until: Int) -> Bool {
  every index in 0..@river.plans.size {
    every minute: Minute {
      (index == earlier.selected and from <= minute < until)
        or @planned(index, minute) == earlier.planned(index, minute)
    }
  }
}

// Whether any flow that's new is one that its dam can keep to. That isn't promised of an undo,
// which only brings back old ones, or of a swap, which only moves them.
spec fn App.has_new_flows_in_range(self, earlier: App) -> Bool {
  every index, site in @river.chain.dams {
    every minute: Minute {
      @planned(index, minute) == earlier.planned(index, minute)
        or site.limits.is_in_range(@planned(index, minute))
    }
  }
}

// Returns whether that changed the selected dam's plan.
fn App.replan(edit self, proposed: Schedule) -> Bool {
  claim has_in_force(@river, old @river, (old @river.plans).with_item_at(old @selected, proposed))
  claim @selected == old @selected and @offer == old @offer
  claim @history
    == if @river.plans == old @river.plans {
      old @history
    } else {
      old @history + [(old self).plans_ahead()]
    }

  var plans = copy @river.plans
  plans[@selected] = proposed
  @change_plans(plans)
}

// Puts `plans` in force from now on, in a way that can be undone. Returns whether anything changed.
fn App.change_plans(edit self, plans: [Schedule]) -> Bool {
  (before, to_undo) = (@river.plans, @plans_ahead())
  @put_in_force(plans)
  if @river.plans == before { return false }
  @history.push(to_undo)
  true
}

// This is all that an undo needs, however long the river has been followed.
fn App.plans_ahead(self) -> Plans {
  claim result.digest == @plan_digest and result.schedules.size == @river.plans.size
  claim every index, plan in result.schedules {
    every minute: Minute {
      minute < @river.present.minute or plan.at(minute) == @river.plans[index].at(minute)
    }
  }

  schedules = @river.plans.map(plan => plan.without_past(@river.now()))
  Plans { schedules, digest: @plan_digest }
}

// Whether `river` is `before`, with nothing changed but that `plans` are in force from now on.
spec fn has_in_force(river: Watch, before: Watch, plans: [Schedule]) -> Bool {
  river.chain == before.chain
    and river.observed == before.observed
    and river.present == before.present
    and river.past == before.past
    and every index, plan in river.plans {
      every minute: Minute {
        plan.flow_in(minute)
          == if index < plans.size and minute >= before.present.minute {
            plans[index].flow_in(minute)
          } else {
            before.plans[index].flow_in(minute)
          }
      }
    }
}

fn App.put_in_force(edit self, plans: [Schedule]) {
  claim has_in_force(@river, old @river, plans)

  for index, plan in plans {
    invariant has_in_force(@river, old @river, plans[..index])

    @river.change_plan(index, plan)
  }

  (@outlooks, @after_advice) = foresee(@river, @selected)
}
