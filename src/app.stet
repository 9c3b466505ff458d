// The state of the screen, and what the scheduler can do to it. There are no ports here, so the
// caller says what time it is.
import zone { Zone }
import ./dam { Passage }
import ./flow_file
import ./kept { Plans }
import ./outlook { Outlook }
import ./schedule { Schedule, Step }
import ./units { Flow, Minute }
import ./watch { Observed, Watch }

pub table Speed | times: Int {
  real          | 1
  slow          | 60
  brisk         | 300
  fast          | 900
  fastest       | 3600
}

// A rehearsal has a clock of its own.
pub data Rehearsal { speed: Speed = :slow, is_paused: Bool = false }

// A change to the plans that the scheduler has asked for.
pub type Request =
  | raise_hour
  | lower_hour
  | swap_earlier
  | swap_later
  | take_advice
  | load_offer
  | undo

// A version of plan.csv that hasn't been loaded, with the steps of each dam.
pub data Offer { steps: List<List<Step>>, digest: Text }

// The flow of a dam's latest row that has begun by `minute`.
spec fn Offer.flow_in(self, index: Int, minute: Int) -> Flow? {
  (try @steps.get(index)).last_where(step => step.from <= minute)?.flow
}

// `outlooks` is worked out again whenever `river` changes, and so is `after_advice`, which is what
// would happen at each dam if the selected one took its advice. `hour` is the start of the hour
// whose plan the keys change, and `history` has the plans that lay ahead before each change.
pub type App {
  pub readonly river: Watch,
  pub readonly outlooks: List<Outlook>,
  pub readonly after_advice: List<List<Passage>>,
  pub readonly clock: Moment,
  pub readonly local_zone: Zone,
  pub readonly selected: Size = 0,
  pub readonly hour: Minute,
  pub rehearsal: Rehearsal?,
  pub notice: Text = "",
  pub warnings: List<Text> = [],
  pub plan_digest: Text = "",
  pub offer: Offer? = none,
  history: List<Plans> = [],
}
  // What's shown of the future is never out of date.
  claim outlook.are_current(@outlooks, @river) and @selected < @outlooks.size
  claim @after_advice == outlook.after_advice(@river, @outlooks, @selected)

  // The plans change only by request, and what's observed only by news.
  claim every method except [carry_out, swap_hour, replan, change_plans, load_offer, undo, follow] {
    @river.plans == old @river.plans and @history == old @history
  }
  claim every method except [observe] { @river.observed == old @river.observed }

pub fn App.new(take river: Watch, clock: Moment, local_zone: Zone, rehearsal: Rehearsal?) -> App {
  hour = hour_of(river.now(), local_zone)
  (outlooks, after_advice) = look_ahead(river, 0)
  App { river, outlooks, after_advice, clock, local_zone, hour, rehearsal }
}

pub fn App.plans(self) -> Plans { Plans { schedules: @river.plans, digest: @plan_digest } }

// This is all that an undo needs, however long the river has been followed.
fn App.plans_ahead(self) -> Plans {
  claim result.digest == @plan_digest and result.schedules.size == @river.plans.size
  claim every index, plan in result.schedules {
    every minute: Minute {
      minute < @river.present.minute or plan.at(minute) == @river.plans[index].at(minute)
    }
  }

  schedules = @river.plans.map(plan => plan.without_past(@river.now()))
  Plans { schedules, digest: @plan_digest }
}

pub fn App.set_clock(edit self, clock: Moment) {
  @clock = clock
  minute = units.minute_of(clock)
  if minute <= @river.now() { return }

  @river.advance_to(minute)
  (@outlooks, @after_advice) = look_ahead(@river, @selected)
  @move_hour(0)
}

pub fn App.observe(edit self, take observed: Observed) {
  @river.observe(observed)
  (@outlooks, @after_advice) = look_ahead(@river, @selected)
}

// Moves a rehearsal's clock on, for `elapsed` of real time.
pub fn App.rehearse_for(edit self, elapsed: Duration) {
  if @rehearsal is some(pace) and not pace.is_paused {
    @set_clock(@clock + elapsed * pace.speed.times)
  }
}

pub fn Rehearsal.change_speed(edit self, by: Int) {
  @speed = Speed.all[(Int(@speed) + by).clamp(0, Speed.all.size - 1)]
}

pub fn App.move_selection(edit self, by: Int) {
  @selected = (@selected + by).clamp(0, @outlooks.size - 1)
  @after_advice = outlook.after_advice(@river, @outlooks, @selected)
}

pub fn App.move_hour(edit self, by: Int) {
  (first, last) = @hour_range()
  @hour = (@hour + 60 * by).clamp(first, last)
}

// Returns the first and last hours that can be chosen: the present one, and the outlook's last.
fn App.hour_range(self) -> (Minute, Minute) {
  first = hour_of(@river.now(), @local_zone)
  (first, first + outlook.look_ahead - 60)
}

// Returns what's left of the chosen hour, in minutes from now.
pub fn App.chosen_minutes(self) -> (Size, Size) {
  (max(@hour - @river.now(), 0), @hour + 60 - @river.now())
}

// Returns the start of the hour on the local clock, which needn't be a whole hour in UTC.
fn hour_of(minute: Minute, local_zone: Zone) -> Minute {
  minute - local_zone.to_local(units.start_of(minute)).time.minute
}

spec fn App.planned(self, index: Int, minute: Int) -> Int {
  @river.plans.get(index)?.flow_in(minute) else 0
}

// Whether the plans are those of `earlier`, apart from the selected dam's in `from..until`.
spec fn App.differs_only_in(self, earlier: App, from: Int, until: Int) -> Bool {
  every index in 0..@river.plans.size {
    every minute: Minute {
      (index == earlier.selected and from <= minute < until)
        or @planned(index, minute) == earlier.planned(index, minute)
    }
  }
}

// Whether the hour from `other` can be chosen, and swapping it with the chosen one would change no
// minute that's over.
spec fn App.can_swap_with(self, other: Int) -> Bool {
  present = hour_of(@river.present.minute, @local_zone)
  present <= other <= present + 47 * 60
    and every minute in min(@hour, other)..@river.present.minute {
      @planned(@selected, minute) == @planned(@selected, minute + 60)
    }
}

pub spec fn App.has_fit_offer(self) -> Bool {
  if @offer is some(offer) { flow_file.are_in_range(offer.steps, @river.chain) } else { true }
}

pub fn App.carry_out(edit self, request: Request) {
  proved require @has_fit_offer()
  spec before = old self
  spec now = before.river.present.minute
  spec limits = before.river.chain.dams[before.selected].limits
  spec ahead = before.outlooks[before.selected]
  spec advised = ahead.advised
  spec from = max(before.hour, now)

  // No request moves any water, or changes what was released.
  claim @river.present == before.river.present and @river.past == before.river.past
  claim @river.chain == before.river.chain and @river.observed == before.river.observed
  claim watch.same_plans_before(before.river.plans, @river.plans, now)

  // Any flow that's new is one that the dam can keep to. An undo only brings back old ones, and a
  // swap only moves them.
  claim @has_fit_offer()
  claim if request is not :undo | :swap_earlier | :swap_later {
    every index, site in @river.chain.dams {
      every minute: Minute {
        @planned(index, minute) == before.planned(index, minute)
          or site.limits.is_in_range(@planned(index, minute))
      }
    }
  }

  claim if request is not :undo {
    @history
      == if @river.plans == before.river.plans {
        before.history
      } else {
        before.history + [before.plans_ahead()]
      }
  }

  claim if request is :undo {
    follows(@river, before.river, before.history.last()?.schedules else [])
      and @plan_digest == (before.history.last()?.digest else before.plan_digest)
      and @history == before.history.first_items(max(before.history.size - 1, 0))
  }

  // Once advice is taken, the cut plan is exactly the advised flows, and the dam is projected to do
  // as was foreseen.
  claim if request is :take_advice {
    @differs_only_in(before, now, now + outlook.look_ahead)
      and @outlooks[before.selected].planned == advised.map(minute => minute.flow)
      and @outlooks[before.selected].passages == advised.map(minute => minute.passage)
  }

  // The plan itself changes only where the advice isn't the cut plan.
  claim if request is :take_advice {
    if ahead.moves().is_empty() {
      @river.plans == before.river.plans
    } else {
      every at, minute in advised {
        @planned(before.selected, now + at)
          == if minute.flow == ahead.planned[at] {
            before.planned(before.selected, now + at)
          } else {
            minute.flow
          }
      }
    }
  }

  // Taking advice never lowers a plan to what an outage leaves.
  claim if request is :take_advice {
    every minute: Minute {
      flow = @planned(before.selected, minute)
      left = before.river.model().left(before.selected, minute)
      not (flow == left < min(before.planned(before.selected, minute), limits.capacity))
    }
  }

  // The rest of the chosen hour goes up or down from the cut plan, within what's left of the dam's
  // range. A minute that's at that end of it already keeps its plan.
  claim if request is :raise_hour | :lower_hour {
    @differs_only_in(before, from, before.hour + 60) and every minute in from..before.hour + 60 {
      (was, flow) = (before.planned(before.selected, minute), @planned(before.selected, minute))
      cut = before.river.model().cut_plan(before.selected, minute)
      left = before.river.model().left(before.selected, minute)
      end = if request is :raise_hour { left } else { limits.min_flow }
      if cut == end {
        flow == was
      } else {
        limits.min_flow <= flow <= left
          and (flow == end or if request is :raise_hour { flow > cut } else { flow < cut })
      }
    }
  }

  // A swap is made whenever it can be, and the choice goes along. Otherwise there's a notice.
  spec is_swap = request is :swap_earlier | :swap_later
  spec other = before.hour + if request is :swap_later { 60 } else { -60 }
  spec earlier = min(before.hour, other)
  claim if is_swap {
    if before.can_swap_with(other) {
      @river.plans[before.selected].is_swap_of(before.river.plans[before.selected], earlier, 60)
        and @hour == other
    } else {
      @river.plans == before.river.plans and @hour == before.hour and not @notice.is_empty()
    }
  }

  // A swap touches no other hour or dam, and changes when the water goes but never how much.
  claim if is_swap { @differs_only_in(before, earlier, earlier + 120) }
  claim if is_swap {
    @river.plans[before.selected].volume(earlier, earlier + 120)
      == before.river.plans[before.selected].volume(earlier, earlier + 120)
  }

  // From now on, each dam follows its rows of the offer.
  claim if request is :load_offer {
    every index in 0..@river.plans.size {
      every minute: Minute {
        minute < now
          or @planned(index, minute)
            == (before.offer?.flow_in(index, minute) else before.planned(index, minute))
      }
    }
  }

  name = @river.chain.dams[@selected].name
  match request {
    :raise_hour => @notice = if @replan(@nudged(1)) { "" } else { "The turbines are flat out." }
    :lower_hour => @notice = if @replan(@nudged(-1)) { "" } else { "That's the minimum flow." }
    :swap_earlier => @swap_hour(@hour - 60)
    :swap_later => @swap_hour(@hour + 60)
    :take_advice => {
      is_changed = not @outlooks[@selected].moves().is_empty()
        and @replan(outlook.advised_plan(@river, @outlooks, @selected))
      @notice = if is_changed { "{name} follows the advice." } else { "{name} has no advice." }
      proof outlook.advice_comes_true(before.river, before.outlooks, @selected, @river)
    }
    :load_offer => @load_offer()
    :undo => @undo()
  }
}

// Returns the selected dam's plan, with the chosen hour moved by `steps` from the cut plan, as far
// as what's left allows. A minute that can't move keeps its plan, which may be above the cut plan.
fn App.nudged(self, steps: Int) -> Schedule {
  limits = @river.chain.dams[@selected].limits
  (from, until) = @chosen_minutes()
  plan = @river.plans[@selected]
  ahead = @outlooks[@selected]
  flows: List<Flow> = List.filled_by(until - from, offset => {
    (cut, left) = (ahead.planned[from + offset], ahead.left[from + offset])
    moved = (cut + steps * step_for(limits.capacity)).clamp(limits.min_flow, left)
    if moved == cut { plan.at(@river.now() + from + offset) } else { moved }
  })

  plan.with_flows(@river.now() + from, flows)
}

// Returns a power of ten, in m³/s, that takes at least ten presses to cross a dam's range.
fn step_for(capacity: Flow) -> Int {
  claim result > 0

  var step = units.flow_of(0.001)
  while step * 100 <= capacity { step *= 10 }
  step
}

// Swaps the selected dam's plans for the chosen hour and `other`, which is next to it, and chooses
// that one.
fn App.swap_hour(edit self, other: Minute) {
  if @obstacle_to_swap(other) is some(reason) {
    @notice = "Not moved, since {reason}."
    return
  }

  _ = @replan(@river.plans[@selected].with_swap(min(@hour, other), 60))
  proof schedule.swap_keeps_volume(
    @river.plans[@selected],
    (old @river.plans)[@selected],
    min(@hour, other),
    60,
  )
  @hour = other
  @notice = ""
}

fn App.obstacle_to_swap(self, other: Minute) -> Text? {
  (first, last) = @hour_range()
  if other < first { return "the hour before is over" }
  if other > last { return "no later hour can be chosen" }

  // The minutes that are over can't change, so swapping unlike ones would add water or lose it.
  (plan, from) = (@river.plans[@selected], min(@hour, other))
  over = max(@river.now() - from, 0)
  if plan.flows(from, over) != plan.flows(from + 60, over) {
    return "that would change water that's already released"
  }

  none
}

// Returns whether that changed the selected dam's plan.
fn App.replan(edit self, proposed: Schedule) -> Bool {
  claim follows(@river, old @river, (old @river.plans).with_item_at(old @selected, proposed))
  claim @selected == old @selected and @offer == old @offer
  claim @history
    == if @river.plans == old @river.plans {
      old @history
    } else {
      old @history + [(old self).plans_ahead()]
    }

  var plans = copy @river.plans
  plans[@selected] = proposed
  @change_plans(plans)
}

// Follows `plans` from now on, in a way that can be undone. Returns whether anything changed.
fn App.change_plans(edit self, plans: [Schedule]) -> Bool {
  (before, to_undo) = (@river.plans, @plans_ahead())
  @follow(plans)
  if @river.plans == before { return false }
  @history.push(to_undo)
  true
}

// Each dam keeps its plan until its first row in the file, and nothing changes before now.
fn App.load_offer(edit self) {
  offer = @offer.take() else {
    @notice = "There's no new plan.csv to load."
    return
  }

  plans =
    List.filled_by(offer.steps.size, index => @river.plans[index].with_steps(offer.steps[index]))
  _ = @change_plans(plans)
  @plan_digest = offer.digest
  @notice = "Following plan.csv from now on."
}

fn App.undo(edit self) {
  plans = @history.pop() else {
    @notice = "There's nothing to undo."
    return
  }

  @follow(plans.schedules)
  @plan_digest = plans.digest
  @notice = "Undone from now on. What's already released stays released."
}

// Whether `river` is `before`, with nothing changed but that it follows `plans` from now on.
spec fn follows(river: Watch, before: Watch, plans: [Schedule]) -> Bool {
  river.chain == before.chain
    and river.observed == before.observed
    and river.present == before.present
    and river.past == before.past
    and every index, plan in river.plans {
      every minute: Minute {
        plan.flow_in(minute)
          == if index < plans.size and minute >= before.present.minute {
            plans[index].flow_in(minute)
          } else {
            before.plans[index].flow_in(minute)
          }
      }
    }
}

fn App.follow(edit self, plans: [Schedule]) {
  claim follows(@river, old @river, plans)

  for index, plan in plans {
    invariant follows(@river, old @river, plans[..index])

    @river.change_plan(index, plan)
  }

  (@outlooks, @after_advice) = look_ahead(@river, @selected)
}

// Returns the time until the start of the minute that's `due` minutes ahead.
pub fn App.time_until(self, due: Size) -> Duration {
  claim @clock + result == Moment.from_ms((@river.present.minute + due) * 60_000)

  units.start_of(@river.now() + due) - @clock
}

// Returns the local day and time of the minute that's `due` minutes ahead.
pub fn App.time_in(self, due: Size) -> Text { @time_of(@river.now() + due) }

// Returns the local day and time of any minute. Over 48 hours from now, that's with its date.
pub fn App.time_of(self, minute: Minute) -> Text {
  moment = units.start_of(minute)
  pattern = if (minute - @river.now()).abs() <= outlook.look_ahead {
    "%a %H:%M"
  } else if @local_zone.format("%Y", moment) == @local_zone.format("%Y", @clock) {
    "%d %b %H:%M"
  } else {
    "%d %b %Y %H:%M"
  }

  @local_zone.format(pattern, moment)
}

// Returns `outlooks` and `after_advice`.
fn look_ahead(river: Watch, selected: Size) -> (List<Outlook>, List<List<Passage>>) {
  outlooks = outlook.of_each_dam(river)
  after_advice = outlook.after_advice(river, outlooks, selected)
  (outlooks, after_advice)
}
