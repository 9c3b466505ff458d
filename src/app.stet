// The state of the screen, and what the scheduler can do to it. There are no ports here, so the
// caller says what time it is.
import zone { Zone }
import ./dam { Passage }
import ./outlook { Outlook }
import ./schedule { Schedule, Step }
import ./units { Flow, Minute }
import ./watch { Observed, Watch }

pub table Speed | times: Int {
  real          | 1
  slow          | 60
  brisk         | 300
  fast          | 900
  fastest       | 3600
}

// A rehearsal has a clock of its own.
pub data Rehearsal { speed: Speed = :slow, is_paused: Bool = false }

// A change to the plans that the scheduler has asked for.
pub type Request = raise_hour | lower_hour | take_advice | load_offer | undo

// A version of plan.csv that hasn't been loaded, with the steps of each dam.
pub data Offer { steps: List<List<Step>>, digest: Text }

// `outlooks` is worked out again whenever `river` changes, and so is `after_advice`, which is what
// would happen at each dam if the selected one took its advice. `hour` is the start of the hour
// whose plan the keys change, and `history` has the plans from before each change.
pub type App {
  pub readonly river: Watch,
  pub readonly outlooks: List<Outlook>,
  pub readonly after_advice: List<List<Passage>>,
  pub readonly clock: Moment,
  pub readonly local_zone: Zone,
  pub readonly selected: Size = 0,
  pub readonly hour: Minute,
  pub rehearsal: Rehearsal?,
  pub notice: Text = "",
  pub warnings: List<Text> = [],
  pub plan_digest: Text = "",
  pub offer: Offer? = none,
  history: List<List<Schedule>> = [],
}
  // What's shown of the future is never out of date.
  claim outlook.are_current(@outlooks, @river) and @selected < @outlooks.size
  claim @after_advice == outlook.after_advice(@river, @outlooks, @selected)

pub fn App.new(take river: Watch, clock: Moment, local_zone: Zone, rehearsal: Rehearsal?) -> App {
  hour = hour_of(river.now(), local_zone)
  (outlooks, after_advice) = look_ahead(river, 0)
  App { river, outlooks, after_advice, clock, local_zone, hour, rehearsal }
}

pub fn App.set_clock(edit self, clock: Moment) {
  @clock = clock
  minute = units.minute_of(clock)
  if minute <= @river.now() { return }

  @river.advance_to(minute)
  (@outlooks, @after_advice) = look_ahead(@river, @selected)
  @move_hour(0)
}

pub fn App.observe(edit self, take observed: Observed) {
  @river.observe(observed)
  (@outlooks, @after_advice) = look_ahead(@river, @selected)
}

// Moves a rehearsal's clock on, for `elapsed` of real time.
pub fn App.rehearse_for(edit self, elapsed: Duration) {
  if @rehearsal is some(pace) and not pace.is_paused {
    @set_clock(@clock + elapsed * pace.speed.times)
  }
}

pub fn Rehearsal.change_speed(edit self, by: Int) {
  @speed = Speed.all[(Int(@speed) + by).clamp(0, Speed.all.size - 1)]
}

pub fn App.move_selection(edit self, by: Int) {
  @selected = (@selected + by).clamp(0, @outlooks.size - 1)
  @after_advice = outlook.after_advice(@river, @outlooks, @selected)
}

// The chosen hour stays between the present one and the end of the outlook.
pub fn App.move_hour(edit self, by: Int) {
  first = hour_of(@river.now(), @local_zone)
  @hour = (@hour + 60 * by).clamp(first, first + outlook.look_ahead - 60)
}

// Returns what's left of the chosen hour, in minutes from now.
pub fn App.chosen_minutes(self) -> (Size, Size) {
  (max(@hour - @river.now(), 0), @hour + 60 - @river.now())
}

// Returns the start of the hour on the local clock, which needn't be a whole hour in UTC.
fn hour_of(minute: Minute, local_zone: Zone) -> Minute {
  minute - local_zone.to_local(units.start_of(minute)).time.minute
}

pub fn App.carry_out(edit self, request: Request) {
  name = @river.chain.dams[@selected].name
  match request {
    :raise_hour => @notice = if @replan(@nudged(1)) { "" } else { "The turbines are flat out." }
    :lower_hour => @notice = if @replan(@nudged(-1)) { "" } else { "That's the minimum flow." }
    :take_advice => {
      is_changed = @replan(outlook.advised_plan(@river, @outlooks, @selected))
      @notice = if is_changed { "{name} follows the advice." } else { "{name} has no advice." }
    }
    :load_offer => @load_offer()
    :undo => @undo()
  }
}

// Returns the selected dam's plan, with the chosen hour moved by `steps`, as far as the dam allows.
fn App.nudged(self, steps: Int) -> Schedule {
  limits = @river.chain.dams[@selected].limits
  (from, until) = @chosen_minutes()
  flows: List<Flow> = @outlooks[@selected].planned[from..until].map(flow => {
    (flow + steps * step_for(limits.capacity)).clamp(limits.min_flow, limits.capacity)
  })

  @river.plans[@selected].with_flows(@river.now() + from, flows)
}

// Returns a power of ten, in m³/s, that takes at least ten presses to cross a dam's range.
fn step_for(capacity: Flow) -> Int {
  var step = units.flow_of(0.001)
  while step * 100 <= capacity { step *= 10 }
  step
}

// Returns whether that changed the selected dam's plan.
fn App.replan(edit self, proposed: Schedule) -> Bool {
  var plans = copy @river.plans
  plans[@selected] = proposed
  @change_plans(plans)
}

// Follows `plans` from now on, in a way that can be undone. Returns whether anything changed.
fn App.change_plans(edit self, plans: [Schedule]) -> Bool {
  before = @river.plans
  @follow(plans)
  if @river.plans == before { return false }
  @history.push(before)
  true
}

// Each dam keeps its plan until its first row in the file, and nothing changes before now.
fn App.load_offer(edit self) {
  offer = @offer.take() else {
    @notice = "There's no new plan.csv to load."
    return
  }

  plans =
    List.filled_by(offer.steps.size, index => @river.plans[index].with_steps(offer.steps[index]))
  _ = @change_plans(plans)
  @plan_digest = offer.digest
  @notice = "Following plan.csv from now on."
}

fn App.undo(edit self) {
  plans = @history.pop() else {
    @notice = "There's nothing to undo."
    return
  }

  @follow(plans)
  @notice = "Undone from now on. What's already released stays released."
}

fn App.follow(edit self, plans: [Schedule]) {
  for index, plan in plans { @river.change_plan(index, plan) }
  (@outlooks, @after_advice) = look_ahead(@river, @selected)
}

// Returns the time until the start of the minute that's `due` minutes ahead.
pub fn App.time_until(self, due: Size) -> Duration {
  claim @clock + result == Moment.from_ms((@river.present.minute + due) * 60_000)

  units.start_of(@river.now() + due) - @clock
}

// Returns the local day and time of the minute that's `due` minutes ahead.
pub fn App.time_in(self, due: Size) -> Text {
  @local_zone.format("%a %H:%M", units.start_of(@river.now() + due))
}

// Returns `outlooks` and `after_advice`.
fn look_ahead(river: Watch, selected: Size) -> (List<Outlook>, List<List<Passage>>) {
  outlooks = outlook.of_each_dam(river)
  after_advice = outlook.after_advice(river, outlooks, selected)
  (outlooks, after_advice)
}
