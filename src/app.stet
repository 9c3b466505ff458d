// The state of the screen, and what the scheduler can do to it. There are no ports here, so the
// caller says what time it is.
import zone { Zone }
import ./dam { Passage }
import ./flow_file
import ./kept { Plans }
import ./outlook { Outlook }
import ./schedule { Schedule, Step }
import ./units { Flow, Minute }
import ./watch { Observed, Watch }

part requests

pub table Speed | times: Int {
  real          | 1
  slow          | 60
  brisk         | 300
  fast          | 900
  fastest       | 3600
}

// A rehearsal has a clock of its own.
pub data Rehearsal { speed: Speed = :slow, is_paused: Bool = false }

// A version of plan.csv that hasn't been loaded, with the steps of each dam.
pub data Offer { steps: List<List<Step>>, digest: Text }

// `outlooks` is worked out again whenever `river` changes, and so is `after_advice`, which is what
// would happen at each dam if the selected one took its advice. `hour` is the start of the hour
// whose plan the keys change, and `history` has the plans that lay ahead before each change.
pub type App {
  pub readonly river: Watch,
  pub readonly outlooks: List<Outlook>,
  pub readonly after_advice: List<List<Passage>>,
  pub readonly clock: Moment,
  pub readonly local_zone: Zone,
  pub readonly selected: Size = 0,
  pub readonly hour: Minute,
  pub rehearsal: Rehearsal?,
  pub notice: Text = "",
  pub warnings: List<Text> = [],
  pub plan_digest: Text = "",
  pub offer: Offer? = none,
  history: List<Plans> = [],
}
  // What's shown of the future is never out of date.
  claim outlook.are_current(@outlooks, @river) and @selected < @outlooks.size
  claim @after_advice == outlook.after_advice(@river, @outlooks, @selected)

  // The plans change only by request, and what's observed only by news.
  claim every method except [
    carry_out,
    step_hour,
    swap_hour,
    take_advice,
    load_offer,
    undo,
    replan,
    change_plans,
    put_in_force,
  ] {
    @river.plans == old @river.plans and @history == old @history
  }
  claim every method except [observe] { @river.observed == old @river.observed }

pub fn App.new(take river: Watch, clock: Moment, local_zone: Zone, rehearsal: Rehearsal?) -> App {
  hour = hour_of(river.now(), local_zone)
  (outlooks, after_advice) = foresee(river, 0)
  App { river, outlooks, after_advice, clock, local_zone, hour, rehearsal }
}

pub fn App.plans(self) -> Plans { Plans { schedules: @river.plans, digest: @plan_digest } }

pub fn App.set_clock(edit self, clock: Moment) {
  @clock = clock
  minute = units.minute_of(clock)
  if minute <= @river.now() { return }

  @river.advance_to(minute)
  (@outlooks, @after_advice) = foresee(@river, @selected)
  @move_hour(0)
}

pub fn App.observe(edit self, take observed: Observed) {
  @river.observe(observed)
  (@outlooks, @after_advice) = foresee(@river, @selected)
}

// Moves a rehearsal's clock on, for `elapsed` of real time.
pub fn App.rehearse_for(edit self, elapsed: Duration) {
  if @rehearsal is some(pace) and not pace.is_paused {
    @set_clock(@clock + elapsed * pace.speed.times)
  }
}

pub fn Rehearsal.change_speed(edit self, by: Int) {
  @speed = Speed.all[(Int(@speed) + by).clamp(0, Speed.all.size - 1)]
}

pub fn App.move_selection(edit self, by: Int) {
  @selected = (@selected + by).clamp(0, @outlooks.size - 1)
  @after_advice = outlook.after_advice(@river, @outlooks, @selected)
}

pub fn App.move_hour(edit self, by: Int) {
  (first, last) = @hour_range()
  @hour = (@hour + 60 * by).clamp(first, last)
}

// Returns the first and last hours that can be chosen: the present one, and the outlook's last.
fn App.hour_range(self) -> (Minute, Minute) {
  first = hour_of(@river.now(), @local_zone)
  (first, first + outlook.look_ahead - 60)
}

// Returns what's left of the chosen hour, in minutes from now.
pub fn App.chosen_minutes(self) -> (Size, Size) {
  (max(@hour - @river.now(), 0), @hour + 60 - @river.now())
}

// Returns the start of the hour on the local clock, which needn't be a whole hour in UTC.
fn hour_of(minute: Minute, local_zone: Zone) -> Minute {
  minute - local_zone.to_local(units.start_of(minute)).time.minute
}

pub spec fn App.has_fit_offer(self) -> Bool {
  if @offer is some(offer) { flow_file.are_in_range(offer.steps, @river.chain) } else { true }
}

// Returns the time until the start of the minute that's `due` minutes ahead.
pub fn App.time_until(self, due: Size) -> Duration {
  claim @clock + result == Moment.from_ms((@river.present.minute + due) * 60_000)

  units.start_of(@river.now() + due) - @clock
}

// Returns `outlooks` and `after_advice`.
fn foresee(river: Watch, selected: Size) -> (List<Outlook>, List<List<Passage>>) {
  outlooks = outlook.of_each_dam(river)
  after_advice = outlook.after_advice(river, outlooks, selected)
  (outlooks, after_advice)
}
