// The state of the screen, and what the scheduler can do to it. There are no ports here, so the
// caller says what time it is.
import zone { Zone }
import ./dam { Passage }
import ./outlook { Outlook }
import ./units
import ./watch { Watch }

pub table Speed | times: Int {
  real          | 1
  slow          | 60
  brisk         | 300
  fast          | 900
  fastest       | 3600
}

// A rehearsal has a clock of its own.
pub data Rehearsal { speed: Speed = :slow, is_paused: Bool = false }

// `outlooks` is worked out again whenever `river` changes, and so is `after_advice`, which is what
// would happen at each dam if the selected one took its advice.
pub type App {
  pub readonly river: Watch,
  pub readonly outlooks: List<Outlook> = [],
  pub readonly after_advice: List<List<Passage>> = [],
  pub readonly clock: Moment,
  pub readonly local_zone: Zone,
  pub readonly selected: Size = 0,
  pub rehearsal: Rehearsal?,
}

pub fn App.new(take river: Watch, clock: Moment, local_zone: Zone, rehearsal: Rehearsal?) -> App {
  var app = App { river, clock, local_zone, rehearsal }
  app.look_ahead()
  app
}

pub fn App.set_clock(edit self, clock: Moment) {
  @clock = clock
  minute = units.minute_of(clock)
  if minute <= @river.now() { return }

  @river.advance_to(minute)
  @look_ahead()
}

// Moves a rehearsal's clock on, for `elapsed` of real time.
pub fn App.rehearse_for(edit self, elapsed: Duration) {
  if @rehearsal is some(pace) and not pace.is_paused {
    @set_clock(@clock + elapsed * pace.speed.times)
  }
}

pub fn Rehearsal.change_speed(edit self, by: Int) {
  @speed = Speed.all[(Int(@speed) + by).clamp(0, Speed.all.size - 1)]
}

pub fn App.move_selection(edit self, by: Int) {
  @selected = (@selected + by).clamp(0, @outlooks.size - 1)
  @after_advice = outlook.after_advice(@river, @outlooks, @selected)
}

// Returns the time until the start of the minute that's `due` minutes ahead.
pub fn App.time_until(self, due: Size) -> Duration { units.start_of(@river.now() + due) - @clock }

// Returns the local day and time of the minute that's `due` minutes ahead.
pub fn App.time_in(self, due: Size) -> Text {
  @local_zone.format("%a %H:%M", units.start_of(@river.now() + due))
}

fn App.look_ahead(edit self) {
  @outlooks = outlook.of_each_dam(@river)
  @after_advice = outlook.after_advice(@river, @outlooks, @selected)
}
