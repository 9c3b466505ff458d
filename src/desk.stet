// Connects the state of the screen to the clock and to the river's folder.
import zone { Zone }
import extra/term_ui as ui
import ./app { App, Rehearsal }
import ./folder { Folder }
import ./river { Problem }
import ./sample
import ./units
import ./view
import ./watch { Watch }

const clock_interval = 100ms
const file_interval = 1s

// The sample river has no folder.
pub type Desk { state: App, files: Folder? }

pub fn Desk.for_sample(local_zone: Zone) -> Desk {
  followed = sample.watch_sample() catch e { panic("the sample is valid, but {e.message}") }
  state = App.new(followed, units.start_of(followed.now()), local_zone, Rehearsal {})
  Desk { state, files: none }
}

// Follows the real clock, unless there's a time to rehearse from.
pub fn Desk.open(path: Path, rehearse_from: Moment?, local_zone: Zone) -> Desk {
  var files = Folder.open(path)
  clock = rehearse_from else Clock.now()
  now = units.minute_of(clock)
  if now < files.chain.start {
    fail Problem { message: "the river doesn't start until {units.start_of(files.chain.start)}" }
  }

  observed = files.first_observed()
  followed = Watch.new(files.chain, files.first_plans(), observed, now)
  var state = App.new(followed, clock, local_zone, rehearse_from.map(_ => Rehearsal {}))
  state.warnings = files.warnings()
  Desk { state, files }
}

// One pass of the interface.
pub fn Desk.show(edit self) {
  if view.show(edit @state) is some(request) {
    // A minute may have ended since the last tick, and its water is no longer the plan's to change.
    @follow_clock()
    @state.carry_out(request)
  }

  if ui.every("clock", clock_interval) {
    @follow_clock()
    @state.rehearse_for(clock_interval)
  }

  if ui.every("files", file_interval) { @follow_files() }
}

fn Desk.follow_clock(edit self) {
  if @state.rehearsal is none { @state.set_clock(Clock.now()) }
}

fn Desk.follow_files(edit self) {
  edit files = @files else return
  if files.news(@state.river.observed) is some(observed) { @state.observe(observed) }
  @state.warnings = files.warnings()
}
