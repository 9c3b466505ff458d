// Connects the state of the screen to the clock and to the river's folder.
import zone { Zone }
import extra/term_ui as ui
import ./app { App, Rehearsal, Request }
import ./folder { Folder }
import ./inputs { Inputs }
import ./problem { Problem }
import ./sample
import ./units
import ./view
import ./watch { Watch }

const clock_interval = 100ms
const file_interval = 1s

data Files { folder: Folder, inputs: Inputs }

// The sample river has no files.
pub type Desk { state: App, files: Files? }
  // A plan.csv is only on offer if this river's dams can keep to it.
  claim @state.has_fit_offer()
  claim if @files is some(files) {
    files.folder.chain == @state.river.chain and files.inputs.chain == @state.river.chain
  }

  // The river is never swapped for one with another past.
  claim every method {
    @state.river.chain == old @state.river.chain
      and @state.river.present.minute >= old @state.river.present.minute
      and watch.same_plans_before(
        old @state.river.plans,
        @state.river.plans,
        old @state.river.present.minute,
      )
  }

spec fn Desk.is_live(self) -> Bool { @state.rehearsal is none and @files is not none }

pub fn Desk.for_sample(local_zone: Zone) -> Desk {
  followed = sample.watch_sample() catch e { panic("the sample is valid, but {e.message}") }
  state = App.new(followed, units.start_of(followed.now()), local_zone, Rehearsal {})
  Desk { state, files: none }
}

// Follows the real clock, unless there's a time to rehearse from. A rehearsal saves nothing.
pub fn Desk.open(path: Path, rehearse_from: Moment?, local_zone: Zone) -> Desk {
  // It starts from the plans that were kept. If it's live, they're saved before any water follows
  // them.
  claim if succeeds {
    any Folder.first_plans(_) returned found { found.schedules == result.state.river.plans }
  }

  claim if succeeds and rehearse_from is none {
    result.is_live()
      and any Folder.keep(_, saved) returned _ { saved.schedules == result.state.river.plans }
  }

  var home = Folder.open(path), watched = Inputs.new(path, home.chain)
  clock = rehearse_from else Clock.now()
  now = units.minute_of(clock)
  if now < home.chain.start {
    fail Problem { message: "the river doesn't start until {units.start_of(home.chain.start)}" }
  }

  if rehearse_from is none { home.take_charge() }
  plans = home.first_plans()
  observed = watched.first_observed()
  if rehearse_from is none { home.keep(plans) }

  followed = Watch.new(home.chain, plans.schedules, observed, now)
  var state = App.new(followed, clock, local_zone, rehearse_from.map(_ => Rehearsal {}))
  state.plan_digest = plans.digest
  var desk = Desk { state, files: Files { folder: home, inputs: watched } }
  desk.poll_files()
  desk
}

// One pass of the interface.
pub fn Desk.show(edit self) {
  // When it's live, no plan comes into force without being saved.
  claim if (old self).is_live() and @state.river.plans != old @state.river.plans {
    any Folder.keep(_, saved) returned _ { saved.schedules == @state.river.plans }
  }

  if view.show(edit @state) is some(request) {
    @carry_out(request)
    @poll_offer()
  }

  if ui.every("clock", clock_interval) {
    @read_clock()
    @state.rehearse_for(clock_interval)
  }

  if ui.every("files", file_interval) { @poll_files() }
}

// A change takes effect only once it's saved, so that a restart finds the same past.
fn Desk.carry_out(edit self, request: Request) {
  claim if (old self).is_live() and @state.river.plans != old @state.river.plans {
    last Folder.keep(_, saved) returned _ and saved.schedules == @state.river.plans
  }

  claim if old @state.rehearsal is not none { Folder.keep never called }

  // The plan can't be changed for a minute that the clock has already left.
  claim if old @state.rehearsal is none {
    any Clock.now() returned time {
      watch.same_plans_before(old @state.river.plans, @state.river.plans, units.minute_of(time))
    }
  }

  // A minute may have ended since the last tick, and its water is no longer the plan's to change.
  @read_clock()
  var changed = copy @state
  changed.carry_out(request)
  if @state.rehearsal is none and changed.plans() != @state.plans() and edit @files is some(files) {
    files.folder.keep(changed.plans()) catch e {
      @state.notice = "Not changed, since it can't be saved: {e.message}"
      return
    }
  }

  @state = changed
}

fn Desk.read_clock(edit self) {
  if @state.rehearsal is none { @state.set_clock(Clock.now()) }
}

fn Desk.poll_offer(edit self) {
  if edit @files is some(files) {
    files.inputs.update_offer(edit @state.offer, @state.plan_digest)
  }
}

fn Desk.poll_files(edit self) {
  @poll_offer()
  edit files = @files else return
  if files.inputs.news(@state.river.observed) is some(observed) { @state.observe(observed) }
  @state.warnings = files.inputs.warnings()
  {
    files.folder.check_charge()
    @settle_record()
  } catch e {
    @state.warnings.push("Can't save: {e.message}")
  }
}

// A save that failed may still have replaced the record, and a restart would then put a change in
// force that was never made. This writes the real plans over it.
pub fn Desk.settle_record(edit self) {
  claim if succeeds and @files is some(files) { not files.folder.is_in_doubt }

  if edit @files is some(files) and files.folder.is_in_doubt { files.folder.keep(@state.plans()) }
}
