// headwater [FOLDER] [--rehearse TIME]
//
// Follows releases down a chain of dams, and counts down to when each must generate, spill or hold
// back.
import cli
import io
import screen_io { ScreenIo }
import system
import terminal
import time
import zone
import extra/term_ui as ui
import ./desk { Desk }

// Follows releases down the chain of dams that FOLDER describes, or rehearses a sample river.
data Options {
  folder: cli.File?,
  rehearse: time.Timestamp?,  // run a faster clock from a time like 2027-04-12T06:00:00Z
} where rehearse is none or folder is not none, "--rehearse needs a FOLDER"

Options is cli.Cli { folder as "FOLDER", rehearse as "--rehearse TIME" }

// How long the program has to finish after a signal such as SIGTERM.
const time_to_stop = 5s

// Takes over the terminal, runs the view until it ends, and then puts the terminal back.
fn run_on_screen(edit scheduler: Desk) -> ui.Ending {
  options = ui.Options { uses_mouse: false }
  (ending, received) = terminal.full_screen(time_to_stop, screen => with ScreenIo = screen.io() {
    ui.run_without_undo(options, (edit provider) => with ui.View = edit provider {
      scheduler.show()
    })
  })

  // If a signal stopped the program, it exits by that signal once main has returned.
  if received is some(signal) { Signals.exit_with_signal(signal) }
  ending
}

fn open_desk(options: Options, local_zone: zone.Zone) -> Desk {
  folder = options.folder else return Desk.for_sample(local_zone)
  Desk.open(folder.path(), options.rehearse.map(from => from.moment()), local_zone)
}

pub fn main() -> u8 {
  options = cli.read<Options>("headwater") catch e { return cli.report(e) }
  local_zone = zone.local(system.time_zone()) catch e { return io.report(1, "headwater: {e}") }
  var scheduler = open_desk(options, local_zone) catch e {
    return io.report(1, "headwater: {system.unquoted_line(e.message)}")
  }

  ending = run_on_screen(edit scheduler) catch e {
    return io.report(1, "headwater: can't use the terminal: {e}")
  }

  scheduler.settle_record() catch e {
    problem = system.unquoted_line(e.message)
    return io.report(1, "headwater: kept-plan.json may hold a change that wasn't made: {problem}")
  }

  match ending {
    :quit => 0
    :interrupted => 130  // as a shell reports Ctrl-C
  }
}
