// headwater
//
// Follows releases down a chain of dams, and counts down to when each must generate, spill or hold
// back.
import cli
import io
import screen_io { ScreenIo }
import system
import terminal
import zone
import extra/term_ui as ui
import ./app { App, Rehearsal }
import ./sample
import ./units
import ./view

// Follows releases down a chain of dams.
data Options is cli.Cli {}

// How long the program has to finish after a signal such as SIGTERM.
const time_to_stop = 5s

const tick = 100ms

// Takes over the terminal, runs the view until it ends, and then puts the terminal back.
fn run_on_screen(edit state: App) -> ui.Ending {
  (ending, received) = terminal.full_screen(time_to_stop, screen => with ScreenIo = screen.io() {
    ui.run_without_undo(
      ui.Options { uses_mouse: false },
      (edit provider) => with ui.View = edit provider {
        if view.show(edit state) is some(request) { state.carry_out(request) }
        if ui.every("clock", tick) { state.rehearse_for(tick) }
      },
    )
  })

  // If a signal stopped the program, it exits by that signal once main has returned.
  if received is some(signal) { Signals.exit_with_signal(signal) }
  ending
}

fn main() -> u8 {
  _ = cli.read<Options>("headwater") catch e { return cli.report(e) }
  local_zone = zone.local(system.time_zone()) catch e { return io.report(1, "headwater: {e}") }
  river = sample.watch_sample() catch e { panic("the sample is valid, but {e.message}") }
  var state = App.new(river, units.start_of(river.now()), local_zone, Rehearsal {})
  ending = run_on_screen(edit state) catch e {
    return io.report(1, "headwater: can't use the terminal: {e}")
  }

  match ending {
    :quit => 0
    :interrupted => 130  // as a shell reports Ctrl-C
  }
}
