// Draws the screen with no terminal, and reads its parts back.
import extra/term_ui as ui
import ./app { App }
import ./status { Status }
import ./view

pub const right = "\x1b[C"
pub const left = "\x1b[D"
pub const down = "\x1b[B"
pub const up = "\x1b[A"

// Returns the text on the screen after these keys are typed.
pub fn screen(edit state: App, keys: Str = "", size: (Int, Int) = (80, 24)) -> Text {
  var session = ui.Session.new(size)
  session.send_keys(keys)
  session
    .render((edit provider) => with ui.View = edit provider {
      if view.show(edit state) is some(request) { state.carry_out(request) }
    })
    .text()
}

pub fn line_with(text: Str, part: Str) -> Text {
  text.lines().first_where(line => line.contains(part)) else panic("no {part} in {text}")
}

pub fn selected_row(edit state: App, keys: Str = "") -> Text {
  line_with(screen(edit state, keys), "▸")
}

// The selected dam's level, and all that comes after its bar.
pub fn figures(text: Str) -> Text {
  (start, rest) = line_with(text, "▸").cut_text("▕")
  "{start.words().last() else ""} {rest?.split_text("▏").last()?.words().list().join(" ") else ""}"
}

pub fn off_plan_lines(text: Str) -> List<Text> {
  text.lines().filter(line => line.contains(": gauged ")).map(line => "{line.trim()}")
}

// The columns of the chart's axis that are marked as out.
pub fn marked_columns(edit state: App) -> List<Int> {
  cells = line_with(screen(edit state), "↑").char_list()
  List.filled_by(cells.size, x => x).filter(x => cells[x] == '×')
}

pub fn outage_sentence(edit state: App, keys: Str = "") -> Text? {
  screen(edit state, keys)
    .lines()
    .first_where(line => line.contains(" left from "))
    .map(line => "{line.trim()}")
}

// The words for the first minute of a dam's advice, if it spills or is too low in that.
pub fn harm_words(state: App, index: Size) -> Text? {
  passage = state.outlooks[index].advised[0].passage
  if passage.spill > 0 { return "SPILL NOW" }
  if passage.stored < state.river.chain.dams[index].limits.lower { "UNDER LIMIT NOW" } else { none }
}

// What a dam's advice calls for in its row: a countdown, or else harm that's under way.
pub fn outlook_words(state: App, index: Size) -> Text? {
  status.countdown(state.outlooks[index]).map(alert => Status.countdown(alert).run(state).text)
    else harm_words(state, index)
}
