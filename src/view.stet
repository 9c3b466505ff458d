// How the screen is laid out, and what each key does.
import bytes { encode_to, try_decode }
import extra/term_ui as ui
import extra/tui { Run }
import ./app { App, Request }
import ./chart
import ./outlook { Alert }
import ./overview
import ./paint { faint, strong }
import ./status { Status }
import ./summary
import ./watch { Departure }
import ./words

const notice_seconds = 4
const full_width = 80

// `=` shares a key with `+`, and saves holding Shift.
const request_keys: List<(Char, Request)> = [
  ('+', :raise_hour),
  ('=', :raise_hour),
  ('-', :lower_hour),
  ('[', :swap_earlier),
  (']', :swap_later),
  ('a', :take_advice),
  ('l', :load_offer),
  ('u', :undo),
]

// This runs again after every key or timer, so the state changes only inside a handler. A change
// to a plan is returned, for the caller to carry out.
pub fn show(edit state: App) -> Request? {
  claim state.river == old state.river
    and (state.rehearsal is none) == (old state.rehearsal is none)

  title(state)
  ui.with_size((columns, rows) => {
    if columns < full_width { return countdowns(state) }

    dams(state, rows)
    chart_title(state)
    ui.canvas((edit frame) => chart.draw(edit frame, state))

    // There's always room for advice, so that the chart doesn't jump as that comes and goes. The
    // sentences about an outage and a gauged spill take rows from the chart only if they have to.
    lines = summary.outage_lines(state, columns) + summary.lines(state)
    ui.column(height: :fixed(max(lines.size, 4)), () => {
      for line in lines { ui.label(line.text, style: line.style) }
    })
  })

  if off_plan_warning(state) is some(warning) { ui.label(warning, style: paint.warning) }
  for warning in state.warnings { ui.label(warning, style: paint.warning) }
  if state.offer is not none {
    ui.label("plan.csv has changed. Press l to follow it from now on.", style: paint.warning)
  }

  books(state)
  last_line(edit state)
  keys(edit state)
}

fn keys(edit state: App) -> Request? {
  if ui.is_pressed(:up) { state.move_selection(-1) }
  if ui.is_pressed(:down) { state.move_selection(1) }
  if ui.is_pressed(:left) { state.move_hour(-1) }
  if ui.is_pressed(:right) { state.move_hour(1) }
  if ui.is_pressed(:char('q')) { ui.quit() }
  if edit state.rehearsal is some(pace) {
    if ui.is_pressed(:char(' ')) { pace.is_paused = not pace.is_paused }
    if ui.is_pressed(:char('<')) { pace.change_speed(-1) }
    if ui.is_pressed(:char('>')) { pace.change_speed(1) }
  }

  var request: Request? = none
  for (key, asked) in request_keys {
    if ui.is_pressed(:char(key)) { request = asked }
  }

  request
}

// The answer to the last key, for a few seconds, and otherwise the list of keys.
fn last_line(edit state: App) {
  if not state.notice.is_empty() {
    // A timer would run from the key, and could be over before a slow save is. Beats that are
    // missed don't count, and a new notice starts from none.
    notice = copy state.notice
    ui.with_state("notice", notice, 0, try_decode<Int>, encode_to<Int>, (edit beats) => {
      ui.label(notice, style: strong)
      if ui.every("beat", 1s) {
        beats += 1
        if beats == notice_seconds { state.notice.clear() }
      }
    })

    return
  }

  pace = if state.rehearsal is none { "" } else { "space pause  <> speed  " }
  ui.label("↑↓ dam  ←→ hr  +- flow  [] move  a advice  u undo  {pace}q quit", style: faint)
}

fn title(state: App) {
  pace = match state.rehearsal {
    none => "live"
    some(rehearsal) if rehearsal.is_paused => "rehearsal, paused"
    some(rehearsal) => "rehearsal ×{rehearsal.speed.times}"
  }

  ui.row(gap: 2, () => {
    ui.label(state.river.chain.name, style: strong, width: :fill)
    ui.label("flows in m³/s", style: faint)
    ui.label(pace, style: tui.Style { color: :magenta })
    ui.label(state.local_zone.format("%a %d %b %H:%M:%S %Z", state.clock), style: strong)
  })
}

// A countdown that's cut off would read as another time, so a narrow screen shows little else.
fn countdowns(state: App) {
  ui.label("Widen to {full_width} columns for the river.", style: faint)
  for index, site in state.river.chain.dams {
    ui.row(gap: 1, () => {
      if state.outlooks[index].first_reduced() is not none {
        ui.label(paint.outage_mark, style: paint.outage)
      }

      ui.label(site.name, style: tui.Style { reverse: index == state.selected }, width: :fill)
      if status.headline(state, index) is some(run) { ui.styled_text([run], wraps: false) }
    })
  }
}

// The dams take about half of `rows`, and scroll if they don't fit in that.
fn dams(state: App, rows: Size) {
  total = state.outlooks.size
  room = max((rows - 4) / 2, 2)
  wave_rows = if 3 * total <= room { 2 } else { 1 }
  count = if 2 * total <= room { total } else { max((room - 1) / 2, 1) }
  first = (state.selected - count / 2).clamp(0, total - count)
  ui.canvas(height: :fixed(1 + count * (1 + wave_rows)), (edit frame) => {
    overview.draw(edit frame, state, first, count, wave_rows)
  })

  if count < total { hidden_dams(state, first, count) }
}

// A deadline mustn't pass unseen because its dam is scrolled away, so the line names the one whose
// status comes first, or the uppermost of equals.
fn hidden_dams(state: App, first: Size, count: Size) {
  var hidden = List<(Text, Status)>()
  for index, site in state.river.chain.dams {
    if first <= index < first + count { continue }
    if status.of_dam(state, index) is some(said) { hidden.push((site.name, said)) }
  }

  var runs: List<Run> = [Run { text: "  {state.outlooks.size - count} more", style: faint }]
  if hidden.min_by(each => each.1.order()) is some((name, said)) {
    runs.push(Run { text: ", {said.lead()} {tui.truncate(name, 20)}: ", style: faint })
    runs.push(said.run(state))
  }

  ui.styled_text(runs, wraps: false)
}

// Of the dams that are off plan, this is about the one whose trouble would come soonest.
fn off_plan_warning(state: App) -> Text? {
  var found = List<(Text, Departure, Alert?)>()
  for index, site in state.river.chain.dams {
    flows = state.river.departure(index) else continue
    found.push((site.name, flows, state.outlooks[index].first_harm_at(flows)))
  }

  (name, flows, trouble) = try found.min_by(each => each.2?.due else outlook.look_ahead)
  ending = match trouble {
    some(first) if first.kind is :spill => "; would spill from {words.time_in(state, first.due)}"
    some(first) => "; would be too low from {words.time_in(state, first.due)}"
    none => ""
  }

  rest =
    ": gauged {words.setting(flows.measured)} m³/s, plan {words.setting(flows.planned)}{ending}."
  tui.truncate(name, full_width - tui.display_width(rest)) + rest
}

fn chart_title(state: App) {
  site = state.river.chain.dams[state.selected]
  (from, until) = state.chosen_minutes()
  planned = state.outlooks[state.selected].planned[from..until]
  most = state.outlooks[state.selected].left[from..until].max() else panic("the hour isn't over")
  allowed = words.setting_range([site.limits.min_flow, most])
  ui.canvas(height: :fixed(1), (edit frame) => {
    frame.put(0, 0, "─".repeat(frame.columns), faint)
    frame.put(1, 0, " {tui.truncate(site.name, 20)} ", strong)
    frame.append(" {words.time_in(state, from)} plan {words.setting_range(planned)} ", paint.chosen)
    frame.append(" may be {allowed} ", faint)
    frame.append(" ⠒ planned", paint.water)
    frame.append(" ⠒ advised ", paint.advised)
  })
}

fn books(state: App) {
  now = state.river.present
  sign = if now.corrected < 0 { "-" } else { "+" }
  ui.label(
    "hm³: {words.hectometres(now.entered)} in {sign} {words.hectometres(now.corrected.abs())} gauged"
      + " = {words.hectometres(now.stored())} stored"
      + " + {words.hectometres(now.in_transit())} in transit"
      + " + {words.hectometres(now.passed)} passed",
    style: faint,
  )
}
