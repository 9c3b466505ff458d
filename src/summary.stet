// The selected dam's outages, outlook and advice, in sentences.
import extra/tui { Run, Style }
import ./app { App }
import ./dam { Limits, Passage }
import ./outlook { Move }
import ./paint { plain, too_high, too_low }
import ./status
import ./words

// Returns a run for each line.
pub fn lines(state: App) -> List<Run> {
  ahead = state.outlooks[state.selected]
  var runs = List<Run>()
  if ahead.gauged_spill > 0 {
    flow = words.setting(ahead.gauged_spill)
    text = "It's gauged as spilling {flow} m³/s, which the projection leaves out."
    runs.push(Run { text, style: too_high })
  }

  runs.push(outcome(state, "As planned", ahead.passages))
  moves = ahead.moves()
  if moves.is_empty() {
    trouble =
      outlook.first_low(ahead.passages, ahead.limits) else outlook.first_spill(ahead.passages)
    if trouble is not none {
      runs.push(Run { text: "No change to this dam's own plan would help." })
    }

    return runs
  }

  runs.push(Run { text: instruction(state, moves[0]), style: paint.advised })
  lead = if moves.size == 1 {
    "Then"
  } else {
    "With {(moves.size - 1).with_noun("later move", "later moves")}"
  }

  runs.push(outcome(state, lead, ahead.advised_passages()))
  if harm_downstream(state) is some(text) { runs.push(Run { text, style: too_low }) }
  runs
}

// Returns the sentence about the present or next stretch of reduced capacity, if there is one. It
// takes a second line if that's needed to fit in `width` columns.
pub fn outage_lines(state: App, width: Size) -> List<Run> {
  (now, ahead) = (state.river.now(), state.outlooks[state.selected])
  due = ahead.first_reduced() else return []
  (from, until) = state.river.observed.losses[state.selected].step_around(now + due)
  start = words.time_of(state, from else panic("every outage has a start"))
  end = until.map(minute => words.time_of(state, minute)) else "further notice"
  stretch =
    "{paint.outage_mark} {words.setting(ahead.left[due])} m³/s left from {start} until {end};"

  whole_plan = state.river.plans[state.selected].flows(now, outlook.look_ahead)
  cut = "plan cut by {words.volume(whole_plan.sum() - ahead.planned.sum())}."
  sentence = "{stretch} {cut}"
  texts: List<Text> = if tui.display_width(sentence) <= width {
    [sentence]
  } else {
    [stretch, "  {cut}"]
  }

  texts.map(text => Run { text, style: paint.outage })
}

fn outcome(state: App, lead: Str, passages: [Passage]) -> Run {
  var troubles = List<Text>(), style: Style = plain
  if outlook.first_low(passages, state.outlooks[state.selected].limits) is some(due) {
    troubles.push("is too low from {words.time_in(state, due)}")
    style = too_low
  }

  if outlook.first_spill(passages) is some(due) {
    troubles.push(
      "spills {words.volume(outlook.spilled(passages))} from {words.time_in(state, due)}"
    )
    style = too_high
  }

  // A reservoir can be outside its limits now, and yet have no trouble ahead.
  if troubles.is_empty() { troubles.push(status.without_harm(state, state.selected)) }

  Run { text: "{lead}, it {troubles.join(" and ")}.", style }
}

fn instruction(state: App, move: Move) -> Text {
  start = if move.from == 0 { "Now" } else { "By {words.time_in(state, move.from)}" }
  (action, change) = if move.is_more {
    ("generate up to", "more")
  } else {
    ("hold back to", "less")
  }

  "{start}, {action} {words.setting(move.furthest)} m³/s: {words.volume(move.volume)} {change}"
    + " by {words.time_in(state, move.until)}."
}

// Advice is for one dam alone, so this names the first one below that it would make worse.
fn harm_downstream(state: App) -> Text? {
  for index in state.selected + 1..state.outlooks.size {
    site = state.river.chain.dams[index]
    (before, after) = (state.outlooks[index].passages[..], state.after_advice[index][..])
    if sooner(outlook.first_spill(after), outlook.first_spill(before)) is some(due) {
      return "But {site.name} would then spill from {words.time_in(state, due)}, unless it acts too."
    }

    extra = outlook.spilled(after) - outlook.spilled(before)
    if extra > 0 {
      return "But {site.name} would then spill {words.volume(extra)} more."
    }

    low = sooner(outlook.first_low(after, site.limits), outlook.first_low(before, site.limits))
    if low is some(due) {
      return "But {site.name} would then be too low from {words.time_in(state, due)}, unless it acts too."
    }

    // It may be outside its limits as planned too, and still be worse off.
    for due in 0..after.size {
      if worsening(site.limits, before[due], after[due]) is some(harm) {
        return "But {site.name} would then {harm} from {words.time_in(state, due)}."
      }
    }
  }

  none
}

// Returns how a minute at a dam is worse than it was, other than by spilling.
fn worsening(limits: Limits, was: Passage, now: Passage) -> Text? {
  if now.released() < min(was.released(), limits.min_flow) {
    "run short of its minimum flow"
  } else if now.stored < min(was.stored, limits.lower) {
    "be further under its limit"
  } else if now.stored > max(was.stored, limits.upper) {
    "be further over its limit"
  } else {
    none
  }
}

// Returns `due` if `other` is later or never.
fn sooner(due: Size?, other: Size?) -> Size? {
  if due is some(at) and other is some(later) and later <= at { none } else { due }
}
