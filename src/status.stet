// What a dam says of itself, and what comes first: in its row, in the line about dams that are
// scrolled away, and in the sentence under the chart.
import extra/tui { Run, Style }
import ./advice
import ./app { App }
import ./outlook { Alert, Kind, Outlook }
import ./watch { Watch }
import ./words

// A countdown comes before any condition.
pub type Status = countdown(Alert) | present(Condition)

table label(kind: Kind) -> (Str, tui.Color) {
  :generate  => ("GENERATE", :green)
  :hold_back => ("HOLD BACK", :yellow)
  :spill     => ("SPILL", :red)
  :run_low   => ("UNDER LIMIT", :red)
}

// What can be wrong with a dam now. A lower `rank` is more pressing. One that `is_timed` is harm in
// the river's present minute, and is worded as a countdown to that. So it ends in NOW, unless the
// clock has been set back.
pub table Condition | text: Str         | color: tui.Color | rank: Int | is_timed: Bool {
  spilling          | "SPILL"           | :red             | 1         | true
  staying_low       | "UNDER LIMIT"     | :red             | 2         | true
  over              | "OVER LIMIT NOW"  | :red             | 3         | false
  under             | "UNDER LIMIT NOW" | :red             | 3         | false
  check_level       | "CHECK LEVEL"     | :yellow          | 4         | false
  off_plan          | "OFF PLAN"        | :yellow          | 5         | false
}

// Of several dams, the one for which this is least comes first.
pub fn Status.order(self) -> (Int, Int) {
  match self {
    :countdown(alert) => (0, alert.due)
    :present(condition) => (condition.rank, 0)
  }
}

// Returns a dam's countdown, or else its most pressing condition.
pub fn of_dam(state: App, index: Size) -> Status? {
  require index < state.outlooks.size

  spec ahead = state.outlooks[index]

  // Harm that's under way is given, unless there's a countdown.
  claim if countdown(ahead) is none {
    if starts_spilling(ahead) {
      result == Status.present(:spilling)
    } else {
      starts_low(ahead) == (result == Status.present(:staying_low))
        and result != Status.present(:spilling)
    }
  }

  if countdown(state.outlooks[index]) is some(alert) { return :countdown(alert) }
  if harm_under_way(state.outlooks[index]) is some(harm) { return :present(harm) }
  if level_condition(state.river, index) is some(level) { return :present(level) }
  if state.river.departure(index) is not none { :present(:off_plan) } else { none }
}

fn harm_under_way(ahead: Outlook) -> Condition? {
  if ahead.gauged_spill > 0 { return :spilling }

  harm = try ahead.harm_in((try ahead.advised.first()).passage)
  if harm is :spill { :spilling } else { :staying_low }
}

fn level_condition(river: Watch, index: Size) -> Condition? {
  match river.breach(index) {
    some(:over) => :over
    some(:under) => :under
    none => if river.is_level_in_doubt(index) { :check_level } else { none }
  }
}

// Returns the first deadline, or harm before it that advice can't avert. For a reservoir that's too
// low or spilling already, it's the deadline or nothing.
pub fn countdown(ahead: Outlook) -> Alert? {
  require ahead.planned.size == ahead.advised.size
  claim never panics

  spec is_harmed = starts_low(ahead) or starts_spilling(ahead)
  claim if is_harmed and result is some(alert) { alert.kind is :generate | :hold_back }

  // Nothing that's to be done is passed over, whatever is happening already.
  claim every at in 0..(result?.due else ahead.advised.size) {
    ahead.advised[at].flow == ahead.planned[at] and (is_harmed or is_quiet(ahead, at))
  }

  claim if result is some(alert) {
    alert.due < ahead.advised.size and {
      (minute, planned) = (ahead.advised[alert.due], ahead.planned[alert.due])
      match alert.kind {
        :generate => minute.flow > planned
        :hold_back => minute.flow < planned
        :spill => alert.due > 0 and minute.flow == planned and minute.passage.spill > 0
        :run_low =>
          alert.due > 0 and minute.flow == planned and minute.passage.stored < ahead.limits.lower
      }
    }
  }

  is_under_way = harm_under_way(ahead) is not none
  for due, minute in ahead.advised {
    if minute.flow > ahead.planned[due] { return Alert { kind: :generate, due } }
    if minute.flow < ahead.planned[due] { return Alert { kind: :hold_back, due } }
    if not is_under_way and ahead.harm_in(minute.passage) is some(kind) {
      return Alert { kind, due }
    }
  }

  none
}

// Returns what a dam's row calls attention to, or none if it may say "within limits".
pub fn headline(state: App, index: Size) -> Run? {
  require index < state.river.present.stretches.size

  spec limits = state.river.chain.dams[index].limits
  spec stored = state.river.present.stretches[index].stored
  spec gauge = state.river.observed.gauges[index]
  spec ahead = state.outlooks[index]

  // There's nothing to say just when nothing lies ahead, the level is within its limits now, and no
  // gauge says otherwise.
  claim (result is none)
    == (countdown(ahead) is none
      and not (starts_low(ahead) or starts_spilling(ahead))
      and limits.lower <= stored <= limits.upper
      and gauge.spill_in(state.river.present.minute) == 0
      and not gauge.is_level_in_doubt(state.river.present.minute, state.river.chain.start)
      and not state.river.is_off_plan(index))

  // A reservoir that's empty is never passed over, wherever its lower limit is.
  claim if stored == 0 { result is not none }

  // Nothing takes the place of a countdown, or of the status that's found without one.
  claim if countdown(ahead) is some(alert) { result == Status.countdown(alert).run(state) }
  claim if of_dam(state, index) is some(found) { result == found.run(state) }

  (try of_dam(state, index)).run(state)
}

// A condition looks like a countdown that has run out.
pub fn Status.run(self, state: App) -> Run {
  match self {
    :countdown(alert) => timed(label(alert.kind), state.time_until(alert.due))
    :present(now) if now.is_timed => timed((now.text, now.color), state.time_until(0))
    :present(now) => Run {
      text: now.text,
      style: Style { color: now.color, bold: true, reverse: true },
    }
  }
}

fn timed(name: (Str, tui.Color), left: Duration) -> Run {
  Run {
    text: "{name.0} {words.countdown(left)}",
    style: Style { color: name.1, bold: true, reverse: left < 1h },
  }
}

// How the line about dams that are scrolled away leads up to the one that has this status.
pub fn Status.lead(self) -> Str {
  if self is :present(now) and not now.is_timed { "including" } else { "and the soonest is" }
}

// How the sentence under the chart ends if no harm lies ahead. The level comes first there, since a
// gauged spill has a sentence of its own.
pub fn without_harm(state: App, index: Size) -> Str {
  is_spilling = state.outlooks[index].gauged_spill > 0
  match level_condition(state.river, index) {
    some(:over) if is_spilling => "starts over its upper limit, and is spilling now"
    some(:over) => "starts over its upper limit, but spills nothing"
    some(:under) => "starts under its lower limit, but recovers at once"
    some(:check_level) => "shows no trouble, but its level needs checking"
    _ if is_spilling => "shows no later trouble, but is spilling now"
    else => "stays within its limits"
  }
}

// Whether the advice for a minute is the plan, and nothing spills or runs low in it.
spec fn is_quiet(ahead: Outlook, at: Int) -> Bool {
  ahead.advised.get(at) is some(minute)
    and ahead.planned.get(at) == minute.flow
    and minute.passage.spill == 0
    and minute.passage.stored >= ahead.limits.lower
}

spec fn starts_low(ahead: Outlook) -> Bool {
  ahead.advised.first() is some(minute) and minute.passage.stored < ahead.limits.lower
}

spec fn starts_spilling(ahead: Outlook) -> Bool {
  ahead.gauged_spill > 0 or (ahead.advised.first() is some(minute) and minute.passage.spill > 0)
}

// `path` is any way of running a dam that stays within its limits, with the turbines that are left.
// If there is one, the countdown is to something to do. Keeping to the cut plan until it ends still
// leaves a way, which is the advice, and keeping to that for a minute more leaves none.
pub proof fn countdown_is_right(river: Watch, outlooks: [Outlook], index: Size, path: [Int]) {
  require outlook.are_current(outlooks, river) and index < outlooks.size

  spec ahead = outlooks[index]
  spec limits = river.chain.dams[index].limits
  spec stored = river.present.stretches[index].stored

  require advice.is_safe_from_start(limits, stored, ahead.inflows(), ahead.left, path)

  spec deadline = countdown(ahead)
  claim every minute in ahead.advised { advice.is_harmless(limits, minute.passage) }
  claim every at in 0..(deadline?.due else outlook.look_ahead) {
    ahead.advised[at].flow == ahead.planned[at]
  }

  claim if deadline is some(alert) {
    alert.kind is :generate | :hold_back and not ahead.is_on_plan(stored, path, alert.due + 1)
  }

  if deadline is some(alert) and ahead.is_on_plan(stored, path, alert.due + 1) {
    prove every at in 0..alert.due { path[at] == ahead.advised[at].passage.stored }
  }
}
