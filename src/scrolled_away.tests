// The line about the dams that are scrolled away, and that it agrees with their rows.
import ./app { App }
import ./fixtures { app_for }
import ./monday {
  Plan, Setup, balanced, clock_text, eases_too_soon, flat_out, gauged_river, never_stops_filling,
  peak, refilling, wait_until,
}
import ./outlook
import ./sample
import ./screens { down, harm_words, line_with, outlook_words, screen }
import ./status { Status }
import ./words

// Returns the line about the dams that are scrolled away, when `lowest` end a river of eight.
fn scrolled_away(lowest: [(Text, Plan)]) -> Text {
  var state = gauged_river(List.filled(8 - lowest.size, ("", balanced)) + lowest)
  line_with(screen(edit state), " more").trim()
}

// Returns the line about scrolled-away dams when H is spilling, and G has this plan and reading.
// That's tried with a spill that's projected, and with one that's only gauged.
fn above_a_spill(plan: Plan, reading: Str) -> Text {
  (flow, inflow, cells) = each((200, 300, "8,,"), (100, 0, "5,100,30"))
  var state = Setup {
    plans: List.filled(6, balanced) + [plan, [("00:00", flow)]],
    inflows: ["00:00,A,100", "00:00,H,{inflow}"],
    readings: ["00:10,H,{cells}", "00:10,G,{reading},"],
  }.open()

  line_with(screen(edit state), " more").trim()
}

// --- Countdowns come first ---

test "a deadline at a dam that's scrolled away still shows" {
  var state = app_for(sample.watch_sample())
  expect screen(edit state, down.repeat(9), (80, 16)).contains("the soonest is Alder Gorge")
}

test "of the deadlines that are scrolled away, the soonest shows and not the uppermost" {
  eases_sooner: Plan = [("00:00", 200), ("00:30", 100)]
  expect scrolled_away([("8.5", eases_too_soon), ("8.5", eases_sooner)])
    == "5 more, and the soonest is H: GENERATE in 0:20:00"
}

test "a dam that's scrolled away and outside its limits doesn't hide another's deadline" {
  expect scrolled_away([("1.998", refilling), ("8.5", eases_too_soon)])
    == "5 more, and the soonest is H: GENERATE in 0:30:00"
}

test "a dam that's scrolled away and long under its limit doesn't hide another's deadline" {
  expect scrolled_away([("1.5", refilling), ("8.5", eases_too_soon)])
    == "5 more, and the soonest is H: GENERATE in 0:30:00"
}

test "a dam that's scrolled away and spilling doesn't hide another's deadline" {
  expect above_a_spill([("00:00", 150)], ",")
    == "5 more, and the soonest is G: HOLD BACK in 16:30:00"
}

test "where the screen says that a level is outside its limits now, nothing is to be done" {
  set_time_limit(120s)
  low = (each("1.5", "1.998"), each(refilling, never_stops_filling))
  other = each(("", balanced), ("8.5", flat_out), ("8.5", eases_too_soon))
  dams: List<(Text, Plan)> = [low, other]
  var state = gauged_river(List.filled(3, ("", balanced)) + each(dams, dams.reversed()))
  has_advice = [3, 4].map(index => not state.outlooks[index].moves().is_empty())
  if has_advice.has(true) {
    expect not line_with(screen(edit state), "2 more").contains("LIMIT NOW")
  }

  rows = screen(edit state, size: (70, 24)).lines()[5..7].map(row => row.contains("LIMIT NOW"))
  expect not (has_advice[0] and rows[0]) and not (has_advice[1] and rows[1])
}

// Each condition, and what brings it about: a reading, and an inflow of the dam's
// own that begins with it. With a `steady` plan, there's nothing to be done.
table Present | words: Str        | reading: Str | inflow: Int | steady: Int {
  spilling    | "SPILL NOW"       | "8,,"        | 300         | 200
  gauged      | "SPILL NOW"       | "5,100,30"   | 0           | 100
  gauged_low  | "SPILL NOW"       | "1.5,10,30"  | 0           | 10
  gauged_over | "SPILL NOW"       | "8.5,0,30"   | 0           | 200
  low         | "UNDER LIMIT NOW" | "1.5,,"      | 0           | 10
  over        | "OVER LIMIT NOW"  | "8.5,,"      | 0           | 200
  in_doubt    | "CHECK LEVEL"     | "11,,"       | 0           | 100
  off_plan    | "OFF PLAN"        | ",0,"        | 0           | 100
}

// A plan that leaves a dam with nothing to do, or else with a deadline.
fn Present.plan(self, has_deadline: Bool) -> Plan {
  last_flow = if has_deadline { 10 } else if self is :spilling { 200 } else { 100 }
  [("00:00", 100), ("00:10", @steady), ("03:00", last_flow)]
}

test "no condition hides a deadline, its own dam's or another's" {
  set_time_limit(120s)
  (present, has_own, has_other) = (each(Present.all), each(false, true), each(false, true))

  // D is so near its limit that a little more gives it a deadline, without giving E one.
  draws_down: Plan = [("00:00", 100), ("09:00", 110), ("11:00", 100)]
  var state = Setup {
    plans: List.filled(3, balanced)
      + [if has_other { draws_down } else { balanced }, present.plan(has_own)],
    inflows: ["00:00,A,100", "00:10,E,{present.inflow}"],
    readings: ["00:10,D,2.05,,", "00:10,E,{present.reading}"],
  }.open()

  moves = [3, 4].map(index => state.outlooks[index].moves().first())
  expect (moves[0] is not none) == has_other and (moves[1] is not none) == has_own

  row = screen(edit state, size: (70, 24)).lines()[6].trim()
  expect row.ends_with(deadline_words(state, moves[1]) else present.words)
  soonest = moves.filter_map(move => move).min_by(move => move.from)
  expect line_with(screen(edit state), "2 more")
    .trim()
    .ends_with(deadline_words(state, soonest) else present.words)
}

fn deadline_words(state: App, first: outlook.Move?) -> Text? {
  move = try first
  "{if move.is_more { "GENERATE" } else { "HOLD BACK" }} {words.countdown(state.time_until(move.from))}"
}

// --- The order of the rest ---

test "a spill that's scrolled away still comes before the other conditions" {
  (plan, reading) =
    each((flat_out, "8.5,"), (refilling, "1.5,"), (balanced, "11,"), (balanced, ",0"))
  expect above_a_spill(plan, reading) == "5 more, and the soonest is H: SPILL NOW"
}

test "a level that stays too low comes before one that's over its limit, unless it recovers" {
  expect scrolled_away([("8.5", flat_out), ("1.5", refilling)])
    == "5 more, and the soonest is H: UNDER LIMIT NOW"
  expect scrolled_away([("8.5", flat_out), ("1.998", refilling)])
    == "5 more, including G: OVER LIMIT NOW"
}

test "the uppermost dam that's scrolled away and outside its limits is named" {
  expect scrolled_away([]) == "5 more"
  expect scrolled_away([("8.5", flat_out)]) == "5 more, including H: OVER LIMIT NOW"
  expect scrolled_away([("1.998", refilling), ("8.5", flat_out)])
    == "5 more, including G: UNDER LIMIT NOW"
}

test "of the dams that are scrolled away, the uppermost with the most pressing condition is named" {
  (readings, named) = each(
    (["00:10,F,,89,", "00:10,G,11,,", "00:10,H,11,,"], "G: CHECK LEVEL"),
    (["00:10,F,,89,", "00:10,H,,89,", "00:10,H,-1,,"], "H: CHECK LEVEL"),
    (["00:10,G,11,,", "00:10,H,8.5,,", "00:10,H,11,,"], "H: OVER LIMIT NOW"),
  )
  var state = Setup {
    plans: List.filled(7, balanced) + [flat_out],
    readings: readings.map(row => "{row}"),
  }.open()

  expect line_with(screen(edit state), " more").trim() == "5 more, including {named}"
}

// --- Any levels and plans ---

type Limit = lower | upper

table Pace | flow: Int {
  level    | 100
  filling  | 10
  emptying | 200
}

// A dam that's gauged near a limit, and whose plan keeps to `pace` for some minutes after that.
data Drawn { near: Limit, millimetres: i8, pace: Pace, minutes: u8, takes_advice: Bool }

fn drawn_river(drawn: [Drawn]) -> App {
  var state = gauged_river(drawn.map(dam => {
    level = F64(dam.millimetres) / 1000.0 + if dam.near is :lower { 2.0 } else { 8.0 }
    steps = peak("00:10", clock_text(11 + Int(dam.minutes)), dam.pace.flow)
    (level.to_fixed(3), steps)
  }))

  for dam in drawn {
    if dam.takes_advice { state.carry_out(:take_advice) }
    state.move_selection(1)
  }

  state
}

// What a dam's present level calls for, by the limits that `gauged_river` gives it.
fn level_words(state: App, index: Size) -> Text? {
  litres = state.river.present.stretches[index].stored
  if litres > 8_000_000_000 { return "OVER LIMIT NOW" }
  if litres < 2_000_000_000 { "UNDER LIMIT NOW" } else { none }
}

test "every part of the screen shows a deadline, or else is true to the present level" (
  drawn: [Drawn; 5],
  minutes: u8,
  selected: u8,
) {
  set_time_limit(120s)
  var state = drawn_river(drawn)
  wait_until(edit state, 10m + 1m * Int(minutes % 32))
  state.move_selection(Int(selected % 5) - state.selected)
  (wide, narrow) = (screen(edit state), screen(edit state, size: (70, 24)))

  var hidden = List<Size>()
  for index, site in state.river.chain.dams {
    expected = outlook_words(state, index) else level_words(state, index)
    expect narrow.lines()[2 + index].words().list()
      == "{site.name} {expected else ""}".words().list()
    if wide.lines().first_where(line => line.contains(" {site.name}  ") and line.contains("▕"))
        is some(row) {
      expect row.trim().ends_with("  {expected else "within limits"}")
    } else {
      hidden.push(index)
    }
  }

  if level_words(state, state.selected) is not none {
    expect not wide.contains("within its limits")
  }

  rest = line_with(wide, "  {hidden.size} more").trim()
  countdowns = hidden.filter_map(index => status.countdown(state.outlooks[index]))
  harms = hidden.filter_map(index => harm_words(state, index))
  if countdowns.min_by(alert => alert.due) is some(alert) {
    expect rest.ends_with(": {Status.countdown(alert).run(state).text}")
  } else if (harms.first_where(said => said == "SPILL NOW") else harms.first()) is some(said) {
    expect rest.ends_with(": {said}")
  } else if hidden.first_where(index => level_words(state, index) is not none) is some(index) {
    expect rest.ends_with(
      " {state.river.chain.dams[index].name}: {level_words(state, index) else ""}"
    )
  } else {
    expect rest.ends_with(" more")
  }
}
