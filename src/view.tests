import zone
import ./fixtures { app_for, observing, row_at, steady_watch }
import ./flow_file
import ./monday {
  Plan, Setup, Site, balanced, clock_text, eases_too_soon, enter_outages, flat_out, gauged_river,
  letter, never_stops_filling, outage, peak, refilling, river_text, steady_river, the_outage,
  wait_until,
}
import ./river
import ./sample
import ./schedule { Schedule }
import ./screens { down, figures, left, line_with, right, screen, selected_row, up }
import ./units
import ./watch { Watch }

const one_row_waves = (80, 16)

test "a dam's row has its level, its flows and a countdown that runs" {
  var state = app_for(steady_watch(inflow: 50, top: 50, foot: 150))
  expect line_with(screen(edit state), "Foot").words().list()
    == ["Foot", "~6.00", "▕████▌", "▏", "50", "150", "150", "HOLD", "BACK", "in", "4:00:00"]
  state.rehearse_for(1500ms)
  expect screen(edit state).contains("HOLD BACK in 3:58:30")
}

test "a level that was just measured isn't marked as an estimate" {
  var followed = steady_watch(inflow: 50, top: 50, foot: 50)
  followed.observe(observing(50, row_at(0, "Top,61.5,,")))
  var state = app_for(followed)
  expect line_with(screen(edit state), "Top").contains(" 61.50")
}

test "a steady river is drawn level, and a release is drawn moving down it" {
  var followed = steady_watch(inflow: 50, top: 40, foot: 50)
  var state = app_for(followed)
  expect screen(edit state, size: one_row_waves).contains("╰{"▂".repeat(32)}▶ 0.14 hm³ 1h")

  followed.observe(observing(50, row_at(0, "Top,,200,") + row_at(10, "Top,,40,")))
  crests = [20, 40, 60].map(minute => {
    followed.advance_to(minute)
    state = app_for(followed)
    line_with(screen(edit state, size: one_row_waves), "╰").char_list().find('▄')
      else panic("there's a crest")
  })

  expect crests[0] < crests[1] < crests[2]
}

test "the books are shown" {
  var state = app_for(steady_watch(inflow: 100, top: 100, foot: 100))
  state.rehearse_for(60s)
  expect screen(edit state)
    .contains("20.88 in + 0.00 gauged = 20.16 stored + 0.36 in transit + 0.36 passed")
}

test "a rehearsal can be paused and sped up" {
  var state = app_for(steady_watch(inflow: 50, top: 50, foot: 50))
  expect screen(edit state, ">>>>>< ").contains("paused")
  state.rehearse_for(1s)
  expect screen(edit state, " ").contains("×900") and state.river.now() == 0
  state.rehearse_for(1s)
  expect state.river.now() == 15
}

test "a deadline at a dam that's scrolled away still shows" {
  var state = app_for(sample.watch_sample())
  expect screen(edit state, down.repeat(9), (80, 16)).contains("the soonest is Alder Gorge")
}

test "a narrow screen still has the whole countdown" {
  var state = app_for(steady_watch(inflow: 100, top: 100, foot: 80))
  expect screen(edit state, size: (each(30, 79, 80), 24)).contains("GENERATE in 20:00:00")
}

test "any size of screen can be drawn" (columns: u8, rows: u8) {
  var state = app_for(steady_watch(inflow: 200, top: 50, foot: 150))
  _ = screen(edit state, down, (columns, rows))
}

test "the chart runs the level into its limit, and marks the deadline under that point" {
  var state = app_for(steady_watch(inflow: 100, top: 100, foot: 80))
  text = screen(edit state, down)
  deadline = line_with(text, "╵Fri").char_list().find('▲') else panic("it's marked")
  expect deadline == 9 + (6 + 20) * 71 / 54

  // The limit is dotted until the level reaches it, and is a solid line from then on.
  upper_limit = line_with(text, "   10.00").char_list()
  expect upper_limit[deadline - 15] == '⠁' and upper_limit[deadline + 2..].all(cell => cell == '⠉')
  expect text.contains("    2.00")
}

test "the keys change the chosen hour of the selected dam" {
  var state = app_for(steady_watch(inflow: 50, top: 50, foot: 50))
  expect screen(edit state, "{down}{right}{right}+=+-").contains("Foot  Thu 02:00 plan 70 ")
}

test "the arrows go both ways, and the chosen hour stays within the outlook" {
  var state = app_for(steady_watch(inflow: 50, top: 50, foot: 50))
  expect screen(edit state, "{down}{up}{right}{right}{left}+").contains("Top  Thu 01:00 plan 60 ")
  expect screen(edit state, "{left.repeat(3)}-").contains("Top  Thu 00:00 plan 40 ")
  expect screen(edit state, "{right.repeat(50)}+").contains("Top  Fri 23:00 plan 60 ")
}

test "taking the advice clears the countdown, and undoing that brings it back" {
  var state = app_for(steady_watch(inflow: 100, top: 100, foot: 80))
  expect not screen(edit state, "{down}a").contains("GENERATE")
  expect screen(edit state, "u").contains("GENERATE in 20:00:00")
}

// One dam feeding another like it, with the most or the least of everything that a file may give.
fn extreme_river(start: Str, volume: Str, capacity: units.Cumecs, travel: Int) -> river.River {
  site = Site {
    shape: "[[-1000, 0], [10000, {volume}]]",
    lower_level: -1000,
    upper_level: 10_000,
    start_level: 10_000,
    capacity,
    min_flow: 0,
    travel,
    spread: min(travel, 3),
  }

  river.parse(river_text([site, Site { ..site, name: "B" }], start))
}

test "rivers at the ends of every range can be shown and replanned" {
  (start, travel) =
    each(("0000-01-01T00:00:00Z", 0), ("9999-12-31T23:59:00Z", 1), ("1969-12-31T23:59:00Z", 3000))
  chain = extreme_river(start, each("0.000001", "10000000"), each(0, 1_000_000), travel)
  var state = steady_river(chain, plan: 0, inflow: 1_000_000, minutes: 2)
  _ = screen(edit state, "+a{down}a")
  expect state.outlooks.all(ahead => ahead.moves().is_empty())
}

test "a reservoir that's over its limit says so until it's back, on a narrow screen too" {
  var state = gauged_river([("8.5", flat_out)])
  for time_of_day in [10m, 1h + 33m] {
    wait_until(edit state, time_of_day)
    expect selected_row(edit state).contains("OVER LIMIT NOW")
    expect screen(edit state, size: (70, 24)).contains("OVER LIMIT NOW")
    expect line_with(screen(edit state), "As planned").trim()
      == "As planned, it starts over its upper limit, but spills nothing."
  }

  wait_until(edit state, 1h + 34m)
  expect selected_row(edit state).contains("within limits")
  expect screen(edit state).contains("As planned, it stays within its limits.")
  expect not screen(edit state, size: (70, 24)).contains("LIMIT")
}

test "taking the advice doesn't make a reservoir that's over its limit look safe" {
  var state = gauged_river([("8.5", balanced)])
  expect selected_row(edit state).contains("GENERATE NOW")
  expect selected_row(edit state, "a").contains("OVER LIMIT NOW")
  wait_until(edit state, 1h + 33m)
  expect selected_row(edit state).contains("OVER LIMIT NOW")
  wait_until(edit state, 1h + 34m)
  expect selected_row(edit state).contains("within limits")
}

test "a reservoir that's over its limit keeps its countdown" {
  var state = gauged_river([("8.5", eases_too_soon)])
  expect screen(edit state, size: (each(70, 80), 24)).contains("GENERATE in 0:30:00")
}

test "a level exactly at a limit is within it" {
  var state = gauged_river([(each("2", "8"), balanced)])
  expect selected_row(edit state).contains("within limits")
}

test "a reservoir that's under its limit says so, even if it's back in a minute" {
  var state = gauged_river([("1.998", refilling)])
  expect selected_row(edit state).contains("UNDER LIMIT NOW")
  expect screen(edit state, size: (70, 24)).contains("UNDER LIMIT NOW")
  expect screen(edit state).contains("As planned, it starts under its lower limit, but recovers")
  wait_until(edit state, 11m)
  expect selected_row(edit state).contains("within limits")
}

test "advice that brings a reservoir back in a minute doesn't say that it stays within its limits" {
  (level, start) = each(("8.002", "over its upper"), ("1.998", "under its lower"))
  var state = gauged_river([(level, balanced)])
  expect screen(edit state).contains("Then, it starts {start} limit")
}

test "a notice looks like a countdown to running low that has run out" {
  ran_out = overview.countdown(gauged_river([("", balanced)]), Alert { kind: :run_low, due: 0 })
  expect overview.notice(:under) == ran_out and overview.notice(:over).style == ran_out.style
}

test "a reservoir is outside its limits now, even if the clock is set back" {
  var state = gauged_river([("8.5", flat_out)])
  wait_until(edit state, 5m)
  expect selected_row(edit state).contains("OVER LIMIT NOW")
}

// Returns the line about the dams that are scrolled away, when `lowest` end a river of eight.
fn scrolled_away(lowest: [(Text, Plan)]) -> Text {
  var state = gauged_river(List.filled(8 - lowest.size, ("", balanced)) + lowest)
  line_with(screen(edit state), " more").trim()
}

test "the uppermost dam that's scrolled away and outside its limits is named" {
  expect scrolled_away([]) == "5 more"
  expect scrolled_away([("8.5", flat_out)]) == "5 more, including H: OVER LIMIT NOW"
  expect scrolled_away([("1.998", refilling), ("8.5", flat_out)])
    == "5 more, including G: UNDER LIMIT NOW"
}

test "a dam that's scrolled away and outside its limits doesn't hide another's deadline" {
  expect scrolled_away([("1.998", refilling), ("8.5", eases_too_soon)])
    == "5 more, and the soonest is H: GENERATE in 0:30:00"
}

test "of the deadlines that are scrolled away, the soonest shows and not the uppermost" {
  eases_sooner: Plan = [("00:00", 200), ("00:30", 100)]
  expect scrolled_away([("8.5", eases_too_soon), ("8.5", eases_sooner)])
    == "5 more, and the soonest is H: GENERATE in 0:20:00"
}

type Limit = lower | upper

table Pace | flow: Int {
  level    | 100
  filling  | 10
  emptying | 200
}

// A dam that's gauged near a limit, and whose plan keeps to `pace` for some minutes after that.
data Drawn { near: Limit, millimetres: i8, pace: Pace, minutes: u8, takes_advice: Bool }

fn drawn_river(drawn: [Drawn]) -> App {
  var state = gauged_river(drawn.map(dam => {
    level = F64(dam.millimetres) / 1000.0 + if dam.near is :lower { 2.0 } else { 8.0 }
    steps = peak("00:10", clock_text(11 + Int(dam.minutes)), dam.pace.flow)
    (level.to_fixed(3), steps)
  }))

  for dam in drawn {
    if dam.takes_advice { state.carry_out(:take_advice) }
    state.move_selection(1)
  }

  state
}

// What a dam's present level calls for, by the limits that `gauged_river` gives it.
fn level_words(state: App, index: Size) -> Text? {
  litres = state.river.present.stretches[index].stored
  if litres > 8_000_000_000 { return "OVER LIMIT NOW" }
  if litres < 2_000_000_000 { "UNDER LIMIT NOW" } else { none }
}

fn alert_of(state: App, index: Size) -> Alert? {
  state.outlooks[index].alert(state.river.chain.dams[index].limits)
}

test "every part of the screen shows a deadline, or else is true to the present level" (
  drawn: [Drawn; 5],
  minutes: u8,
  selected: u8,
) {
  set_time_limit(120s)
  var state = drawn_river(drawn)
  wait_until(edit state, 10m + 1m * Int(minutes % 32))
  state.move_selection(Int(selected % 5) - state.selected)
  (wide, narrow) = (screen(edit state), screen(edit state, size: (70, 24)))

  var hidden = List<Size>()
  for index, site in state.river.chain.dams {
    expected = alert_of(state, index).map(alert => overview.countdown(state, alert).text)
      else level_words(state, index)
    expect narrow.lines()[2 + index].words().list()
      == "{site.name} {expected else ""}".words().list()
    if wide.lines().first_where(line => line.contains(" {site.name}  ") and line.contains("▕"))
        is some(row) {
      expect row.trim().ends_with("  {expected else "within limits"}")
    } else {
      hidden.push(index)
    }
  }

  if level_words(state, state.selected) is not none {
    expect not wide.contains("within its limits")
  }

  rest = line_with(wide, "  {hidden.size} more").trim()
  deadlines = hidden.filter_map(index => alert_of(state, index))
  ahead = deadlines.filter(alert => alert.due > 0 or alert.kind is :generate | :hold_back)
  spill = deadlines.first_where(alert => alert.kind is :spill)
  if (ahead.min_by(alert => alert.due) else spill else deadlines.first()) is some(alert) {
    expect rest.ends_with(": {overview.countdown(state, alert).text}")
  } else if hidden.first_where(index => level_words(state, index) is not none) is some(index) {
    expect rest.ends_with(
      " {state.river.chain.dams[index].name}: {level_words(state, index) else ""}"
    )
  } else {
    expect rest.ends_with(" more")
  }
}

// A dam that's near a limit and heading past it, whose flows aren't round numbers.
fn pressed_dam(min_flow: units.Cumecs, capacity: units.Cumecs, is_flooding: Bool) -> App {
  site = Site { start_level: if is_flooding { 7.999 } else { 2 }, capacity, min_flow }
  chain = river.parse(river_text([site]))
  if is_flooding {
    steady_river(chain, plan: min_flow, inflow: 1_000_000)
  } else {
    steady_river(chain, plan: capacity, inflow: 0)
  }
}

test "advice isn't rounded up past the turbines' capacity" {
  var state = pressed_dam(10.4, 12.6, is_flooding: true)
  expect screen(edit state).contains("generate up to 12.6 m³/s")
  expect screen(edit state, "a").contains("plan 12.6  may be 10.4–12.6 ")
}

test "advice isn't rounded down past the minimum flow" {
  least: units.Cumecs = each(10.4, 0.004)
  var state = pressed_dam(least, 200, is_flooding: false)
  expect screen(edit state).contains("hold back to {least.text().without_trailing_zeros()} m³/s")
}

// Returns the number, or the two ends of the range, that comes after `lead` on the screen.
fn flows_after(text: Str, lead: Str) -> List<Int> {
  word = text.cut_text(lead).1?.words().first() else panic("no {lead} in {text}")
  word.split_text("–").map(part => {
    units.flow_of(units.Thousandths.read(part) else panic("{part} isn't a flow"))
  })
}

test "every flow that a scheduler is told to set reads back as one that the dam can keep to" (
  least: u16,
  room: u16,
  is_flooding: Bool,
) {
  min_flow = units.Thousandths.units(least)
  var state =
    pressed_dam(min_flow, min_flow + units.Thousandths.units(Int(room) + 100), is_flooding)
  limits = state.river.chain.dams[0].limits
  text = screen(edit state)
  expect flows_after(text, " may be ") == [limits.min_flow, limits.capacity]

  told = flows_after(text, if is_flooding { "generate up to " } else { "hold back to " })
  for flow in told + flows_after(screen(edit state, "a"), " plan ") {
    expect limits.min_flow <= flow <= limits.capacity
  }
}

test "advice warns of the dam below, even if that's already under its limit" {
  // A runs low, and is advised to hold back. B is refilling now, and would then be drained.
  var state = gauged_river([("2.5", [("00:00", 200)]), ("1.9", [("00:00", 150)])])
  expect screen(edit state).contains("But B would then be further under its limit from Mon 02:23.")
}

test "advice warns of the dam below, even if that's already over its limit" {
  // A is advised to generate, which slows B's way back down.
  var state = gauged_river([("8.1", balanced), ("8.5", flat_out)])
  expect screen(edit state).contains("But B would then be further over its limit from Mon 00:10.")
}

// How far a reservoir is over its upper limit or under its lower, and how much of the minimum flow
// the river below goes without, in each minute of its outlook.
fn harms(state: App, index: Size) -> List<Int> {
  limits = state.river.chain.dams[index].limits
  state.outlooks[index].passages.flat_map(passage => [
    max(passage.stored - limits.upper, 0),
    max(limits.lower - passage.stored, 0),
    max(limits.min_flow - passage.released(), 0),
  ])
}

test "the screen warns just when taking the advice turns out worse for a dam below" {
  set_time_limit(120s)
  top = each(("2.5", 200), ("5", 100), ("7.9", 10), ("8.1", 100))
  middle = (each("0", "1.9", "5", "8.5"), each(10, 100, 150, 200))
  dams: List<(Text, Int)> = [top, middle, ("1.9", 100)]
  var state = gauged_river(dams.map(((level, flow)) => (level, List.filled(1, ("00:00", flow)))))
  has_warned = screen(edit state).contains("But ")
  before = state
  state.carry_out(:take_advice)

  is_worse = [1, 2].any(index => {
    (was, now) = (before.outlooks[index].passages[..], state.outlooks[index].passages[..])
    (harm_was, harm_now) = (harms(before, index), harms(state, index))
    outlook.spilled(now) > outlook.spilled(was)
      or (outlook.first_spill(now) else now.size) < (outlook.first_spill(was) else was.size)
      or any at in 0..harm_now.size { harm_now[at] > harm_was[at] }
  })

  expect has_warned == is_worse
}

test "a reservoir that's under its limit still counts down to the spill that it's heading for" {
  var state = gauged_river([("1.5", never_stops_filling)])
  expect screen(edit state, size: (each(70, 80), 24)).contains("GENERATE in 20:03:00")
}

test "a dam that's scrolled away and long under its limit doesn't hide another's deadline" {
  expect scrolled_away([("1.5", refilling), ("8.5", eases_too_soon)])
    == "5 more, and the soonest is H: GENERATE in 0:30:00"
}

test "where the screen says that a level is outside its limits now, nothing is to be done" {
  set_time_limit(120s)
  low = (each("1.5", "1.998"), each(refilling, never_stops_filling))
  other = each(("", balanced), ("8.5", flat_out), ("8.5", eases_too_soon))
  dams: List<(Text, Plan)> = [low, other]
  var state = gauged_river(List.filled(3, ("", balanced)) + each(dams, dams.reversed()))
  has_advice = [3, 4].map(index => not state.outlooks[index].moves().is_empty())
  if has_advice.has(true) {
    expect not line_with(screen(edit state), "2 more").contains("LIMIT NOW")
  }

  rows = screen(edit state, size: (70, 24)).lines()[5..7].map(row => row.contains("LIMIT NOW"))
  expect not (has_advice[0] and rows[0]) and not (has_advice[1] and rows[1])
}

test "a level from before the river's start isn't used, so it doesn't make an estimate look measured" {
  var followed = steady_watch(inflow: 50, top: 50, foot: 50)
  followed.observe(observing(50, row_at(-5, "Top,95,,")))
  var state = app_for(followed)
  expect line_with(screen(edit state), "Top").contains("~50.00")
}

test "a level has no ~ just when a reading in the last hour has moved it" {
  (taken, now) = (each(-60, -1, 0, 1, 60), each(0, 1, 58, 59, 60))
  var followed = steady_watch(inflow: 50, top: 50, foot: 50)
  followed.observe(observing(50, row_at(taken, "Top,60,,")))
  followed.advance_to(now)
  var state = app_for(followed)
  is_believed = followed.present.corrected != 0
  expect line_with(screen(edit state), "Top").contains("~") != (is_believed and now - taken < 60)
}

fn off_plan_lines(text: Str) -> List<Text> {
  text.lines().filter(line => line.contains(": gauged ")).map(line => "{line.trim()}")
}

test "stopped turbines are off plan, with the time of the spill" {
  var state = Setup { readings: ["00:10,A,7.7,0,"] }.open()
  expect selected_row(edit state).contains("OFF PLAN")
  text = screen(edit state, size: (each(70, 80), 24))
  expect text.contains("OFF PLAN")
  expect off_plan_lines(text) == ["A: gauged 0 m³/s, plan 100; would spill from Mon 01:00."]
}

test "a dam is off plan until its reading is an hour old" {
  var state = Setup { readings: ["00:10,A,7,0,"] }.open()
  wait_until(edit state, 1h + 9m)
  expect selected_row(edit state).contains("OFF PLAN")
  expect off_plan_lines(screen(edit state))
    == ["A: gauged 0 m³/s, plan 100; would spill from Mon 02:56."]

  wait_until(edit state, 1h + 10m)
  expect selected_row(edit state).contains("within limits")
  expect off_plan_lines(screen(edit state)).is_empty()
}

test "a flow within a twentieth of the capacity is on plan" {
  var state = Setup { readings: ["00:10,A,5,{each(90, 110)},"] }.open()
  expect selected_row(edit state).contains("within limits")
  expect off_plan_lines(screen(edit state)).is_empty()
}

test "a flow that's any further from the plan is off it, either way" {
  (flow, ending) =
    each(("89.9", "."), ("110.001", "."), ("200", "; would be too low from Mon 08:30."))
  var state = Setup { readings: ["00:10,A,5,{flow},"] }.open()
  expect selected_row(edit state).contains("OFF PLAN")
  expect off_plan_lines(screen(edit state)) == ["A: gauged {flow} m³/s, plan 100{ending}"]
}

fn eight_dams(readings: [Text]) -> App {
  Setup { plans: List.filled(8, balanced), readings }.open()
}

test "the warning is about the soonest trouble, and the scrolled-away line about the uppermost" {
  var state = eight_dams(["00:10,G,5,200,", "00:10,H,7.7,0,"])
  text = screen(edit state)
  expect off_plan_lines(text) == ["H: gauged 0 m³/s, plan 100; would spill from Mon 01:00."]
  expect line_with(text, " more").trim() == "5 more, including G: OFF PLAN"
}

test "the sample warns of Kettle Falls, and keeps its countdowns" {
  var state = app_for(sample.watch_sample())
  text = screen(edit state)
  expect off_plan_lines(text).size == 1
  expect off_plan_lines(text)[0].starts_with("Kettle Falls: gauged 205 m³/s, plan 240")
  for index, site in state.river.chain.dams {
    said = alert_of(state, index).map(alert => overview.countdown(state, alert).text)
    expect line_with(text, site.name).contains(said else "within limits")
  }
}

type OneOfFive = Int where 0 <= it < 5

// One of ten times that are ten minutes apart.
type Slot = Int where 0 <= it < 10

data Metered { dam: OneOfFive, slot: Slot, flow: u8 }

// Returns when a dam would first spill or be too low if `flow` were really its plan, and the words.
fn trouble_if_planned(state: App, index: Size, flow: Int) -> (Size, Text)? {
  var followed = copy state.river
  followed.change_plan(index, Schedule.steady(flow * fixtures.cumec))
  passages = outlook.of_each_dam(followed)[index].passages
  due = try passages.find_where(passage => passage.spill > 0 or passage.stored < 2_000_000_000)
  harm = if passages[due].spill > 0 { "spill" } else { "be too low" }
  (due, "; would {harm} from {state.time_in(due)}")
}

test "every part of the screen is true to the flows that were measured" (
  drawn: [Metered; 6],
  minutes: u8,
  selected: OneOfFive,
) {
  set_time_limit(120s)
  now = Int(minutes % 128)
  dips: Plan = [("00:00", 100), ("00:30", 10), ("01:00", 100)]
  readings = drawn.map(each => "{clock_text(10 * each.slot)},{letter(each.dam)},,{each.flow},")
  var state = Setup { plans: List.filled(5, dips), readings }.open(now)
  state.move_selection(selected)
  (wide, narrow) = (screen(edit state), screen(edit state, size: (70, 24)))

  var warnings = List<(Int, Text)>()
  for index in 0..5 {
    fresh = drawn.filter(each => each.dam == index and 0 <= now - 10 * each.slot < 60)
    var expected = alert_of(state, index).map(alert => overview.countdown(state, alert).text)
    if fresh.sorted_by(each => each.slot).last() is some(latest) {
      planned = if 3 <= latest.slot < 6 { 10 } else { 100 }
      if (Int(latest.flow) - planned).abs() > 10 {
        expected = expected else "OFF PLAN"
        (due, ending) = trouble_if_planned(state, index, latest.flow) else (outlook.look_ahead, "")
        warnings.push((due, "{letter(index)}: gauged {latest.flow} m³/s, plan {planned}{ending}."))
      }
    }

    expect narrow.lines()[2 + index].words().list()
      == "{letter(index)} {expected else ""}".words().list()
    rows = wide.lines().filter(line => line.contains(" {letter(index)}  ") and line.contains("▕"))
    expect rows.all(row => row.trim().ends_with("  {expected else "within limits"}"))
  }

  expect off_plan_lines(wide)
    == warnings.sorted_by(each => each.0).first_items(1).map(each => each.1)
}

test "the warning fits in 80 columns, whatever the dam's name and flows" {
  name = each("A", "Reservoir ".repeat(9), "水".repeat(50))
  chain = river.parse(river_text([Site { name: name.trim(), capacity: 1_000_000, min_flow: 0 }]))
  readings: List<Text> = ["00:00,{name},,999999.999,"]
  var state = steady_river(chain, plan: 100_000.001, inflow: 0, readings)
  line = line_with(screen(edit state), ": gauged ").trim()
  expect line.char_list()[0] == name.char_list()[0]
  expect line.ends_with(
    ": gauged 999999.999 m³/s, plan 100000.001; would be too low from Mon 00:00."
  )
}

// A shape that ends at the limits, so that no level outside them is believed.
const short_shape = Site { shape: "[[2, 2], [8, 8]]" }

test "a level outside the shape is to be checked, until a good one is read" {
  readings: List<Text> = ["00:10,A,{each("8.5", "1.5")},,", "00:30,A,5,,"]
  var state = Setup { site: short_shape, readings }.open(9)
  expect selected_row(edit state).contains("within limits")

  wait_until(edit state, 10m)
  expect selected_row(edit state).contains("CHECK LEVEL")
  expect selected_row(edit state).contains("~5.00")
  expect screen(edit state, size: (70, 24)).contains("CHECK LEVEL")
  expect not screen(edit state).contains("stays within its limits")

  wait_until(edit state, 30m)
  expect selected_row(edit state).contains("within limits")
  expect screen(edit state).contains("stays within its limits")
}

test "a countdown comes before CHECK LEVEL, and its advice doesn't promise to stay within limits" {
  var state =
    Setup { site: short_shape, plans: [[("00:00", 150)]], readings: ["00:10,A,9,,"] }.open()
  expect selected_row(edit state).contains("HOLD BACK in 16:29:00")
  expect line_with(screen(edit state), "Then").trim()
    == "Then, it shows no trouble, but its level needs checking."
}

test "of the dams that are scrolled away, the uppermost with the most pressing notice is named" {
  (readings, named) = each(
    (["00:10,F,,89,", "00:10,G,11,,", "00:10,H,11,,"], "G: CHECK LEVEL"),
    (["00:10,F,,89,", "00:10,H,,89,", "00:10,H,-1,,"], "H: CHECK LEVEL"),
    (["00:10,G,11,,", "00:10,H,8.5,,", "00:10,H,11,,"], "H: OVER LIMIT NOW"),
  )
  var state = Setup {
    plans: List.filled(7, balanced) + [flat_out],
    readings: readings.map(row => "{row}"),
  }.open()

  expect line_with(screen(edit state), " more").trim() == "5 more, including {named}"
}

// What a gauge may give as a level, for a dam with the `short_shape`.
table Sounding | cell: Str | is_bad: Bool {
  blank        | ""        | false
  middling     | "5"       | false
  at_top       | "8"       | false
  near_bottom  | "2.001"   | false
  at_bottom    | "2"       | false
  just_above   | "8.001"   | true
  just_below   | "1.999"   | true
  far_above    | "99999"   | true
  far_below    | "-9999"   | true
  rounded_in   | "8.0004"  | false
  rounded_out  | "8.0005"  | true
  no_number    | "NaN"     | true
}

// The rest of the row, which may be bad itself.
table Rest     | cells: Str | is_good: Bool {
  blank        | ","        | true
  on_plan      | "100,0"    | true
  only_a_spill | ",0"       | false
  garbled      | "x,"       | false
  too_few      | "100"      | false
  too_many     | "1,200,0"  | false
  open_quote   | `"100,0`   | false
}

data Sounded { slot: Slot, level: Sounding, rest: Rest }

test "the screen asks for a check just while the latest level is fresh and was skipped" (
  drawn: [Sounded; 4],
) {
  set_time_limit(120s)
  readings = drawn.map(each => "{clock_text(10 * each.slot)},A,{each.level.cell},{each.rest.cells}")
  levels = drawn.filter(each => each.level is not :blank)
  var state = Setup { site: short_shape, readings }.open(0)
  for now in [0, 29, 30, 59, 60, 90, 119, 150] {
    wait_until(edit state, 1m * now)
    so_far = levels.filter(each => 10 * each.slot <= now).sorted_by(each => each.slot)
    latest = so_far.last()
    is_in_doubt = latest is some(found)
      and (found.level.is_bad or not found.rest.is_good)
      and now - 10 * found.slot < 60
    is_empty =
      so_far.last_where(each => not each.level.is_bad and each.rest.is_good)?.level == :at_bottom
    notice = if is_in_doubt { "CHECK LEVEL" } else { "within limits" }
    text = screen(edit state)
    expect line_with(text, "▸").trim().ends_with(if is_empty { "HOLD BACK NOW" } else { notice })
    expect text.contains("stays within its limits") != (is_in_doubt or is_empty)
  }
}

// A dam that's full and spilling at 00:10, and whose turbines are flat out until `eases`.
fn spilling_until_two(eases: Str) -> App {
  plan: Plan = [("00:00", 200), (eases, 100)]
  Setup {
    site: Site { start_level: 8.0 },
    inflows: ["00:00,A,300", "02:00,A,100"],
    plans: [plan],
  }.open()
}

test "a dam that's spilling counts down to its deadline, and still shows the spill" {
  var state = spilling_until_two(eases: "01:00")
  expect screen(edit state, size: (each(70, 80), 24)).contains("GENERATE in 0:50:00")
  expect screen(edit state).contains("spills 1.02 hm³ from Mon 00:10")
  expect line_with(screen(edit state), "│").contains("▲")
}

test "a dam that's spilling with nothing to be done says so" {
  var state = spilling_until_two(eases: "02:00")
  expect selected_row(edit state).contains("SPILL NOW")
}

// Returns the line about scrolled-away dams when H is spilling, and G has this plan and reading.
// That's tried with a spill that's projected, and with one that's only gauged.
fn above_a_spill(plan: Plan, reading: Str) -> Text {
  (flow, inflow, cells) = each((200, 300, "8,,"), (100, 0, "5,100,30"))
  var state = Setup {
    plans: List.filled(6, balanced) + [plan, [("00:00", flow)]],
    inflows: ["00:00,A,100", "00:00,H,{inflow}"],
    readings: ["00:10,H,{cells}", "00:10,G,{reading},"],
  }.open()

  line_with(screen(edit state), " more").trim()
}

test "a dam that's scrolled away and spilling doesn't hide another's deadline" {
  expect above_a_spill([("00:00", 150)], ",")
    == "5 more, and the soonest is G: HOLD BACK in 16:30:00"
}

test "a spill that's scrolled away still comes before the other notices" {
  (plan, reading) =
    each((flat_out, "8.5,"), (refilling, "1.5,"), (balanced, "11,"), (balanced, ",0"))
  expect above_a_spill(plan, reading) == "5 more, and the soonest is H: SPILL NOW"
}

// Each notice about the present, and what brings it about: a reading, and an inflow of the dam's
// own that begins with it. With a `steady` plan, there's nothing to be done.
table Present | words: Str        | reading: Str | inflow: Int | steady: Int {
  spilling    | "SPILL NOW"       | "8,,"        | 300         | 200
  gauged      | "SPILL NOW"       | "5,100,30"   | 0           | 100
  gauged_low  | "SPILL NOW"       | "1.5,10,30"  | 0           | 10
  gauged_over | "SPILL NOW"       | "8.5,0,30"   | 0           | 200
  low         | "UNDER LIMIT NOW" | "1.5,,"      | 0           | 10
  over        | "OVER LIMIT NOW"  | "8.5,,"      | 0           | 200
  in_doubt    | "CHECK LEVEL"     | "11,,"       | 0           | 100
  off_plan    | "OFF PLAN"        | ",0,"        | 0           | 100
}

// A plan that leaves a dam with nothing to do, or else with a deadline.
fn Present.plan(self, has_deadline: Bool) -> Plan {
  last_flow = if has_deadline { 10 } else if self is :spilling { 200 } else { 100 }
  [("00:00", 100), ("00:10", @steady), ("03:00", last_flow)]
}

test "no notice about the present hides a deadline, its own dam's or another's" {
  set_time_limit(120s)
  (present, has_own, has_other) = (each(Present.all), each(false, true), each(false, true))

  // D is so near its limit that a little more gives it a deadline, without giving E one.
  draws_down: Plan = [("00:00", 100), ("09:00", 110), ("11:00", 100)]
  var state = Setup {
    plans: List.filled(3, balanced)
      + [if has_other { draws_down } else { balanced }, present.plan(has_own)],
    inflows: ["00:00,A,100", "00:10,E,{present.inflow}"],
    readings: ["00:10,D,2.05,,", "00:10,E,{present.reading}"],
  }.open()

  moves = [3, 4].map(index => state.outlooks[index].moves().first())
  expect (moves[0] is not none) == has_other and (moves[1] is not none) == has_own

  row = screen(edit state, size: (70, 24)).lines()[6].trim()
  expect row.ends_with(deadline_words(state, moves[1]) else present.words)
  soonest = moves.filter_map(move => move).min_by(move => move.from)
  expect line_with(screen(edit state), "2 more")
    .trim()
    .ends_with(deadline_words(state, soonest) else present.words)
}

fn deadline_words(state: App, first: outlook.Move?) -> Text? {
  move = try first
  "{if move.is_more { "GENERATE" } else { "HOLD BACK" }} {words.countdown(state.time_until(move.from))}"
}

test "a cut that does no harm gets no countdown, and the Plan column gives it" {
  var state = Setup { outage_rows: [the_outage] }.open()
  expect figures(screen(edit state)) == "~5.00 100 100 100 within limits"
  wait_until(edit state, 2h)
  expect figures(screen(edit state)) == "~5.00 100 100 40 within limits"
  wait_until(edit state, 8h)
  expect figures(screen(edit state)) == "~6.30 100 40 100 within limits"
}

test "advice makes room before an outage" {
  var state = Setup { site: Site { start_level: 7.28 }, outage_rows: [the_outage] }.open()
  text = screen(edit state)
  expect text.contains("As planned, it spills 0.58 hm³ from Mon 05:20.")
  expect text.contains("By Mon 00:24, generate up to 200 m³/s: 0.58 hm³ more by Mon 02:00.")
  expect selected_row(edit state).contains("GENERATE in 0:14:00")
  expect selected_row(edit state, "a").contains("within limits")
}

fn overlapping_outages() -> App {
  Setup {
    outage_rows: [outage("02:00", "08:00", "A,120"), outage("04:00", "06:00", "A,120")],
  }.open()
}

test "overlapping losses leave the minimum flow, which isn't a spill" {
  var state = overlapping_outages()
  wait_until(edit state, 4h)
  expect figures(screen(edit state)) == "~5.14 100 80 10 within limits"
  wait_until(edit state, 8h)
  expect figures(screen(edit state)).starts_with("~5.94 ")
    and outlook.spilled(state.river.past[0]) == 0
}

// A has the outage, and is an hour above B, which is near its lower limit.
fn below_an_outage() -> App {
  followed = Setup { plans: [balanced, balanced], outage_rows: [the_outage] }.open().river
  var chain = copy followed.chain
  chain.dams[0].course.travel = 60
  chain.dams[1].opening = 2_720_000_000
  plans = flow_file.first_plans(
    "time,dam,flow\n2027-04-11T23:00:00Z,A,100\n2027-04-12T00:00:00Z,B,100",
    chain,
  )
  app_for(Watch.new(chain, plans, followed.observed, followed.now()))
}

test "an outage makes the dam below hold back" {
  var state = below_an_outage()
  expect selected_row(edit state).contains("within limits")
  expect selected_row(edit state, down).contains("HOLD BACK in 6:10:00")
  expect screen(edit state)
    .contains("By Mon 06:20, hold back to 40 m³/s: 0.58 hm³ less by Mon 09:00.")
}

fn sample_with_outage() -> App {
  var state = app_for(sample.watch_sample())
  enter_outages(edit state, [outage("14:00", "22:00", "Alder Gorge,70")])
  state
}

test "an outage brings the sample's deadline forward, at that dam alone" {
  var state = sample_with_outage(), without = app_for(sample.watch_sample())
  (text, before) = (screen(edit state, down), screen(edit without, down))
  expect line_with(text, "▸").contains("GENERATE in 5:11:00")
  expect text.contains("By Mon 11:41, generate up to 210 m³/s: 2.50 hm³ more by Mon 17:00.")
  for name in ["High Tarn", "Kettle Falls", "Saltford"] {
    expect line_with(text, name) == line_with(before, name)
  }

  expect off_plan_lines(text).size == 1 and off_plan_lines(text)[0].starts_with("Kettle Falls")
}

test "the keys and the title keep to what's left, and the plan comes back without the outage" {
  var state = Setup { outage_rows: [the_outage] }.open()
  expect screen(edit state, right.repeat(3)).contains("Mon 03:00 plan 40  may be 10–40 ")
  before = state.plans()
  expect screen(edit state, "+").contains("flat out") and state.plans() == before
  expect screen(edit state, "-").contains("Mon 03:00 plan 30  may be 10–40 ")

  enter_outages(edit state, [])
  expect screen(edit state).contains("Mon 03:00 plan 30  may be 10–200 ")
  expect screen(edit state, right).contains("Mon 04:00 plan 100 ")
  expect screen(edit state, "u").contains("Mon 04:00 plan 100 ")
  expect screen(edit state, left).contains("Mon 03:00 plan 100 ")
}

test "in an hour that's partly cut, the title's range takes in all of its plan" {
  var state = Setup { outage_rows: [outage("00:30", "", "A,160")] }.open()
  expect screen(edit state).contains("Mon 00:10 plan 40–100  may be 10–200 ")
}

test "a measured flow is cut by an outage that's ahead, for the time in its warning" {
  var state = Setup { readings: ["00:10,A,7.28,80,"], outage_rows: [the_outage] }.open()
  expect selected_row(edit state).contains("GENERATE in 0:14:00")
  expect off_plan_lines(screen(edit state))
    == ["A: gauged 80 m³/s, plan 100; would spill from Mon 04:43."]
}

test "an outage that explains stopped turbines turns OFF PLAN into a countdown" {
  var state = Setup { readings: ["00:10,A,7.7,0,"] }.open()
  expect selected_row(edit state).contains("OFF PLAN")
  enter_outages(edit state, [outage("00:10", "", "A,200")])
  expect selected_row(edit state).contains("SPILL in 0:55:00")
  expect off_plan_lines(screen(edit state)).is_empty()
}

test "in an outage, a flow within a twentieth of the full capacity of the cut plan is on plan" {
  readings: List<Text> = ["03:00,A,5,{each(30, 40, 50)},"]
  var state = Setup { readings, outage_rows: [the_outage] }.open(180)
  expect selected_row(edit state).contains("within limits")
}

test "a flow that's measured above what's left is off plan, and is cut only by a further loss" {
  (later, ending) = each(
    (outage("09:00", "", "A,160"), "."),
    (outage("09:00", "", "A,161"), "; would spill from Mon 22:39."),
  )
  var state = Setup { readings: ["03:00,A,5,100,"], outage_rows: [the_outage] }.open(180)
  expect selected_row(edit state).contains("OFF PLAN")
  expect off_plan_lines(screen(edit state)) == ["A: gauged 100 m³/s, plan 40."]

  enter_outages(edit state, [the_outage, later])
  expect off_plan_lines(screen(edit state)) == ["A: gauged 100 m³/s, plan 40{ending}"]
}

test "a flow is compared with the cut plan of its own minute" {
  (reading, now) = each(("01:59,A,,100,", 130), ("07:59,A,,40,", 490))
  var state = Setup { readings: [reading], outage_rows: [the_outage] }.open(now)
  expect selected_row(edit state).contains("within limits")
}

test "a dam's row is marked while it loses capacity in the 48 hours, on a narrow screen too" {
  (row, is_marked) = each(
    (the_outage, true),
    ("2027-04-12T00:00:00Z,2027-04-12T00:11:00Z,A,0.001", true),
    ("2027-04-14T00:09:00Z,,A,1", true),
    ("2027-04-12T00:00:00Z,2027-04-12T00:10:00Z,A,160", false),
    ("2027-04-14T00:10:00Z,,A,160", false),
    ("2027-04-12T02:00:00Z,,A,0", false),
  )
  var state = Setup { outage_rows: [row] }.open()
  expect selected_row(edit state).starts_with(if is_marked { "▸×A " } else { "▸ A " })
  expect screen(edit state, size: (70, 24)).lines()[2].starts_with("× A") == is_marked
}

test "a dam isn't marked for an outage above it" {
  var state = below_an_outage()
  expect not selected_row(edit state, down).contains("×")
  expect not line_with(screen(edit state), "╵Tue").contains("×")
}

// The columns of the chart's axis that are marked as out.
fn marked_columns(edit state: App) -> List<Int> {
  cells = line_with(screen(edit state), "↑").char_list()
  List.filled_by(cells.size, x => x).filter(x => cells[x] == '×')
}

test "the chart marks where an outage begins and ends, whatever labels are there" {
  (from, minutes) = (each(120, 350, 360, 400, 450, 1430), each(1, 60, 360, 1000))
  var state = Setup { inflows: [], plans: [[("00:00", 10)]] }.open(0)
  ends = [from, from + minutes].map(due => "{units.start_of(state.river.now() + due)}")
  enter_outages(edit state, ["{ends.join(",")},A,160"])
  marked = marked_columns(edit state)
  expect marked.first() == 9 + (360 + from) * 71 / 3240
  expect marked.last() == 9 + (360 + from + minutes - 1) * 71 / 3240
}

test "a long outage leaves the hours on the chart" {
  var state = Setup { outage_rows: [outage("02:00", "", "A,50")] }.open()
  expect line_with(screen(edit state), "╵Tue").contains("×╵18×××××╵Tue×")
}

test "any size of screen can be drawn with an outage" (columns: u8, rows: u8) {
  var state = Setup { outage_rows: [outage("00:00", "", "A,160")] }.open()
  _ = screen(edit state, right.repeat(47), (columns, rows))
}

fn outage_sentence(edit state: App, keys: Str = "") -> Text? {
  screen(edit state, keys)
    .lines()
    .first_where(line => line.contains(" left from "))
    .map(line => "{line.trim()}")
}

test "a sentence gives the next stretch of reduced capacity, then the present one, and then goes" {
  var state = Setup { outage_rows: [the_outage] }.open()
  expect outage_sentence(edit state)
    == "× 40 m³/s left from Mon 02:00 until Mon 08:00; plan cut by 1.30 hm³."
  wait_until(edit state, 7h + 59m)
  expect outage_sentence(edit state)
    == "× 40 m³/s left from Mon 02:00 until Mon 08:00; plan cut by 3,600 m³."
  wait_until(edit state, 8h)
  expect outage_sentence(edit state) is none and not selected_row(edit state).contains("×")
  expect marked_columns(edit state).is_empty()
}

test "the stretch ends where what's left next changes, and the volume is for the 48 hours" {
  var state = overlapping_outages()
  expect outage_sentence(edit state)
    == "× 80 m³/s left from Mon 02:00 until Mon 04:00; plan cut by 0.94 hm³."
  wait_until(edit state, 4h)
  expect outage_sentence(edit state)
    == "× 10 m³/s left from Mon 04:00 until Mon 06:00; plan cut by 0.79 hm³."
}

test "rows that leave the same are one stretch" {
  outage_rows: List<Text> = [
    outage("04:00", "08:00", "A,300"),
    outage("02:00", each("04:00", "05:00"), "A,190"),
  ]
  var state = Setup { outage_rows }.open()
  expect outage_sentence(edit state)?.starts_with("× 10 m³/s left from Mon 02:00 until Mon 08:00;")
    == true
}

test "a time that's over 48 hours away has its date, or is further notice" {
  (times, said) = each(
    ("2027-04-12T00:10:00Z,2027-04-14T00:10:00Z", "Mon 00:10 until Wed 00:10"),
    ("2027-04-12T00:10:00Z,2027-04-14T00:11:00Z", "Mon 00:10 until 14 Apr 00:11"),
    ("2027-04-05T09:00:00Z,", "05 Apr 09:00 until further notice"),
    ("2027-04-12T00:10:00Z,2028-04-12T08:00:00Z", "Mon 00:10 until 12 Apr 2028 08:00"),
  )
  var state = Setup { outage_rows: ["{times},A,50"] }.open()
  expect outage_sentence(edit state) == "× 150 m³/s left from {said}; plan cut by 0 m³."
}

test "a dam with no turbines has the minimum flow left" {
  var state =
    Setup { readings: ["00:10,A,7.7,0,"], outage_rows: [outage("00:10", "", "A,200")] }.open()
  expect outage_sentence(edit state)
    == "× 10 m³/s left from Mon 00:10 until further notice; plan cut by 15.55 hm³."
}

test "the sentence is whole for the earliest and latest times, in any zone" {
  row = "0000-01-01T00:00:00Z,9999-12-31T23:59:00Z,A,160.001"
  local = zone.parse_posix(each("UTC0", "AAA-14", "BBB12")) else panic("that's a zone")
  followed = Setup { outage_rows: [row] }.open().river
  var state = App.new(followed, units.start_of(followed.now()), local, none)
  expect outage_sentence(edit state)?.ends_with(":59;") == true
  expect line_with(screen(edit state), "plan cut").trim() == "plan cut by 10.37 hm³."
}

test "the sentence is just for the selected dam" {
  var state = below_an_outage()
  expect outage_sentence(edit state) is not none and outage_sentence(edit state, down) is none
}

test "at 80 by 24, the sample with an outage has its dams, its chart, every sentence and its warning" {
  var state = sample_with_outage()
  state.move_selection(1)
  text = screen(edit state)
  expect text.lines().count(line => line.contains("▕")) == 4
  expect outage_sentence(edit state)?.starts_with("× 140 m³/s left from Mon 14:00 until Mon 22:00;")
    == true
  for line in summary.lines(state) { expect text.contains(line.text) }
  expect not marked_columns(edit state).is_empty()
  expect off_plan_lines(text).size == 1 and text.contains("q quit")
}

test "advice that's taken after a trip leaves the plan to come back with the turbines" {
  var state = Setup { outage_rows: [outage("02:00", "", "A,200")] }.open()
  expect outage_sentence(edit state)?.ends_with("plan cut by 14.96 hm³.") == true
  expect outage_sentence(edit state, "a")?.ends_with("plan cut by 14.96 hm³.") == true
  expect figures(screen(edit state)) == "~5.00 100 100 200 SPILL in 13:07:00"

  enter_outages(edit state, [outage("02:00", "04:00", "A,200")])
  expect selected_row(edit state).contains("within limits")
  expect screen(edit state, right.repeat(4)).contains("Mon 04:00 plan 100 ")
}

// What the chart's title gives after these keys: the chosen hour, and its cut plan.
fn chosen(edit state: App, keys: Str = "") -> Text {
  line_with(screen(edit state, keys), " may be ").split_text("  ").list()[1]
}

test "] moves the chosen hour's plan an hour later, and the water follows" {
  var state = Setup { plans: [peak("03:00", "04:00")] }.open()
  expect chosen(edit state, "{right.repeat(3)}]") == "Mon 04:00 plan 200"
  expect chosen(edit state, left) == "Mon 03:00 plan 100"
  wait_until(edit state, 4h)
  expect figures(screen(edit state)).starts_with("~5.00 ")
  wait_until(edit state, 5h)
  expect figures(screen(edit state)).starts_with("~4.64 ")
}

test "pressing again carries the same hour further, and each swap is undone by itself" {
  var state = Setup { plans: [peak("03:00", "04:00")] }.open()
  expect chosen(edit state, "{right.repeat(3)}]]") == "Mon 05:00 plan 200"
  expect chosen(edit state, "u") == "Mon 05:00 plan 100"
  expect chosen(edit state, left) == "Mon 04:00 plan 200"
  expect chosen(edit state, "u{left}") == "Mon 03:00 plan 200"
  expect chosen(edit state, "[") == "Mon 02:00 plan 200"
  expect state.plans() == Setup { plans: [peak("02:00", "03:00")] }.open().plans()
}

test "a change of flow within the hour moves with it" {
  var state = Setup { plans: [peak("03:20", "03:40", 150)] }.open()
  expect chosen(edit state, "{right.repeat(3)}]") == "Mon 04:00 plan 100–150"
  for (minute, flow) in [(200, 100), (259, 100), (260, 150), (279, 150), (280, 100)] {
    wait_until(edit state, 1m * minute)
    expect figures(screen(edit state)).ends_with(" {flow} within limits")
  }
}

test "moving generation earlier can clear a countdown" {
  var state = Setup {
    site: Site { start_level: 7.82 },
    inflows: ["00:00,A,100", "04:00,A,200", "05:00,A,100"],
    plans: [peak("05:00", "06:00")],
  }.open()

  expect selected_row(edit state).contains("GENERATE in 4:20:00")
  expect selected_row(edit state, "{right.repeat(5)}[").contains("within limits")
}

test "a swap moves the plan and not its cut, and an outage cuts whatever lands on it" {
  var state = Setup { plans: [peak("07:00", "08:00")], outage_rows: [the_outage] }.open()
  expect outage_sentence(edit state)?.ends_with("plan cut by 1.66 hm³.") == true
  expect chosen(edit state, "{right.repeat(7)}]") == "Mon 08:00 plan 200"
  expect outage_sentence(edit state)?.ends_with("plan cut by 1.30 hm³.") == true
  expect chosen(edit state, left) == "Mon 07:00 plan 40"
  enter_outages(edit state, [])
  expect chosen(edit state) == "Mon 07:00 plan 100"
}

test "if the two hours are alike, the choice moves and there's nothing to undo" {
  (keys, title) = each(
    ("{right.repeat(3)}]", "Mon 04:00 plan 100"),
    ("]", "Mon 01:00 plan 100"),
    ("{right}[", "Mon 00:10 plan 100"),
  )
  var state = Setup {}.open()
  expect chosen(edit state, keys) == title and state.notice == ""
  expect screen(edit state, "u").contains("There's nothing to undo.")
}

test "the last hour that can be chosen moves no later" {
  var followed = Setup {}.open().river
  flows = List.filled(60, units.flow_of(200))
  followed.change_plan(0, followed.plans[0].with_flows(followed.chain.start + 47 * 60, flows))
  var state = app_for(followed)
  expect screen(edit state, "{right.repeat(47)}]")
    .contains("Not moved, since no later hour can be chosen.")
  expect chosen(edit state) == "Tue 23:00 plan 200" and state.river == followed
  expect chosen(edit state, "[]") == "Tue 23:00 plan 200" and state.notice == ""
}

test "a swap that would reach into the past is refused, and says why" {
  (keys, title, reason) = each(
    ("[", "Mon 00:10 plan 100", "the hour before is over"),
    ("]", "Mon 00:10 plan 100", "that would change water that's already released"),
    ("{right}[", "Mon 01:00 plan 100–200", "that would change water that's already released"),
  )
  var state = Setup { plans: [peak("01:09", "02:00")] }.open()
  before = state.plans()
  expect screen(edit state, keys).contains("Not moved, since {reason}.")
  expect chosen(edit state) == title and state.plans() == before
}

test "the present hour can be swapped while that changes no minute that's over" {
  (from, minute) = each(("00", 0), ("10", 10))
  var state = Setup { plans: [peak("01:{from}", "01:40")] }.open(minute)
  expect chosen(edit state, "{right}[") == "Mon 00:{from} plan 100–200"
  expect state.plans() == Setup { plans: [peak("00:{from}", "00:40")] }.open().plans()
  expect chosen(edit state, "]") == "Mon 01:00 plan 100–200"
  expect state.plans() == Setup { plans: [peak("01:{from}", "01:40")] }.open().plans()
}

test "the line of keys has them all in 80 columns" {
  var state = Setup {}.open()
  expect screen(edit state).lines()[23]
    == "↑↓ dam  ←→ hr  +- flow  [] move  a advice  u undo  space pause  <> speed  q quit"
  state.rehearsal = none
  expect screen(edit state).lines()[23].trim()
    == "↑↓ dam  ←→ hr  +- flow  [] move  a advice  u undo  q quit"
}

test "a dam that's gauged as spilling says so, and a sentence gives the spill" {
  readings = List.filled_by(25, step => "{clock_text(5 * step)},A,8,100,300")
  var state = Setup { site: Site { start_level: 8.0 }, readings }.open(120)
  expect figures(screen(edit state)) == "8.00 100 400 100 SPILL NOW"
  expect screen(edit state).contains("spilling 300 m³/s")
  expect not screen(edit state).contains("stays within its limits")
}

test "a gauged spill lasts for an hour, or until a reading of flows has none" {
  (later, ends) = each(("01:10,A,,,", 70), ("00:20,A,7,100,0", 20), ("00:20,A,,100,", 20))
  var state = Setup { readings: ["00:10,A,7,100,30", "00:15,A,7,,", later] }.open(9)
  for (minute, is_spilling) in [(9, false), (10, true), (ends - 1, true), (ends, false)] {
    wait_until(edit state, 1m * minute)
    expect figures(screen(edit state))
      .ends_with(if is_spilling { "SPILL NOW" } else { "within limits" })
    expect screen(edit state).contains("spilling 30 m³/s") == is_spilling
    expect screen(edit state).contains("stays within its limits") != is_spilling
  }
}

test "a gauged spill leaves the countdown, the projection and the advice to the cut plan" {
  var state = Setup { plans: [[("00:00", 50)]], readings: ["00:10,A,7,50,30"] }.open()
  expect selected_row(edit state).contains("GENERATE in 5:33:00")
  text = screen(edit state)
  expect text.contains("spilling 30 m³/s")
  expect text.contains("As planned, it spills 7.64 hm³ from Mon 05:43.")
  expect text.contains("By Mon 05:43, generate up to 100 m³/s: 7.64 hm³ more")
}

test "a gauged spill comes before later harm that can't be averted, but not a deadline beyond that" {
  (last_inflow, said) = each((10, "SPILL NOW"), (100, "GENERATE in "))
  inflows: List<Text> = ["00:00,A,0", "10:00,A,{last_inflow}"]
  dry = Setup { plans: [never_stops_filling], inflows, readings: ["00:10,A,2.1,10,0"] }
  var state = dry.open()
  expect selected_row(edit state).contains("UNDER LIMIT in 2:46:00")
  state = Setup { ..dry, readings: ["00:10,A,2.1,10,30"] }.open()
  expect selected_row(edit state).contains(said)
}

test "no sentence denies a gauged spill, whatever the level and the plan" {
  level = each("1.998", "5", "8.002", "8.5")
  plan = each(balanced, flat_out, refilling, never_stops_filling)
  var state = Setup { plans: [plan], readings: ["00:10,A,{level},100,1000000"] }.open()
  text = screen(edit state)
  expect summary.lines(state).all(line => text.contains(line.text))
  expect text.contains("spilling 1000000 m³/s")
  expect ["within", "spills nothing", "would help"].all(denial => not text.contains(denial))
}

test "a dam that follows a drop in its plan a minute early keeps to the new flow" {
  var state = Setup {
    plans: [[("00:00", 200), ("03:00", 100)]],
    inflows: ["00:00,A,200", "03:00,A,100"],
    readings: ["02:59,A,5,100,0"],
  }.open(235)

  expect figures(screen(edit state)) == "5.01 100 100 100 OFF PLAN"
}

test "so does one whose turbines are back a little before their outage ends" {
  outage_rows: List<Text> = [outage("01:00", "03:00", "A,200")]
  var state = Setup { readings: ["02:55,A,5,100,0"], outage_rows }.open(190)
  expect figures(screen(edit state)) == "5.00 100 100 100 OFF PLAN"
}

test "a measured flow rises with the plan, but not past it" {
  (measured, released) = each((150, 150), (97, 147), (0, 50))
  var state =
    Setup { plans: [[("00:00", 100), ("00:30", 150)]], readings: ["00:10,A,,{measured},"] }.open(40)
  expect figures(screen(edit state)).contains(" 100 {released} 150 ")
}

// A reservoir that's nearly empty, and whose lower limit is its shape's lowest point.
fn running_dry(plan: Int, inflow: Int) -> App {
  inflows: List<Text> = ["00:00,A,{inflow}"]
  Setup {
    site: Site { lower_level: 0, start_level: 0.25 },
    plans: [[("00:00", plan)]],
    inflows,
  }.open()
}

test "an empty reservoir is under its lower limit, even if that's its lowest point" {
  var state = running_dry(plan: 10, inflow: 2)
  expect selected_row(edit state).contains("UNDER LIMIT in 8:30:00")
  wait_until(edit state, 12h)
  expect figures(screen(edit state)) == "~0.00 2 2 10 UNDER LIMIT NOW"
  expect screen(edit state).contains("As planned, it is too low from Mon 12:00.")
}

test "advice holds back before a reservoir is empty" {
  var state = running_dry(plan: 100, inflow: 50)
  expect selected_row(edit state).contains("HOLD BACK in 1:13:00")
  expect screen(edit state).contains("As planned, it is too low from Mon 01:23.")
  expect selected_row(edit state, "a").contains("within limits")
  expect state.outlooks[0].passages.all(passage => passage.stored > 0)
}

test "a reservoir that holds just a litre can still be followed" {
  (level, said) = each(("0", "HOLD BACK NOW"), ("8", "within limits"))
  readings: List<Text> = ["00:10,A,{level},,"]
  var state =
    Setup { site: Site { shape: "[[0, 0], [8000, 0.000001]]", lower_level: 0 }, readings }.open()
  expect selected_row(edit state).contains(said)
}
