// When a dam is off plan, and the warning about that.
import ./app { App }
import ./fixtures { app_for }
import ./monday {
  Plan, Setup, Site, Slot, balanced, clock_text, enter_outages, letter, outage, river_text,
  steady_river, the_outage, wait_until,
}
import ./outlook
import ./river
import ./sample
import ./schedule { Schedule }
import ./screens { line_with, off_plan_lines, outlook_words, screen, selected_row }
import ./words

// --- One dam ---

test "stopped turbines are off plan, with the time of the spill" {
  var state = Setup { readings: ["00:10,A,7.7,0,"] }.open()
  expect selected_row(edit state).contains("OFF PLAN")
  text = screen(edit state, size: (each(70, 80), 24))
  expect text.contains("OFF PLAN")
  expect off_plan_lines(text) == ["A: gauged 0 m³/s, plan 100; would spill from Mon 01:00."]
}

test "a dam is off plan until its reading is an hour old" {
  var state = Setup { readings: ["00:10,A,7,0,"] }.open()
  wait_until(edit state, 1h + 9m)
  expect selected_row(edit state).contains("OFF PLAN")
  expect off_plan_lines(screen(edit state))
    == ["A: gauged 0 m³/s, plan 100; would spill from Mon 02:56."]

  wait_until(edit state, 1h + 10m)
  expect selected_row(edit state).contains("within limits")
  expect off_plan_lines(screen(edit state)).is_empty()
}

test "a flow within a twentieth of the capacity is on plan" {
  var state = Setup { readings: ["00:10,A,5,{each(90, 110)},"] }.open()
  expect selected_row(edit state).contains("within limits")
  expect off_plan_lines(screen(edit state)).is_empty()
}

test "a flow that's any further from the plan is off it, either way" {
  (flow, ending) =
    each(("89.9", "."), ("110.001", "."), ("200", "; would be too low from Mon 08:30."))
  var state = Setup { readings: ["00:10,A,5,{flow},"] }.open()
  expect selected_row(edit state).contains("OFF PLAN")
  expect off_plan_lines(screen(edit state)) == ["A: gauged {flow} m³/s, plan 100{ending}"]
}

test "the warning fits in 80 columns, whatever the dam's name and flows" {
  name = each("A", "Reservoir ".repeat(9), "水".repeat(50))
  chain = river.parse(river_text([Site { name: name.trim(), capacity: 1_000_000, min_flow: 0 }]))
  readings: List<Text> = ["00:00,{name},,999999.999,"]
  var state = steady_river(chain, plan: 100_000.001, inflow: 0, readings)
  line = line_with(screen(edit state), ": gauged ").trim()
  expect line.char_list()[0] == name.char_list()[0]
  expect line.ends_with(
    ": gauged 999999.999 m³/s, plan 100000.001; would be too low from Mon 00:00."
  )
}

// --- With an outage ---

test "a measured flow is cut by an outage that's ahead, for the time in its warning" {
  var state = Setup { readings: ["00:10,A,7.28,80,"], outage_rows: [the_outage] }.open()
  expect selected_row(edit state).contains("GENERATE in 0:14:00")
  expect off_plan_lines(screen(edit state))
    == ["A: gauged 80 m³/s, plan 100; would spill from Mon 04:43."]
}

test "an outage that explains stopped turbines turns OFF PLAN into a countdown" {
  var state = Setup { readings: ["00:10,A,7.7,0,"] }.open()
  expect selected_row(edit state).contains("OFF PLAN")
  enter_outages(edit state, [outage("00:10", "", "A,200")])
  expect selected_row(edit state).contains("SPILL in 0:55:00")
  expect off_plan_lines(screen(edit state)).is_empty()
}

test "in an outage, a flow within a twentieth of the full capacity of the cut plan is on plan" {
  readings: List<Text> = ["03:00,A,5,{each(30, 40, 50)},"]
  var state = Setup { readings, outage_rows: [the_outage] }.open(180)
  expect selected_row(edit state).contains("within limits")
}

test "a flow that's measured above what's left is off plan, and is cut only by a further loss" {
  (later, ending) = each(
    (outage("09:00", "", "A,160"), "."),
    (outage("09:00", "", "A,161"), "; would spill from Mon 22:39."),
  )
  var state = Setup { readings: ["03:00,A,5,100,"], outage_rows: [the_outage] }.open(180)
  expect selected_row(edit state).contains("OFF PLAN")
  expect off_plan_lines(screen(edit state)) == ["A: gauged 100 m³/s, plan 40."]

  enter_outages(edit state, [the_outage, later])
  expect off_plan_lines(screen(edit state)) == ["A: gauged 100 m³/s, plan 40{ending}"]
}

test "a flow is compared with the cut plan of its own minute" {
  (reading, now) = each(("01:59,A,,100,", 130), ("07:59,A,,40,", 490))
  var state = Setup { readings: [reading], outage_rows: [the_outage] }.open(now)
  expect selected_row(edit state).contains("within limits")
}

// --- Several dams ---

fn eight_dams(readings: [Text]) -> App {
  Setup { plans: List.filled(8, balanced), readings }.open()
}

test "the warning is about the soonest trouble, and the scrolled-away line about the uppermost" {
  var state = eight_dams(["00:10,G,5,200,", "00:10,H,7.7,0,"])
  text = screen(edit state)
  expect off_plan_lines(text) == ["H: gauged 0 m³/s, plan 100; would spill from Mon 01:00."]
  expect line_with(text, " more").trim() == "5 more, including G: OFF PLAN"
}

test "the sample warns of Kettle Falls, and keeps its countdowns" {
  var state = app_for(sample.watch_sample())
  text = screen(edit state)
  expect off_plan_lines(text).size == 1
  expect off_plan_lines(text)[0].starts_with("Kettle Falls: gauged 205 m³/s, plan 240")
  for index, site in state.river.chain.dams {
    said = outlook_words(state, index)
    expect line_with(text, site.name).contains(said else "within limits")
  }
}

type OneOfFive = Int where 0 <= it < 5

data Metered { dam: OneOfFive, slot: Slot, flow: u8 }

// Returns when a dam would first spill or be too low if `flow` were really its plan, and the words.
fn trouble_if_planned(state: App, index: Size, flow: Int) -> (Size, Text)? {
  var followed = copy state.river
  followed.change_plan(index, Schedule.steady(flow * fixtures.cumec))
  passages = outlook.of_each_dam(followed)[index].passages
  due = try passages.find_where(passage => passage.spill > 0 or passage.stored < 2_000_000_000)
  harm = if passages[due].spill > 0 { "spill" } else { "be too low" }
  (due, "; would {harm} from {words.time_in(state, due)}")
}

test "every part of the screen is true to the flows that were measured" (
  drawn: [Metered; 6],
  minutes: u8,
  selected: OneOfFive,
) {
  set_time_limit(120s)
  now = Int(minutes % 128)
  dips: Plan = [("00:00", 100), ("00:30", 10), ("01:00", 100)]
  readings = drawn.map(each => "{clock_text(10 * each.slot)},{letter(each.dam)},,{each.flow},")
  var state = Setup { plans: List.filled(5, dips), readings }.open(now)
  state.move_selection(selected)
  (wide, narrow) = (screen(edit state), screen(edit state, size: (70, 24)))

  var warnings = List<(Int, Text)>()
  for index in 0..5 {
    fresh = drawn.filter(each => each.dam == index and 0 <= now - 10 * each.slot < 60)
    var expected = outlook_words(state, index)
    if fresh.sorted_by(each => each.slot).last() is some(latest) {
      planned = if 3 <= latest.slot < 6 { 10 } else { 100 }
      if (Int(latest.flow) - planned).abs() > 10 {
        expected = expected else "OFF PLAN"
        (due, ending) = trouble_if_planned(state, index, latest.flow) else (outlook.look_ahead, "")
        warnings.push((due, "{letter(index)}: gauged {latest.flow} m³/s, plan {planned}{ending}."))
      }
    }

    expect narrow.lines()[2 + index].words().list()
      == "{letter(index)} {expected else ""}".words().list()
    rows = wide.lines().filter(line => line.contains(" {letter(index)}  ") and line.contains("▕"))
    expect rows.all(row => row.trim().ends_with("  {expected else "within limits"}"))
  }

  expect off_plan_lines(wide)
    == warnings.sorted_by(each => each.0).first_items(1).map(each => each.1)
}
