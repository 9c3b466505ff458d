// What a dam's row says, and which comes first. off_plan.tests has OFF PLAN.
import ./fixtures { app_for }
import ./monday {
  Plan, Setup, Site, Slot, balanced, below_an_outage, clock_text, eases_too_soon, flat_out,
  gauged_river, never_stops_filling, refilling, sample_with_outage, the_outage, wait_until,
}
import ./sample
import ./screens { down, figures, line_with, off_plan_lines, screen, selected_row }

// --- Countdowns ---

test "advice makes room before an outage" {
  var state = Setup { site: Site { start_level: 7.28 }, outage_rows: [the_outage] }.open()
  text = screen(edit state)
  expect text.contains("As planned, it spills 0.58 hm³ from Mon 05:20.")
  expect text.contains("By Mon 00:24, generate up to 200 m³/s: 0.58 hm³ more by Mon 02:00.")
  expect selected_row(edit state).contains("GENERATE in 0:14:00")
  expect selected_row(edit state, "a").contains("within limits")
}

test "an outage makes the dam below hold back" {
  var state = below_an_outage()
  expect selected_row(edit state).contains("within limits")
  expect selected_row(edit state, down).contains("HOLD BACK in 6:10:00")
  expect screen(edit state)
    .contains("By Mon 06:20, hold back to 40 m³/s: 0.58 hm³ less by Mon 09:00.")
}

test "an outage brings the sample's deadline forward, at that dam alone" {
  var state = sample_with_outage(), without = app_for(sample.watch_sample())
  (text, before) = (screen(edit state, down), screen(edit without, down))
  expect line_with(text, "▸").contains("GENERATE in 5:11:00")
  expect text.contains("By Mon 11:41, generate up to 210 m³/s: 2.50 hm³ more by Mon 17:00.")
  for name in ["High Tarn", "Kettle Falls", "Saltford"] {
    expect line_with(text, name) == line_with(before, name)
  }

  expect off_plan_lines(text).size == 1 and off_plan_lines(text)[0].starts_with("Kettle Falls")
}

// --- Outside its limits ---

test "a reservoir that's over its limit says so until it's back, on a narrow screen too" {
  var state = gauged_river([("8.5", flat_out)])
  for time_of_day in [10m, 1h + 33m] {
    wait_until(edit state, time_of_day)
    expect selected_row(edit state).contains("OVER LIMIT NOW")
    expect screen(edit state, size: (70, 24)).contains("OVER LIMIT NOW")
    expect line_with(screen(edit state), "As planned").trim()
      == "As planned, it starts over its upper limit, but spills nothing."
  }

  wait_until(edit state, 1h + 34m)
  expect selected_row(edit state).contains("within limits")
  expect screen(edit state).contains("As planned, it stays within its limits.")
  expect not screen(edit state, size: (70, 24)).contains("LIMIT")
}

test "taking the advice doesn't make a reservoir that's over its limit look safe" {
  var state = gauged_river([("8.5", balanced)])
  expect selected_row(edit state).contains("GENERATE NOW")
  expect selected_row(edit state, "a").contains("OVER LIMIT NOW")
  wait_until(edit state, 1h + 33m)
  expect selected_row(edit state).contains("OVER LIMIT NOW")
  wait_until(edit state, 1h + 34m)
  expect selected_row(edit state).contains("within limits")
}

test "a reservoir that's over its limit keeps its countdown" {
  var state = gauged_river([("8.5", eases_too_soon)])
  expect screen(edit state, size: (each(70, 80), 24)).contains("GENERATE in 0:30:00")
}

test "a level exactly at a limit is within it" {
  var state = gauged_river([(each("2", "8"), balanced)])
  expect selected_row(edit state).contains("within limits")
}

test "a reservoir that's under its limit says so, even if it's back in a minute" {
  var state = gauged_river([("1.998", refilling)])
  expect selected_row(edit state).contains("UNDER LIMIT NOW")
  expect screen(edit state, size: (70, 24)).contains("UNDER LIMIT NOW")
  expect screen(edit state).contains("As planned, it starts under its lower limit, but recovers")
  wait_until(edit state, 11m)
  expect selected_row(edit state).contains("within limits")
}

test "a reservoir that's under its limit still counts down to the spill that it's heading for" {
  var state = gauged_river([("1.5", never_stops_filling)])
  expect screen(edit state, size: (each(70, 80), 24)).contains("GENERATE in 20:03:00")
}

test "a condition looks like a countdown to running low that has run out" {
  state = gauged_river([("", balanced)])
  ran_out = Status.countdown(Alert { kind: :run_low, due: 0 }).run(state)
  expect Status.present(each(:under, :staying_low)).run(state) == ran_out
  expect Status.present(:over).run(state).style == ran_out.style
}

test "a reservoir is outside its limits now, even if the clock is set back" {
  var state = gauged_river([("8.5", flat_out)])
  wait_until(edit state, 5m)
  expect selected_row(edit state).contains("OVER LIMIT NOW")
}

// --- Empty ---

// A reservoir that's nearly empty, and whose lower limit is its shape's lowest point.
fn running_dry(plan: Int, inflow: Int) -> App {
  inflows: List<Text> = ["00:00,A,{inflow}"]
  Setup {
    site: Site { lower_level: 0, start_level: 0.25 },
    plans: [[("00:00", plan)]],
    inflows,
  }.open()
}

test "an empty reservoir is under its lower limit, even if that's its lowest point" {
  var state = running_dry(plan: 10, inflow: 2)
  expect selected_row(edit state).contains("UNDER LIMIT in 8:30:00")
  wait_until(edit state, 12h)
  expect figures(screen(edit state)) == "~0.00 2 2 10 UNDER LIMIT NOW"
  expect screen(edit state).contains("As planned, it is too low from Mon 12:00.")
}

test "advice holds back before a reservoir is empty" {
  var state = running_dry(plan: 100, inflow: 50)
  expect selected_row(edit state).contains("HOLD BACK in 1:13:00")
  expect screen(edit state).contains("As planned, it is too low from Mon 01:23.")
  expect selected_row(edit state, "a").contains("within limits")
  expect state.outlooks[0].passages.all(passage => passage.stored > 0)
}

test "a reservoir that holds just a litre can still be followed" {
  (level, said) = each(("0", "HOLD BACK NOW"), ("8", "within limits"))
  readings: List<Text> = ["00:10,A,{level},,"]
  var state =
    Setup { site: Site { shape: "[[0, 0], [8000, 0.000001]]", lower_level: 0 }, readings }.open()
  expect selected_row(edit state).contains(said)
}

// --- Spilling ---

// A dam that's full and spilling at 00:10, and whose turbines are flat out until `eases`.
fn spilling_until_two(eases: Str) -> App {
  plan: Plan = [("00:00", 200), (eases, 100)]
  Setup {
    site: Site { start_level: 8.0 },
    inflows: ["00:00,A,300", "02:00,A,100"],
    plans: [plan],
  }.open()
}

test "a dam that's spilling counts down to its deadline, and still shows the spill" {
  var state = spilling_until_two(eases: "01:00")
  expect screen(edit state, size: (each(70, 80), 24)).contains("GENERATE in 0:50:00")
  expect screen(edit state).contains("spills 1.02 hm³ from Mon 00:10")
  expect line_with(screen(edit state), "│").contains("▲")
}

test "a dam that's spilling with nothing to be done says so" {
  var state = spilling_until_two(eases: "02:00")
  expect selected_row(edit state).contains("SPILL NOW")
}

test "a dam that's gauged as spilling says so, and a sentence gives the spill" {
  readings = List.filled_by(25, step => "{clock_text(5 * step)},A,8,100,300")
  var state = Setup { site: Site { start_level: 8.0 }, readings }.open(120)
  expect figures(screen(edit state)) == "8.00 100 400 100 SPILL NOW"
  expect screen(edit state).contains("spilling 300 m³/s")
  expect not screen(edit state).contains("stays within its limits")
}

test "a gauged spill lasts for an hour, or until a reading of flows has none" {
  (later, ends) = each(("01:10,A,,,", 70), ("00:20,A,7,100,0", 20), ("00:20,A,,100,", 20))
  var state = Setup { readings: ["00:10,A,7,100,30", "00:15,A,7,,", later] }.open(9)
  for (minute, is_spilling) in [(9, false), (10, true), (ends - 1, true), (ends, false)] {
    wait_until(edit state, 1m * minute)
    expect figures(screen(edit state))
      .ends_with(if is_spilling { "SPILL NOW" } else { "within limits" })
    expect screen(edit state).contains("spilling 30 m³/s") == is_spilling
    expect screen(edit state).contains("stays within its limits") != is_spilling
  }
}

test "a gauged spill leaves the countdown, the projection and the advice to the cut plan" {
  var state = Setup { plans: [[("00:00", 50)]], readings: ["00:10,A,7,50,30"] }.open()
  expect selected_row(edit state).contains("GENERATE in 5:33:00")
  text = screen(edit state)
  expect text.contains("spilling 30 m³/s")
  expect text.contains("As planned, it spills 7.64 hm³ from Mon 05:43.")
  expect text.contains("By Mon 05:43, generate up to 100 m³/s: 7.64 hm³ more")
}

test "a gauged spill comes before later harm that can't be averted, but not a deadline beyond that" {
  (last_inflow, said) = each((10, "SPILL NOW"), (100, "GENERATE in "))
  inflows: List<Text> = ["00:00,A,0", "10:00,A,{last_inflow}"]
  dry = Setup { plans: [never_stops_filling], inflows, readings: ["00:10,A,2.1,10,0"] }
  var state = dry.open()
  expect selected_row(edit state).contains("UNDER LIMIT in 2:46:00")
  state = Setup { ..dry, readings: ["00:10,A,2.1,10,30"] }.open()
  expect selected_row(edit state).contains(said)
}

test "a gauged spill comes first in the row, and the sentence still gives the level" {
  (plan, readings, level) = each(
    (flat_out, "00:10,A,8.5,200,30", "starts over its upper limit, and is spilling now"),
    (balanced, "00:05,A,7,100,30 00:08,A,11,,", "shows no trouble, but its level needs checking"),
  )
  var state = Setup { plans: [plan], readings: readings.words().map(row => "{row}") }.open()
  expect figures(screen(edit state)).ends_with("SPILL NOW")
  expect screen(edit state).contains("It's gauged as spilling 30 m³/s")
  expect screen(edit state).contains("As planned, it {level}.")
}

test "if the clock is set back, harm in the river's present minute is counted down to" {
  (reading, plan, said) =
    each(("5,100,30", balanced, "SPILL in 0:05:00"), ("1.5,,", refilling, "UNDER LIMIT in 0:05:00"))
  var state = Setup { plans: [plan], readings: ["00:10,A,{reading}"] }.open()
  wait_until(edit state, 5m)
  expect figures(screen(edit state)).ends_with(said)
}

// --- CHECK LEVEL ---

// A shape that ends at the limits, so that no level outside them is believed.
const short_shape = Site { shape: "[[2, 2], [8, 8]]" }

test "a level outside the shape is to be checked, until a good one is read" {
  readings: List<Text> = ["00:10,A,{each("8.5", "1.5")},,", "00:30,A,5,,"]
  var state = Setup { site: short_shape, readings }.open(9)
  expect selected_row(edit state).contains("within limits")

  wait_until(edit state, 10m)
  expect selected_row(edit state).contains("CHECK LEVEL")
  expect selected_row(edit state).contains("~5.00")
  expect screen(edit state, size: (70, 24)).contains("CHECK LEVEL")
  expect not screen(edit state).contains("stays within its limits")

  wait_until(edit state, 30m)
  expect selected_row(edit state).contains("within limits")
  expect screen(edit state).contains("stays within its limits")
}

test "a countdown comes before CHECK LEVEL, and its advice doesn't promise to stay within limits" {
  var state =
    Setup { site: short_shape, plans: [[("00:00", 150)]], readings: ["00:10,A,9,,"] }.open()
  expect selected_row(edit state).contains("HOLD BACK in 16:29:00")
  expect line_with(screen(edit state), "Then").trim()
    == "Then, it shows no trouble, but its level needs checking."
}

// What a gauge may give as a level, for a dam with the `short_shape`.
table Sounding | cell: Str | is_bad: Bool {
  blank        | ""        | false
  middling     | "5"       | false
  at_top       | "8"       | false
  near_bottom  | "2.001"   | false
  at_bottom    | "2"       | false
  just_above   | "8.001"   | true
  just_below   | "1.999"   | true
  far_above    | "99999"   | true
  far_below    | "-9999"   | true
  rounded_in   | "8.0004"  | false
  rounded_out  | "8.0005"  | true
  no_number    | "NaN"     | true
}

// The rest of the row, which may be bad itself.
table Rest     | cells: Str | is_good: Bool {
  blank        | ","        | true
  on_plan      | "100,0"    | true
  only_a_spill | ",0"       | false
  garbled      | "x,"       | false
  too_few      | "100"      | false
  too_many     | "1,200,0"  | false
  open_quote   | `"100,0`   | false
}

data Sounded { slot: Slot, level: Sounding, rest: Rest }

test "the screen asks for a check just while the latest level is fresh and was skipped" (
  drawn: [Sounded; 4],
) {
  set_time_limit(120s)
  readings = drawn.map(each => "{clock_text(10 * each.slot)},A,{each.level.cell},{each.rest.cells}")
  levels = drawn.filter(each => each.level is not :blank)
  var state = Setup { site: short_shape, readings }.open(0)
  for now in [0, 29, 30, 59, 60, 90, 119, 150] {
    wait_until(edit state, 1m * now)
    so_far = levels.filter(each => 10 * each.slot <= now).sorted_by(each => each.slot)
    latest = so_far.last()
    is_in_doubt = latest is some(found)
      and (found.level.is_bad or not found.rest.is_good)
      and now - 10 * found.slot < 60
    is_empty =
      so_far.last_where(each => not each.level.is_bad and each.rest.is_good)?.level == :at_bottom
    said = if is_in_doubt { "CHECK LEVEL" } else { "within limits" }
    text = screen(edit state)
    expect line_with(text, "▸").trim().ends_with(if is_empty { "HOLD BACK NOW" } else { said })
    expect text.contains("stays within its limits") != (is_in_doubt or is_empty)
  }
}
