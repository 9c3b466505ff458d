// These tests run the real main on a simulated machine, with a river's folder on its disk.
import io
import sim
import time
import extra/tui
import server/scenarios { HostProcess, becomes_true, run_command, start_command, write_file }
import ./fixtures { river_json, row_at }
import ./main
import ./monday { Setup, Site, flows_csv, midnight, peak, readings_csv, river_text }
import ./screens { figures, line_with, right }

const readings_header = "time,dam,level,turbine,spill\n"

fn screen(program: HostProcess) -> Text {
  var pane = tui.Pane.new(80, 24, 0)
  _ = pane.push(program.terminal_output().bytes)
  pane.frame(0).text()
}

fn shows(program: HostProcess, text: Str) -> Bool {
  becomes_true(3s, () => screen(program).contains(text))
}

fn this_minute() -> Int { units.minute_of(Clock.now()) }

// Top is steady at 100 m³/s, and Foot, which lets out 80, will be full 20 hours after the start.
fn plan_csv(foot: Int = 80) -> Text {
  "time,dam,flow\n{row_at(0, "Top,100")}{row_at(0, "Foot,{foot}")}"
}

fn with_river(story: fn()) {
  scenarios.run(main.main, autostart: false, files: [("river/plan.csv", plan_csv())], () => {
    start = "{units.start_of(this_minute())}"
    write_file("river/river.json", river_json.replace("1970-01-01T00:00:00Z", start))
    write_file("river/inflows.csv", "time,dam,flow\n{row_at(0, "Top,100")}")
    story()
  })
}

fn start(arguments: Str = "river") -> HostProcess {
  program = start_command(arguments, has_terminal: true)
  expect shows(program, "Foot")
  program
}

fn quit(program: HostProcess) {
  program.type_text("q")
  expect program.wait_for_exit(1s) == 0
}

test "the countdown follows the clock, and then a new reading" with scenarios {
  with_river(() => {
    program = start()
    expect shows(program, "live") and shows(program, "GENERATE in 19:59:")
    scenarios.move_clock(2h)
    expect shows(program, "GENERATE in 17:59:")
    write_file("river/readings.csv", readings_header + row_at(this_minute(), "Foot,9,,"))
    expect shows(program, "GENERATE in 4:59:")
    quit(program)
  })
}

test "a file that goes bad is reported until it's mended, and the last good one stands"
    with scenarios {
  with_river(() => {
    program = start()
    write_file("river/inflows.csv", "time,dam,flow\n{row_at(0, "Tip,5")}")
    write_file("river/readings.csv", readings_header + row_at(0, "Foot,99,,"))
    expect shows(program, "inflows.csv: line 2: there's no dam called Tip")
    expect shows(program, "readings.csv: 1 row skipped, line 2: the level is outside")

    scenarios.remove_file("river/inflows.csv")
    expect shows(program, "inflows.csv: no such file") and not screen(program).contains("HOLD BACK")

    write_file("river/inflows.csv", "time,dam,flow\n{row_at(0, "Top,0")}")
    expect shows(program, "HOLD BACK") and not screen(program).contains("inflows.csv")
    quit(program)
  })
}

test "a new forecast leaves the readings as they were" with scenarios {
  with_river(() => {
    write_file("river/readings.csv", readings_header + row_at(this_minute(), "Foot,9,,"))
    program = start()
    write_file("river/inflows.csv", "time,dam,flow\n{row_at(0, "Top,0")}")
    expect shows(program, "HOLD BACK") and shows(program, "GENERATE in 4:59:")
    quit(program)
  })
}

test "the example in README.md runs as it says" with scenarios {
  scenarios.run(main.main, autostart: false, files: [("demo/plan.csv", "")], () => {
    sites = [Site { name: "Upper", travel: 120 }, Site { name: "Lower", start_level: 7 }]
    upper = "time,dam,flow\n2027-04-11T00:00:00Z,Upper,100\n"
    write_file("demo/river.json", river_text(sites))
    write_file("demo/plan.csv", "{upper}2027-04-11T00:00:00Z,Lower,50\n")
    write_file("demo/inflows.csv", upper)

    program = start_command("demo --rehearse {midnight}", has_terminal: true)
    program.type_text(" {screens.down}")
    expect shows(program, "By Mon 05:33, generate up to 100 m³/s: 7.64 hm³ more by Wed 00:00.")
    expect figures(screen(program)) == "~7.00 100 50 50 GENERATE in 5:33:00"
    program.type_text("a")
    expect shows(program, "follows the advice")
    expect figures(screen(program)).ends_with("within limits")
    quit(program)
  })
}

test "with no inflows.csv, no water comes in" with scenarios {
  with_river(() => {
    scenarios.remove_file("river/inflows.csv")
    program = start()
    scenarios.move_clock(10h)
    expect shows(program, "2.88 passed") and books(program).starts_with("hm³: 20.52 in")
    quit(program)
  })
}

test "a rehearsal starts from the time that's given" with scenarios {
  with_river(() => {
    program = start("river --rehearse {units.start_of(this_minute() + 600)}")
    expect shows(program, "rehearsal") and shows(program, "GENERATE in 9:5")
    quit(program)
  })
}

fn refusal_of(arguments: Str) -> Text {
  ended = run_command(arguments, has_terminal: true)
  expect ended.exit_code == 1
  ended.stdout + ended.stderr
}

test "a folder that can't be followed is refused, with the reason" with scenarios {
  with_river(() => {
    expect refusal_of("elsewhere").contains("elsewhere/river.json: no such file")
    expect refusal_of("river --rehearse 1999-01-01T00:00:00Z").contains("doesn't start until")
    expect run_command("--rehearse 1999-01-01T00:00:00Z").exit_code == 2
    write_file("river/plan.csv", plan_csv(foot: 151))
    expect refusal_of("river").contains("plan.csv: line 3: that's more than the turbines")
  })
}

// The screen's line of totals, which would show any change to the water that was released.
fn books(program: HostProcess) -> Text { line_with(screen(program), "hm³: ") }

test "after a power cut, the plan and the water are as they were" with scenarios {
  with_river(() => {
    before = start()
    before.type_text("+++")
    expect shows(before, "plan 130")
    scenarios.move_clock(30m)
    expect shows(before, "0.14 passed")
    totals = books(before)

    scenarios.power_loss()
    write_file("river/plan.csv", plan_csv(foot: 20))
    after = start()
    expect shows(after, totals) and shows(after, "plan 130")
    quit(after)
  })
}

test "a change that can't be saved isn't made" with scenarios {
  with_river(() => {
    program = start()
    scenarios.set_disk_fault(:full)
    program.type_text("+")
    expect shows(program, "Not changed")
      and shows(program, "Can't save")
      and shows(program, "plan 100")

    scenarios.set_disk_fault(:ok)
    expect becomes_true(3s, () => not screen(program).contains("Can't save"))
    program.type_text("+")
    expect shows(program, "plan 110")
    quit(program)
  })
}

test "a second scheduler can only rehearse, which changes nothing for the first" with scenarios {
  with_river(() => {
    first = start()
    saved = scenarios.read_file("river/kept-plan.json")
    expect saved is not none and refusal_of("river").contains("already being followed")

    second = start("river --rehearse {Clock.now()}")
    second.type_text("\x1b[C++")
    expect shows(second, "plan 120") and scenarios.read_file("river/kept-plan.json") == saved
    quit(second)
    quit(first)
  })
}

test "a damaged record is left alone" with scenarios {
  with_river(() => {
    write_file("river/kept-plan.json", "shopping list")
    expect refusal_of("river").contains("kept-plan.json: ")
    expect scenarios.read_file("river/kept-plan.json") == "shopping list"
  })
}

test "a rewritten plan.csv waits for a key, and then changes only the future" with scenarios {
  with_river(() => {
    program = start()
    scenarios.move_clock(30m)
    expect shows(program, "0.14 passed") and not screen(program).contains("Press l")
    totals = books(program)

    write_file("river/plan.csv", plan_csv(foot: 151))
    expect shows(program, "plan.csv: line 3") and not screen(program).contains("Press l")
    write_file("river/plan.csv", plan_csv(foot: 100))
    expect shows(program, "Press l") and shows(program, "GENERATE")
    program.type_text("l")
    expect shows(program, "Following plan.csv") and not screen(program).contains("GENERATE")
    quit(program)

    again = start()
    expect books(again) == totals
    expect not screen(again).contains("Press l") and not screen(again).contains("GENERATE")
    quit(again)
  })
}

test "an offer is withdrawn when plan.csv goes bad, or back to what was loaded" with scenarios {
  with_river(() => {
    program = start()
    write_file("river/plan.csv", plan_csv(foot: 100))
    expect shows(program, "Press l")
    write_file("river/plan.csv", plan_csv(foot: each(151, 80)))
    expect becomes_true(3s, () => not screen(program).contains("Press l"))
    program.type_text("l")
    expect shows(program, "There's no new plan.csv to load.")
    quit(program)
  })
}

test "whatever fails during a change, a restart has the plan that the screen said was in force"
    with scenarios {
  with_river(() => {
    program = start()
    simulate(() => {
      program.type_text("+")
      scenarios.wait(50ms)
    })

    answer = screen(program)
    if each(true, false) { scenarios.power_loss() } else { program.signal(:kill) }
    again = start()
    if answer.contains("plan 110") {
      expect shows(again, "plan 110")
    } else if answer.contains("Not changed") {
      expect shows(again, "plan 100")
    } else {
      // It was stopped before it answered, so the change may or may not have been made.
      expect shows(again, "plan 100") or shows(again, "plan 110")
    }

    quit(again)
  })
}

// A save's first sync is of the new file, and its second comes after that has replaced the old one.
fn fail_after_replacing(program: HostProcess) {
  saved = scenarios.read_file("river/kept-plan.json")
  scenarios.set_disk_fault(:error_after(1))
  program.type_text("+")
  expect shows(program, "Not changed") and scenarios.read_file("river/kept-plan.json") != saved
}

test "a refused change that reached the disk is taken back, even if the program stops first"
    with scenarios {
  with_river(() => {
    program = start()
    fail_after_replacing(program)
    scenarios.move_clock(30m)
    expect shows(program, "0.14 passed")
    totals = books(program)

    scenarios.set_disk_fault(:ok)
    match each("q", "SIGTERM", "a crash later") {
      "q" => quit(program)
      "SIGTERM" => program.signal(:term)
      else => {
        scenarios.wait(2s)
        program.signal(:kill)
      }
    }

    again = start()
    expect books(again) == totals and shows(again, "plan 100")
    quit(again)
  })
}

test "if a refused change can't be taken back, quitting says so" with scenarios {
  with_river(() => {
    program = start()
    fail_after_replacing(program)
    program.type_text("q")
    expect program.wait_for_exit(1s) == 1
    expect program.terminal_output().contains("kept-plan.json may hold a change that wasn't made")
  })
}

test "a file that's emptied or loses its header isn't taken for one with no rows" with scenarios {
  with_river(() => {
    reading = row_at(this_minute(), "Foot,9,,")
    write_file("river/readings.csv", readings_header + reading)
    program = start()
    (name, row) = each(
      ("readings.csv", reading),
      ("inflows.csv", row_at(0, "Top,100")),
      ("plan.csv", row_at(0, "Top,100")),
    )

    write_file("river/{name}", each("", row))
    expect shows(program, "{name}: the first line has to be a header")
    expect shows(program, "GENERATE in 4:59:") and not screen(program).contains("HOLD BACK")
    expect not screen(program).contains("Press l")
    quit(program)
  })
}

test "an empty plan.csv isn't kept as a plan of minimum flows" with scenarios {
  with_river(() => {
    write_file("river/plan.csv", "")
    program = start_command("river", has_terminal: true)
    expect shows(program, "plan.csv: the first line has to be a header")
    expect program.wait_for_exit(1s) == 1 and scenarios.read_file("river/kept-plan.json") is none
  })
}

test "a plan.csv that's loaded and undone can be loaded again" with scenarios {
  with_river(() => {
    var program = start()
    write_file("river/plan.csv", plan_csv(foot: 100))
    expect shows(program, "Press l")
    program.type_text("lu")
    expect shows(program, "Undone") and shows(program, "GENERATE")
    if each(false, true) {
      quit(program)
      program = start()
    }

    expect screen(program).contains("Press l")
    program.type_text("l")
    expect shows(program, "Following plan.csv") and not screen(program).contains("GENERATE")
    quit(program)
  })
}

test "a change that's refused after a long wait for the disk says so" with scenarios {
  with_river(() => {
    program = start()
    scenarios.set_disk_fault(:stalled("river"))
    program.type_text("+")
    scenarios.wait(6s)
    scenarios.set_disk_fault(:error)
    expect shows(program, "Can't save") and shows(program, "plan 100")
    expect shows(program, "Not changed")
    scenarios.set_disk_fault(:ok)
    quit(program)
  })
}

test "however long a key takes, its answer stays long enough to read, and then goes"
    with scenarios {
  with_river(() => {
    program = start()
    scenarios.set_disk_fault(:slow(each(1ms, 1500ms, 10s)))
    program.type_text("\x1b[Ba")
    expect becomes_true(30s, () => screen(program).contains("follows the advice"))
    expect scenarios.consistently(2s, () => screen(program).contains("follows the advice"))
    expect shows(program, "q quit")
    quit(program)
  })
}

test "a flood reading above the shape is skipped, and the row says to check the level"
    with scenarios {
  with_river(() => {
    program = start()
    write_file("river/readings.csv", readings_header + row_at(this_minute(), "Top,101,,"))
    expect shows(program, "readings.csv: 1 row skipped, line 2: the level is outside")
    expect shows(program, "CHECK LEVEL") and shows(program, "~50.00")
    quit(program)
  })
}

// Writes the river, the plan and the inflows of `setup`. By default that's one dam, with 100 m³/s
// flowing through from midnight.
fn with_monday(setup: Setup, story: fn()) {
  scenarios.run(main.main, autostart: false, files: [("river/plan.csv", setup.plan_csv())], () => {
    write_file("river/river.json", setup.river_json())
    write_file("river/inflows.csv", flows_csv(setup.inflows))
    story()
  })
}

fn write_readings(rows: [Text]) { write_file("river/readings.csv", readings_csv(rows)) }

fn paused_at(time_of_day: Str) -> HostProcess {
  program = start_command("river --rehearse 2027-04-12T{time_of_day}:00Z", has_terminal: true)
  program.type_text(" ")
  expect shows(program, "paused") and shows(program, "{time_of_day}:")
  program
}

// Rehearses that dam, paused at 00:10. It was just gauged over its limit.
fn with_gauged_flood(story: fn(HostProcess)) {
  with_monday(Setup {}, () => {
    write_readings(["00:10,A,8.5,,"])
    program = paused_at("00:10")
    story(program)
    quit(program)
  })
}

test "a file that's cut back to its header is bad until it has a row again" with scenarios {
  with_gauged_flood(program => {
    write_file("river/readings.csv", readings_header)
    expect shows(program, "readings.csv: ")
      and figures(screen(program)) == "8.50 100 100 100 GENERATE NOW"

    write_readings(["00:10,A,7,,"])
    expect shows(program, "within limits") and not screen(program).contains("readings.csv")
    expect figures(screen(program)) == "7.00 100 100 100 within limits"

    write_file("river/inflows.csv", "time,dam,flow\n")
    expect shows(program, "inflows.csv: ")
      and figures(screen(program)) == "7.00 100 100 100 within limits"
  })
}

test "a last inflow with no line ending is believed, with a warning until that comes"
    with scenarios {
  with_gauged_flood(program => {
    cut = "time,dam,flow\n2027-04-12T00:00:00Z,A,10"
    if each(false, true) {
      write_file("river/inflows.csv", "time,dam,flow\n")
      scenarios.wait(2s)
    }

    write_file("river/inflows.csv", cut)
    expect shows(program, "inflows.csv: its last row has no line ending")
    expect figures(screen(program)).starts_with("8.50 10 ")

    write_file("river/inflows.csv", cut + "\n")
    expect becomes_true(3s, () => not screen(program).contains("inflows.csv"))
    expect figures(screen(program)).starts_with("8.50 10 ")
  })
}

const outages_header = "from,until,dam,lost\n"

test "an outage revises the past, and a bad row gets a warning, or at startup a refusal"
    with scenarios {
  with_monday(Setup {}, () => {
    program = paused_at("02:00")
    expect figures(screen(program)).starts_with("~5.00 ")

    good = "{outages_header}2027-04-12T00:00:00Z,2027-04-12T01:00:00Z,A,160\n"
    write_file("river/outages.csv", good)
    expect shows(program, "~5.22")

    write_file("river/outages.csv", "{good}2027-04-12T01:30:00Z,2027-04-12T01:30:00Z,A,160\n")
    expect shows(program, "outages.csv: line 3: until")
      and figures(screen(program)).starts_with("~5.22 ")
    quit(program)
    expect refusal_of("river --rehearse 2027-04-12T02:00:00Z")
      .contains("outages.csv: line 3: until")
  })
}

test "an outage isn't kept as the plan, even by a restart, so withdrawing it undoes the cut"
    with scenarios {
  with_river(() => {
    var program = start()
    saved = scenarios.read_file("river/kept-plan.json")
    write_file("river/outages.csv", outages_header + row_at(this_minute(), ",Top,160"))
    expect shows(program, "plan 40 ")
    if each(false, true) {
      quit(program)
      program = start()
      expect shows(program, "plan 40 ")
    }

    expect scenarios.read_file("river/kept-plan.json") == saved
    write_file("river/outages.csv", outages_header)
    expect shows(program, "plan 100 ") and not screen(program).contains("outages.csv")
    quit(program)
  })
}

// Follows that dam live from a time of day.
fn with_live(setup: Setup, time_of_day: Duration, story: fn(HostProcess)) {
  with_monday(setup, () => {
    start_time = time.parse(midnight) else panic("that's a time")
    scenarios.move_clock(start_time + time_of_day - Clock.now())
    program = start_command("river", has_terminal: true)
    expect shows(program, "live")
    story(program)
  })
}

fn peak_at_three() -> Setup { Setup { plans: [peak("03:00", "04:00")] } }

test "a swap is still there after a restart" with scenarios {
  with_live(peak_at_three(), 10m, program => {
    program.type_text("{right.repeat(3)}]")
    expect shows(program, "Mon 04:00 plan 200 ")
    quit(program)

    again = start_command("river", has_terminal: true)
    again.type_text(right.repeat(3))
    expect shows(again, "Mon 03:00 plan 100 ")
    again.type_text(right)
    expect shows(again, "Mon 04:00 plan 200 ")
    quit(again)
  })
}

test "a swap that can't be saved leaves the plan and the choice" with scenarios {
  with_live(peak_at_three(), 10m, program => {
    scenarios.set_disk_fault(:full)
    program.type_text("{right.repeat(3)}]")
    expect shows(program, "Not changed") and shows(program, "Mon 03:00 plan 200 ")
    scenarios.set_disk_fault(:ok)
    quit(program)
  })
}

test "a swap is refused as soon as the hour's first minute is over" with scenarios {
  with_live(peak_at_three(), 3h + 30s, program => {
    expect shows(program, "Mon 03:00 plan 200 ")
    scenarios.move_clock(30s)
    program.type_text("]")
    expect shows(program, "already released") and shows(program, "Mon 03:01 plan 200 ")
    quit(program)
  })
}

test "a reading with more than three decimals is rounded, and believed" with scenarios {
  with_monday(Setup {}, () => {
    write_readings(["00:05,A,8.5123,100.0001,0"])
    program = paused_at("00:10")
    expect figures(screen(program)) == "8.51 100 100 100 GENERATE NOW"
    expect not screen(program).contains("readings.csv")

    write_readings(["00:05,A,10.5123,100,0"])
    expect shows(program, "CHECK LEVEL")
    quit(program)
  })
}

test "a level that's lost with its row is to be checked, for an hour or until a good one comes"
    with scenarios {
  with_monday(Setup {}, () => {
    cells = each("9,-0.1,0", "9,,300", "NaN,100,0", "10.5,100", "10.5,1,200,0", `10.5,"100,0`)
    write_readings(["00:05,A,{cells}"])
    program = paused_at("00:10")
    expect figures(screen(program)) == "~5.00 100 100 100 CHECK LEVEL"
      and shows(program, "1 row skipped")

    later = paused_at("01:05")
    expect figures(screen(later)).ends_with("within limits")
    quit(later)

    write_readings(["00:05,A,{cells}", "00:08,A,5,100,0"])
    expect shows(program, "within limits")
    quit(program)
  })
}

test "a skipped row with no level gets just the warning" with scenarios {
  with_monday(Setup {}, () => {
    write_readings(["00:05,A,,x,0"])
    program = paused_at("00:10")
    expect figures(screen(program)).ends_with("within limits") and shows(program, "1 row skipped")
    quit(program)
  })
}

test "a reading with an exponent is skipped" with scenarios {
  with_monday(Setup {}, () => {
    (cells, said) = each(("5,1e-05,0", "CHECK LEVEL"), (",1e2,0", "within limits"))
    write_readings(["00:05,A,{cells}"])
    program = paused_at("00:10")
    expect figures(screen(program)) == "~5.00 100 100 100 {said}"
    expect shows(program, "readings.csv: 1 row skipped, line 2: turbine: must be a number")
    quit(program)
  })
}

test "a flow just under 0 is believed only if it rounds to 0" with scenarios {
  with_monday(Setup {}, () => {
    (flow, said, warning) = each(
      ("-0.0004", "OFF PLAN", "A: gauged 0 m³/s, plan 100; would spill from Mon 08:30."),
      ("-0.0005", "CHECK LEVEL", "1 row skipped, line 2: turbine: must be 0 to 1000000"),
    )
    write_readings(["00:10,A,5,{flow},0"])
    program = paused_at("00:10")
    expect figures(screen(program)).ends_with(said) and shows(program, warning)
    quit(program)
  })
}

test "four files that go bad at once leave the row, and are warned of in order" with scenarios {
  with_monday(Setup {}, () => {
    program = paused_at("00:10")
    row = line_with(screen(program), "▸")
    write_file("river/plan.csv", flows_csv(["00:00,A,201"]))
    write_file("river/inflows.csv", [u8(0xff), 0xfe])
    write_readings(["00:05,A,,x,", "00:05,Z,5,,"])
    write_file("river/outages.csv", "{outages_header}{midnight},,Z,10\n")
    scenarios.wait(2s)

    expect line_with(screen(program), "▸") == row
    expect screen(program).lines().filter(line => line.contains(".csv")).map(line => line.trim())
      == [
        "plan.csv: line 2: that's more than the turbines of A can take",
        "inflows.csv: it isn't UTF-8",
        "readings.csv: 2 rows skipped, line 3: there's no dam called Z",
        "outages.csv: line 2: there's no dam called Z",
      ]
    quit(program)
  })
}

fn move_folder(from: Path, to: Path) {
  scenarios.main_host().run_function(() => io.rename(from, to))
}

test "a folder that's moved away refuses changes until it's moved back" with scenarios {
  with_live(Setup {}, 10m, program => {
    move_folder("river", "away")
    expect shows(program, "Can't save")
    program.type_text("{right}+")
    expect shows(
      program,
      "Not changed, since it can't be saved: the folder was replaced or moved. Restart.",
    )

    move_folder("away", "river")
    expect becomes_true(
      3s,
      () => ["Can't save", ".csv"].all(part => not screen(program).contains(part)),
    )
    program.type_text("+")
    expect shows(program, "Mon 01:00 plan 110 ")
    quit(program)

    again = start_command("river", has_terminal: true)
    again.type_text(right)
    expect shows(again, "Mon 01:00 plan 110 ")
    quit(again)
  })
}

test "a plan that was kept for other dams is refused, and left alone until it's removed"
    with scenarios {
  with_live(Setup {}, 10m, program => {
    program.type_text("{right}+")
    expect shows(program, "Mon 01:00 plan 110 ")
    quit(program)

    saved = scenarios.read_file("river/kept-plan.json")
    write_file("river/river.json", river_text([Site { name: "B" }]))
    write_file("river/plan.csv", flows_csv(["00:00,B,100"]))
    write_file("river/inflows.csv", flows_csv(["00:00,B,100"]))
    expect refusal_of("river").contains(
      "headwater: kept-plan.json: it's for other dams. Remove it to start again from plan.csv"
    )
    expect scenarios.read_file("river/kept-plan.json") == saved

    scenarios.remove_file("river/kept-plan.json")
    again = start_command("river", has_terminal: true)
    again.type_text(right)
    expect shows(again, "Mon 01:00 plan 100 ")
    quit(again)
  })
}

// Does `cp -a river new; mv river OLD; mv new river`, as a restore might.
fn replace_folder(old_path: Path) {
  scenarios.main_host().run_function(() => {
    io.make_folders("new")
    for name in ["river.json", "plan.csv", "inflows.csv", "kept-plan.json"] {
      io.copy_file("river/{name}", "new/{name}")
    }

    io.rename("river", old_path)
    io.rename("new", "river")
  })
}

test "once its folder is replaced, a copy refuses changes, and another's are kept" with scenarios {
  with_river(() => {
    first = start()
    replace_folder("old")
    expect shows(first, "Can't save: the folder was replaced")
    second = start()
    second.type_text("{right}+")
    expect shows(second, "plan 110 ")
    first.type_text("{right.repeat(2)}-")
    expect shows(first, "Not changed, since it can't be saved: the folder was replaced")
    expect shows(first, "plan 100 ")
    quit(first)
    quit(second)

    again = start()
    again.type_text(right)
    expect shows(again, "plan 110 ")
    again.type_text(right)
    expect shows(again, "plan 100 ")
    quit(again)
  })
}

test "a save that's held up while its folder is replaced doesn't land on another copy's"
    with scenarios {
  with_river(() => {
    first = start()
    operation = each(1..=30)
    (_, other) = sim.pause_at_file_operation(
      operation,
      1m,
      () => {
        first.type_text("{right.repeat(2)}-")
        expect becomes_true(
          2m,
          () => ["plan 90 ", "Not changed"].any(text => screen(first).contains(text)),
        )
      },
      _ => {
        replace_folder("old")
        second = start()
        second.type_text("{right}+")
        expect shows(second, "plan 110 ")
        second
      },
    )

    if operation == 30 { expect other is none }  // So no operation was left out.
    is_accepted = screen(first).contains("plan 90 ")
    first.type_text("q")
    has_warned = first.wait_for_exit(1s) == 1
    expect has_warned == first.terminal_output().contains("may hold a change that wasn't made")
    if other is some(second) { quit(second) }

    again = start()
    again.type_text(right)
    expect shows(again, if other is none { "plan 100 " } else { "plan 110 " })
    again.type_text(right)
    scenarios.wait(1s)
    if not has_warned {
      expect shows(again, if is_accepted { "plan 90 " } else { "plan 100 " })
    }

    quit(again)
  })
}
