// The sentences under the chart.
import zone
import ./fixtures { app_for, cumec, observing, row_at, steady_watch, take_out }
import ./monday {
  Setup, Site, balanced, below_an_outage, flat_out, gauged_river, never_stops_filling, outage,
  overlapping_outages, refilling, river_text, steady_river, the_outage, wait_until,
}
import ./river
import ./screens {
  down, left, line_with, marked_columns, outage_sentence, screen, selected_row, up,
}
import ./units
import ./watch { Watch }

fn said_of(river: Watch, index: Size) -> List<Text> {
  var state = app_for(river)
  state.move_selection(index)
  lines(state).map(line => line.text)
}

// --- The outcome and the advice ---

test "a quiet dam takes one line" {
  expect said_of(steady_watch(inflow: 50, top: 50, foot: 50), 1)
    == ["As planned, it stays within its limits."]
}

test "a spill that can be averted says by when" {
  expect said_of(steady_watch(inflow: 100, top: 100, foot: 80), 1) == [
    "As planned, it spills 2.02 hm³ from Thu 20:00.",
    "By Thu 20:00, generate up to 100 m³/s: 2.02 hm³ more by Sat 00:00.",
    "Then, it stays within its limits.",
  ]
}

test "a spill that can only be lessened says what's left" {
  expect said_of(steady_watch(inflow: 200, top: 200, foot: 100), 1) == [
    "As planned, it spills 15.84 hm³ from Thu 04:00.",
    "Now, generate up to 150 m³/s: 8.64 hm³ more by Sat 00:00.",
    "Then, it spills 7.20 hm³ from Thu 08:00.",
  ]
}

test "a spill that nothing would lessen says so" {
  expect said_of(steady_watch(inflow: 200, top: 200, foot: 150), 1)[1]
    == "No change to this dam's own plan would help."
}

test "a reservoir that's found over its limit isn't called within it" {
  var river = steady_watch(inflow: 50, top: 60, foot: 60)
  river.observe(observing(50, row_at(0, "Top,91,,")))
  expect said_of(river, 0)[0] == "As planned, it starts over its upper limit, but spills nothing."
}

test "of two moves, the one to make first is described" {
  var river = steady_watch(inflow: 100, top: 100, foot: 100)
  var observed = observing(100, row_at(0, "Top,90,,"))
  for (hour, flow) in [(2, 150), (3, 100), (5, 180), (6, 100)] {
    observed.inflows[0].set_from(hour * 60, flow * cumec)
  }

  river.observe(observed)
  expect said_of(river, 0) == [
    "As planned, it spills 0.47 hm³ from Thu 02:00.",
    "By Thu 02:00, generate up to 150 m³/s: 0.18 hm³ more by Thu 03:00.",
    "With 1 later move, it stays within its limits.",
  ]
}

test "advice that brings a reservoir back in a minute doesn't say that it stays within its limits" {
  (level, start) = each(("8.002", "over its upper"), ("1.998", "under its lower"))
  var state = gauged_river([(level, balanced)])
  expect screen(edit state).contains("Then, it starts {start} limit")
}

test "no sentence denies a gauged spill, whatever the level and the plan" {
  level = each("1.998", "5", "8.002", "8.5")
  plan = each(balanced, flat_out, refilling, never_stops_filling)
  var state = Setup { plans: [plan], readings: ["00:10,A,{level},100,1000000"] }.open()
  text = screen(edit state)
  expect lines(state).all(line => text.contains(line.text))
  expect text.contains("spilling 1000000 m³/s")
  expect ["within", "spills nothing", "would help"].all(denial => not text.contains(denial))
}

// --- The flows to set ---

// A dam that's near a limit and heading past it, whose flows aren't round numbers.
fn pressed_dam(min_flow: units.Cumecs, capacity: units.Cumecs, is_flooding: Bool) -> App {
  site = Site { start_level: if is_flooding { 7.999 } else { 2 }, capacity, min_flow }
  chain = river.parse(river_text([site]))
  if is_flooding {
    steady_river(chain, plan: min_flow, inflow: 1_000_000)
  } else {
    steady_river(chain, plan: capacity, inflow: 0)
  }
}

test "advice isn't rounded up past the turbines' capacity" {
  var state = pressed_dam(10.4, 12.6, is_flooding: true)
  expect screen(edit state).contains("generate up to 12.6 m³/s")
  expect screen(edit state, "a").contains("plan 12.6  may be 10.4–12.6 ")
}

test "advice isn't rounded down past the minimum flow" {
  least: units.Cumecs = each(10.4, 0.004)
  var state = pressed_dam(least, 200, is_flooding: false)
  expect screen(edit state).contains("hold back to {least.text().without_trailing_zeros()} m³/s")
}

// Returns the number, or the two ends of the range, that comes after `lead` on the screen.
fn flows_after(text: Str, lead: Str) -> List<Int> {
  word = text.cut_text(lead).1?.words().first() else panic("no {lead} in {text}")
  word.split_text("–").map(part => {
    units.flow_of(units.Thousandths.read(part) else panic("{part} isn't a flow"))
  })
}

test "every flow that a scheduler is told to set reads back as one that the dam can keep to" (
  least: u16,
  room: u16,
  is_flooding: Bool,
) {
  min_flow = units.Thousandths.units(least)
  var state =
    pressed_dam(min_flow, min_flow + units.Thousandths.units(Int(room) + 100), is_flooding)
  limits = state.river.chain.dams[0].limits
  text = screen(edit state)
  expect flows_after(text, " may be ") == [limits.min_flow, limits.capacity]

  told = flows_after(text, if is_flooding { "generate up to " } else { "hold back to " })
  for flow in told + flows_after(screen(edit state, "a"), " plan ") {
    expect limits.min_flow <= flow <= limits.capacity
  }
}

// --- The dams below ---

test "holding back warns of what it does to the next dam" {
  expect said_of(steady_watch(inflow: 10, top: 110, foot: 110), 0) == [
    "As planned, it is too low from Fri 16:00.",
    "By Fri 16:00, hold back to 10 m³/s: 2.88 hm³ less by Sat 00:00.",
    "Then, it stays within its limits.",
    "But Foot would then be too low from Fri 21:00, unless it acts too.",
  ]
}

test "making room warns of the spill that it sends on" {
  var river = steady_watch(inflow: 100, top: 100, foot: 100)
  var observed = observing(100, row_at(0, "Top,90,,"))
  observed.inflows[0].set_from(46 * 60, 500 * cumec)
  river.observe(observed)
  expect said_of(river, 0)[3] == "But Foot would then spill from Fri 21:00, unless it acts too."
}

test "that warning allows for an outage below" {
  var river = steady_watch(inflow: 100, top: 100, foot: 100)
  var observed = observing(100, row_at(0, "Top,90,,"))
  observed.inflows[0].set_from(47 * 60, 300 * cumec)
  river.observe(observed)
  expect said_of(river, 0).size == 3

  // This just fills Foot, so it has no room for the water that Top's advice sends an hour sooner.
  take_out(edit river, 1, 0, 300, 130)
  expect said_of(river, 1)[0].ends_with("from Fri 23:40.")
  expect said_of(river, 0)[3] == "But Foot would then spill from Fri 22:40, unless it acts too."
}

test "holding back warns that an empty reservoir below would cut the river short" {
  river = steady_watch(inflow: 10, top: 110, foot: 150)
  var chain = copy river.chain
  chain.dams[1].limits.min_flow = 50 * cumec
  observed = observing(10, row_at(0, "Foot,0,,"))
  expect said_of(Watch.new(chain, river.plans, observed, 0), 0)[3]
    == "But Foot would then run short of its minimum flow from Fri 17:02."
}

test "advice warns of the dam below, even if that's already under its limit" {
  // A runs low, and is advised to hold back. B is refilling now, and would then be drained.
  var state = gauged_river([("2.5", [("00:00", 200)]), ("1.9", [("00:00", 150)])])
  expect screen(edit state).contains("But B would then be further under its limit from Mon 02:23.")
}

test "advice warns of the dam below, even if that's already over its limit" {
  // A is advised to generate, which slows B's way back down.
  var state = gauged_river([("8.1", balanced), ("8.5", flat_out)])
  expect screen(edit state).contains("But B would then be further over its limit from Mon 00:10.")
}

test "advice warns of the dam below, even if that's already spilling" {
  setup = Setup { plans: [balanced, [("00:00", 50)]], readings: ["00:10,A,8.5,,"] }
  followed = setup.open().river
  var chain = copy followed.chain
  chain.dams[1].opening = chain.dams[1].limits.upper
  said = said_of(Watch.new(chain, followed.plans, followed.observed, followed.now()), 0)
  expect said[1] == "Now, generate up to 200 m³/s: 0.50 hm³ more by Mon 01:34."
  expect said.last() == "But B would then spill 0.50 hm³ more."
}

// How far a reservoir is over its upper limit or under its lower, and how much of the minimum flow
// the river below goes without, in each minute of its outlook.
fn harms(state: App, index: Size) -> List<Int> {
  limits = state.river.chain.dams[index].limits
  state.outlooks[index].passages.flat_map(passage => [
    max(passage.stored - limits.upper, 0),
    max(limits.lower - passage.stored, 0),
    max(limits.min_flow - passage.released(), 0),
  ])
}

test "the screen warns just when taking the advice turns out worse for a dam below" {
  set_time_limit(120s)
  top = each(("2.5", 200), ("5", 100), ("7.9", 10), ("8.1", 100))
  middle = (each("0", "1.9", "5", "8.5"), each(10, 100, 150, 200))
  dams: List<(Text, Int)> = [top, middle, ("1.9", 100)]
  var state = gauged_river(dams.map(((level, flow)) => (level, List.filled(1, ("00:00", flow)))))
  has_warned = screen(edit state).contains("But ")
  before = state
  state.carry_out(:take_advice)

  is_worse = [1, 2].any(index => {
    (was, now) = (before.outlooks[index].passages[..], state.outlooks[index].passages[..])
    (harm_was, harm_now) = (harms(before, index), harms(state, index))
    outlook.spilled(now) > outlook.spilled(was)
      or (outlook.first_spill(now) else now.size) < (outlook.first_spill(was) else was.size)
      or any at in 0..harm_now.size { harm_now[at] > harm_was[at] }
  })

  expect has_warned == is_worse
}

// --- Outages ---

test "a sentence gives the next stretch of reduced capacity, then the present one, and then goes" {
  var state = Setup { outage_rows: [the_outage] }.open()
  expect outage_sentence(edit state)
    == "× 40 m³/s left from Mon 02:00 until Mon 08:00; plan cut by 1.30 hm³."
  wait_until(edit state, 7h + 59m)
  expect outage_sentence(edit state)
    == "× 40 m³/s left from Mon 02:00 until Mon 08:00; plan cut by 3,600 m³."
  wait_until(edit state, 8h)
  expect outage_sentence(edit state) is none and not selected_row(edit state).contains("×")
  expect marked_columns(edit state).is_empty()
}

test "the stretch ends where what's left next changes, and the volume is for the 48 hours" {
  var state = overlapping_outages()
  expect outage_sentence(edit state)
    == "× 80 m³/s left from Mon 02:00 until Mon 04:00; plan cut by 0.94 hm³."
  wait_until(edit state, 4h)
  expect outage_sentence(edit state)
    == "× 10 m³/s left from Mon 04:00 until Mon 06:00; plan cut by 0.79 hm³."
}

test "rows that leave the same are one stretch" {
  outage_rows: List<Text> = [
    outage("04:00", "08:00", "A,300"),
    outage("02:00", each("04:00", "05:00"), "A,190"),
  ]
  var state = Setup { outage_rows }.open()
  expect outage_sentence(edit state)?.starts_with("× 10 m³/s left from Mon 02:00 until Mon 08:00;")
    == true
}

test "a time that's over 48 hours away has its date, or is further notice" {
  (times, said) = each(
    ("2027-04-12T00:10:00Z,2027-04-14T00:10:00Z", "Mon 00:10 until Wed 00:10"),
    ("2027-04-12T00:10:00Z,2027-04-14T00:11:00Z", "Mon 00:10 until 14 Apr 00:11"),
    ("2027-04-05T09:00:00Z,", "05 Apr 09:00 until further notice"),
    ("2027-04-12T00:10:00Z,2028-04-12T08:00:00Z", "Mon 00:10 until 12 Apr 2028 08:00"),
  )
  var state = Setup { outage_rows: ["{times},A,50"] }.open()
  expect outage_sentence(edit state) == "× 150 m³/s left from {said}; plan cut by 0 m³."
}

test "a dam with no turbines has the minimum flow left" {
  var state =
    Setup { readings: ["00:10,A,7.7,0,"], outage_rows: [outage("00:10", "", "A,200")] }.open()
  expect outage_sentence(edit state)
    == "× 10 m³/s left from Mon 00:10 until further notice; plan cut by 15.55 hm³."
}

test "the sentence is whole for the earliest and latest times, in any zone" {
  row = "0000-01-01T00:00:00Z,9999-12-31T23:59:00Z,A,160.001"
  local = zone.parse_posix(each("UTC0", "AAA-14", "BBB12")) else panic("that's a zone")
  followed = Setup { outage_rows: [row] }.open().river
  var state = App.new(followed, units.start_of(followed.now()), local, none)
  expect outage_sentence(edit state)?.ends_with(":59;") == true
  expect line_with(screen(edit state), "plan cut").trim() == "plan cut by 10.37 hm³."
}

test "the sentence is just for the selected dam" {
  var state = below_an_outage()
  expect outage_sentence(edit state) is not none and outage_sentence(edit state, down) is none
}
