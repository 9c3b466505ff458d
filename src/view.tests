// A Session runs the view with no terminal.
import ./fixtures { app_for, observing, row_at, steady_watch }
import ./gauges { Gauge }
import ./river
import ./sample
import ./schedule { Schedule }
import ./units
import ./watch { Observed, Watch }

const one_row_waves = (80, 16)
const right = "\x1b[C"
const down = "\x1b[B"

// Returns the text on the screen after these keys are typed.
fn screen(edit state: App, keys: Str = "", size: (Int, Int) = (80, 24)) -> Text {
  var session = ui.Session.new(size)
  session.send_keys(keys)
  session
    .render((edit provider) => with ui.View = edit provider {
      if show(edit state) is some(request) { state.carry_out(request) }
    })
    .text()
}

fn line_with(text: Str, part: Str) -> Text {
  text.lines().first_where(line => line.contains(part)) else panic("no {part} in {text}")
}

test "a dam's row has its level, its flows and a countdown that runs" {
  var state = app_for(steady_watch(inflow: 50, top: 50, foot: 150))
  expect line_with(screen(edit state), "Foot").words().list()
    == ["Foot", "~6.00", "▕████▌", "▏", "50", "150", "150", "HOLD", "BACK", "in", "4:00:00"]
  state.rehearse_for(1500ms)
  expect screen(edit state).contains("HOLD BACK in 3:58:30")
}

test "a level that was just measured isn't marked as an estimate" {
  var followed = steady_watch(inflow: 50, top: 50, foot: 50)
  followed.observe(observing(50, row_at(0, "Top,61.5,,")))
  var state = app_for(followed)
  expect line_with(screen(edit state), "Top").contains(" 61.50")
}

test "a steady river is drawn level, and a release is drawn moving down it" {
  var followed = steady_watch(inflow: 50, top: 40, foot: 50)
  var state = app_for(followed)
  expect screen(edit state, size: one_row_waves).contains("╰{"▂".repeat(32)}▶ 0.14 hm³ 1h")

  followed.observe(observing(50, row_at(0, "Top,,200,") + row_at(10, "Top,,40,")))
  crests = [20, 40, 60].map(minute => {
    followed.advance_to(minute)
    state = app_for(followed)
    line_with(screen(edit state, size: one_row_waves), "╰").char_list().find('▄')
      else panic("there's a crest")
  })

  expect crests[0] < crests[1] < crests[2]
}

test "the books are shown" {
  var state = app_for(steady_watch(inflow: 100, top: 100, foot: 100))
  state.rehearse_for(60s)
  expect screen(edit state)
    .contains("20.88 in + 0.00 gauged = 20.16 stored + 0.36 in transit + 0.36 passed")
}

test "a rehearsal can be paused and sped up" {
  var state = app_for(steady_watch(inflow: 50, top: 50, foot: 50))
  expect screen(edit state, ">>>>>< ").contains("paused")
  state.rehearse_for(1s)
  expect screen(edit state, " ").contains("×900") and state.river.now() == 0
  state.rehearse_for(1s)
  expect state.river.now() == 15
}

test "a deadline at a dam that's scrolled away still shows" {
  var state = app_for(sample.watch_sample())
  expect screen(edit state, down.repeat(9), (80, 16)).contains("the soonest is Alder Gorge")
}

test "a narrow screen still has the whole countdown" {
  var state = app_for(steady_watch(inflow: 100, top: 100, foot: 80))
  expect screen(edit state, size: (each(30, 79, 80), 24)).contains("GENERATE in 20:00:00")
}

test "any size of screen can be drawn" (columns: u8, rows: u8) {
  var state = app_for(steady_watch(inflow: 200, top: 50, foot: 150))
  _ = screen(edit state, down, (columns, rows))
}

test "the chart runs the level into its limit, and marks the deadline under that point" {
  var state = app_for(steady_watch(inflow: 100, top: 100, foot: 80))
  text = screen(edit state, down)
  deadline = line_with(text, "╵Fri").char_list().find('▲') else panic("it's marked")
  expect deadline == 9 + (6 + 20) * 71 / 54

  // The limit is dotted until the level reaches it, and is a solid line from then on.
  upper_limit = line_with(text, "   10.00").char_list()
  expect upper_limit[deadline - 15] == '⠁' and upper_limit[deadline + 2..].all(cell => cell == '⠉')
  expect text.contains("    2.00")
}

test "the keys change the chosen hour of the selected dam" {
  var state = app_for(steady_watch(inflow: 50, top: 50, foot: 50))
  expect screen(edit state, "{down}{right}{right}+=+-").contains("Foot  Thu 02:00 plan 70 ")
}

test "taking the advice clears the countdown, and undoing that brings it back" {
  var state = app_for(steady_watch(inflow: 100, top: 100, foot: 80))
  expect not screen(edit state, "{down}a").contains("GENERATE")
  expect screen(edit state, "u").contains("GENERATE in 20:00:00")
}

// One dam feeding another like it, with the most or the least of everything that a file may give.
fn extreme_river(start: Str, volume: Str, capacity: Str, travel: Int) -> river.River {
  dams = ["A", "B"].map(name => """
    \{"name": "{name}", "shape": [[-1000, 0], [10000, {volume}]], "lower_level": -1000,
      "upper_level": 10000, "start_level": 10000, "turbine_capacity": {capacity}, "min_flow": 0,
      "travel_minutes": {travel}, "spread_minutes": {min(travel, 3)}}
    """)
  river.parse(`{"name": "", "start": "` + start + `", "dams": [` + dams.join(",") + "]}")
}

test "rivers at the ends of every range can be shown and replanned" {
  (start, travel) =
    each(("0000-01-01T00:00:00Z", 0), ("9999-12-31T23:59:00Z", 1), ("1969-12-31T23:59:00Z", 3000))
  chain = extreme_river(start, each("0.000001", "10000000"), each("0", "1000000"), travel)
  observed = Observed {
    inflows: List.filled(2, Schedule.steady(units.flow_of(1_000_000))),
    gauges: List.filled(2, Gauge.silent()),
  }

  var state =
    app_for(Watch.new(chain, List.filled(2, Schedule.steady(0)), observed, chain.start + 2))
  _ = screen(edit state, "+a{down}a")
  expect state.outlooks.all(ahead => ahead.moves().is_empty())
}
