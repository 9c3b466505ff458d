// The screen as a whole: its sizes, and its line of totals.
import ./fixtures { app_for, steady_watch }
import ./monday { Setup, Site, outage, river_text, sample_with_outage, steady_river }
import ./river
import ./screens { down, marked_columns, off_plan_lines, outage_sentence, right, screen }
import ./units

test "the books are shown" {
  var state = app_for(steady_watch(inflow: 100, top: 100, foot: 100))
  state.rehearse_for(60s)
  expect screen(edit state)
    .contains("20.88 in + 0.00 gauged = 20.16 stored + 0.36 in transit + 0.36 passed")
}

test "a narrow screen still has the whole countdown" {
  var state = app_for(steady_watch(inflow: 100, top: 100, foot: 80))
  expect screen(edit state, size: (each(30, 79, 80), 24)).contains("GENERATE in 20:00:00")
}

test "at 80 by 24, the sample with an outage has its dams, its chart, every sentence and its warning" {
  var state = sample_with_outage()
  state.move_selection(1)
  text = screen(edit state)
  expect text.lines().count(line => line.contains("▕")) == 4
  expect outage_sentence(edit state)?.starts_with("× 140 m³/s left from Mon 14:00 until Mon 22:00;")
    == true
  for line in summary.lines(state) { expect text.contains(line.text) }
  expect not marked_columns(edit state).is_empty()
  expect off_plan_lines(text).size == 1 and text.contains("q quit")
}

test "any size of screen can be drawn" (columns: u8, rows: u8) {
  var state = app_for(steady_watch(inflow: 200, top: 50, foot: 150))
  _ = screen(edit state, down, (columns, rows))
}

test "any size of screen can be drawn with an outage" (columns: u8, rows: u8) {
  var state = Setup { outage_rows: [outage("00:00", "", "A,160")] }.open()
  _ = screen(edit state, right.repeat(47), (columns, rows))
}

// One dam feeding another like it, with the most or the least of everything that a file may give.
fn extreme_river(start: Str, volume: Str, capacity: units.Cumecs, travel: Int) -> river.River {
  site = Site {
    shape: "[[-1000, 0], [10000, {volume}]]",
    lower_level: -1000,
    upper_level: 10_000,
    start_level: 10_000,
    capacity,
    min_flow: 0,
    travel,
    spread: min(travel, 3),
  }

  river.parse(river_text([site, Site { ..site, name: "B" }], start))
}

test "rivers at the ends of every range can be shown and replanned" {
  (start, travel) =
    each(("0000-01-01T00:00:00Z", 0), ("9999-12-31T23:59:00Z", 1), ("1969-12-31T23:59:00Z", 3000))
  chain = extreme_river(start, each("0.000001", "10000000"), each(0, 1_000_000), travel)
  var state = steady_river(chain, plan: 0, inflow: 1_000_000, minutes: 2)
  _ = screen(edit state, "+a{down}a")
  expect state.outlooks.all(ahead => ahead.moves().is_empty())
}
