// The figures and marks in a dam's row, and the water under it. status.tests has what the row says.
import ./fixtures { app_for, observing, row_at, steady_watch }
import ./monday { Setup, below_an_outage, outage, overlapping_outages, the_outage, wait_until }
import ./screens { down, figures, line_with, screen, selected_row }

// --- Levels and flows ---

test "a dam's row has its level, its flows and a countdown that runs" {
  var state = app_for(steady_watch(inflow: 50, top: 50, foot: 150))
  expect line_with(screen(edit state), "Foot").words().list()
    == ["Foot", "~6.00", "▕████▌", "▏", "50", "150", "150", "HOLD", "BACK", "in", "4:00:00"]
  state.rehearse_for(1500ms)
  expect screen(edit state).contains("HOLD BACK in 3:58:30")
}

test "a level that was just measured isn't marked as an estimate" {
  var followed = steady_watch(inflow: 50, top: 50, foot: 50)
  followed.observe(observing(50, row_at(0, "Top,61.5,,")))
  var state = app_for(followed)
  expect line_with(screen(edit state), "Top").contains(" 61.50")
}

test "a level from before the river's start isn't used, so it doesn't make an estimate look measured" {
  var followed = steady_watch(inflow: 50, top: 50, foot: 50)
  followed.observe(observing(50, row_at(-5, "Top,95,,")))
  var state = app_for(followed)
  expect line_with(screen(edit state), "Top").contains("~50.00")
}

test "a level has no ~ just when a reading in the last hour has moved it" {
  (taken, now) = (each(-60, -1, 0, 1, 60), each(0, 1, 58, 59, 60))
  var followed = steady_watch(inflow: 50, top: 50, foot: 50)
  followed.observe(observing(50, row_at(taken, "Top,60,,")))
  followed.advance_to(now)
  var state = app_for(followed)
  is_believed = followed.present.corrected != 0
  expect line_with(screen(edit state), "Top").contains("~") != (is_believed and now - taken < 60)
}

test "a dam that follows a drop in its plan a minute early keeps to the new flow" {
  var state = Setup {
    plans: [[("00:00", 200), ("03:00", 100)]],
    inflows: ["00:00,A,200", "03:00,A,100"],
    readings: ["02:59,A,5,100,0"],
  }.open(235)

  expect figures(screen(edit state)) == "5.01 100 100 100 OFF PLAN"
}

test "so does one whose turbines are back a little before their outage ends" {
  outage_rows: List<Text> = [outage("01:00", "03:00", "A,200")]
  var state = Setup { readings: ["02:55,A,5,100,0"], outage_rows }.open(190)
  expect figures(screen(edit state)) == "5.00 100 100 100 OFF PLAN"
}

test "a measured flow rises with the plan, but not past it" {
  (measured, released) = each((150, 150), (97, 147), (0, 50))
  var state =
    Setup { plans: [[("00:00", 100), ("00:30", 150)]], readings: ["00:10,A,,{measured},"] }.open(40)
  expect figures(screen(edit state)).contains(" 100 {released} 150 ")
}

// --- Water in transit ---

const one_row_waves = (80, 16)

test "a steady river is drawn level, and a release is drawn moving down it" {
  var followed = steady_watch(inflow: 50, top: 40, foot: 50)
  var state = app_for(followed)
  expect screen(edit state, size: one_row_waves).contains("╰{"▂".repeat(32)}▶ 0.14 hm³ 1h")

  followed.observe(observing(50, row_at(0, "Top,,200,") + row_at(10, "Top,,40,")))
  crests = [20, 40, 60].map(minute => {
    followed.advance_to(minute)
    state = app_for(followed)
    line_with(screen(edit state, size: one_row_waves), "╰").char_list().find('▄')
      else panic("there's a crest")
  })

  expect crests[0] < crests[1] < crests[2]
}

// --- Outages ---

test "a cut that does no harm gets no countdown, and the Plan column gives it" {
  var state = Setup { outage_rows: [the_outage] }.open()
  expect figures(screen(edit state)) == "~5.00 100 100 100 within limits"
  wait_until(edit state, 2h)
  expect figures(screen(edit state)) == "~5.00 100 100 40 within limits"
  wait_until(edit state, 8h)
  expect figures(screen(edit state)) == "~6.30 100 40 100 within limits"
}

test "overlapping losses leave the minimum flow, which isn't a spill" {
  var state = overlapping_outages()
  wait_until(edit state, 4h)
  expect figures(screen(edit state)) == "~5.14 100 80 10 within limits"
  wait_until(edit state, 8h)
  expect figures(screen(edit state)).starts_with("~5.94 ")
    and outlook.spilled(state.river.past[0]) == 0
}

test "a dam's row is marked while it loses capacity in the 48 hours, on a narrow screen too" {
  (row, is_marked) = each(
    (the_outage, true),
    ("2027-04-12T00:00:00Z,2027-04-12T00:11:00Z,A,0.001", true),
    ("2027-04-14T00:09:00Z,,A,1", true),
    ("2027-04-12T00:00:00Z,2027-04-12T00:10:00Z,A,160", false),
    ("2027-04-14T00:10:00Z,,A,160", false),
    ("2027-04-12T02:00:00Z,,A,0", false),
  )
  var state = Setup { outage_rows: [row] }.open()
  expect selected_row(edit state).starts_with(if is_marked { "▸×A " } else { "▸ A " })
  expect screen(edit state, size: (70, 24)).lines()[2].starts_with("× A") == is_marked
}

test "a dam isn't marked for an outage above it" {
  var state = below_an_outage()
  expect not selected_row(edit state, down).contains("×")
  expect not line_with(screen(edit state), "╵Tue").contains("×")
}
