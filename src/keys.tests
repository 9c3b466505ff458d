// What each key does to the screen.
import ./app { App }
import ./fixtures { app_for, steady_watch }
import ./monday { Setup, Site, enter_outages, outage, peak, the_outage, wait_until }
import ./screens {
  down, figures, left, line_with, outage_sentence, right, screen, selected_row, up,
}
import ./units

test "the line of keys has them all in 80 columns" {
  var state = Setup {}.open()
  expect screen(edit state).lines()[23]
    == "↑↓ dam  ←→ hr  +- flow  [] move  a advice  u undo  space pause  <> speed  q quit"
  state.rehearsal = none
  expect screen(edit state).lines()[23].trim()
    == "↑↓ dam  ←→ hr  +- flow  [] move  a advice  u undo  q quit"
}

test "a rehearsal can be paused and sped up" {
  var state = app_for(steady_watch(inflow: 50, top: 50, foot: 50))
  expect screen(edit state, ">>>>>< ").contains("paused")
  state.rehearse_for(1s)
  expect screen(edit state, " ").contains("×900") and state.river.now() == 0
  state.rehearse_for(1s)
  expect state.river.now() == 15
}

// --- The arrows, + and - ---

test "the keys change the chosen hour of the selected dam" {
  var state = app_for(steady_watch(inflow: 50, top: 50, foot: 50))
  expect screen(edit state, "{down}{right}{right}+=+-").contains("Foot  Thu 02:00 plan 70 ")
}

test "the arrows go both ways, and the chosen hour stays within the outlook" {
  var state = app_for(steady_watch(inflow: 50, top: 50, foot: 50))
  expect screen(edit state, "{down}{up}{right}{right}{left}+").contains("Top  Thu 01:00 plan 60 ")
  expect screen(edit state, "{left.repeat(3)}-").contains("Top  Thu 00:00 plan 40 ")
  expect screen(edit state, "{right.repeat(50)}+").contains("Top  Fri 23:00 plan 60 ")
}

test "the keys and the title keep to what's left, and the plan comes back without the outage" {
  var state = Setup { outage_rows: [the_outage] }.open()
  expect screen(edit state, right.repeat(3)).contains("Mon 03:00 plan 40  may be 10–40 ")
  before = state.plans()
  expect screen(edit state, "+").contains("flat out") and state.plans() == before
  expect screen(edit state, "-").contains("Mon 03:00 plan 30  may be 10–40 ")

  enter_outages(edit state, [])
  expect screen(edit state).contains("Mon 03:00 plan 30  may be 10–200 ")
  expect screen(edit state, right).contains("Mon 04:00 plan 100 ")
  expect screen(edit state, "u").contains("Mon 04:00 plan 100 ")
  expect screen(edit state, left).contains("Mon 03:00 plan 100 ")
}

// --- a and u ---

test "taking the advice clears the countdown, and undoing that brings it back" {
  var state = app_for(steady_watch(inflow: 100, top: 100, foot: 80))
  expect not screen(edit state, "{down}a").contains("GENERATE")
  expect screen(edit state, "u").contains("GENERATE in 20:00:00")
}

test "advice that's taken after a trip leaves the plan to come back with the turbines" {
  var state = Setup { outage_rows: [outage("02:00", "", "A,200")] }.open()
  expect outage_sentence(edit state)?.ends_with("plan cut by 14.96 hm³.") == true
  expect outage_sentence(edit state, "a")?.ends_with("plan cut by 14.96 hm³.") == true
  expect figures(screen(edit state)) == "~5.00 100 100 200 SPILL in 13:07:00"

  enter_outages(edit state, [outage("02:00", "04:00", "A,200")])
  expect selected_row(edit state).contains("within limits")
  expect screen(edit state, right.repeat(4)).contains("Mon 04:00 plan 100 ")
}

// --- [ and ] ---

// What the chart's title gives after these keys: the chosen hour, and its cut plan.
fn chosen(edit state: App, keys: Str = "") -> Text {
  line_with(screen(edit state, keys), " may be ").split_text("  ").list()[1]
}

test "] moves the chosen hour's plan an hour later, and the water follows" {
  var state = Setup { plans: [peak("03:00", "04:00")] }.open()
  expect chosen(edit state, "{right.repeat(3)}]") == "Mon 04:00 plan 200"
  expect chosen(edit state, left) == "Mon 03:00 plan 100"
  wait_until(edit state, 4h)
  expect figures(screen(edit state)).starts_with("~5.00 ")
  wait_until(edit state, 5h)
  expect figures(screen(edit state)).starts_with("~4.64 ")
}

test "pressing again carries the same hour further, and each swap is undone by itself" {
  var state = Setup { plans: [peak("03:00", "04:00")] }.open()
  expect chosen(edit state, "{right.repeat(3)}]]") == "Mon 05:00 plan 200"
  expect chosen(edit state, "u") == "Mon 05:00 plan 100"
  expect chosen(edit state, left) == "Mon 04:00 plan 200"
  expect chosen(edit state, "u{left}") == "Mon 03:00 plan 200"
  expect chosen(edit state, "[") == "Mon 02:00 plan 200"
  expect state.plans() == Setup { plans: [peak("02:00", "03:00")] }.open().plans()
}

test "a change of flow within the hour moves with it" {
  var state = Setup { plans: [peak("03:20", "03:40", 150)] }.open()
  expect chosen(edit state, "{right.repeat(3)}]") == "Mon 04:00 plan 100–150"
  for (minute, flow) in [(200, 100), (259, 100), (260, 150), (279, 150), (280, 100)] {
    wait_until(edit state, 1m * minute)
    expect figures(screen(edit state)).ends_with(" {flow} within limits")
  }
}

test "moving generation earlier can clear a countdown" {
  var state = Setup {
    site: Site { start_level: 7.82 },
    inflows: ["00:00,A,100", "04:00,A,200", "05:00,A,100"],
    plans: [peak("05:00", "06:00")],
  }.open()

  expect selected_row(edit state).contains("GENERATE in 4:20:00")
  expect selected_row(edit state, "{right.repeat(5)}[").contains("within limits")
}

test "a swap moves the plan and not its cut, and an outage cuts whatever lands on it" {
  var state = Setup { plans: [peak("07:00", "08:00")], outage_rows: [the_outage] }.open()
  expect outage_sentence(edit state)?.ends_with("plan cut by 1.66 hm³.") == true
  expect chosen(edit state, "{right.repeat(7)}]") == "Mon 08:00 plan 200"
  expect outage_sentence(edit state)?.ends_with("plan cut by 1.30 hm³.") == true
  expect chosen(edit state, left) == "Mon 07:00 plan 40"
  enter_outages(edit state, [])
  expect chosen(edit state) == "Mon 07:00 plan 100"
}

test "if the two hours are alike, the choice moves and there's nothing to undo" {
  (keys, title) = each(
    ("{right.repeat(3)}]", "Mon 04:00 plan 100"),
    ("]", "Mon 01:00 plan 100"),
    ("{right}[", "Mon 00:10 plan 100"),
  )
  var state = Setup {}.open()
  expect chosen(edit state, keys) == title and state.notice == ""
  expect screen(edit state, "u").contains("There's nothing to undo.")
}

test "the last hour that can be chosen moves no later" {
  var followed = Setup {}.open().river
  flows = List.filled(60, units.flow_of(200))
  followed.change_plan(0, followed.plans[0].with_flows(followed.chain.start + 47 * 60, flows))
  var state = app_for(followed)
  expect screen(edit state, "{right.repeat(47)}]")
    .contains("Not moved, since no later hour can be chosen.")
  expect chosen(edit state) == "Tue 23:00 plan 200" and state.river == followed
  expect chosen(edit state, "[]") == "Tue 23:00 plan 200" and state.notice == ""
}

test "a swap that would reach into the past is refused, and says why" {
  (keys, title, reason) = each(
    ("[", "Mon 00:10 plan 100", "the hour before is over"),
    ("]", "Mon 00:10 plan 100", "that would change water that's already released"),
    ("{right}[", "Mon 01:00 plan 100–200", "that would change water that's already released"),
  )
  var state = Setup { plans: [peak("01:09", "02:00")] }.open()
  before = state.plans()
  expect screen(edit state, keys).contains("Not moved, since {reason}.")
  expect chosen(edit state) == title and state.plans() == before
}

test "the present hour can be swapped while that changes no minute that's over" {
  (from, minute) = each(("00", 0), ("10", 10))
  var state = Setup { plans: [peak("01:{from}", "01:40")] }.open(minute)
  expect chosen(edit state, "{right}[") == "Mon 00:{from} plan 100–200"
  expect state.plans() == Setup { plans: [peak("00:{from}", "00:40")] }.open().plans()
  expect chosen(edit state, "]") == "Mon 01:00 plan 100–200"
  expect state.plans() == Setup { plans: [peak("01:{from}", "01:40")] }.open().plans()
}
