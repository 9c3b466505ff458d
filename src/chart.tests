// The selected dam's chart, with its title and its axis.
import ./fixtures { app_for, steady_watch }
import ./monday { Setup, enter_outages, outage }
import ./screens { down, line_with, marked_columns, screen }

test "the chart runs the level into its limit, and marks the deadline under that point" {
  var state = app_for(steady_watch(inflow: 100, top: 100, foot: 80))
  text = screen(edit state, down)
  deadline = line_with(text, "╵Fri").char_list().find('▲') else panic("it's marked")
  expect deadline == 9 + (6 + 20) * 71 / 54

  // The limit is dotted until the level reaches it, and is a solid line from then on.
  upper_limit = line_with(text, "   10.00").char_list()
  expect upper_limit[deadline - 15] == '⠁' and upper_limit[deadline + 2..].all(cell => cell == '⠉')
  expect text.contains("    2.00")
}

test "in an hour that's partly cut, the title's range takes in all of its plan" {
  var state = Setup { outage_rows: [outage("00:30", "", "A,160")] }.open()
  expect screen(edit state).contains("Mon 00:10 plan 40–100  may be 10–200 ")
}

test "the chart marks where an outage begins and ends, whatever labels are there" {
  (from, minutes) = (each(120, 350, 360, 400, 450, 1430), each(1, 60, 360, 1000))
  var state = Setup { inflows: [], plans: [[("00:00", 10)]] }.open(0)
  ends = [from, from + minutes].map(due => "{units.start_of(state.river.now() + due)}")
  enter_outages(edit state, ["{ends.join(",")},A,160"])
  marked = marked_columns(edit state)
  expect marked.first() == 9 + (360 + from) * 71 / 3240
  expect marked.last() == 9 + (360 + from + minutes - 1) * 71 / 3240
}

test "a long outage leaves the hours on the chart" {
  var state = Setup { outage_rows: [outage("02:00", "", "A,50")] }.open()
  expect line_with(screen(edit state), "╵Tue").contains("×╵18×××××╵Tue×")
}
