import ./fixtures { app_for, cumec, observing, row_at, steady_watch, take_out }
import ./watch { Watch }

fn said_of(river: Watch, index: Size) -> List<Text> {
  var state = app_for(river)
  state.move_selection(index)
  lines(state).map(line => line.text)
}

test "a quiet dam takes one line" {
  expect said_of(steady_watch(inflow: 50, top: 50, foot: 50), 1)
    == ["As planned, it stays within its limits."]
}

test "a spill that can be averted says by when" {
  expect said_of(steady_watch(inflow: 100, top: 100, foot: 80), 1) == [
    "As planned, it spills 2.02 hm³ from Thu 20:00.",
    "By Thu 20:00, generate up to 100 m³/s: 2.02 hm³ more by Sat 00:00.",
    "Then, it stays within its limits.",
  ]
}

test "a spill that can only be lessened says what's left" {
  expect said_of(steady_watch(inflow: 200, top: 200, foot: 100), 1) == [
    "As planned, it spills 15.84 hm³ from Thu 04:00.",
    "Now, generate up to 150 m³/s: 8.64 hm³ more by Sat 00:00.",
    "Then, it spills 7.20 hm³ from Thu 08:00.",
  ]
}

test "a spill that nothing would lessen says so" {
  expect said_of(steady_watch(inflow: 200, top: 200, foot: 150), 1)[1]
    == "No change to this dam's own plan would help."
}

test "holding back warns of what it does to the next dam" {
  expect said_of(steady_watch(inflow: 10, top: 110, foot: 110), 0) == [
    "As planned, it is too low from Fri 16:00.",
    "By Fri 16:00, hold back to 10 m³/s: 2.88 hm³ less by Sat 00:00.",
    "Then, it stays within its limits.",
    "But Foot would then be too low from Fri 21:00, unless it acts too.",
  ]
}

test "making room warns of the spill that it sends on" {
  var river = steady_watch(inflow: 100, top: 100, foot: 100)
  var observed = observing(100, row_at(0, "Top,90,,"))
  observed.inflows[0].set_from(46 * 60, 500 * cumec)
  river.observe(observed)
  expect said_of(river, 0)[3] == "But Foot would then spill from Fri 21:00, unless it acts too."
}

test "that warning allows for an outage below" {
  var river = steady_watch(inflow: 100, top: 100, foot: 100)
  var observed = observing(100, row_at(0, "Top,90,,"))
  observed.inflows[0].set_from(47 * 60, 300 * cumec)
  river.observe(observed)
  expect said_of(river, 0).size == 3

  // This just fills Foot, so it has no room for the water that Top's advice sends an hour sooner.
  take_out(edit river, 1, 0, 300, 130)
  expect said_of(river, 1)[0].ends_with("from Fri 23:40.")
  expect said_of(river, 0)[3] == "But Foot would then spill from Fri 22:40, unless it acts too."
}

test "a reservoir that's found over its limit isn't called within it" {
  var river = steady_watch(inflow: 50, top: 60, foot: 60)
  river.observe(observing(50, row_at(0, "Top,91,,")))
  expect said_of(river, 0)[0] == "As planned, it starts over its upper limit, but spills nothing."
}

test "of two moves, the one to make first is described" {
  var river = steady_watch(inflow: 100, top: 100, foot: 100)
  var observed = observing(100, row_at(0, "Top,90,,"))
  for (hour, flow) in [(2, 150), (3, 100), (5, 180), (6, 100)] {
    observed.inflows[0].set_from(hour * 60, flow * cumec)
  }

  river.observe(observed)
  expect said_of(river, 0) == [
    "As planned, it spills 0.47 hm³ from Thu 02:00.",
    "By Thu 02:00, generate up to 150 m³/s: 0.18 hm³ more by Thu 03:00.",
    "With 1 later move, it stays within its limits.",
  ]
}

test "holding back warns that an empty reservoir below would cut the river short" {
  river = steady_watch(inflow: 10, top: 110, foot: 150)
  var chain = copy river.chain
  chain.dams[1].limits.min_flow = 50 * cumec
  observed = observing(10, row_at(0, "Foot,0,,"))
  expect said_of(Watch.new(chain, river.plans, observed, 0), 0)[3]
    == "But Foot would then run short of its minimum flow from Fri 17:02."
}
