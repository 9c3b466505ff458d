// A river with round numbers, for the tests of other modules.
import zone { Zone }
import ./app { App, Rehearsal }
import ./readings_file
import ./river { River }
import ./schedule { Schedule }
import ./units
import ./watch { Observed, Watch }

// A metre holds 0.36 hm³ at both dams, so 100 m³/s moves a level by a metre an hour. The start is
// minute 0.
pub const river_json = """
  \{"name": "Test", "start": "1970-01-01T00:00:00Z", "dams": [
    \{"name": "Top", "shape": [[0, 0], [100, 36]],
      "lower_level": 10, "upper_level": 90, "start_level": 50,
      "turbine_capacity": 200, "min_flow": 10, "travel_minutes": 60, "spread_minutes": 20},
    \{"name": "Foot", "shape": [[0, 0], [20, 7.2]],
      "lower_level": 2, "upper_level": 10, "start_level": 6,
      "turbine_capacity": 150, "min_flow": 10}
  ]}
  """

// A cubic metre a second, in litres a minute.
pub const cumec = 60_000

// The litres in a metre of either reservoir.
pub const metre = 360_000_000

pub fn two_dams() -> River {
  river.parse(river_json) catch e { panic("{e.message}") }
}

// A row of a CSV file, which begins with the time of `minute`.
pub fn row_at(minute: Int, cells: Str) -> Text { "{units.start_of(minute)},{cells}\n" }

pub fn no_losses(dams: Size) -> List<Schedule> { List.filled(dams, Schedule.steady(0)) }

// A steady inflow to Top, in m³/s, and these rows of readings.
pub fn observing(inflow: Int, rows: Str = "") -> Observed {
  readings = readings_file.parse("time,dam,level,turbine,spill\n{rows}", two_dams()) catch e {
    panic("{e.message}")
  }

  Observed {
    inflows: [Schedule.steady(inflow * cumec), Schedule.steady(0)],
    gauges: readings.by_dam,
    losses: no_losses(2),
  }
}

// The river at its start, with steady flows in m³/s.
pub fn steady_watch(inflow: Int, top: Int, foot: Int) -> Watch {
  plans = [Schedule.steady(top * cumec), Schedule.steady(foot * cumec)]
  Watch.new(two_dams(), plans, observing(inflow), 0)
}

// Makes a dam's loss `lost` m³/s in the minutes `from..until`.
pub fn take_out(edit river_now: Watch, index: Size, from: Int, until: Int, lost: Int) {
  var observed = river_now.observed
  observed.losses[index] =
    observed.losses[index].with_flows(from, List.filled(until - from, lost * cumec))
  river_now.observe(observed)
}

pub fn app_for(river_now: Watch) -> App {
  App.new(river_now, units.start_of(river_now.now()), Zone.new_utc(), Rehearsal {})
}
