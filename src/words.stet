// Numbers and times as the screen shows them.
import ./app { App }
import ./outlook
import ./units

// In m³/s, with no unit, and rounded to fit a column. A small flow keeps its fraction.
pub fn flow(litres_a_minute: Int) -> Text {
  cumecs = F64(litres_a_minute) / 60_000.0
  if cumecs >= 10.0 { cumecs.to_fixed(0) } else { cumecs.to_fixed(2).without_trailing_zeros() }
}

// A flow to set the turbines by. It has as many places as a dam's range is given in, so rounding
// can't take it outside that range.
pub fn setting(litres_a_minute: units.Flow) -> Text {
  units.cumecs_of(litres_a_minute).text().without_trailing_zeros()
}

pub fn setting_range(flows: [units.Flow]) -> Text {
  (some(least), some(most)) = (flows.min(), flows.max()) else panic("there's a flow to show")
  (low, high) = (setting(least), setting(most))
  if low == high { high } else { "{low}–{high}" }
}

// A small volume is in m³, rounded up so that a spill never reads as nothing.
pub fn volume(litres: units.Litres) -> Text {
  if litres >= 10_000_000 { return "{hectometres(litres)} hm³" }
  "{litres.ceil_div(1000).with_commas()} m³"
}

pub fn hectometres(litres: Int) -> Text { (F64(litres) / 1e9).to_fixed(2) }

pub fn countdown(left: Duration) -> Text {
  seconds = left.seconds()
  if seconds <= 0 { return "NOW" }
  "in {seconds / 3600}:{(seconds / 60 % 60).zero_pad(2)}:{(seconds % 60).zero_pad(2)}"
}

pub fn span(minutes: Size) -> Text {
  if minutes < 60 { return "{minutes}m" }
  if minutes % 60 == 0 { "{minutes / 60}h" } else { "{minutes / 60}h{(minutes % 60).zero_pad(2)}" }
}

// Returns the local day and time of the minute that's `due` minutes ahead.
pub fn time_in(state: App, due: Size) -> Text { time_of(state, state.river.now() + due) }

// Returns the local day and time of any minute. Over 48 hours from now, that's with its date.
pub fn time_of(state: App, minute: units.Minute) -> Text {
  moment = units.start_of(minute)
  pattern = if (minute - state.river.now()).abs() <= outlook.look_ahead {
    "%a %H:%M"
  } else if state.local_zone.format("%Y", moment) == state.local_zone.format("%Y", state.clock) {
    "%d %b %H:%M"
  } else {
    "%d %b %Y %H:%M"
  }

  state.local_zone.format(pattern, moment)
}

expect flow(12_600_000) == "210" and flow(30_000) == "0.5" and flow(0) == "0"
expect setting(756_000) == "12.6" and setting(6_000_059) == "100.001" and setting(0) == "0"
expect setting_range([60_000, 60_001]) == "1" and setting_range([120_000, 60_000]) == "1–2"
expect volume(1_234_000_000) == "1.23 hm³" and volume(1) == "1 m³"
expect countdown(26h + 5m + 9s) == "in 26:05:09" and countdown(-30s) == "NOW"
expect span(45) == "45m" and span(180) == "3h" and span(305) == "5h05"
