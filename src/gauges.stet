// The levels and flows that were really measured at a dam.
import ./dam { Gates }
import ./units { Flow, Litres, Minute }

// How many minutes a reading stays fresh for. A measured flow is believed for that long.
const fresh_for = 60

pub data Reading { minute: Minute, stored: Litres?, gates: Gates? }

// One dam's readings, in order of time. Of two in one minute, the later counts. `skipped_levels`
// has the minutes whose last level was skipped, with the rest of its row.
pub type Gauge { readings: List<Reading> = [], skipped_levels: List<Minute> = [] }
  claim every i in 0..@readings.size {
    every j in 0..i { @readings[j].minute <= @readings[i].minute }
  }
  claim @skipped_levels.is_sorted()

// The last level that was measured in `minute` itself.
pub spec fn Gauge.level_in(self, minute: Int) -> Litres? {
  @readings.last_where(reading => reading.minute == minute and reading.stored is not none)?.stored
}

// The last reading of a flow that's still fresh in `minute`.
pub spec fn Gauge.flow_in(self, minute: Int) -> Reading? {
  claim if result is some(reading) { reading.minute <= minute }

  @readings.last_where(
    reading => minute - fresh_for < reading.minute <= minute and reading.gates is not none
  )
}

// The spill in that reading, or 0 if there's none.
pub spec fn Gauge.spill_in(self, minute: Int) -> Flow {
  if @flow_in(minute) is some(reading) and reading.gates is some(gates) {
    gates.spill else 0
  } else {
    0
  }
}

pub fn Gauge.silent() -> Gauge { Gauge {} }

pub fn Gauge.of(take readings: List<Reading>, skipped_levels: [Minute]) -> Gauge {
  readings.sort_by_int(reading => reading.minute)
  Gauge { readings, skipped_levels: skipped_levels.sorted() }
}

// Returns the readings that were taken in `minute` or before it.
pub fn Gauge.through(self, minute: Minute) -> [Reading] {
  claim result.is_prefix_of(@readings)
  claim every at, reading in @readings { (at < result.size) == (reading.minute <= minute) }

  @readings[..@readings.partition_point(reading => reading.minute <= minute)]
}

// Returns what the reservoir was measured to hold at the start of `minute`.
pub fn Gauge.stored_at(self, minute: Minute) -> Litres? {
  claim result == @level_in(minute)

  @recent(minute, 1).last_where(reading => reading.stored is not none)?.stored
}

// A level from before the river's `start` doesn't count, since it's never believed.
pub fn Gauge.has_fresh_level(self, minute: Minute, start: Minute) -> Bool {
  @recent(minute, fresh_for).any(reading => reading.stored is not none and reading.minute >= start)
}

// Whether the latest level is fresh, and was skipped. It may be a glitch, or a flood.
pub fn Gauge.is_level_in_doubt(self, minute: Minute, start: Minute) -> Bool {
  claim result == any skipped in @skipped_levels {
    start <= skipped and minute - fresh_for < skipped <= minute and every reading in @readings {
      reading.stored is none or not skipped < reading.minute <= minute
    }
  }

  skipped = @skipped_levels.last_where(taken => taken <= minute) else return false
  if skipped < start or skipped <= minute - fresh_for { return false }
  @recent(minute, minute - skipped).all(reading => reading.stored is none)
}

// Returns when the dam's flow was last measured and what it was, unless that's too long before
// `minute`.
pub fn Gauge.gates_at(self, minute: Minute) -> (Minute, Gates)? {
  claim match @flow_in(minute) {
    some(reading) =>
      result is some((taken, gates)) and taken == reading.minute and reading.gates == gates
    none => result is none
  }

  latest = try @recent(minute, fresh_for).last_where(reading => reading.gates is not none)
  (latest.minute, try latest.gates)
}

// Returns the spill in the latest reading of flows, or 0 if that has none or isn't fresh.
pub fn Gauge.spill_at(self, minute: Minute) -> Flow {
  claim result == @spill_in(minute)

  (_, gates) = @gates_at(minute) else return 0
  gates.spill else 0
}

// Returns whether the two have the same readings up to the end of `minute`.
pub fn Gauge.agrees_through(self, other: Gauge, minute: Minute) -> Bool {
  claim every earlier: Minute {
    if result and earlier <= minute {
      @level_in(earlier) == other.level_in(earlier) and @flow_in(earlier) == other.flow_in(earlier)
    }
  }

  @through(minute) == other.through(minute)
}

// Returns the readings of the `count` minutes that end with `minute`.
fn Gauge.recent(self, minute: Minute, count: Size) -> [Reading] {
  @through(minute)[@through(minute - count).size..]
}
