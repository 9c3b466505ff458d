// The levels and flows that were really measured, from readings.csv.
import csv
import ./cells { Rounded }
import ./dam { Gates }
import ./header
import ./problem { Problem }
import ./river { River }
import ./units { Cumecs, Flow, Litres, Minute }

// How many minutes a reading stays fresh for. A measured flow is believed for that long.
const fresh_for = 60

pub data Reading { minute: Minute, stored: Litres?, gates: Gates? }

// One dam's readings, in order of time. Of two in one minute, the later counts. `strays` has the
// minutes whose last level was skipped, with the rest of its row.
pub type Gauge { readings: List<Reading> = [], strays: List<Minute> = [] }
  claim every i in 0..@readings.size {
    every j in 0..i { @readings[j].minute <= @readings[i].minute }
  }
  claim @strays.is_sorted()

// The last level that was measured in `minute` itself.
pub spec fn Gauge.level_in(self, minute: Int) -> Litres? {
  @readings.last_where(reading => reading.minute == minute and reading.stored is not none)?.stored
}

// The last reading of a flow that's still fresh in `minute`.
pub spec fn Gauge.flow_in(self, minute: Int) -> Reading? {
  claim if result is some(reading) { reading.minute <= minute }

  @readings.last_where(
    reading => minute - fresh_for < reading.minute <= minute and reading.gates is not none
  )
}

// The spill in that reading, or 0 if there's none.
pub spec fn Gauge.spill_in(self, minute: Int) -> Flow {
  if @flow_in(minute) is some(reading) and reading.gates is some(gates) {
    gates.spill else 0
  } else {
    0
  }
}

pub fn Gauge.silent() -> Gauge { Gauge {} }

fn Gauge.of(take readings: List<Reading>, strays: [Minute]) -> Gauge {
  readings.sort_by_int(reading => reading.minute)
  Gauge { readings, strays: strays.sorted() }
}

// Returns the readings that were taken in `minute` or before it.
pub fn Gauge.through(self, minute: Minute) -> [Reading] {
  claim result.is_prefix_of(@readings)
  claim every at, reading in @readings { (at < result.size) == (reading.minute <= minute) }

  @readings[..@readings.partition_point(reading => reading.minute <= minute)]
}

// Returns what the reservoir was measured to hold at the start of `minute`.
pub fn Gauge.stored_at(self, minute: Minute) -> Litres? {
  claim result == @level_in(minute)

  @recent(minute, 1).last_where(reading => reading.stored is not none)?.stored
}

// A level from before the river's `start` doesn't count, since it's never believed.
pub fn Gauge.has_fresh_level(self, minute: Minute, start: Minute) -> Bool {
  @recent(minute, fresh_for).any(reading => reading.stored is not none and reading.minute >= start)
}

// Whether the latest level is fresh, and was skipped. It may be a glitch, or a flood.
pub fn Gauge.is_level_in_doubt(self, minute: Minute, start: Minute) -> Bool {
  claim result == any stray in @strays {
    start <= stray and minute - fresh_for < stray <= minute and every reading in @readings {
      reading.stored is none or not stray < reading.minute <= minute
    }
  }

  stray = @strays.last_where(taken => taken <= minute) else return false
  if stray < start or stray <= minute - fresh_for { return false }
  @recent(minute, minute - stray).all(reading => reading.stored is none)
}

// Returns when the dam's flow was last measured and what it was, unless that's too long before
// `minute`.
pub fn Gauge.gates_at(self, minute: Minute) -> (Minute, Gates)? {
  claim match @flow_in(minute) {
    some(reading) =>
      result is some((taken, gates)) and taken == reading.minute and reading.gates == gates
    none => result is none
  }

  latest = try @recent(minute, fresh_for).last_where(reading => reading.gates is not none)
  (latest.minute, try latest.gates)
}

// Returns the spill in the latest reading of flows, or 0 if that has none or isn't fresh.
pub fn Gauge.spill_at(self, minute: Minute) -> Flow {
  claim result == @spill_in(minute)

  (_, gates) = @gates_at(minute) else return 0
  gates.spill else 0
}

// Returns whether the two have the same readings up to the end of `minute`.
pub fn Gauge.agrees_through(self, other: Gauge, minute: Minute) -> Bool {
  claim every earlier: Minute {
    if result and earlier <= minute {
      @level_in(earlier) == other.level_in(earlier) and @flow_in(earlier) == other.flow_in(earlier)
    }
  }

  @through(minute) == other.through(minute)
}

// Returns the readings of the `count` minutes that end with `minute`.
fn Gauge.recent(self, minute: Minute, count: Size) -> [Reading] {
  @through(minute)[@through(minute - count).size..]
}

// `skipped` says what was wrong with each row that was left out. Such a row counts for `has_rows`,
// unless it's still being written.
pub data Readings { gauges: List<Gauge>, skipped: List<Text>, has_rows: Bool }

data Row is csv.Csv { time: Moment, dam: Text, level: Rounded?, turbine: Rounded?, spill: Rounded? }

// Just enough of a skipped row to say whether a level was lost with it.
data LevelRow is csv.Csv { time: Moment, dam: Text, level: Text? }

const trimmed = csv.RecordOptions { trim_cells: true }

// A gauge's glitch mustn't blind the screen to every other gauge, so a bad row is skipped. This
// fails only for a bad header.
pub fn parse(text: [u8], chain: River) -> Readings {
  var by_dam = List.filled(chain.dams.size, List<Reading>()), skipped = List<Text>()
  var strays = List.filled(chain.dams.size, Set<Minute>())
  var rows = csv.named_line_reader(','), number = 0
  (whole, unfinished) = split_unfinished(text)
  for line in whole.split('\n') {
    number += 1
    (index, reading) = read_line(edit rows, line, chain) catch e {
      skipped.push("line {number}: {e.message}")
      if stray_in(line, rows.names, chain) is some((at, minute)) { strays[at].add(minute) }
      continue
    } else continue

    if reading.stored is not none { _ = strays[index].swap_remove(reading.minute) }
    by_dam[index].push(reading)
  }

  header.check<Row>(rows.names)
  has_rows = not skipped.is_empty() or by_dam.any(readings => not readings.is_empty())

  // A line that's still being written may have lost the last digits of a number.
  if not unfinished.is_empty() { skipped.push("line {number}: it has no line ending yet") }

  gauges = List.filled_by(by_dam.size, index => Gauge.of(by_dam[index], strays[index].keys()))
  Readings { gauges, skipped, has_rows }
}

fn split_unfinished(text: [u8]) -> ([u8], [u8]) {
  end = if text.find_last('\n') is some(last) { last + 1 } else { 0 }
  (text[..end], text[end..])
}

// Returns a reading and the position of its dam, or none for the header or a blank line.
fn read_line(edit rows: csv.LineReader, line: [u8], chain: River) -> (Size, Reading)? {
  var outcome = rows.add_line(concat([line, "\n"]))

  // A stray quote would otherwise swallow the lines that follow.
  if rows.is_mid_row() { outcome = rows.end() }
  match outcome {
    :need_input => return none
    :invalid(kind) => fail Problem { message: "{kind.message()}" }
    :row => {}
  }

  row = rows.decode<Row>(trimmed) catch e { fail Problem { message: "{e.column}: {e.message}" } }
  index = chain.position_of(row.dam)
  (index, row.to_reading(chain.dams[index]))
}

// Returns the dam's position and the minute of a skipped line, if those can be read and it has
// anything for a level. What can be saved of it is made into a table, to be read as any row is.
fn stray_in(line: [u8], names: [Text], chain: River) -> (Size, Minute)? {
  var mended = csv.Writer.for_programs(',')
  mended.write_row(names)
  mended.write_row(cells.salvage(line.utf8_lossy(), names.size))
  found = csv.decode<LevelRow>(mended.take_text(), ',', trimmed) catch _ { return none }
  row = try found.first()
  if row.level is none { return none }

  index = chain.position_of(row.dam) catch _ { return none }
  (index, units.minute_of(row.time))
}

fn Row.to_reading(self, site: river.Dam) -> Reading {
  var reading = Reading { minute: units.minute_of(@time), stored: none, gates: none }
  if @level is some(level) {
    reading.stored = site.shape.volume_at(level.value)
      else fail Problem { message: "the level is outside the shape of {site.name}" }
  }

  if @turbine is some(turbine) {
    reading.gates = Gates {
      turbine: measured_flow("turbine", turbine),
      spill: @spill.map(rate => measured_flow("spill", rate)),
    }
  } else if @spill is not none {
    fail Problem { message: "a spill needs a turbine flow beside it" }
  }

  reading
}

fn measured_flow(column: Str, rate: Rounded) -> Flow {
  cumecs = Cumecs.of(rate.value) else fail Problem { message: "{column}: must be 0 to 1000000" }
  units.flow_of(cumecs)
}
