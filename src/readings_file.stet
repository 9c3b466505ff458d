// Reads readings.csv, which a gauge system appends to.
import csv
import ./cells { Rounded }
import ./csv_file { Parsed, trimmed }
import ./dam { Gates }
import ./gauges { Gauge, Reading }
import ./problem { Problem }
import ./river { River }
import ./units { Cumecs, Flow, Minute }

data Row is csv.Csv { time: Moment, dam: Text, level: Rounded?, turbine: Rounded?, spill: Rounded? }

// Just enough of a skipped row to say whether a level was lost with it.
data LevelRow is csv.Csv { time: Moment, dam: Text, level: Text? }

// A gauge's glitch mustn't blind the screen to every other gauge, so a bad row is skipped. It
// counts for `has_rows`, unless it's still being written. This fails only for a bad header.
pub fn parse(text: [u8], chain: River) -> Parsed<Gauge> {
  var by_dam = List.filled(chain.dams.size, List<Reading>()), skipped = List<Text>()
  var skipped_levels = List.filled(chain.dams.size, Set<Minute>())
  var rows = csv.named_line_reader(','), number = 0
  (whole, unfinished) = split_unfinished(text)
  for line in whole.split('\n') {
    number += 1
    (index, reading) = read_line(edit rows, line, chain) catch e {
      skipped.push("line {number}: {e.message}")
      if skipped_level_in(line, rows.names, chain) is some((at, minute)) {
        skipped_levels[at].add(minute)
      }

      continue
    } else continue

    if reading.stored is not none { _ = skipped_levels[index].swap_remove(reading.minute) }
    by_dam[index].push(reading)
  }

  csv_file.check_header<Row>(rows.names)
  has_rows = not skipped.is_empty() or by_dam.any(readings => not readings.is_empty())

  // A line that's still being written may have lost the last digits of a number.
  if not unfinished.is_empty() { skipped.push("line {number}: it has no line ending yet") }

  gauges =
    List.filled_by(by_dam.size, index => Gauge.of(by_dam[index], skipped_levels[index].keys()))
  Parsed { by_dam: gauges, skipped, has_rows }
}

fn split_unfinished(text: [u8]) -> ([u8], [u8]) {
  end = if text.find_last('\n') is some(last) { last + 1 } else { 0 }
  (text[..end], text[end..])
}

// Returns a reading and the position of its dam, or none for the header or a blank line.
fn read_line(edit rows: csv.LineReader, line: [u8], chain: River) -> (Size, Reading)? {
  var outcome = rows.add_line(concat([line, "\n"]))

  // An open quote would otherwise swallow the lines that follow.
  if rows.is_mid_row() { outcome = rows.end() }
  match outcome {
    :need_input => return none
    :invalid(kind) => fail Problem { message: "{kind.message()}" }
    :row => {}
  }

  row = rows.decode<Row>(trimmed) catch e { fail Problem { message: "{e.column}: {e.message}" } }
  index = chain.position_of(row.dam)
  (index, row.to_reading(chain.dams[index]))
}

// Returns the dam's position and the minute of a skipped line, if those can be read and it has
// anything for a level. What can be saved of it is made into a table, to be read as any row is.
fn skipped_level_in(line: [u8], names: [Text], chain: River) -> (Size, Minute)? {
  var mended = csv.Writer.for_programs(',')
  mended.write_row(names)
  mended.write_row(cells.salvage(line.utf8_lossy(), names.size))
  found = csv.decode<LevelRow>(mended.take_text(), ',', trimmed) catch _ { return none }
  row = try found.first()
  if row.level is none { return none }

  index = chain.position_of(row.dam) catch _ { return none }
  (index, units.minute_of(row.time))
}

fn Row.to_reading(self, site: river.Dam) -> Reading {
  var reading = Reading { minute: units.minute_of(@time), stored: none, gates: none }
  if @level is some(level) {
    reading.stored = site.shape.volume_at(level.value)
      else fail Problem { message: "the level is outside the shape of {site.name}" }
  }

  if @turbine is some(turbine) {
    reading.gates = Gates {
      turbine: measured_flow("turbine", turbine),
      spill: @spill.map(rate => measured_flow("spill", rate)),
    }
  } else if @spill is not none {
    fail Problem { message: "a spill needs a turbine flow beside it" }
  }

  reading
}

fn measured_flow(column: Str, rate: Rounded) -> Flow {
  cumecs = Cumecs.of(rate.value) else fail Problem { message: "{column}: must be 0 to 1000000" }
  units.flow_of(cumecs)
}
