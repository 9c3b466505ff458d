// The selected reservoir's level against its limits, and its flows, from a few hours ago to the end
// of the outlook.
import extra/tui { Frame, Style }
import ./app { App }
import ./dam { Passage }
import ./dots { Dots }
import ./outlook { look_ahead }
import ./paint { faint, strong, too_high, too_low, water }
import ./river { Dam }
import ./units { Minute }
import ./watch { look_back }

// The columns on the left, for labels.
const margin = 9
const minutes_shown = look_back + look_ahead

// `planned` and `advised` have a passage for each minute from `first` on, and share the past. The
// chart's left edge is earlier than that while the river is only a few hours old.
data Plot {
  site: Dam,
  now: Minute,
  first: Minute,
  planned: List<Passage>,
  advised: List<Passage>,
  width: Size,
}

// The levels at the top and the bottom of the chart, which is `height` dots tall.
data Scale { top: F64, bottom: F64, height: Size }

pub fn draw(edit frame: Frame, state: App) {
  flow_rows = if frame.rows >= 16 { 3 } else if frame.rows >= 11 { 2 } else { 1 }
  level_rows = frame.rows - 1 - 2 * flow_rows
  if level_rows < 2 or frame.columns <= margin { return }

  past = state.river.past[state.selected]
  ahead = state.outlooks[state.selected]
  plot = Plot {
    site: state.river.chain.dams[state.selected],
    now: state.river.now(),
    first: state.river.now() - past.size,
    planned: past + ahead.passages,
    advised: past + ahead.advised_passages(),
    width: frame.columns - margin,
  }

  plot.draw_levels(edit frame, level_rows)
  plot.draw_flows(edit frame, level_rows, flow_rows, state.hour)
  plot.draw_axis(edit frame, state)
}

fn Plot.column_of(self, minute: Minute) -> Int {
  margin + (minute - @now + look_back) * @width / minutes_shown
}

// Returns the positions in `planned` that belong to one of `count` columns, unless they're before
// the river's start.
fn Plot.minutes_in(self, x: Size, count: Size) -> (Size, Size)? {
  missing = minutes_shown - @planned.size
  from = try Size.of(x * minutes_shown / count - missing)
  (from, max((x + 1) * minutes_shown / count - missing, from + 1))
}

fn Plot.draw_levels(self, edit frame: Frame, rows: Size) {
  limits = @site.limits
  held = (@planned + @advised).map(passage => passage.stored) + [limits.lower, limits.upper]
  var surface = Dots.new(@width, rows)
  scale = Scale {
    top: @site.shape.level_at(held.max() else panic("the limits are there")),
    bottom: @site.shape.level_at(held.min() else panic("the limits are there")),
    height: surface.height(),
  }

  for y in 0..rows { frame.put(@column_of(@now), y, "│", faint) }
  for (volume, style) in [(limits.lower, too_low), (limits.upper, too_high)] {
    level = @site.shape.level_at(volume)
    y = scale.dot_of(level)
    frame.put(0, y / 4, level.to_fixed(2).pad_start(margin - 1), style)
    for x in 0..surface.width() by 2 { surface.stroke(x, y, y, Style { ..style, dim: true }) }
  }

  @trace_line(edit surface, scale, @advised, _ => paint.advised)
  @trace_line(edit surface, scale, @planned, part => {
    if outlook.spilled(part) > 0 {
      Style { ..too_high, bold: true }
    } else if outlook.first_low(part, limits) is not none {
      Style { ..too_low, bold: true }
    } else {
      water
    }
  })

  surface.draw(edit frame, margin, 0)
}

fn Plot.trace_line(
  self,
  edit surface: Dots,
  scale: Scale,
  passages: [Passage],
  style_of: fn([Passage]) -> Style,
) {
  for x in 0..surface.width() {
    (from, until) = @minutes_in(x, surface.width()) else continue

    // Both of a cell's columns of dots need the same style, or one would erase the other.
    (cell_from, cell_until) = @minutes_in(x / 2, @width) else continue
    start = scale.dot_of(@site.shape.level_at(passages[max(from - 1, 0)].stored))
    end = scale.dot_of(@site.shape.level_at(passages[until - 1].stored))
    surface.stroke(x, start + (end - start).sign(), end, style_of(passages[cell_from..cell_until]))
  }
}

fn Scale.dot_of(self, level: F64) -> Size {
  ((@top - level) / (@top - @bottom) * F64(@height - 1)).round().to_int_clamped(0, @height - 1)
}

// Inflow and outflow share a scale, so that they can be compared by eye.
fn Plot.draw_flows(self, edit frame: Frame, top: Size, rows: Size, hour: Minute) {
  peak = @planned.map(passage => max(passage.inflow, passage.released())).max() else 0
  scale = F64(max(max(peak, @site.limits.capacity), 1))
  frame.put(0, top + rows - 1, "in".pad_start(margin - 1), faint)
  frame.put(0, top + 2 * rows - 1, "out".pad_start(margin - 1), faint)
  for x in 0..@width {
    (from, until) = @minutes_in(x, @width) else continue
    part = @planned[from..until]
    is_past = @first + until <= @now
    inflow = F64(part.sum(passage => passage.inflow) / part.size)
    paint.column(edit frame, margin + x, top, rows, inflow / scale, Style { ..water, dim: is_past })

    outflow = F64(part.sum(passage => passage.released()) / part.size)
    var style = Style { color: if outlook.spilled(part) > 0 { :red } else { :blue }, dim: is_past }
    if @column_of(max(hour, @now)) <= margin + x <= @column_of(hour + 59) {
      style = Style { color: :magenta }
    }

    paint.column(edit frame, margin + x, top + rows, rows, outflow / scale, style)
  }
}

// Marks local hours, outages, the deadline of each move that's advised, and the chosen hour.
fn Plot.draw_axis(self, edit frame: Frame, state: App) {
  y = frame.rows - 1
  var marks: List<(Int, Text, Style)> = [(@column_of(max(state.hour, @now)), "↑", paint.chosen)]
  for move in state.outlooks[state.selected].moves() {
    marks.push((@column_of(@now + move.from), if move.is_more { "▲" } else { "▼" }, paint.advised))
  }

  var is_out = List.filled(frame.columns, false)
  for due, left in state.outlooks[state.selected].left {
    if left < @site.limits.capacity { is_out[@column_of(@now + due)] = true }
  }

  // An outage is underlined too, so that it still shows where a label or another mark covers it.
  for x, is_marked in is_out {
    if is_marked {
      frame.put(x, y, paint.outage_mark, Style { ..paint.outage, underline: true })
    }
  }

  hours_apart = if @width >= 110 { 3 } else if @width >= 54 { 6 } else { 12 }
  for minute in @now - look_back..@now + look_ahead {
    moment = units.start_of(minute)
    time = state.local_zone.to_local(moment).time
    if time.minute != 0 or time.hour % hours_apart != 0 { continue }

    // Half of a label would read as another hour, so one that doesn't fit whole is left out.
    (pattern, style) = if time.hour == 0 { ("╵%a", strong) } else { ("╵%H", faint) }
    text = state.local_zone.format(pattern, moment)
    (x, end) = (@column_of(minute), @column_of(minute) + text.char_count())
    if end > frame.columns or marks.any(mark => x < mark.0 < end) { continue }
    if not covers_an_end(is_out, x, end) {
      frame.put(x, y, text, Style { ..style, underline: is_out[x] })
    }
  }

  for (x, text, style) in marks {
    frame.put(x, y, text, Style { ..style, underline: is_out[x] })
  }
}

// Whether a label in the columns `from..until` would hide where an outage begins or ends.
fn covers_an_end(is_out: [Bool], from: Int, until: Int) -> Bool {
  is_out[from..until].has(true) and is_out[from - 1..min(until + 1, is_out.size)].has(false)
}
