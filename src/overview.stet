// The top of the screen: each dam with its countdown, and under it the water that's on its way.
import extra/tui { Frame, Style }
import ./app { App }
import ./dam { Limits, Passage }
import ./outlook
import ./paint { faint, plain, strong, too_high, too_low, water }
import ./reach { Reach }
import ./status
import ./words

const name_width = 14

// A dam takes a row, and then `wave_rows` for the river below it.
data Layout { outlook_x: Size, outlook_width: Size, wave_rows: Size }

pub fn draw(edit frame: Frame, state: App, first: Size, count: Size, wave_rows: Size) {
  outlook_x = max(frame.columns * 3 / 5, 56)
  layout = Layout { outlook_x, outlook_width: max(frame.columns - outlook_x, 0), wave_rows }
  frame.put(2, 0, "Dam             Level m  Low", faint)
  frame.put(outlook_x - 24, 0, "Full    In   Out  Plan  Next 48 hours", faint)
  for place in 0..count {
    y = 1 + place * (1 + wave_rows)
    draw_dam(edit frame, y, state, first + place, layout)
    draw_reach(edit frame, y + 1, state, first + place, layout)
    draw_outlook(edit frame, y, state, first + place, layout)
  }
}

fn draw_dam(edit frame: Frame, y: Int, state: App, index: Size, layout: Layout) {
  site = state.river.chain.dams[index]
  is_selected = index == state.selected
  if is_selected { frame.put(0, y, "▸", strong) }
  if state.outlooks[index].first_reduced() is not none {
    frame.put(1, y, paint.outage_mark, paint.outage)
  }

  frame.put(2, y, tui.truncate(site.name, name_width), Style { bold: true, reverse: is_selected })

  stored = state.river.present.stretches[index].stored
  gauge = state.river.observed.gauges[index]
  mark = if gauge.has_fresh_level(state.river.now(), state.river.chain.start) { "" } else { "~" }
  frame.put(16, y, "{mark}{site.shape.level_at(stored).to_fixed(2)}".pad_start(9), plain)
  frame.put(26, y, "▕", faint)
  frame.append(paint.bar(layout.outlook_x - 47, fullness(site.limits, stored)), water)
  frame.append("▏", faint)

  // At the river's very start, no minute has passed yet.
  latest = state.river.past[index].last() else state.outlooks[index].passages[0]
  frame.append(words.flow(latest.inflow).pad_start(5), plain)
  frame.append(
    words.flow(latest.released()).pad_start(6),
    if latest.spill > 0 { too_high } else { plain },
  )
  frame.append(words.flow(state.outlooks[index].planned[0]).pad_start(6), faint)
}

// The water moves from left to right. It's red where it's more than the next dam's full capacity.
fn draw_reach(edit frame: Frame, top: Int, state: App, index: Size, layout: Layout) {
  below = state.river.present.stretches[index].below
  bottom = top + layout.wave_rows - 1
  for y in top..bottom { frame.put(2, y, "│", faint) }
  if below.course.travel == 0 { return frame.put(2, bottom, "╰▶", faint) }

  flows = profile(below)
  dams = state.river.chain.dams
  next_capacity = dams.get(index + 1)?.limits.capacity
  scale = max(dams[index].limits.capacity, flows.max() else 0)
  width = layout.outlook_x - 24
  frame.put(2, bottom, "╰", faint)
  for x in 0..width {
    part = paint.share_of(flows, x, width)
    flow = part.sum() / part.size
    style = if next_capacity is some(most) and flow > most { too_high } else { water }
    paint.column(edit frame, 3 + x, top, layout.wave_rows, F64(flow) / F64(max(scale, 1)), style)
  }

  frame.put(3 + width, bottom, "▶ ", faint)
  frame.append(words.volume(below.in_transit()), water)
  frame.append(" {words.span(below.course.travel)}", faint)
}

// Returns the water in each minute's length of the reach, from the dam down. The slow tail of a new
// wave is due later than the reach is long, so it's folded back, and a steady river looks level.
fn profile(below: Reach) -> List<Int> {
  travel = below.course.travel
  List.filled_by(travel, distance => {
    below.arrivals[travel - 1 - distance] + (below.arrivals.get(travel + distance) else 0)
  })
}

fn draw_outlook(edit frame: Frame, y: Int, state: App, index: Size, layout: Layout) {
  limits = state.river.chain.dams[index].limits
  if status.headline(state, index) is some(run) {
    frame.put_row(layout.outlook_x, y, [run])
  } else {
    frame.put(layout.outlook_x, y, "within limits", faint)
  }

  for offset in 0..layout.outlook_width {
    part = paint.share_of(state.outlooks[index].passages, offset, layout.outlook_width)
    draw_level(edit frame, layout.outlook_x + offset, y + 1, layout.wave_rows, limits, part)
  }
}

fn draw_level(edit frame: Frame, x: Int, top: Int, height: Size, limits: Limits, part: [Passage]) {
  if outlook.first_spill(part) is not none {
    paint.column(edit frame, x, top, height, 1.0, too_high)
    frame.put(x, top, "▲", too_high)
  } else if outlook.first_low(part, limits) is not none {
    frame.put(x, top + height - 1, "▼", too_low)
  } else {
    part_full = max(fullness(limits, part[0].stored), 0.01)
    paint.column(edit frame, x, top, height, part_full, Style { color: :blue })
  }
}

// This is 0 at the lower limit and 1 at the upper. Both are a litre in the smallest reservoir.
fn fullness(limits: Limits, stored: Int) -> F64 {
  F64(stored - limits.lower) / F64(max(limits.upper - limits.lower, 1))
}
