// The colors and bars that the parts of the screen share.
import extra/tui { Frame, Style }

pub const plain = Style {}
pub const faint = Style { dim: true }
pub const strong = Style { bold: true }
pub const water = Style { color: :cyan }
pub const too_high = Style { color: :red }
pub const too_low = Style { color: :yellow }
pub const advised = Style { color: :green }
pub const warning = Style { color: :yellow, reverse: true }
pub const chosen = Style { color: :magenta, reverse: true }

// This marks turbines that are out, in a dam's row, its chart and its sentence.
pub const outage_mark: Str = "×"
pub const outage = Style { color: :yellow, bold: true }

const rising: [Str; 9] = [" ", "▁", "▂", "▃", "▄", "▅", "▆", "▇", "█"]
const widening: [Str; 9] = [" ", "▏", "▎", "▍", "▌", "▋", "▊", "▉", "█"]

// Draws a column `height` rows tall, filled to `part`. Anything above zero shows.
pub fn column(edit frame: Frame, x: Int, top: Int, height: Size, part: F64, style: Style) {
  filled = eighths(part, height)
  for row in 0..height {
    frame.put(x, top + height - 1 - row, rising[(filled - 8 * row).clamp(0, 8)], style)
  }
}

// Returns a bar `width` cells long, filled to `part`.
pub fn bar(width: Size, part: F64) -> Text {
  filled = eighths(part, width)
  var text = ""
  for cell in 0..width { text.add(widening[(filled - 8 * cell).clamp(0, 8)]) }
  text
}

fn eighths(part: F64, cells: Size) -> Int {
  (part * F64(8 * cells)).ceil().to_int_clamped(0, 8 * cells)
}

// Returns the items that belong to one of `width` columns. There's always at least one.
pub fn share_of<T>(items: [T], x: Size, width: Size) -> [T] {
  require x < width and items.size > 0

  from = x * items.size / width
  items[from..max((x + 1) * items.size / width, from + 1)]
}

expect bar(3, 0.5) == "█▌ " and bar(2, -1.0) == "  " and bar(2, 7.0) == "██"
expect share_of([1, 2, 3, 4], 1, 2) == [3, 4] and share_of([1, 2], 2, 4) == [2]
