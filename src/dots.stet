// A surface for thin lines, made of Braille characters, which have 2 by 4 dots each.
import extra/tui { Frame, Style }

data Cell { bits: u8 = 0, style: Style = Style {} }

pub type Dots { columns: Size, rows: Size, cells: List<Cell> }

const bit_of: [[u8; 2]; 4] = [[0x01, 0x08], [0x02, 0x10], [0x04, 0x20], [0x40, 0x80]]

pub fn Dots.new(columns: Size, rows: Size) -> Dots {
  Dots { columns, rows, cells: List.filled(columns * rows, Cell {}) }
}

pub fn Dots.width(self) -> Size { 2 * @columns }

pub fn Dots.height(self) -> Size { 4 * @rows }

// Sets the dots of column `x` from `from` to `to`, counted from the top. A cell has one color, so a
// line in another style replaces what was there.
pub fn Dots.stroke(edit self, x: Size, from: Size, to: Size, style: Style) {
  require x < @width() and from < @height() and to < @height()

  for y in min(from, to)..=max(from, to) {
    edit cell = @cells[y / 4 * @columns + x / 2]
    if cell.style != style { cell = Cell { style } }
    cell.bits |= bit_of[y % 4][x % 2]
  }
}

// Cells with no dots are left as they are in the frame.
pub fn Dots.draw(self, edit frame: Frame, left: Int, top: Int) {
  for at, cell in @cells {
    if cell.bits == 0 { continue }
    glyph = Char.of(0x2800 + u32(cell.bits)) else panic("every Braille pattern is a character")
    frame.put(left + at % @columns, top + at / @columns, "{glyph}", cell.style)
  }
}

test "strokes share a cell if they share a style" {
  var dots = Dots.new(2, 1), frame = Frame.new((2, 1))
  dots.stroke(0, 3, 0, Style {})
  dots.stroke(1, 3, 3, Style {})
  dots.stroke(2, 0, 3, Style {})
  dots.stroke(3, 0, 0, Style { bold: true })
  dots.draw(edit frame, 0, 0)
  expect frame.text().trim() == "⣇⠈"
}
