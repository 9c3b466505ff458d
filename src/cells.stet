// Reads what a gauge wrote more loosely than the other files are read.
import decimal
import ./units { Thousandths }

// A number with any count of decimals, rounded to three. A tie goes away from 0.
pub data Rounded { value: Thousandths }

type TenThousandths = Decimal(4)

pub Rounded is Shown, FromText {
  misfit = "must be a number"

  fn text(self) -> Text { @value.text() }

  fn read(text: Str) -> Rounded? {
    if text.has('e') or text.has('E') { return none }

    // The fourth decimal alone says which way to round.
    surplus = max((try decimal.split(text)).fraction.size - 4, 0)
    near = try TenThousandths.read(text[..text.size - surplus])
    Rounded { value: try Thousandths.from_decimal(near, :half_up) }
  }
}

// Returns the first `count` cells of a line that may not be valid CSV, with blanks for any that are
// missing. A quote that doesn't close its cell properly takes in no commas.
pub fn salvage(line: Str, count: Size) -> List<Text> {
  var cells = List<Text>(), rest = line
  for _ in 0..count {
    (cell, after) = cut_quoted(rest) else cut_plain(rest)
    cells.push(cell)
    rest = after else ""
  }

  cells
}

// Returns the first cell, and what follows its comma.
fn cut_plain(text: Str) -> (Text, Str?) {
  (cell, after) = text.cut(',')
  (cell.trim().trim_prefix(`"`), after)
}

// The same, or none unless that cell is whole and in quotes.
fn cut_quoted(text: Str) -> (Text, Str?)? {
  var cell = "", rest = try text.trim_start().strip_prefix(`"`)
  loop {
    (part, closed) = rest.cut('"')
    cell.add(part)
    rest = try closed
    rest = rest.strip_prefix(`"`) else break
    cell.push('"')
  }

  (gap, after) = rest.cut(',')
  if gap.is_blank() { (cell, after) } else { none }
}

expect Rounded.read("-1.2345")?.value == -1.235 and Rounded.read("-.00049")?.value == 0
expect Rounded.read(each("", ".", "1e2", "1.00000x", "99999999999999999999")) is none
expect salvage(`"a,""b""" ,"c,d`, 4) == [`a,"b"`, "c", "d", ""]
