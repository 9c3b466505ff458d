// What the readers of the CSV files share.
import csv
import ./problem { Problem, text_of }

// What a file gives for each dam. A row can leave no trace there, as a flow of 0 does, so
// `has_rows` is given apart. `skipped` says what was wrong with each row that was left out.
pub data Parsed<T> { by_dam: List<T>, has_rows: Bool, skipped: List<Text> = [] }

pub const trimmed = csv.RecordOptions { trim_cells: true }

// Fails unless `names` has every column of a `Row`. Without this check, a file that had been
// emptied would pass for one with no rows.
pub fn check_header<Row: csv.Csv>(names: [Text]) {
  columns = csv.column_names<Row>()
  if not columns.all(column => names.any(name => name.trim() == column)) {
    fail Problem { message: "the first line has to be a header of {columns.join(",")}" }
  }
}

// Passes on each row in turn, and fails at the first bad one, with its line.
pub fn each_row<Row: csv.Csv + Owned>(bytes: [u8], handle: fn(Row) fails Problem) {
  text = text_of(bytes)
  var rows = csv.named_reader(text, ',') catch e { fail Problem { message: "{e}" } }
  check_header<Row>(rows.names)
  while rows.next() catch e { fail Problem { message: "{e}" } } {
    row = rows.decode<Row>(trimmed) catch e { fail Problem { message: "{e}" } }
    handle(row) catch e { fail Problem { message: "line {rows.line}: {e.message}" } }
  }
}
