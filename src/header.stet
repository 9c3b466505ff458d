// The first line of a CSV file. Without this check, a file that had been emptied would pass for one
// with no rows.
import csv
import ./problem { Problem }

// Fails unless `names` has every column of a `Row`.
pub fn check<Row: csv.Csv>(names: [Text]) {
  columns = csv.column_names<Row>()
  if not columns.all(column => names.any(name => name.trim() == column)) {
    fail Problem { message: "the first line has to be a header of {columns.join(",")}" }
  }
}
