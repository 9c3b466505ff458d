import system { FakeDisk }
import ./fixtures { river_json, row_at }
import ./units

with Fs, Disk, FileInfo, FileControl = FakeDisk.new()

table Input | file: Str      | header: Str                    | cells: Str {
  plan      | "plan.csv"     | "time,dam,flow"                | "Top,100"
  inflows   | "inflows.csv"  | "time,dam,flow"                | "Top,100"
  readings  | "readings.csv" | "time,dam,level,turbine,spill" | "Top,60,100,0"
}

fn Input.text(self) -> Text { "{@header}\n{row_at(0, @cells)}{row_at(1, @cells)}" }

fn put(name: Str, bytes: [u8]) { io.save("river/{name}", bytes) }

fn good_folder() -> Folder {
  io.make_folders("river")
  put("river.json", river_json)
  for input in Input.all { put(input.file, input.text()) }
  Folder.open("river")
}

// Replaces one file of a folder that's being followed, and expects only a warning to come of it.
fn expect_only_warning(input: Input, bytes: [u8]) {
  var files = good_folder(), offer: Offer? = none
  (loaded, known) = (files.first_plans().digest, files.first_observed())
  put(input.file, bytes)
  files.update_offer(edit offer, loaded)
  expect files.news(known) is none and offer is none
  expect files.warnings().size == 1 and files.warnings()[0].starts_with(input.file)
}

test "wherever a file's header is cut, the last good version stands, with a warning" {
  input = each(Input.all)
  cut = each(0..input.header.size)
  text = input.text()
  expect_only_warning(input, each(text[..cut], text[cut + 1..]))
}

test "so it does when a file is replaced by one that lacks a column" (input: Input, noise: [u8]) {
  if input.header.split(',').all(column => noise.contains(column)) { return }
  expect_only_warning(input, noise)
}

test "readings that haven't begun don't stop it from starting, and are read once they have" {
  var files = good_folder()
  put("readings.csv", "")
  known = files.first_observed()
  expect known.gauges == List.filled(2, Gauge.silent()) and files.warnings().size == 1

  put(
    "readings.csv",
    "\u{feff}dam, time, level, turbine, spill, note\r\nTop,{units.start_of(0)},60,,,\r\n",
  )
  expect files.news(known)?.gauges[0].stored_at(0) == 60 * fixtures.metre
  expect files.warnings().is_empty()
}

test "a file that's replaced by zeros of the same size is noticed" {
  input = each(Input.all)
  expect_only_warning(input, List.filled(input.text().size, u8(0)))
}
