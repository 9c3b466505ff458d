import system { FakeDisk }
import ./fixtures { row_at, two_dams }
import ./units

with Fs, Disk, FileInfo, FileControl = FakeDisk.new()

table Input | file: Str      | header: Str                    | cells: Str {
  plan      | "plan.csv"     | "time,dam,flow"                | "Top,100"
  inflows   | "inflows.csv"  | "time,dam,flow"                | "Top,100"
  readings  | "readings.csv" | "time,dam,level,turbine,spill" | "Top,60,100,0"
  outages   | "outages.csv"  | "from,until,dam,lost"          | ",Top,100"
}

fn Input.text(self) -> Text { "{@header}\n{row_at(0, @cells)}{row_at(1, @cells)}" }

fn put(name: Str, bytes: [u8]) { io.save("river/{name}", bytes) }

fn good_folder() -> Inputs {
  io.make_folders("river")
  for input in Input.all { put(input.file, input.text()) }
  Inputs.new("river", two_dams())
}

// Replaces one file of a folder that's being followed, and expects only a warning to come of it.
fn expect_only_warning(input: Input, bytes: [u8]) {
  var files = good_folder(), offer: Offer? = none
  (loaded, known) = (kept.digest_of(Input.plan.text()), files.first_observed())
  put(input.file, bytes)
  files.update_offer(edit offer, loaded)
  expect files.news(known) is none and offer is none
  expect files.warnings().size == 1 and files.warnings()[0].starts_with(input.file)
}

test "wherever a file's header is cut, the last good version stands, with a warning" {
  input = each(Input.all)
  cut = each(0..input.header.size)
  text = input.text()
  expect_only_warning(input, each(text[..cut], text[cut + 1..]))
}

test "so it does when a file is replaced by one that lacks a column" (input: Input, noise: [u8]) {
  if input.header.split(',').all(column => noise.contains(column)) { return }
  expect_only_warning(input, noise)
}

test "readings that haven't begun don't stop it from starting, and are read once they have" {
  var files = good_folder()
  put("readings.csv", "")
  known = files.first_observed()
  expect known.gauges == List.filled(2, Gauge.silent()) and files.warnings().size == 1

  put(
    "readings.csv",
    "\u{feff}dam, time, level, turbine, spill, note\r\nTop,{units.start_of(0)},60,,,\r\n",
  )
  expect files.news(known)?.gauges[0].stored_at(0) == 60 * fixtures.metre
  expect files.warnings().is_empty()
}

test "at startup, a bad file is refused unless it's readings.csv, and one that can't be read always is" {
  (input, is_readable) = (each(Input.inflows, :readings, :outages), each(true, false))
  var files = good_folder()
  io.remove("river/{input.file}")
  if is_readable { put(input.file, "junk") } else { io.make_folders("river/{input.file}") }

  var refusal: Text? = none
  { _ = files.first_observed() } catch e { refusal = e.message }
  expect refusal?.contains(input.file)
    == if input is :readings and is_readable { none } else { true }
}

test "a file that's replaced by zeros of the same size is noticed" {
  input = each(Input.all)
  expect_only_warning(input, List.filled(input.text().size, u8(0)))
}

test "wherever a file is cut, it's only believed in silence if what's left is whole rows" {
  input = each(Input.inflows, :readings, :outages)
  text = input.text().replace("\n", each("\n", "\r\n"))
  left = text[..each(input.header.size..text.size)]
  var files = good_folder()
  known = files.first_observed()
  put(input.file, left)
  news = files.news(known)

  // Only outages.csv may be left with no rows.
  has_whole_row = left.count("\n") >= 2
  is_whole = (left.ends_with("\n") or left == input.header) and (has_whole_row or input is :outages)
  expect files.warnings().size == if is_whole { 0 } else { 1 }
  expect files.warnings().all(warning => warning.starts_with(input.file))

  ends_in_number = left.trim_end() == left and left.lines().last()?.contains("Top,1") == true
  is_believed = if input is :readings { has_whole_row } else { is_whole or ends_in_number }
  expect (news is not none) == is_believed
}

type Version = rows | header_alone | blank_lines | emptied | missing

fn put_version(input: Input, version: Version) {
  match version {
    :rows => put(input.file, input.text())
    :header_alone => put(input.file, "{input.header}\n")
    :blank_lines => put(input.file, "{input.header}\r\n\r\n\n")
    :emptied => put(input.file, "")
    :missing => io.remove("river/{input.file}")
  }
}

test "a header alone is good just until the file has had a row, whatever comes in between" (
  is_readings: Bool,
  versions: [Version],
) {
  input = if is_readings { Input.readings } else { Input.inflows }
  var files = good_folder(), has_had_rows = false
  with_rows = good_folder().first_observed()
  put_version(input, :header_alone)
  var known = files.first_observed()
  expect files.warnings().is_empty()

  for version in versions {
    put_version(input, version)
    known = files.news(known) else known
    has_had_rows = has_had_rows or version is :rows
    is_good = version is :rows or (version is :header_alone | :blank_lines and not has_had_rows)
    expect files.warnings().is_empty() == is_good
    expect (known == with_rows) == has_had_rows
  }
}

test "a row that changes nothing is still a row, to gain or to lose" {
  (input, cells) =
    each((Input.inflows, "Top,0"), (Input.readings, "Top,,,"), (Input.readings, "Top,101,,"))
  var files = good_folder()
  known = files.first_observed()
  put(input.file, "{input.header}\n{row_at(0, cells)}")
  expect files.news(known) is not none

  put_version(input, :header_alone)
  expect files.news(known) is none and files.warnings()[0].contains("lost all its rows")
}

test "at startup, only a row of inflows is warned of for having no line ending" {
  (text, count) = each(("time,dam,flow", 0), (Input.inflows.text().trim_end(), 1))
  var files = good_folder()
  put("inflows.csv", text)
  expect files.first_observed().inflows[0].at(1) == count * 100 * fixtures.cumec
  expect files.warnings().size == count
}

test "a header alone withdraws every outage, and a file that's emptied or missing doesn't" (
  versions: [Version],
) {
  var files = good_folder(), has_outages = true
  var known = files.first_observed()
  with_rows = known
  for version in versions {
    put_version(:outages, version)
    known = files.news(known) else known
    is_good = version is not :emptied | :missing
    if is_good { has_outages = version is :rows }
    expect files.warnings().is_empty() == is_good
    expect known
      == if has_outages {
        with_rows
      } else {
        Observed { ..with_rows, losses: fixtures.no_losses(2) }
      }
  }
}

test "news of another file leaves the outages as they were" {
  var files = good_folder()
  known = files.first_observed()
  input = each(Input.inflows, :readings)
  put(input.file, input.text() + row_at(2, input.cells))
  expect known.losses[0].at(0) == 100 * fixtures.cumec and files.news(known)?.losses == known.losses
}
