import ./fixtures { cumec, metre, two_dams }

fn read(rows: Str) -> Readings { parse("time,dam,level,turbine,spill\n{rows}", two_dams()) }

const good_row = "1970-01-01T00:05:00Z,Top,40,100,\n"

test "a level counts in its own minute, and a flow for an hour" {
  top = read(good_row).gauges[0]
  expect top.stored_at(5) == 40 * metre and top.stored_at(each(4, 6)) is none
  expect top.gates_at(each(5, 64)) == (5, Gates { turbine: 100 * cumec })
  expect top.gates_at(each(4, 65)) is none
  expect top.has_fresh_level(64, start: 0) and not top.has_fresh_level(65, start: 0)
}

test "readings may be late or partial, and end in CR LF" {
  readings = read("1970-01-01T00:09:00Z,Top,41,,\r\n1970-01-01T00:07:00Z,Top,,80,3\r\n{good_row}")
  top = readings.gauges[0]
  expect readings.skipped.is_empty()
  expect top.gates_at(9) == (7, Gates { turbine: 80 * cumec, spill: 3 * cumec })
  expect top.stored_at(7) is none and top.stored_at(9) == 41 * metre
}

test "a bad row costs only itself" {
  bad = each(
    "1970-01-01T00:01:00Z,Top,-999,,",
    "1970-01-01T00:01:00Z,Tip,40,,",
    "1970-01-01T00:01:00Z,Top,,,5",
    "1970-01-01T00:01:00Z,Top,high,,",
    `1970-01-01T00:01:00Z,"Top,40,,`,
    "1970-01-01T00:01:00Z,Top",
  )
  readings = read("{bad}\n{good_row}")
  expect readings.skipped.size == 1 and readings.skipped[0].starts_with("line 2: ")
  expect readings.gauges[0].through(99).map(reading => reading.minute) == [5]
}

test "a line that's half written waits for its ending" {
  readings = read("{good_row}1970-01-01T00:06:00Z,Top,40,100,1")
  expect readings.skipped == ["line 3: it has no line ending yet"]
  expect readings.gauges[0].through(99).size == 1
}

test "noise never stops the rows before it from being read" (noise: [u8]) {
  text = concat(["time,dam,level,turbine,spill\n{good_row}", noise])
  good = Reading { minute: 5, stored: 40 * metre, gates: Gates { turbine: 100 * cumec } }
  expect parse(text, two_dams()).gauges[0].recent(5, 1).first() == good
}

test "of two levels for one minute, the later row counts" {
  expect read("{good_row}1970-01-01T00:05:00Z,Top,0,,\n").gauges[0].stored_at(5) == 0
}

test "a level outside the shape is in doubt for an hour, unless it's from before the start" {
  top = read("1970-01-01T00:05:00Z,Top,100.001,,\n").gauges[0]
  expect top.is_level_in_doubt(each(5, 64), start: 5)
  expect not top.is_level_in_doubt(each(4, 65), start: 5)
  expect not top.is_level_in_doubt(6, start: 6)
}

test "of a good level and one outside the shape in one minute, the later row settles the doubt" {
  stray_row = "1970-01-01T00:05:00Z,Top,101,0,\n"
  is_stray_last = each(true, false)
  top = read(if is_stray_last { good_row + stray_row } else { stray_row + good_row }).gauges[0]
  expect top.is_level_in_doubt(5, start: 0) == is_stray_last
  expect top.through(5) == read(good_row).gauges[0].through(5)
}
