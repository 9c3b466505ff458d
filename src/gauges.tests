import ./fixtures { cumec, metre, observing }

fn top_gauge(rows: Str) -> Gauge { observing(0, rows).gauges[0] }

const good_row = "1970-01-01T00:05:00Z,Top,40,100,\n"

test "a level counts in its own minute, and a flow for an hour" {
  top = top_gauge(good_row)
  expect top.stored_at(5) == 40 * metre and top.stored_at(each(4, 6)) is none
  expect top.gates_at(each(5, 64)) == (5, Gates { turbine: 100 * cumec })
  expect top.gates_at(each(4, 65)) is none
  expect top.has_fresh_level(64, start: 0) and not top.has_fresh_level(65, start: 0)
}

test "of two levels for one minute, the later row counts" {
  expect top_gauge("{good_row}1970-01-01T00:05:00Z,Top,0,,\n").stored_at(5) == 0
}

test "a level outside the shape is in doubt for an hour, unless it's from before the start" {
  top = top_gauge("1970-01-01T00:05:00Z,Top,100.001,,\n")
  expect top.is_level_in_doubt(each(5, 64), start: 5)
  expect not top.is_level_in_doubt(each(4, 65), start: 5)
  expect not top.is_level_in_doubt(6, start: 6)
}
