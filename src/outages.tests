import ./fixtures { cumec, row_at, two_dams }

fn outages_in(rows: Str) -> Parsed<Schedule> { parse("from,until,dam,lost\n{rows}", two_dams()) }

fn problem_in(rows: Str) -> Text {
  _ = outages_in(rows) catch e { return e.message }
  "none"
}

test "an outage lasts until just before its end, or with none, for good" {
  rows = """
    1970-01-01T00:03:00Z, , Foot, 0.5
    1970-01-01T01:01:59+01:00,1970-01-01T00:03:30Z,Top,70
    """
  expect outages_in(rows).by_dam.map(lost => lost.flows(0, 5))
    == [[0, 70 * cumec, 70 * cumec, 0, 0], [0, 0, 0, cumec / 2, cumec / 2]]
}

test "a header alone has no outages, and a loss of 0 is still a row" {
  (rows, has_rows) = each(("", false), ("\n", false), (row_at(0, ",Top,0"), true))
  expect outages_in(rows) == Parsed { by_dam: List.filled(2, Schedule.steady(0)), has_rows }
}

test "a bad row is refused, with its line" {
  expect problem_in(row_at(0, ",Tip,20")) == "line 2: there's no dam called Tip"
  expect problem_in(row_at(0, each(",Top,-1", ",Top,", "soon,Top,1", "Top,1"))).contains("line 2")
  expect problem_in(row_at(1, "1970-01-01T00:00:00Z,Tip,20")) == "line 2: there's no dam called Tip"
  expect problem_in(",,Top,1").contains("line 2")
}

test "an outage has to end in a later minute than it begins" {
  until = each("00:00:59", "00:01:10", "00:01:59")
  expect problem_in("1970-01-01T00:01:10Z,1970-01-01T{until}Z,Top,1")
    == "line 2: until isn't in a later minute than from"
  expect problem_in("1970-01-01T00:01:59Z,1970-01-01T00:02:00Z,Top,1") == "none"
}

test "the largest losses can overlap" {
  expect outages_in(row_at(0, ",Top,1000000").repeat(3)).by_dam[0].at(0) == 190 * cumec
}

type Near = Int where -8 <= it <= 8
type Length = Int where 1 <= it <= 8

data Drawn { is_top: Bool, from: Near, minutes: Length?, lost: u8 }

test "in any order, the losses of each minute add up, as far as the minimum flow" (drawn: [Drawn]) {
  rows = drawn.map(each => {
    until = each.minutes.map(minutes => "{units.start_of(each.from + minutes)}") else ""
    row_at(each.from, "{until},{if each.is_top { "Top" } else { "Foot" }},{each.lost}")
  })

  for index, losses in outages_in(rows.join("")).by_dam {
    for minute in -9..18 {
      present = drawn.filter(each => {
        each.is_top == (index == 0) and 0 <= minute - each.from < (each.minutes else 99)
      })

      expect losses.at(minute)
        == min(present.sum(each => Int(each.lost)), [190, 140][index]) * cumec
    }

    expect losses.steps.all(step => step.flow != losses.at(step.from - 1))
  }
}
