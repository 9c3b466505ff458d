import ./fixtures { cumec, metre, two_dams }

fn read(rows: Str) -> Parsed<Gauge> { parse("time,dam,level,turbine,spill\n{rows}", two_dams()) }

const good_row = "1970-01-01T00:05:00Z,Top,40,100,\n"

test "readings may be late or partial, and end in CR LF" {
  readings = read("1970-01-01T00:09:00Z,Top,41,,\r\n1970-01-01T00:07:00Z,Top,,80,3\r\n{good_row}")
  top = readings.by_dam[0]
  expect readings.skipped.is_empty()
  expect top.gates_at(9) == (7, Gates { turbine: 80 * cumec, spill: 3 * cumec })
  expect top.stored_at(7) is none and top.stored_at(9) == 41 * metre
}

test "a bad row costs only itself" {
  bad = each(
    "1970-01-01T00:01:00Z,Top,-999,,",
    "1970-01-01T00:01:00Z,Tip,40,,",
    "1970-01-01T00:01:00Z,Top,,,5",
    "1970-01-01T00:01:00Z,Top,high,,",
    `1970-01-01T00:01:00Z,"Top,40,,`,
    "1970-01-01T00:01:00Z,Top",
  )
  readings = read("{bad}\n{good_row}")
  expect readings.skipped.size == 1 and readings.skipped[0].starts_with("line 2: ")
  expect readings.by_dam[0].through(99).map(reading => reading.minute) == [5]
}

test "a line that's half written waits for its ending" {
  readings = read("{good_row}1970-01-01T00:06:00Z,Top,40,100,1")
  expect readings.skipped == ["line 3: it has no line ending yet"]
  expect readings.by_dam[0].through(99).size == 1
}

test "noise never stops the rows before it from being read" (noise: [u8]) {
  text = concat(["time,dam,level,turbine,spill\n{good_row}", noise])
  good = Reading { minute: 5, stored: 40 * metre, gates: Gates { turbine: 100 * cumec } }
  top = parse(text, two_dams()).by_dam[0]
  expect top.through(5).first_where(reading => reading.minute == 5) == good
}

test "of a good level and one outside the shape in one minute, the later row settles the doubt" {
  bad_row = "1970-01-01T00:05:00Z,Top,101,0,\n"
  is_bad_last = each(true, false)
  top = read(if is_bad_last { good_row + bad_row } else { bad_row + good_row }).by_dam[0]
  expect top.is_level_in_doubt(5, start: 0) == is_bad_last
  expect top.through(5) == read(good_row).by_dam[0].through(5)
}

table Column | good_cell: Str {
  time       | "1970-01-01 00:05:00 UTC"
  dam        | `Top, "Old"`
  level      | "40"
  turbine    | "100"
  spill      | "0"
  note       | "wet, cold"
}

// What can go wrong with a cell, or after it.
type Damage = junk(List<u8>) | open_quote | cut_off | extra_cell(List<u8>)

fn as_junk(noise: [u8]) -> List<u8> { noise.filter(byte => byte is not '\n' | ',' | '"') }

fn as_cell(text: Str, quotes_all: Bool) -> List<u8> {
  is_quoted = quotes_all or text.has(',')
  concat([if is_quoted { `"` + text.replace(`"`, `""`) + `"` } else { "{text}" }])
}

test "whatever befalls the rest of a row, its level is believed or else in doubt" (
  order: [u8; 6],
  quotes_all: Bool,
  is_blank: Bool,
  hit: Column,
  damage: Damage,
  has_cr: Bool,
) {
  columns = Column.all.sorted_by(column => order[Int(column)])
  var cells = columns.map(column => {
    as_cell(if column is :level and is_blank { " " } else { column.good_cell }, quotes_all)
  })

  at = columns.find(hit) else panic("it's a column")
  has_level_later = columns[at + 1..].has(:level)
  if hit is :time | :dam and damage is :junk(_) | :open_quote { return }
  if hit is :level and is_blank and damage is :junk(_) { return }
  if damage is :cut_off | :extra_cell(_) and columns[at + 1..].any(each => each is :time | :dam) {
    return
  }

  match damage {
    :junk(noise) => cells[at] = concat(["1", as_junk(noise)])
    :open_quote => cells[at] = concat([`"`, if hit is :level and is_blank { " " } else { "1" }])
    :cut_off => cells.truncate(at + 1)
    :extra_cell(noise) => cells.insert(at + 1, concat(["1", as_junk(noise)]))
  }

  // An extra cell puts its neighbour where the level should be, which can't be told from a level.
  if damage is :extra_cell(_) and has_level_later and is_blank { return }

  var chain = two_dams()
  chain.dams[0].name = Column.dam.good_cell
  names = columns.map(column => column.name).join(", ")
  ending = if has_cr { "\r\n" } else { "\n" }
  [top, foot] = parse(concat([names, ending, cells.join(","), ending]), chain).by_dam
    else panic("there are two")

  has_level = not is_blank and not (damage is :cut_off and has_level_later)
  outcomes = [top.stored_at(5) is not none, top.is_level_in_doubt(5, start: 0)]
  expect outcomes.count(is_so => is_so) == if has_level { 1 } else { 0 }
  expect foot == Gauge.silent()
}

// This is the same number in every column, as millimetres and then the digits after those.
test "a number counts as the nearest with three decimals" (millimetres: u16, digits: [u8]) {
  tail = digits.map(digit => "{digit % 10}").join("")
  number = units.Thousandths.units(millimetres).text() + tail
  nearest = units.Thousandths.units(Int(millimetres) + if tail >= "5" { 1 } else { 0 })
  readings = read("1970-01-01T00:05:00Z,Top,{number},{number},{number}\n")
  expect readings == read("1970-01-01T00:05:00Z,Top,{nearest},{nearest},{nearest}\n")
  expect readings.skipped.is_empty()
}
