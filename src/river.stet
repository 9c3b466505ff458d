// The chain of dams, as river.json describes it.
import json { Json }
import ./dam { Limits }
import ./problem { Problem }
import ./reach { Course, Delay }
import ./shape { Point, Shape }
import ./units { CubicHectometres, Cumecs, Litres, Metres, Minute }

// `course` is that of the river below the dam, and `opening` is what's stored at the start.
pub data Dam { name: Text, shape: Shape, limits: Limits, course: Course, opening: Litres }

// The dams are in the order that the water meets them.
pub data River { name: Text, start: Minute, dams: List<Dam> } where dams.size > 0

data RiverFile is Json { name: Text, start: Moment, dams: List<DamEntry> }

data DamEntry {
  name: Text,
  shape: List<(Metres, CubicHectometres)>,
  lower_level: Metres,
  upper_level: Metres,
  start_level: Metres,
  turbine_capacity: Cumecs,
  min_flow: Cumecs,
  travel_minutes: Delay?,
  spread_minutes: Delay = 0,
}

pub fn parse(text: Str) -> River {
  file = json.decode_strict<RiverFile>(text) catch e { fail Problem { message: "{e}" } }
  var dams = List<Dam>()
  for index, entry in file.dams {
    if dams.any(earlier => earlier.name == entry.name) { fail entry.problem("it's listed twice") }
    dams.push(entry.to_dam(is_last: index == file.dams.size - 1))
  }

  if dams.is_empty() { fail Problem { message: "there are no dams" } }
  River { name: file.name, start: units.minute_of(file.start), dams }
}

// Returns the position of the dam that a row of another file names.
pub fn River.position_of(self, name: Str) -> Size {
  @dams.find_where(each => each.name == name)
    else fail Problem { message: "there's no dam called {name}" }
}

fn DamEntry.to_dam(self, is_last: Bool) -> Dam {
  points = @shape.map(((level, volume)) => Point { level, volume: units.litres_of(volume) })
  basin = Shape.through(points)
    else fail @problem("the shape needs two points or more, which rise in level and volume")
  lower = basin.volume_at(@lower_level) else fail @problem("lower_level is outside the shape")
  upper = basin.volume_at(@upper_level) else fail @problem("upper_level is outside the shape")
  opening = basin.volume_at(@start_level) else fail @problem("start_level is outside the shape")
  if lower >= upper { fail @problem("lower_level isn't below upper_level") }

  (min_flow, capacity) = (units.flow_of(@min_flow), units.flow_of(@turbine_capacity))
  if min_flow > capacity { fail @problem("min_flow is above turbine_capacity") }

  // Below the last dam, water may leave the river at once.
  if @travel_minutes is none and not is_last { fail @problem("travel_minutes is missing") }
  travel = @travel_minutes else 0
  if @spread_minutes > travel { fail @problem("spread_minutes is above travel_minutes") }

  // A limit at the shape's lowest point keeps a litre back, so that running dry is going under it.
  limits = Limits { lower: max(lower, 1), upper, min_flow, capacity }
  Dam {
    name: @name,
    shape: basin,
    limits,
    course: Course { travel, spread: @spread_minutes },
    opening,
  }
}

fn DamEntry.problem(self, what: Str) -> Problem { Problem { message: "{@name}: {what}" } }
