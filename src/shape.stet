// How much water a reservoir holds at each level.
import ./units { Litres, Metres, Thousandths }

pub data Point { level: Metres, volume: Litres }

// The shape is a straight line between each two points.
pub type Shape { points: List<Point> } where points.size >= 2 and is_rising(points)

fn is_rising(points: [Point]) -> Bool {
  every i in 1..points.size {
    points[i - 1].level < points[i].level and points[i - 1].volume < points[i].volume
  }
}

// Returns none unless there are two points or more, which rise in both level and volume.
pub fn Shape.through(points: [Point]) -> Shape? {
  if points.size >= 2 and is_rising(points) { Shape { points } } else { none }
}

fn Shape.covers(self, level: Thousandths) -> Bool {
  @points[0].level <= level <= @points[@points.size - 1].level
}

// Returns the water above the lowest point, or none if the shape doesn't cover `level`.
pub fn Shape.volume_at(self, level: Thousandths) -> Litres? {
  if not @covers(level) { return none }

  (low, high) = @segment(point => point.level < level)
  rise = level.units - low.level.units
  above = (high.volume - low.volume).mul_div(rise, high.level.units - low.level.units, :down)
    else panic("a part of a volume is no larger than the whole")
  low.volume - @points[0].volume + above
}

// Returns the level in metres, for display. Above the highest point, the last slope carries on.
pub fn Shape.level_at(self, stored: Litres) -> F64 {
  volume = stored + @points[0].volume
  (low, high) = @segment(point => point.volume < volume)
  part = F64(volume - low.volume) / F64(high.volume - low.volume)
  (F64(low.level.units) + part * F64(high.level.units - low.level.units)) / 1000.0
}

// Returns the two neighbouring points between which `is_below` turns false, or the last two.
fn Shape.segment(self, is_below: fn(Point) -> Bool) -> (Point, Point) {
  low = @points[1..@points.size - 1].partition_point(is_below)
  (@points[low], @points[low + 1])
}
