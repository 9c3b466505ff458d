fn bowl() -> Shape {
  Shape.through([
    Point { level: 100, volume: 500 },
    Point { level: 110, volume: 1500 },
    Point { level: 120, volume: 5500 },
  ]) else panic("those points rise")
}

test "volumes are counted from the lowest point, along straight lines" {
  expect bowl().volume_at(100) == 0 and bowl().volume_at(105) == 500
  expect bowl().volume_at(110) == 1000 and bowl().volume_at(112.5) == 2000
  expect bowl().volume_at(120) == 5000
}

test "a level outside the shape has no volume" {
  expect bowl().volume_at(each(99.999, 120.001)) is none
}

test "a level is found from a volume" {
  expect bowl().level_at(0) == 100.0 and bowl().level_at(2000) == 112.5
  expect bowl().level_at(5400) == 121.0
}

test "points that don't rise aren't a shape" {
  bottom = Point { level: 1, volume: 10 }
  expect Shape.through([bottom]) is none
  expect Shape.through([bottom, Point { level: 1, volume: 20 }]) is none
  expect Shape.through([bottom, Point { level: 2, volume: 10 }]) is none
}
