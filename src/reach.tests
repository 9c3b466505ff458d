import ./units { Flow }

fn arrivals_of(course: Course, releases: [Int]) -> List<Int> {
  var reach = Reach.new(course), arrived = List<Int>()
  for released in releases { arrived.push(reach.carry(released)) }
  arrived
}

test "a pulse arrives later, as a gentler wave" {
  expect arrivals_of(Course { travel: 4, spread: 2 }, [900, 0, 0, 0, 0, 0, 0, 0])
    == [0, 0, 100, 200, 300, 200, 100, 0]
}

test "a reach with no length passes water straight on" {
  expect arrivals_of(Course { travel: 0, spread: 0 }, [5, 7]) == [5, 7]
}

test "a litre that can't be split arrives with the crest" {
  expect arrivals_of(Course { travel: 2, spread: 2 }, [1, 0, 0, 0, 0]) == [0, 0, 1, 0, 0]
}

test "a steady release arrives as the same steady flow" (flow: Flow, spread: u8, extra: u8) {
  course = Course { travel: Int(spread) + extra, spread }
  arrived = arrivals_of(course, List.filled(course.longest() + 3, flow))
  expect arrived.last_items(3) == [flow, flow, flow]
}

test "all of a release arrives, and none of it early" (flow: Flow, spread: u8, extra: u8) {
  course = Course { travel: Int(spread) + extra, spread }
  var releases: List<Int> = [flow]
  releases.grow_by(course.longest(), 0)
  arrived = arrivals_of(course, releases)
  expect arrived.sum() == flow and arrived[..extra].sum() == 0
}
